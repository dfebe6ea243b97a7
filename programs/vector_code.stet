// Compares the built vector code with a plain version, for each number of bands and each kind of
// arithmetic, with and without gaps. The scans are long enough to be shared between cores.
// test/vector_code.sh runs it.
import lifting { Fraction, Layout, Matrix, Options, Plan, Range }
import random
import ./support { Shape }

const pixel_count = 20_011

fn dense_matrix(bands: Size, edit rng: random.Rng) -> Matrix {
  matrix = Matrix.new(List.filled_by(bands, row => List.filled_by(bands, column => {
    Fraction.new(rng.below(401) - 200 + 1000 * Int(row == column), 1000)
  })))

  matrix.with_row_divided(0, matrix.determinant())
}

fn plain_forward(plan: Plan, samples: [i32], shape: Shape) -> List<i32> {
  bands = plan.band_count()
  var mixed = copy samples
  for pixel in 0..pixel_count {
    var values = List.filled_by(bands, band => Int(samples[shape.position(pixel, band)]))
    if values.all(value => plan.no_data is some(no_data) and value == no_data) { continue }
    for step in plan.steps {
      var sum = step.half()
      for band, weight in step.weights { sum += weight * values[band] }
      values[step.target] += sum >> step.shift
    }

    for band, output in plan.outputs {
      value = values[output.band]
      mixed[shape.position(pixel, band)] = i32(if output.is_negated { -value } else { value })
    }
  }

  mixed
}

fn agrees(plan: Plan, shape: Shape, edit rng: random.Rng) -> Bool {
  range = plan.input_range
  var original = List.filled_by(pixel_count * plan.band_count(), _ => match rng.below(3) {
    0 => range.low
    1 => range.high
    else => i32(range.low + rng.below(Int(range.high) - range.low + 1))
  })

  if plan.no_data is some(no_data) {
    for pixel in 0..pixel_count {
      if pixel / 1000 % 3 != 0 and rng.below(5) != 0 { continue }
      for band in 0..plan.band_count() { original[shape.position(pixel, band)] = no_data }
    }
  }

  var samples = copy original
  plan.forward(edit samples, shape.layout)
  if samples != plain_forward(plan, original, shape) { return false }
  if not refuses_a_stray(plan, samples, shape, edit rng) { return false }
  plan.inverse(edit samples, shape.layout)
  samples == original
}

// The stray is either just outside its output's range or far outside it, where a limb would miss
// it.
fn refuses_a_stray(plan: Plan, mixed: [i32], shape: Shape, edit rng: random.Rng) -> Bool {
  (pixel, band) = (rng.below(pixel_count), rng.below(plan.band_count()))
  at = shape.position(pixel, band)
  var damaged = copy mixed
  damaged[at] = if rng.below(2) == 0 {
    plan.output_ranges[band].high + 1
  } else {
    mixed[at] ^ (1 << 30)
  }

  var samples = copy damaged
  plan.inverse(edit samples, shape.layout) catch e {
    return e == :not_an_output(pixel) and samples == damaged
  }

  false
}

fn main() -> u8 {
  var rng = random.new(1)
  ranges = [
    Range.unsigned(4),
    Range.unsigned(12),
    Range.unsigned(16),
    Range.signed(16),
    Range.signed(19),
    Range.signed(26),
  ]
  for bands in 1..=18 {
    matrix = dense_matrix(bands, edit rng)
    for range in ranges {
      for options in [Options {}, Options { no_data: i32.min_value() }, Options { no_data: 0 }] {
        plan = Plan.new(matrix, range, :least_error, options)
        for layout in Layout.all {
          if agrees(plan, Shape { layout, bands, pixels: pixel_count }, edit rng) { continue }
          Log.line("{bands} {layout.name} bands of {range} don't agree with the plain version")
          return 1
        }
      }
    }
  }

  0
}
