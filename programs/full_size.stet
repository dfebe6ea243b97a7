// Plans and transforms scans of 48 million samples, checks the results, and prints how long each
// part took. test/full_size.sh runs it.
import lifting { Fraction, Layout, Matrix, Options, Plan, Range }
import ./support { Shape, cosine_entry, noise }

const sample_count = 48_000_000

const scans = [(2, 16), (3, 8), (3, 16), (4, 16), (5, 16), (6, 16), (8, 16), (16, 16), (16, 24)]

// A cosine transform, to six places. The first row takes up what that does to the determinant.
fn cosine_matrix(bands: Size) -> Matrix {
  matrix = Matrix.new(List.filled_by(bands, row => List.filled_by(bands, column => {
    entry = cosine_entry(bands, row, column)
    Fraction.new((entry * 1e6).round().to_int() else panic("it's at most a million"), 1_000_000)
  })))

  matrix.with_row_divided(0, matrix.determinant().abs())
}

fn shape_of(plan: Plan, layout: Layout) -> Shape {
  Shape { layout, bands: plan.band_count(), pixels: sample_count / plan.band_count() }
}

fn worst_error(plan: Plan, mixed: [i32], layout: Layout, bits: Int) -> F64 {
  shape = shape_of(plan, layout)
  rows = plan.matrix.rows.map(row => row.map(entry => entry.to_float()))
  var worst = 0.0
  for pixel in 0..shape.pixels {
    for output, row in rows {
      var exact = 0.0
      for band, entry in row {
        exact += entry * F64(noise(shape.position(pixel, band), bits))
      }

      worst = max(worst, (F64(mixed[shape.position(pixel, output)]) - exact).abs())
    }
  }

  worst
}

// The stray sample is far in, so a great deal has to be put back.
fn refuses_a_stray(plan: Plan, edit samples: [i32], layout: Layout) -> Bool {
  shape = shape_of(plan, layout)
  stray_pixel = shape.pixels * 3 / 4
  at = shape.position(stray_pixel, 1)
  original = replace(edit samples[at], -1)
  plan.forward(edit samples, layout) catch e {
    samples[at] = original
    return e == :out_of_range(stray_pixel)
  }

  false
}

fn ms_since(start: MonotonicTime) -> Text {
  "{(F64((Clock.monotonic() - start).micros()) / 1000.0).to_fixed(1)} ms"
}

// Every seventh pixel is a gap, so no block is free of them.
fn try_gaps(matrix: Matrix, bits: Int, layout: Layout, edit samples: [i32]) -> Bool {
  (bands, no_data) = (matrix.size(), i32(-9999))
  plan = Plan.new(matrix, Range.unsigned(bits), options: Options { no_data })
  shape = shape_of(plan, layout)
  var original = List.filled_by(sample_count, at => noise(at, bits))
  for pixel in 0..shape.pixels by 7 {
    for band in 0..bands { original[shape.position(pixel, band)] = no_data }
  }

  for at, edit sample in samples { sample = original[at] }
  mixing = Clock.monotonic()
  plan.forward(edit samples, layout)
  forward_time = ms_since(mixing)
  for at, sample in original {
    if sample == no_data and samples[at] != no_data { return false }
  }

  restoring = Clock.monotonic()
  plan.inverse(edit samples, layout)
  Console.print("  {layout.name}, with gaps: forward {forward_time}, inverse {ms_since(restoring)}")
  refuses_a_stray(plan, edit samples, layout) and samples == original
}

fn try_scan(bands: Size, bits: Int) -> Bool {
  matrix = cosine_matrix(bands)
  planning = Clock.monotonic()
  plan = Plan.new(matrix, Range.unsigned(bits))
  Console.print(
    "{bands} bands of {bits} bits: planned in {ms_since(planning)}, width {plan.width}, error bound {plan.error_bound.to_fixed(3)}"
  )

  var samples = List.filled_by(sample_count, at => noise(at, bits))
  for layout in Layout.all {
    mixing = Clock.monotonic()
    plan.forward(edit samples, layout)
    forward_time = ms_since(mixing)
    error = worst_error(plan, samples, layout, bits)

    restoring = Clock.monotonic()
    plan.inverse(edit samples, layout)
    Console.print(
      "  {layout.name}: forward {forward_time}, inverse {ms_since(restoring)}, worst error {error.to_fixed(3)}"
    )
    if error > plan.error_bound or not refuses_a_stray(plan, edit samples, layout) { return false }
    for at, sample in samples {
      if sample != noise(at, bits) { return false }
    }
  }

  for layout in Layout.all {
    if not try_gaps(matrix, bits, layout, edit samples) { return false }
  }

  true
}

fn main() -> u8 {
  for (bands, bits) in scans {
    if not try_scan(bands, bits) {
      Log.line(
        "a sample wasn't restored or left alone, wasn't refused, or was outside the error bound"
      )
      return 1
    }
  }

  0
}
