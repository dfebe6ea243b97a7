import ./matrices
import ./matrix { Matrix }
import ./model

fn bounds_of(matrix: Matrix, input: Range, steps: [Step], outputs: [Output]) -> Bounds? {
  var tracker = Tracker.new(matrix.size(), input)
  for step in steps { tracker = try tracker.after(step) }
  tracker.finish(matrix.whole_rows(), outputs)
}

fn kept(bands: [Int]) -> List<Output> { bands.map(band => Output { band, is_negated: false }) }

test "the color transform's bounds are tight" {
  steps = [
    Step { target: 2, weights: [0, -1, 0], shift: 0 },
    Step { target: 0, weights: [0, -1, 0], shift: 0 },
    Step { target: 1, weights: [1, 0, 1], shift: 2 },
  ]

  bounds = bounds_of(Matrix.parse(matrices.color), Range.unsigned(8), steps, kept([1, 2, 0]))
    else panic("it fits")
  expect "{bounds.output_ranges}" == "[0 to 255, -255 to 255, -255 to 255]"
  expect "{bounds.errors}" == "[1/2, 0, 0]"
  expect bounds.band_width == 9 and bounds.width() == 11
}

test "a band that could outgrow an i32 has no bounds" {
  steps = [Step { target: 0, weights: [0, 1], shift: 0 }]
  expect bounds_of(Matrix.parse("1 1; 0 1"), Range.signed(31), steps, kept([0, 1]))?.band_width
    == 32
  expect bounds_of(Matrix.parse("1 1; 0 1"), Range.signed(32), steps, kept([0, 1])) is none
  expect bounds_of(Matrix.parse("-1"), Range.signed(32), [], [Output { band: 0, is_negated: true }])
    is none
}

type Band = Int where 0 <= it < 3
type SmallShift = Int where 0 <= it <= 7
data AnyStep { target: Band, weights: [i8; 3], shift: SmallShift }
type AnySteps = List<AnyStep> where it.size <= 4

// These steps have nothing to do with the matrix, since the bounds mustn't rely on that.
test "no pixel escapes the bounds of any steps" (
  drawn: AnySteps,
  low: i8,
  is_negated: [Bool; 3],
  seed: u64,
) {
  matrix = matrices.any_matrix(3, seed)
  steps = drawn.map(step => Step {
    target: step.target,
    weights: List.filled_by(3, band => if band == step.target {
      i32(0)
    } else {
      i32(step.weights[band])
    }),
    shift: step.shift,
  })

  outputs = List.filled_by(3, row => Output { band: (row + 1) % 3, is_negated: is_negated[row] })
  bounds = bounds_of(matrix, Range { low, high: i32(low) + 3 }, steps, outputs) else return
  for pixel in model.all_pixels(3, List.filled_by(4, i => i + low)) {
    trace = model.forward(steps, outputs, pixel)
    expect trace.band_values.all(value => model.is_held(value, bounds.band_width))
    for at, values in trace.step_values {
      expect values.all(value => model.is_held(value, bounds.step_widths[at]))
    }

    for row, found in trace.pixel {
      expect bounds.output_ranges[row].has(found)
      expect not bounds.errors[row].is_below(
        model.distance(matrix.rows[row], pixel, Fraction.new(found))
      )
    }
  }
}
