import ./fraction { Fraction }
import ./matrix { Matrix }
import ./samples

const diagonal = [Pivot { row: 0, column: 0 }, Pivot { row: 1, column: 1 }]

fn rotation_within(max_width: Width) -> Draft<Fraction>? {
  draft(Matrix.parse(samples.rotation).rows, diagonal, Range.unsigned(8), max_width)
}

// Band 1 reaches 383, so with 13 bits the middle step could drift by 0.4 / 8192 * 383, or 1/53.
test "a step takes only the fraction bits that it needs" {
  found = rotation_within(64) else panic("it fits")
  expect found.steps == [
    Step { target: 1, weights: [1, 0], shift: 1 },
    Step { target: 0, weights: [0, -13107], shift: 14 },
    Step { target: 1, weights: [1, 0], shift: 1 },
  ]
}

test "a narrower limit costs accuracy, until nothing fits" {
  wide = rotation_within(64) else panic("it fits")
  narrow = rotation_within(16) else panic("it fits")
  expect wide.bounds.width() == 24 and narrow.bounds.width() == 16
  expect wide.bounds.error().is_below(narrow.bounds.error())
  expect rotation_within(9) is none
}

test "a coefficient that's too large for a weight can't be used" {
  rows = Matrix.parse("1 2147483648; 0 1").rows
  expect draft(rows, diagonal, Range.unsigned(0), 64) is none
}

test "floats predict the exact draft" {
  exact = rotation_within(64) else panic("it fits")
  estimate =
    draft<F64>([[0.6, -0.8], [0.8, 0.6]], diagonal, Range.unsigned(8), 64) else panic("it fits")
  expect estimate.steps == exact.steps
  expect estimate.bounds.error().is_near(exact.bounds.error().to_float(), 1e-9)
}
