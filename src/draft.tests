import random
import ./factor { Pivot }
import ./helpers { Bands, any_order, any_range, any_width, exact_draft }
import ./matrices { Kind, matrix_of }
import ./matrix { Matrix }
import ./plain_draft
import ./scheme { Scheme }

const diagonal = [Pivot { row: 0, column: 0 }, Pivot { row: 1, column: 1 }]

fn rotation_within(max_width: Width) -> Draft? {
  exact_draft(Matrix.parse(matrices.rotation), diagonal, Range.unsigned(8), max_width)
}

// Band 1 reaches 383, so with 13 bits the middle step could drift by 0.4 / 8192 * 383, or 1/53.
test "a step takes only the fraction bits that it needs" {
  found = rotation_within(64) else panic("it fits")
  expect found.steps() == [
    Step { target: 1, weights: [1, 0], shift: 1 },
    Step { target: 0, weights: [0, -13107], shift: 14 },
    Step { target: 1, weights: [1, 0], shift: 1 },
  ]
}

test "a narrower limit costs accuracy, until nothing fits" {
  wide = rotation_within(64) else panic("it fits")
  narrow = rotation_within(16) else panic("it fits")
  expect wide.bounds.width() == 24 and narrow.bounds.width() == 16
  expect wide.bounds.error().is_below(narrow.bounds.error())
  expect rotation_within(9) is none
}

test "a coefficient that's too large for a weight can't be used" {
  matrix = Matrix.parse("1 2147483648; 0 1")
  expect exact_draft(matrix, diagonal, Range.unsigned(0), 64) is none
}

test "floats predict the exact draft" {
  exact = rotation_within(64) else panic("it fits")
  estimate = plain_draft.draft<F64>([[0.6, -0.8], [0.8, 0.6]], diagonal, Range.unsigned(8), 64)
    else panic("it fits")
  expect estimate.steps == exact.steps()
  expect estimate.bounds.error().is_near(exact.bounds.error().to_float(), 1e-9)
}

fn expect_plain_draft(matrix: Matrix, order: [Pivot], input: Range, max_width: Width) {
  found = exact_draft(matrix, order, input, max_width)
  plain = plain_draft.draft(matrix.rows, order, input, max_width) else {
    expect found is none
    return
  }

  exact = found else panic("the plain draft fits")
  bounds = exact.bounds
  expect exact.checked_factors() == plain.factors
  expect bounds.scheme == Scheme { input, steps: plain.steps, outputs: plain.factors.outputs }
  expect plain.bounds == plain_draft.Bounds {
    output_ranges: bounds.output_ranges,
    errors: bounds.errors,
    step_widths: bounds.step_widths,
    step_ranges: List.filled_by(plain.steps.size, at => bounds.step_range(at)),
    band_width: bounds.band_width,
  }
}

test "a draft is the same as the plain one" (kind: Kind, bands: Bands<1, 6>, seed: u64) {
  var rng = random.new(seed)
  order = any_order(bands, edit rng)
  expect_plain_draft(matrix_of(kind, bands, seed), order, any_range(edit rng), any_width(edit rng))
}

// With samples of 0 or 1, a coefficient that rounds to 0 drifts by its own size. One that's halfway
// between two weights drifts just as far with one fraction bit fewer.
test "a draft is the plain one even if its drifts are too close for short coefficients to tell" {
  nudge = Fraction.parse(each("0", "1e-40", "-1e-40")) else panic("it's a number")
  close = each(drift_limit<Fraction>(), Fraction.new(1, 4), Fraction.new(-3, 8), Fraction.new(1, 3))
  matrix = Matrix.parse("1 {close.add(nudge)}; 0 1")
  for max_width in 1..=8 {
    expect_plain_draft(matrix, diagonal, Range.unsigned(1), max_width)
  }
}
