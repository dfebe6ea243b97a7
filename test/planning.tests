// What a caller can expect of the plan that's chosen.
import lifting {
  Fraction, Matrix, Options, Output, Plan, Range, Step, compare_measured_plans, compare_plans,
}
import random
import ../src/cases { Case }
import ../src/helpers { Bands, any_range }
import ../src/matrices {
  Kind, any_kept_bands, dense_matrix, faint_matrix, matrix_of, matrix_of_floats,
}
import ./common { round_trip }

test "a matrix of floats gets its most accurate order" {
  matrix =
    matrix_of_floats([[-1.0, 1.0, -0.2], [0.6, -0.6, 1.12], [0.9, 0.1, -0.020000000000000004]])
  expect Plan.new(matrix, Range.unsigned(16)).error_bound < 0.82
}

// In these two, slow planning would run out of the steps that a test is allowed.
test "a large matrix that's too wide is refused promptly" {
  expect Plan.new(dense_matrix(32, 17, 1), Range.unsigned(31)) fails :too_wide(64)
}

test "no option makes planning slow, whether or not the matrix fits" {
  (max_width, max_orders) = (each(13, 64), each(0, 1, 15_000))
  (matrix, options) = (dense_matrix(27, 17, 1), Options { max_width, max_orders })
  expect (Plan.new(matrix, Range.unsigned(12), options: options) succeeds) == (max_width == 64)
}

test "a matrix isn't refused at the width of its own narrowest plan" {
  matrix =
    Matrix.parse("1 3 0 3 2 0; 1 3 0 2 2 1; 1 2 0 1 1 1; 0 0 -1 0 0 1; 1 0 0 0 0 1; 1 0 -1 0 0 1")
  expect compare_plans(matrix, Range.unsigned(8))[0].width == 13
  expect Plan.new(matrix, Range.unsigned(8), options: Options { max_width: 13 }).error_bound == 0.0
}

test "every order of six bands is tried once max_orders covers them all, and not before" {
  set_time_limit(120s)
  matrix = Matrix.parse(
    "1 0 -1/2 -1/2 2 11/12; 0 1 100 100 1 -50; 0 0 1 1 0 -1/2; 0 0 0 1 0 -1/2; 0 1 0 0 2 1/3; 0 0 0 0 0 1"
  )
  input = Range.unsigned(12)
  expect Plan.new(matrix, input, options: Options { max_orders: 518_399 }).error_bound == 50.0
  expect Plan.new(matrix, input, options: Options { max_orders: 518_400 }).error_bound < 0.501
}

test "an entry that's 1e-2000 from a half is kept exactly, and the error bound allows for it" {
  (nudge, error_bound) = each(("1e-2000", 0.5), ("-1e-2000", F64(0.5).nextafter(1.0)))
  entry = Fraction.new(1, 2).add(Fraction.parse(nudge) else panic("it's a number"))
  plan = Plan.new(Matrix.parse("1 {entry}; 0 1"), Range.unsigned(8))
  expect plan.error_bound == error_bound and plan.width == 10
  expect plan.matrix.rows[0][1] == entry and plan.coefficients == [[Fraction.new(0), entry]]
  expect round_trip(plan, [10, 3]) == [12, 3]
}

test "a width limit never loses a plan that's within it" (
  kind: Kind,
  bands: Bands<1, 7>,
  seed: u64,
) {
  (matrix, input) = (matrix_of(kind, bands, seed), Range.unsigned(8))
  for plan in compare_plans(matrix, input, Options { max_orders: 600 }) {
    options = Options { max_width: plan.width, max_orders: 600 }
    expect Plan.new(matrix, input, options: options).error_bound <= plan.error_bound
  }
}

fn expect_faint_crosstalk_is_kept_small(options: Options) {
  measured = Matrix.parse("1 4e-6 0; 7e-10 1 0; 3e-8 0 1")
  plan = Plan.from_measured(measured, Range.unsigned(12), options: options)
  var data: List<i32> = [4095, 4095, 4095]
  plan.forward(edit data)
  expect plan.error_bound < 0.501 and data == [4095, 4095, 4095]
}

test "faint crosstalk gets its accurate plan within any width that holds it" {
  for max_width in 19..=64 { expect_faint_crosstalk_is_kept_small(Options { max_width }) }
  expect_faint_crosstalk_is_kept_small(Options { max_width: 20, max_error: 1.5 })
}

test "faint crosstalk gets its accurate plan within 32 bits" {
  measured = Matrix.parse("1 -6.1e-7 0; -6.4e-8 1 1.2e-11; 0 0 1")
  options = Options { max_width: 32, max_error: each<F64?>(none, 1.5) }
  expect Plan.from_measured(measured, Range.unsigned(16), options: options).error_bound < 0.507
}

test "faint crosstalk among six bands gets its accurate plan within 25 bits" {
  measured = Matrix.parse(
    "1 0 -2e-10 3e-6 -5e-9 0; 5e-8 1 -7e-9 0 0 0; 5e-11 2e-11 1 0 0 0; 0 9e-9 7e-6 1 -2e-7 0; 0 0 0 5e-7 1 0; 0 0 6e-7 0 0 1"
  )
  options = Options { max_width: 25 }
  expect Plan.from_measured(measured, Range.unsigned(12), options: options).error_bound <= 1.0
}

type SpareBits = Int where 0 <= it <= 2

test "limits that a listed plan meets get one that's as accurate" (
  bands: Bands<3, 6>,
  seed: u64,
  spare_bits: SpareBits,
) {
  set_time_limit(120s)
  (measured, kept) = (faint_matrix(bands, seed), any_kept_bands(bands, seed))
  (input, max_orders) = (Range.unsigned(12), 600)
  listed = compare_measured_plans(
    measured,
    input,
    Options { max_orders },
    kept,
  ) catch :too_wide(_) {
    return
  }

  for rival in listed {
    for max_error in [none, rival.band_errors.max()] {
      options = Options { max_width: min(rival.width + spare_bits, 64), max_orders, max_error }
      plan = Plan.from_measured(measured, input, :least_error, options, kept)
      expect plan.error_bound <= rival.error_bound
    }
  }
}

// Output i has taps[k] times the band that's k before it, or k after it if `step` is 1.
fn filter_matrix(bands: Size, taps: [Int], step: Int = -1) -> Matrix {
  Matrix.new(List.filled_by(bands, row => List.filled_by(bands, column => {
    Fraction.new(taps.get((column - row) * step) else 0)
  })))
}

test "differences of bands are exact, in one more bit than their samples" {
  (matrix, input) = (filter_matrix(8, [1, -1]), Range.unsigned(16))
  plan = Plan.new(matrix, input, options: Options { max_width: each(17, 64) })
  expect plan.width == 17 and plan.error_bound == 0.0

  expect round_trip(plan, [65535, 0, 65535, 0, 100, 101, 99, 99])
    == [65535, -65535, 65535, -65535, 100, 1, -2, 0]
  expect Plan.new(matrix, input, options: Options { max_width: 16 }) fails :too_wide(16)
}

test "differences of 32 bands are exact, in one more bit than their samples" {
  options = Options { max_width: 13 }
  plan = Plan.new(filter_matrix(32, [1, -1]), Range.unsigned(12), options: options)
  expect plan.error_bound == 0.0
}

test "second differences are exact in two more bits than their samples, from either side" {
  set_time_limit(120s)
  matrix = filter_matrix(24, [1, -2, 1], each(-1, 1))
  expect Plan.new(matrix, Range.unsigned(12), :least_width, Options { max_error: 0.0 }).width == 14
}

test "running sums of bands are exact, in the bits that the last one needs" {
  (matrix, input) = (filter_matrix(8, [1; 8]), Range.unsigned(12))
  plan = Plan.new(matrix, input)
  expect plan.width == 16 and plan.error_bound == 0.0
  expect Plan.new(matrix, input, options: Options { max_width: 15 }) fails :too_wide(15)
  expect round_trip(plan, [1, 2, 3, 4, 5, 6, 7, 8]) == [1, 3, 6, 10, 15, 21, 28, 36]
  expect round_trip(plan, [4095; 8]).last() == 32760
}

test "adding whole multiples to one band at a time is never better than the plan" (
  bands: Bands<1, 12>,
  is_of_earlier: Bool,
  seed: u64,
) {
  var rng = random.new(seed)
  multiples = List.filled_by(bands, row => List.filled_by(bands, column => {
    is_added = if is_of_earlier { column < row } else { column > row }
    if is_added and rng.below(2) == 0 { i32(rng.below(7) - 3) } else { i32(0) }
  }))

  // No band is changed until the others have taken their multiples of it.
  var steps =
    List.filled_by(bands, band => Step { target: band, weights: multiples[band], shift: 0 })
  if is_of_earlier { steps.reverse() }
  outputs = List.filled_by(bands, band => Output { band, is_negated: false })
  input = any_range(edit rng)
  width = (Case.of(input, steps, outputs) else return).bounds.width()

  matrix = Matrix.new(List.filled_by(bands, row => List.filled_by(bands, column => {
    Fraction.new(multiples[row][column] + Int(row == column))
  })))

  for max_width in [width, 64] {
    plan = Plan.new(matrix, input, options: Options { max_width, max_orders: 100 })
    expect plan.error_bound == 0.0 and plan.width <= width
  }
}
