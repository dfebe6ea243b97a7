// What a caller can expect of the plan that's chosen.
import lifting { Matrix, Options, Plan, Range, compare_plans }
import ../src/samples { Kind, dense_matrix, matrix_of, matrix_of_floats }

test "a matrix of floats gets its most accurate order" {
  matrix =
    matrix_of_floats([[-1.0, 1.0, -0.2], [0.6, -0.6, 1.12], [0.9, 0.1, -0.020000000000000004]])
  expect Plan.new(matrix, Range.unsigned(16)).error_bound < 0.82
}

// In these two, slow planning would run out of the steps that a test is allowed.
test "a large matrix that's too wide is refused promptly" {
  expect Plan.new(dense_matrix(32, 17, 1), Range.unsigned(31)) fails :too_wide(64)
}

test "no option makes planning slow, whether or not the matrix fits" {
  (max_width, max_orders) = (each(13, 64), each(0, 1, 15_000))
  (matrix, options) = (dense_matrix(27, 17, 1), Options { max_width, max_orders })
  expect (Plan.new(matrix, Range.unsigned(12), options: options) succeeds) == (max_width == 64)
}

test "a matrix isn't refused at the width of its own narrowest plan" {
  matrix =
    Matrix.parse("1 3 0 3 2 0; 1 3 0 2 2 1; 1 2 0 1 1 1; 0 0 -1 0 0 1; 1 0 0 0 0 1; 1 0 -1 0 0 1")
  expect compare_plans(matrix, Range.unsigned(8))[0].width == 13
  expect Plan.new(matrix, Range.unsigned(8), options: Options { max_width: 13 }).error_bound == 0.0
}

type Bands = Int where 1 <= it <= 7

test "a width limit never loses a plan that's within it" (kind: Kind, bands: Bands, seed: u64) {
  (matrix, input) = (matrix_of(kind, bands, seed), Range.unsigned(8))
  for plan in compare_plans(matrix, input, Options { max_orders: 600 }) {
    options = Options { max_width: plan.width, max_orders: 600 }
    expect Plan.new(matrix, input, options: options).error_bound <= plan.error_bound + 1e-6
  }
}
