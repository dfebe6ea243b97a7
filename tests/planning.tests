// What a caller can expect of the plan that's chosen.
import lifting { Plan, Range }
import ../src/samples { matrix_of_floats }

test "a matrix of floats gets its most accurate order" {
  matrix =
    matrix_of_floats([[-1.0, 1.0, -0.2], [0.6, -0.6, 1.12], [0.9, 0.1, -0.020000000000000004]])
  expect Plan.new(matrix, Range.unsigned(16)).error_bound < 0.82
}
