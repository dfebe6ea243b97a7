// What a caller can expect of the plan that's chosen.
import lifting { Plan, Range }
import ../src/samples { dense_matrix, matrix_of_floats }

test "a matrix of floats gets its most accurate order" {
  matrix =
    matrix_of_floats([[-1.0, 1.0, -0.2], [0.6, -0.6, 1.12], [0.9, 0.1, -0.020000000000000004]])
  expect Plan.new(matrix, Range.unsigned(16)).error_bound < 0.82
}

// It's the test's own time limit that would fail this.
test "a large matrix that's too wide is refused promptly" {
  expect Plan.new(dense_matrix(32, 17, 1), Range.unsigned(31)) fails :too_wide(64)
}
