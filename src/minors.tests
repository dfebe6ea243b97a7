import random
import ./samples { Kind, any_order, dense_matrix, matrix_of }

type Bands = Int where 1 <= it <= 6

test "the shears are the ones that elimination in fractions gives" (
  kind: Kind,
  bands: Bands,
  seed: u64,
) {
  var rng = random.new(seed)
  (matrix, order) = (matrix_of(kind, bands, seed), any_order(bands, edit rng))
  expect exact_factors(matrix.whole_rows(), order) == factor(matrix.rows, order)
}

test "a dense matrix doesn't fall back on that elimination" {
  var rng = random.new(1)
  (matrix, order) = (dense_matrix(10, 6, 1), any_order(10, edit rng))
  expect stages_of(matrix.whole_rows(), order) is not none
  expect exact_factors(matrix.whole_rows(), order) == factor(matrix.rows, order)
}
