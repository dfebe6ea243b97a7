import random
import ./matrix { Matrix }
import ./samples { Kind, any_order, dense_matrix, matrix_of }

type Bands = Int where 1 <= it <= 6

test "the shears are the ones that elimination in fractions gives" (
  kind: Kind,
  bands: Bands,
  seed: u64,
) {
  var rng = random.new(seed)
  (matrix, order) = (matrix_of(kind, bands, seed), any_order(bands, edit rng))
  expect exact_factors(matrix.whole_rows(), order) == factor(matrix.rows, order)
}

test "a dense matrix doesn't fall back on that elimination" {
  var rng = random.new(1)
  (matrix, order) = (dense_matrix(10, 6, 1), any_order(10, edit rng))
  expect stages_of(matrix.whole_rows(), order) is not none
  expect exact_factors(matrix.whole_rows(), order) == factor(matrix.rows, order)
}

test "a pivot near zero gets the sign that floats give it" {
  entry = each("0", "1e-20", "-1e-20", "-1e-13", "-1/1000000007", "-1e-9")
  matrix = Matrix.parse("{entry} -1; 1 0")
  order = [Pivot { row: 0, column: 0 }, Pivot { row: 1, column: 1 }]
  exact = exact_factors(matrix.whole_rows(), order) else panic("it factors")
  floats = matrix.rows.map(row => row.map(x => x.to_float()))
  expect factor(floats, order).map(found => found.outputs) == exact.outputs
  expect factor(matrix.rows, order) == exact
  expect exact.outputs[0].is_negated == (entry == "-1e-9")
}
