import random
import ./factor { factor }
import ./helpers { Bands, any_order }
import ./matrices { Kind, any_matrix, dense_matrix, matrix_of }
import ./matrix { Matrix }

test "the shears are the ones that elimination in fractions gives" (
  kind: Kind,
  bands: Bands<1, 6>,
  seed: u64,
) {
  var rng = random.new(seed)
  (matrix, order) = (matrix_of(kind, bands, seed), any_order(bands, edit rng))
  expect exact_factors(matrix.whole_rows(), order) == factor(matrix.rows, order)
}

// These orders have direct pivots, before, between and after the others.
test "a matrix that's mostly triangular gets the shears that elimination in fractions gives" (
  seed: u64,
) {
  var rng = random.new(seed)
  (mixed, size) = (rng.below(3) + 1, 4 + rng.below(4))
  block = any_matrix(mixed, seed).rows
  rows = List.filled_by(size, row => List.filled_by(size, column => {
    if row < mixed and column < mixed { return block[row][column] }
    if row == column { return Fraction.new(2 * rng.below(2) - 1) }
    if row < column and rng.below(2) == 0 {
      Fraction.new(rng.below(9) - 4, 3)
    } else {
      Fraction.new(0)
    }
  }))

  matrix = Matrix.new(rows)
  for _ in 0..20 {
    var order = List.filled_by(size, at => Pivot { row: at, column: at })
    rng.shuffle(edit order)
    expect exact_factors(matrix.whole_rows(), order) == factor(rows, order)
  }
}

test "a dense matrix of ten bands gets the shears that elimination in fractions gives" {
  var rng = random.new(1)
  (matrix, order) = (dense_matrix(10, 6, 1), any_order(10, edit rng))
  expect exact_factors(matrix.whole_rows(), order) == factor(matrix.rows, order)
}

test "a pivot near zero gets the sign that floats give it" {
  entry = each("0", "1e-20", "-1e-20", "-1e-13", "-1/1000000007", "-1e-9")
  matrix = Matrix.parse("{entry} -1; 1 0")
  order = [Pivot { row: 0, column: 0 }, Pivot { row: 1, column: 1 }]
  exact = exact_factors(matrix.whole_rows(), order) else panic("it factors")
  floats = matrix.rows.map(row => row.map(x => x.to_float()))
  expect factor(floats, order).map(found => found.outputs) == exact.outputs
  expect factor(matrix.rows, order) == exact
  expect exact.outputs[0].is_negated == (entry == "-1e-9")
}
