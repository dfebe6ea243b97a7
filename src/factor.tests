import random
import ./fraction { Fraction }
import ./helpers { Bands }
import ./matrices { any_matrix }
import ./matrix { Matrix }
import ./plain_draft { product_of }

fn pivots(pairs: [(Int, Int)]) -> List<Pivot> {
  pairs.map(((row, column)) => Pivot { row, column })
}

fn described(factors: Factors<Fraction>) -> List<Text> {
  factors.shears.map(shear => "{shear.target} += {shear.coefficients}")
}

test "a rotation is the three shears of the textbook" {
  rows = Matrix.parse(matrices.rotation).rows
  factors = factor(rows, pivots([(0, 0), (1, 1)])) else panic("it factors")
  expect described(factors) == ["1 += [1/2, 0]", "0 += [0, -4/5]", "1 += [1/2, 0]"]
}

test "the color transform needs no opening shear" {
  rows = Matrix.parse(matrices.color).rows
  factors = factor(rows, pivots([(1, 2), (2, 0), (0, 1)])) else panic("it factors")
  expect described(factors) == ["2 += [0, -1, 0]", "0 += [0, -1, 0]", "1 += [1/4, 0, 1/4]"]
}

test "a scaling can't pivot on its diagonal" {
  rows = Matrix.parse("2 0; 0 1/2").rows
  expect factor(rows, pivots([(0, 0), (1, 1)])) is none
  expect factor(rows, pivots([(1, 0), (0, 1)])).map(found => product_of(found)) == rows
}

// Runs the shears on one vector, to check them without the help of `product_of`.
fn applied(factors: Factors<Fraction>, vector: [Fraction]) -> List<Fraction> {
  var bands = copy vector
  for shear in factors.shears {
    expect shear.coefficients[shear.target].is_zero()
    bands[shear.target] = bands[shear.target].add(dot(shear.coefficients, bands))
  }

  factors.outputs.map(
    output => bands[output.band].mul(Fraction.new(if output.is_negated { -1 } else { 1 }))
  )
}

fn dot(xs: [Fraction], ys: [Fraction]) -> Fraction {
  var sum = Fraction.new(0)
  for at, x in xs { sum = sum.add(x.mul(ys[at])) }
  sum
}

test "any order that factors gives the matrix exactly" (
  bands: Bands<1, 5>,
  seed: u64,
  vector: [i16; 5],
) {
  rows = any_matrix(bands, seed).rows
  var rng = random.new(seed)
  var row_order = List.filled_by(bands, i => i)
  var column_order = copy row_order
  rng.shuffle(edit row_order)
  rng.shuffle(edit column_order)
  factors =
    factor(rows, pivots(List.filled_by(bands, i => (row_order[i], column_order[i])))) else return
  input = vector[..bands].map(x => Fraction.new(x))
  expect applied(factors, input) == rows.map(row => dot(row, input))
  expect product_of(factors) == rows
  expect factors.shears.size <= bands + 1
}

test "the greedy order factors, whichever band is spare" (bands: Bands<1, 5>, seed: u64) {
  rows = any_matrix(bands, seed).rows
  for spare in 0..bands {
    order = greedy_order(rows, spare) else panic("there is always an order")
    expect factor(rows, order).map(found => product_of(found)) == rows
  }
}

test "a triangular matrix is its own shears, however its bands are shuffled or negated" {
  rows = Matrix.parse("0 0 1; 3 -1 1/2; 1 0 -2").rows
  factors = factor(rows, triangular_order(rows) else panic("it has one")) else panic("it factors")
  expect described(factors) == ["1 += [-3, 0, -1/2]", "0 += [0, 0, -2]"]
  expect triangular_order(Matrix.parse(each(matrices.rotation, "2 0; 1 1/2")).rows) is none
}

test "a rotation in floats has the same shears as in fractions" {
  factors =
    factor<F64>([[0.6, -0.8], [0.8, 0.6]], pivots([(0, 0), (1, 1)])) else panic("it factors")
  expect factors.shears.map(shear => shear.coefficients.sum().to_fixed(6))
    == ["0.500000", "-0.800000", "0.500000"]
}
