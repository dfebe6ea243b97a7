import random
import ./draft { rounded }
import ./helpers { Bands, any_order }
import ./matrices { Kind, dense_matrix, faint_matrix, matrix_of }
import ./step { max_shift }

// Returns whether the balls were precise enough to give a sketch.
fn expect_exact_weights(matrix: Matrix, order: [Pivot], bits: Size) -> Bool {
  balls = matrix.rows.map(row => row.map(entry => Ball.of(entry, bits)))
  rough = Sketch.rough(balls, order) else return false
  exact = exact_factors(matrix.whole_rows(), order) else panic("the order can be used")
  expect rough.outputs == exact.outputs and rough.shears.size == exact.shears.size
  for at, shear in exact.shears {
    for shift in 0..=max_shift {
      expect rough.shears[at].rounded(shift) == rounded(shear, shift)
    }
  }

  true
}

type Bits = Int where 1 <= it <= 200

test "a rough sketch has the exact one's weights, however few bits it started from" (
  kind: Kind,
  bands: Bands<1, 6>,
  bits: Bits,
  seed: u64,
) {
  var rng = random.new(seed)
  faint = faint_matrix(bands, seed)
  matrix = each(matrix_of(kind, bands, seed), faint.with_row_divided(0, faint.determinant()))
  _ = expect_exact_weights(matrix, any_order(bands, edit rng), bits)
}

test "enough bits leave no doubt about a dense matrix" (bands: Bands<1, 6>, seed: u64) {
  var rng = random.new(seed)
  expect expect_exact_weights(dense_matrix(bands, 17, seed), any_order(bands, edit rng), 300)
}

const diagonal = [Pivot { row: 0, column: 0 }, Pivot { row: 1, column: 1 }]

fn nudged(text: Str) -> Fraction {
  nudge = Fraction.new(each(-1, 1)).times_ten_to(-100)
  (Fraction.parse(text) else panic("it's a number")).add(nudge)
}

test "a coefficient that's a hair from halfway is in doubt, unless the balls can see the hair" {
  matrix = Matrix.parse("1 {nudged("3/8")}; 0 1")
  _ = expect_exact_weights(matrix, diagonal, 100)
  expect expect_exact_weights(matrix, diagonal, 400)
}

test "a pivot that's a hair from changing its sign is in doubt" {
  matrix = Matrix.parse("{nudged("-1/1000000007")} -1; 1 0")
  expect not expect_exact_weights(matrix, diagonal, 100)
}

test "a coefficient that's nearly whole, very small or far too large leaves no doubt" {
  matrix = Matrix.parse("1 {nudged(each("3", "0", "1e90", "-1e90"))}; 0 1")
  expect expect_exact_weights(matrix, diagonal, 100)
}

// The last shear is exactly zero, but only because thirds cancel.
test "a step that may not be needed is in doubt" {
  expect not expect_exact_weights(Matrix.parse("4/3 1/3; 1 1"), diagonal, 100)
}

test "only a matrix with long entries has balls" {
  (short, long) = (dense_matrix(8, 17, 1), Matrix.parse("1 1e-500; 0 1"))
  expect balls_of(short, short.whole_rows()) is none
  expect balls_of(long, long.whole_rows()) is not none
}
