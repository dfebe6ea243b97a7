import random
import ./factor { Output, factor }
import ./helpers { Bands, any_order }
import ./matrices { Kind, matrix_of }
import ./plain_draft { product_of }

fn small_fraction(edit rng: random.Rng) -> Fraction {
  Fraction.new(rng.below(5) - 2, rng.below(3) + 1)
}

// Unlike a plan's, these shears may change a band many times, or never.
fn any_factors(bands: Size, edit rng: random.Rng) -> Factors<Fraction> {
  shears = List.filled_by(rng.below(2 * bands + 2), _ => {
    target = rng.below(bands)
    var coefficients = List.filled_by(bands, _ => small_fraction(edit rng))
    coefficients[target] = Fraction.new(0)
    Shear { target, coefficients }
  })

  outputs = any_order(bands, edit rng)
    .map(pivot => Output { band: pivot.column, is_negated: rng.below(2) == 0 })
  Factors { shears, outputs }
}

fn expect_only_the_product(factors: Factors<Fraction>) {
  product = product_of(factors)
  expect multiplies_out(factors, product.map(WholeRow.of))

  nudge = Fraction.parse("1e-30") else panic("it's a number")
  for row in 0..product.size {
    for column in 0..product.size {
      var wrong = copy product
      wrong[row][column] = wrong[row][column].add(nudge)
      expect not multiplies_out(factors, wrong.map(WholeRow.of))
    }
  }
}

test "any shears multiply out to their product, and to nothing near it" (
  bands: Bands<1, 5>,
  seed: u64,
) {
  var rng = random.new(seed)
  expect_only_the_product(any_factors(bands, edit rng))
}

test "a matrix's factors multiply out to their product, and to nothing near it" (
  kind: Kind,
  bands: Bands<1, 5>,
  seed: u64,
) {
  var rng = random.new(seed)
  expect_only_the_product(
    factor(matrix_of(kind, bands, seed).rows, any_order(bands, edit rng)) else return
  )
}

test "two outputs can't share a band" {
  factors = Factors<Fraction> {
    shears: [],
    outputs: List.filled(2, Output { band: 0, is_negated: false }),
  }

  expect not multiplies_out(factors, product_of(factors).map(WholeRow.of))
}
