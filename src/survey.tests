import ./factor { factor }
import ./helpers { Bands, all_orders, exact_draft }
import ./matrices { any_matrix, rounded_matrix }
import ./plain_draft { product_of }

const plenty = 15_000

fn scores(drafts: [Draft]) -> List<(Int, F64)> {
  drafts.map(found => (Int(found.bounds.width()), found.bounds.error().to_float()))
}

test "the search finds the color transform of JPEG 2000" {
  drafts = best_drafts(Matrix.parse(matrices.color), Range.unsigned(8), 64, plenty)
  expect scores(drafts) == [(11, 0.5)] and drafts[0].steps().size == 3
}

test "no order is both as narrow as the search's, and more accurate" (
  bands: Bands<2, 3>,
  seed: u64,
) {
  expect_unbeaten(any_matrix(bands, seed), _ => true)
}

// This leaves out an order that divides one rounding error by another. That can happen to give a
// good coefficient, but no estimate could foresee it.
test "no order beats the search's, once the entries have been rounded to floats" (
  bands: Bands<2, 3>,
  seed: u64,
) {
  matrix = rounded_matrix(bands, seed)
  probes = matrix.rows.map(row => row.map(Probe.of))
  expect_unbeaten(matrix, order => factor(probes, order) is not none)
}

test "an order whose step drifts by exactly 1/64 isn't missed" {
  expect_unbeaten(Matrix.parse("3/2 -3/2 0; 0 0 1/3; 1 1 3/2"), _ => true)
}

fn expect_unbeaten(matrix: Matrix, is_rival: fn([Pivot]) -> Bool) {
  found = scores(best_drafts(matrix, Range.unsigned(12), 64, plenty))
  expect every at in 1..found.size {
    found[at - 1].0 < found[at].0 and found[at - 1].1 >= found[at].1
  }

  for order in all_orders(matrix.size()) {
    if not is_rival(order) { continue }
    rival = exact_draft(matrix, order, Range.unsigned(12), 64) else continue
    (width, error) = scores([rival])[0]
    expect found.any(score => score.0 <= width and score.1 <= error + 1e-6)
  }
}

test "with too many orders to try them all, swaps improve on the greedy ones" {
  matrix = any_matrix(6, 1)
  greedy = scores(best_drafts(matrix, Range.unsigned(12), 64, 0))
  searched = scores(best_drafts(matrix, Range.unsigned(12), 64, plenty))
  expect searched[searched.size - 1].1 < greedy[greedy.size - 1].1
  expect searched[0].0 <= greedy[0].0
}

test "a matrix that floats mistake for the identity still factors" {
  matrix = Matrix.parse("1.000000000000000001 0; 0 1/1.000000000000000001")
  drafts = best_drafts(matrix, Range.unsigned(8), 64, plenty)
  expect not drafts.is_empty()
    and drafts.all(found => product_of(found.checked_factors()) == matrix.rows)
}
