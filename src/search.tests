import random
import ./helpers { Bands, any_costs, any_range, any_width, exact_draft }
import ./matrices { Kind, any_matrix, matrix_of, rounded_matrix, turned_matrix }
import ./plain_draft { product_of }
import ./plain_search

const plenty = 15_000

fn scores(drafts: [Draft]) -> List<(Int, F64)> {
  drafts.map(found => (Int(found.bounds.width()), found.bounds.error().to_float()))
}

test "every permutation is listed once" {
  all = permutations(4)
  expect Set.of(all).size == 24 and all.all(order => order.sorted() == [0, 1, 2, 3])
  expect order_count(4) == 24 * 24 and order_count(20) is none
}

test "the search finds the color transform of JPEG 2000" {
  drafts = best_drafts(Matrix.parse(matrices.color), Range.unsigned(8), 64, plenty)
  expect scores(drafts) == [(11, 0.5)] and drafts[0].steps().size == 3
}

test "no order is both as narrow as the search's, and more accurate" (
  bands: Bands<2, 3>,
  seed: u64,
) {
  expect_unbeaten(any_matrix(bands, seed), _ => true)
}

// This leaves out an order that divides one rounding error by another. That can happen to give a
// good coefficient, but no estimate could foresee it.
test "no order beats the search's, once the entries have been rounded to floats" (
  bands: Bands<2, 3>,
  seed: u64,
) {
  matrix = rounded_matrix(bands, seed)
  probes = matrix.rows.map(row => row.map(Probe.of))
  expect_unbeaten(matrix, order => factor(probes, order) is not none)
}

test "an order whose step drifts by exactly 1/64 isn't missed" {
  expect_unbeaten(Matrix.parse("3/2 -3/2 0; 0 0 1/3; 1 1 3/2"), _ => true)
}

fn expect_unbeaten(matrix: Matrix, is_rival: fn([Pivot]) -> Bool) {
  bands = matrix.size()
  found = scores(best_drafts(matrix, Range.unsigned(12), 64, plenty))
  expect every at in 1..found.size {
    found[at - 1].0 < found[at].0 and found[at - 1].1 >= found[at].1
  }

  for rows in permutations(bands) {
    for columns in permutations(bands) {
      order = List.filled_by(bands, at => Pivot { row: rows[at], column: columns[at] })
      if not is_rival(order) { continue }
      rival = exact_draft(matrix, order, Range.unsigned(12), 64) else continue
      (width, error) = scores([rival])[0]
      expect found.any(score => score.0 <= width and score.1 <= error + 1e-6)
    }
  }
}

test "with too many orders to try them all, swaps improve on the greedy ones" {
  matrix = any_matrix(6, 1)
  greedy = scores(best_drafts(matrix, Range.unsigned(12), 64, 0))
  searched = scores(best_drafts(matrix, Range.unsigned(12), 64, plenty))
  expect searched[searched.size - 1].1 < greedy[greedy.size - 1].1
  expect searched[0].0 <= greedy[0].0
}

test "a matrix that floats mistake for the identity still factors" {
  matrix = Matrix.parse("1.000000000000000001 0; 0 1/1.000000000000000001")
  drafts = best_drafts(matrix, Range.unsigned(8), 64, plenty)
  expect not drafts.is_empty()
    and drafts.all(found => product_of(found.checked_factors()) == matrix.rows)
}

// An order that looks better than it is keeps a really good one from being drafted.
test "each leading order is as accurate as floats made it out" (bands: Bands<1, 8>, seed: u64) {
  (matrix, input) =
    (each(rounded_matrix(bands, seed), turned_matrix(bands, seed)), Range.unsigned(12))
  rows = matrix.rows.map(row => row.map(Probe.of))
  trials = search_orders(rows, List.filled(bands, 1.0), input, 64, 1000).leaders
  expect not trials.is_empty()
  for trial in trials {
    exact = exact_draft(matrix, trial.order, input, 64)
    expect exact is some(found) and found.bounds.error().to_float() < trial.score.error + 0.01
  }
}

type Budget = Int where 0 <= it <= 400

test "the search ends with the plain one's orders, wherever its budget runs out" (
  kind: Kind,
  bands: Bands<1, 8>,
  max_orders: Budget,
  seed: u64,
) {
  var rng = random.new(seed)
  matrix = each(matrix_of(kind, bands, seed), turned_matrix(bands, seed))
  rows = matrix.rows.map(row => row.map(Probe.of))
  (input, max_width) = (any_range(edit rng), any_width(edit rng))
  costs = any_costs(bands, edit rng)
  found = search_orders(rows, costs, input, max_width, max_orders).leaders
  plain = plain_search.leading_trials(rows, costs, input, max_width, max_orders)
  expect found.map(trial => trial.order) == plain.map(trial => trial.order)
}

fn Findings.scores(self) -> List<Estimate> {
  @leaders.map(trial => trial.score).sorted_by(score => score.width)
}

test "a search under a limit scores as well when it reuses the one with no limit" (
  kind: Kind,
  bands: Bands<1, 4>,
  seed: u64,
) {
  var rng = random.new(seed)
  matrix = each(matrix_of(kind, bands, seed), turned_matrix(bands, seed))
  rows = matrix.rows.map(row => row.map(Probe.of))
  (input, costs) = (any_range(edit rng), any_costs(bands, edit rng))
  max_width = min(input.width() + rng.below(32), 64)
  unlimited = search_orders(rows, costs, input, 64, plenty)
  expect search_orders(rows, costs, input, max_width, plenty, unlimited).scores()
    == search_orders(rows, costs, input, max_width, plenty).scores()
}
