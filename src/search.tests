import random
import ./helpers { Bands, any_costs, any_range, any_width, exact_draft }
import ./matrices { Kind, matrix_of, rounded_matrix, turned_matrix }
import ./plain_search

const plenty = 15_000

test "every permutation is listed once" {
  all = permutations(4)
  expect Set.of(all).size == 24 and all.all(order => order.sorted() == [0, 1, 2, 3])
  expect order_count(4) == 24 * 24 and order_count(20) is none
}

// An order that looks better than it is keeps a really good one from being drafted.
test "each leading order is as accurate as floats made it out" (bands: Bands<1, 8>, seed: u64) {
  (matrix, input) =
    (each(rounded_matrix(bands, seed), turned_matrix(bands, seed)), Range.unsigned(12))
  rows = matrix.rows.map(row => row.map(Probe.of))
  trials = Searcher { rows, error_costs: List.filled(bands, 1.0), input, max_orders: 1000 }.search(
    64
  ).leaders
  expect not trials.is_empty()
  for trial in trials {
    exact = exact_draft(matrix, trial.order, input, 64)
    expect exact is some(found) and found.bounds.error().to_float() < trial.score.error + 0.01
  }
}

type Budget = Int where 0 <= it <= 400

test "the search ends with the plain one's orders, wherever its budget runs out" (
  kind: Kind,
  bands: Bands<1, 8>,
  max_orders: Budget,
  seed: u64,
) {
  var rng = random.new(seed)
  matrix = each(matrix_of(kind, bands, seed), turned_matrix(bands, seed))
  rows = matrix.rows.map(row => row.map(Probe.of))
  (input, max_width) = (any_range(edit rng), any_width(edit rng))
  costs = any_costs(bands, edit rng)
  found = Searcher { rows, error_costs: costs, input, max_orders }.search(max_width).leaders
  plain = plain_search.leading_trials(rows, costs, input, max_width, max_orders)
  expect found.map(trial => trial.order) == plain.map(trial => trial.order)
}

fn Findings.scores(self) -> List<Estimate> {
  @leaders.map(trial => trial.score).sorted_by(score => score.width)
}

test "a search under a limit scores as well when it reuses the one with no limit" (
  kind: Kind,
  bands: Bands<1, 4>,
  seed: u64,
) {
  var rng = random.new(seed)
  matrix = each(matrix_of(kind, bands, seed), turned_matrix(bands, seed))
  rows = matrix.rows.map(row => row.map(Probe.of))
  (input, costs) = (any_range(edit rng), any_costs(bands, edit rng))
  max_width = min(input.width() + rng.below(32), 64)
  searcher = Searcher { rows, error_costs: costs, input, max_orders: plenty }
  expect searcher.search_again(max_width, searcher.search(64)).scores()
    == searcher.search(max_width).scores()
}
