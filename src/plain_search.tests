// The plain version of the search, which drafts one order at a time.
import ./factor { Pivot, factor, greedy_order }
import ./plain_draft { costliest, draft }
import ./probe { Probe }
import ./range { Range, Width }
import ./search { Goal }

// Returns the best order of each width.
pub fn leading_trials(
  rows: [List<Probe>],
  error_costs: [F64],
  input: Range,
  max_width: Width,
  max_orders: Size,
) -> List<Trial> {
  var search = Search { rows, error_costs, input, max_width, orders_left: max_orders }
  var order_count = 1.0
  for n in 1..=rows.size { order_count *= F64(n * n) }
  if order_count <= F64(max_orders) { search.try_all() } else { search.try_some() }
  search.leaders.values()
}

pub data Trial { order: List<Pivot>, error: F64, width: Width, band_width: Width, step_count: Size }

fn Trial.beats(self, other: Trial, goal: Goal) -> Bool {
  match goal {
    :least_error => (@error, @width, @tie_break()) < (other.error, other.width, other.tie_break())
    :least_width => (@width, @error, @tie_break()) < (other.width, other.error, other.tie_break())
  }
}

fn Trial.tie_break(self) -> (Int, Int) { (@band_width, @step_count) }

type Search {
  rows: List<List<Probe>>,
  error_costs: List<F64>,
  input: Range,
  max_width: Width,
  orders_left: Size,

  // The best order so far of each width.
  leaders: Map<Int, Trial> = Map(),
}

// Returns none if the order can't be used, or if no more may be tried.
fn Search.try_order(edit self, order: [Pivot]) -> Trial? {
  if @orders_left == 0 { return none }
  @orders_left -= 1

  if factor(@rows, order) is none { return none }
  found = try draft(@rows.map(row => row.map(entry => entry.value)), order, @input, @max_width)
  trial = Trial {
    order: copy order,

    // Without this, the floats' noise would settle what are really ties.
    error: costliest(found.bounds.errors, @error_costs).round_to(7),
    width: found.bounds.width(),
    band_width: found.bounds.band_width,
    step_count: found.steps.size,
  }

  if not trial.error.is_finite() { return none }
  edit leader = @leaders.get_or_insert(trial.width, trial)
  if trial.beats(leader, :least_error) { leader = trial }
  trial
}

fn Search.try_all(edit self) {
  orders = permutations(@rows.size)
  for rows in orders {
    for columns in orders {
      _ = @try_order(List.filled_by(rows.size, at => Pivot { row: rows[at], column: columns[at] }))
    }
  }
}

fn permutations(size: Size) -> List<List<Size>> {
  var all: List<List<Size>> = [[]]
  for next in 0..size {
    all = all.flat_map(shorter => List.filled_by(next + 1, at => {
      var longer = copy shorter
      longer.insert(next - at, next)
      longer
    }))
  }

  all
}

// Tries the greedy order for each spare band, and then improves the best of those for each goal.
fn Search.try_some(edit self) {
  for spare in 0..@rows.size {
    if greedy_order(@rows, spare) is some(order) { _ = @try_order(order) }
  }

  for goal in Goal.all {
    var start: Trial? = none
    for _, trial in @leaders {
      if start is not some(best) or trial.beats(best, goal) { start = trial }
    }

    if start is some(trial) { @climb(trial, goal) }
  }
}

// Swaps two pivots, or just their rows or their columns, for as long as some swap helps.
fn Search.climb(edit self, take start: Trial, goal: Goal) {
  var best = start

  // Each round tries at least one order, so there can't be more rounds than this.
  for _ in 0..@orders_left {
    var has_improved = false
    for later in 1..best.order.size {
      for earlier in 0..later {
        for order in swaps(best.order, earlier, later) {
          trial = @try_order(order) else continue
          if trial.beats(best, goal) {
            best = trial
            has_improved = true
          }
        }
      }
    }

    if not has_improved { return }
  }
}

fn swaps(order: [Pivot], i: Size, j: Size) -> List<List<Pivot>> {
  (a, b) = (order[i], order[j])
  (across, back) = (Pivot { row: a.row, column: b.column }, Pivot { row: b.row, column: a.column })
  [(b, a), (across, back), (back, across)].map(((at_i, at_j)) => {
    var swapped = copy order
    swapped[i] = at_i
    swapped[j] = at_j
    swapped
  })
}
