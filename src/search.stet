// Compares pivot orders for error and width. Floats rank the orders, and only the few that no other
// beats on both counts are drafted exactly, so a float's rounding never gets into a plan.
import ./draft { Draft, draft }
import ./factor { Pivot, greedy_order }
import ./fraction { Fraction }
import ./matrix { Matrix }
import ./range { Range, Width }
import ./scalar { Scalar }

// Returns drafts from the narrowest to the most accurate, each wider than the one before and with
// less error. The list is empty if nothing that was tried fits. The determinant must be 1 or -1.
pub fn best_drafts(
  matrix: Matrix,
  input: Range,
  max_width: Width,
  max_orders: Size,
) -> List<Draft<Fraction>> {
  claim every found in result { found.bounds.width() <= max_width }

  rows = matrix.rows.map(row => row.map(entry => entry.to_float()))
  var search = Search { rows, input, max_width, orders_left: max_orders }
  if order_count(matrix.size()) is some(count) and count <= max_orders {
    search.try_all()
  } else {
    search.try_some()
  }

  proposed = unbeaten(search.leaders.values(), trial => trial.width, (a, b) => a.error < b.error)
  var drafts = proposed.filter_map(trial => draft(matrix.rows, trial.order, input, max_width))

  // Floats can't tell a very small entry from zero, so none of their orders may work.
  if drafts.is_empty() {
    for spare in 0..matrix.size() {
      order = greedy_order(matrix.rows, spare) else panic("the matrix isn't singular")
      if draft(matrix.rows, order, input, max_width) is some(found) { drafts.push(found) }
    }
  }

  unbeaten(
    drafts,
    found => found.bounds.width(),
    (a, b) => a.bounds.error().is_less(b.bounds.error()),
  )
}

// Keeps the items that have less error than all that are narrower, and the best of each width.
fn unbeaten<T: Owned + Copy>(
  items: [T],
  width: fn(T) -> Int,
  has_less_error: fn(T, T) -> Bool,
) -> List<T> {
  claim every item in result {
    any given in items { identical(item, given) }
  }

  var kept = List<T>()
  for item in items.sorted_by(width) {
    if kept.last() is some(previous) {
      if not has_less_error(item, previous) { continue }
      if width(item) == width(previous) { _ = kept.pop() }
    }

    kept.push(item)
  }

  kept
}

// Returns (size!)^2, or none if that's too large for an Int.
fn order_count(size: Size) -> Int? {
  var count = 1
  for n in 1..=size { count = try count.checked_mul(n * n) }
  count
}

data Trial { order: List<Pivot>, error: F64, width: Width, band_width: Width, step_count: Size }

pub type Goal = least_error | least_width

fn Trial.beats(self, other: Trial, goal: Goal) -> Bool {
  match goal {
    :least_error => (@error, @width, @tie_break()) < (other.error, other.width, other.tie_break())
    :least_width => (@width, @error, @tie_break()) < (other.width, other.error, other.tie_break())
  }
}

fn Trial.tie_break(self) -> (Int, Int) { (@band_width, @step_count) }

type Search {
  rows: List<List<F64>>,
  input: Range,
  max_width: Width,
  orders_left: Size,

  // The best order so far of each width.
  leaders: Map<Int, Trial> = Map(),
}

// Returns none if the order can't be used, or if no more may be tried.
fn Search.try_order(edit self, order: [Pivot]) -> Trial? {
  if @orders_left == 0 { return none }
  @orders_left -= 1

  found = try draft(@rows, order, @input, @max_width)
  trial = Trial {
    order: copy order,

    // Without this, the floats' noise would settle what are really ties.
    error: found.bounds.error().round_to(7),
    width: found.bounds.width(),
    band_width: found.bounds.band_width,
    step_count: found.steps.size,
  }

  if not trial.error.is_finite() { return none }
  edit leader = @leaders.get_or_insert(trial.width, trial)
  if trial.beats(leader, :least_error) { leader = trial }
  trial
}

fn Search.try_all(edit self) {
  orders = permutations(@rows.size)
  for rows in orders {
    for columns in orders {
      _ = @try_order(List.filled_by(rows.size, at => Pivot { row: rows[at], column: columns[at] }))
    }
  }
}

fn permutations(size: Size) -> List<List<Size>> {
  var all: List<List<Size>> = [[]]
  for next in 0..size {
    all = all.flat_map(shorter => List.filled_by(next + 1, at => {
      var longer = copy shorter
      longer.insert(next - at, next)
      longer
    }))
  }

  all
}

// Tries the greedy order for each spare band, and then improves the best of those for each goal.
fn Search.try_some(edit self) {
  for spare in 0..@rows.size {
    if greedy_order(@rows, spare) is some(order) { _ = @try_order(order) }
  }

  for goal in Goal.all {
    var start: Trial? = none
    for _, trial in @leaders {
      if start is not some(best) or trial.beats(best, goal) { start = trial }
    }

    if start is some(trial) { @climb(trial, goal) }
  }
}

// Swaps two pivots, or just their rows or their columns, for as long as some swap helps.
fn Search.climb(edit self, take start: Trial, goal: Goal) {
  var best = start

  // Each round tries at least one order, so there can't be more rounds than this.
  for _ in 0..@orders_left {
    var has_improved = false
    for later in 1..best.order.size {
      for earlier in 0..later {
        for order in swaps(best.order, earlier, later) {
          trial = @try_order(order) else continue
          if trial.beats(best, goal) {
            best = trial
            has_improved = true
          }
        }
      }
    }

    if not has_improved { return }
  }
}

fn swaps(order: [Pivot], i: Size, j: Size) -> List<List<Pivot>> {
  (a, b) = (order[i], order[j])
  (across, back) = (Pivot { row: a.row, column: b.column }, Pivot { row: b.row, column: a.column })
  [(b, a), (across, back), (back, across)].map(((at_i, at_j)) => {
    var swapped = copy order
    swapped[i] = at_i
    swapped[j] = at_j
    swapped
  })
}
