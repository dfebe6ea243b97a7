// Ranks pivot orders for error and width by their estimates, which are made in floats, a batch at a
// time. It tries every order if it may, and otherwise climbs from the greedy ones.
import parallel
import ./estimate { Estimate, Estimator, lanes }
import ./factor { Pivot, factor, greedy_order }
import ./fraction { Fraction }
import ./probe { Probe }
import ./range { Range, Width }
import ./unbeaten { unbeaten }

// Returns (size!)^2, or none if that's too large for an Int.
fn order_count(size: Size) -> Int? {
  var count = 1
  for n in 1..=size { count = try count.checked_mul(n * n) }
  count
}

fn can_try_all(size: Size, max_orders: Size) -> Bool {
  order_count(size) is some(count) and count <= max_orders
}

data Trial { order: List<Pivot>, score: Estimate }

pub type Goal = least_error | least_width

fn beats(a: Estimate, b: Estimate, goal: Goal) -> Bool {
  match goal {
    :least_error => (a.error, a.width, tie_break(a)) < (b.error, b.width, tie_break(b))
    :least_width => (a.width, a.error, tie_break(a)) < (b.width, b.error, tie_break(b))
  }
}

fn tie_break(score: Estimate) -> (Int, Int) { (score.band_width, score.step_count) }

pub type Findings {
  // The best order of each width.
  leaders: List<Trial>,

  // A search only has these if it estimated every order.
  widths: OrderWidths? = none,
}

// The estimated width of every order, by its number in `each_order`. One that can't be used, or
// didn't fit, has none.
type OrderWidths { by_number: List<u8?> }

fn OrderWidths.fits(self, number: Size, max_width: Width) -> Bool {
  @by_number[number] is some(width) and width <= max_width
}

pub fn Findings.unbeaten_orders(self) -> List<List<Pivot>> {
  exact = @leaders.map(trial => {
    (trial, Fraction.of_float(trial.score.error) else panic("a leader's error is finite"))
  })

  unbeaten(exact, ((trial, _)) => trial.score.width, ((_, error)) => error)
    .map(((trial, _)) => trial.order)
}

// What all the searches of one matrix share. An order's error is the largest of its outputs'
// errors, each times its cost.
pub data Searcher {
  rows: List<List<Probe>>,
  error_costs: List<F64>,
  input: Range,
  max_orders: Size,
}

pub fn Searcher.search(self, max_width: Width) -> Findings {
  var search = Search.new(self, max_width)
  if not can_try_all(@rows.size, @max_orders) {
    search.try_some()
    return Findings { leaders: search.leaders }
  }

  widths = OrderWidths { by_number: search.try_each(_ => true) }
  Findings { leaders: search.leaders, widths }
}

// Like `search`, given what that found under a higher limit.
//
// An order that already fitted this limit would get the same estimate again. So only the others are
// tried, and a limit that few orders exceed takes little time.
pub fn Searcher.search_again(self, max_width: Width, earlier: Findings) -> Findings {
  widths = earlier.widths else return @search(max_width)
  var search = Search.new(self, max_width)
  search.leaders = earlier.leaders.filter(trial => trial.score.width <= max_width)
  _ = search.try_each(number => not widths.fits(number, max_width))
  Findings { leaders: search.leaders }
}

// Each of these can keep a core busy.
const estimator_count = 4

// How many orders are estimated together, when none of them depends on another's result.
const most_batch_orders = 1024

// With fewer bands, estimates are too quick to be worth handing to other cores a few at a time.
const least_shared_size = 8

type Search {
  size: Size,
  rows: List<List<Probe>>,
  estimators: List<Estimator>,
  orders_left: Size,

  // The orders to estimate together, end to end.
  batch: List<Pivot> = [],

  // The best order so far of each width.
  leaders: List<Trial> = [],
}

fn Search.new(searcher: Searcher, max_width: Width) -> Search {
  floats = searcher.rows.map(row => row.map(entry => entry.value))
  estimator = Estimator.new(floats, searcher.error_costs, searcher.input, max_width)
  Search {
    size: floats.size,
    rows: searcher.rows,
    estimators: List.filled(estimator_count, estimator),
    orders_left: searcher.max_orders,
  }
}

// Returns an estimate for each order of the batch, and perhaps some more after those.
fn Search.estimate_batch(edit self) -> List<Estimate?> {
  run_size = lanes * @size
  for i in @batch.size..@batch.size.ceil_div(run_size) * run_size { @batch.push(@batch[i % @size]) }

  var estimates = List<Estimate?>.filled(@batch.size / @size, none)
  share = (@batch.size / run_size).ceil_div(@estimators.size) * lanes
  (size, batch) = (@size, @batch[..])
  edit estimators = @estimators[..]
  parallel.each_index(estimates.size.ceil_div(share), core => {
    edit mine = estimates.chunk_up_to(core, share)
    for first in 0..mine.size by lanes {
      orders = batch[(core * share + first) * size..][..run_size]
      mine[first..first + lanes].copy_from(estimators[core].run(orders))
    }
  })

  estimates
}

// Counts one order of the batch as tried, and returns its score if it's now the best of its width.
fn Search.record(edit self, index: Size, estimate: Estimate?) -> Estimate? {
  if @orders_left == 0 { return none }
  @orders_left -= 1

  // Without this rounding, the floats' noise would settle what are really ties.
  found = try estimate
  score = Estimate { ..found, error: found.error.round_to(7) }
  if not score.error.is_finite() { return none }

  rival = @leaders.find_where(trial => trial.score.width == score.width)
  if rival is some(at) and not beats(score, @leaders[at].score, :least_error) { return none }

  // The estimate is wrong if it took a pivot for 1 or -1 that's only nearly so, and the spare band
  // can't make up the difference.
  order = @batch.chunk(index, @size)
  if factor(@rows, order) is none { return none }

  trial = Trial { order, score }
  if rival is some(at) { @leaders[at] = trial } else { @leaders.push(trial) }
  score
}

// Tries each order of the batch, and empties it. Returns their estimated widths.
fn Search.try_batch(edit self) -> List<u8?> {
  used = @batch.size / @size
  if used == 0 { return [] }
  estimates = @estimate_batch()
  for index in 0..used { _ = @record(index, estimates[index]) }
  @batch.clear()
  estimates[..used].map(estimate => estimate.map(found => u8(found.width)))
}

// Tries the orders whose numbers are wanted, and returns their estimated widths in turn.
fn Search.try_each(edit self, is_wanted: fn(Size) -> Bool) -> List<u8?> {
  var widths = List<u8?>()
  each_order(@size, (number, rows, columns) => {
    if not is_wanted(number) { return }
    for at, row in rows { @batch.push(Pivot { row, column: columns[at] }) }
    if @batch.size == most_batch_orders * @size { widths += @try_batch() }
  })

  widths + @try_batch()
}

// Visits every order's rows and columns, and numbers the orders from 0 as it goes.
fn each_order(size: Size, visit: fn(Size, [Size], [Size])) {
  all = permutations(size)
  for i, rows in all {
    for j, columns in all { visit(i * all.size + j, rows, columns) }
  }
}

fn permutations(size: Size) -> List<List<Size>> {
  var all: List<List<Size>> = [[]]
  for next in 0..size {
    all = all.flat_map(shorter => List.filled_by(next + 1, at => {
      var longer = copy shorter
      longer.insert(next - at, next)
      longer
    }))
  }

  all
}

// Tries the greedy order for each spare band, and then improves the best of those for each goal.
fn Search.try_some(edit self) {
  rows = @rows[..]
  greedy = parallel.filled_by(@size, spare => greedy_order(rows, spare)).filter_map(order => order)
  for order in greedy { @batch.extend(order) }
  _ = @try_batch()

  for goal in Goal.all {
    var start: Trial? = none
    for trial in @leaders {
      if start is not some(best) or beats(trial.score, best.score, goal) { start = trial }
    }

    if start is some(trial) { @climb(trial, goal) }
  }
}

// Swaps two pivots, or just their rows or their columns, for as long as some swap helps.
//
// All three swaps of a pair start from the order that was best when the pair came up. A batch looks
// ahead as if none will help, and its later pairs are dropped if one does.
fn Search.climb(edit self, take start: Trial, goal: Goal) {
  swaps = all_swaps(@size)
  lookahead = if @size < least_shared_size { lanes } else { lanes * estimator_count }
  var best = start, base = copy best.order, next: Size = 0, end = swaps.size

  // Each batch tries at least one order, so there can't be more batches than this.
  for _ in 0..@orders_left {
    if next == end or @orders_left == 0 { break }
    used = min(end - next, lookahead)
    @batch.clear()
    for at in next..next + used {
      is_begun = at - at % swaps_per_pair < next
      @batch.extend(if is_begun { base } else { best.order })
      swaps[at % swaps.size].apply(edit @batch.last_items(@size))
    }

    estimates = @estimate_batch()
    var is_stale = false
    for index in 0..used {
      if next % swaps_per_pair == 0 {
        if is_stale { break }
        base.copy_from(best.order)
      }

      next += 1
      if @record(index, estimates[index]) is some(score) and beats(score, best.score, goal) {
        best = Trial { order: @batch.chunk(index, @size), score }
        is_stale = true
        end = next.round_up(swaps_per_pair) + swaps.size
      }
    }
  }

  // The rest of this round would only repeat what's been tried, but it counts as tried again.
  if swaps.size > 0 {
    @orders_left = max(@orders_left - (end.round_up(swaps.size) - end), 0)
  }
}

table Exchange | moves_rows: Bool | moves_columns: Bool {
  pivots       | true             | true
  columns      | false            | true
  rows         | true             | false
}

const swaps_per_pair = Exchange.all.size

data Swap { earlier: Size, later: Size, exchange: Exchange }

fn all_swaps(size: Size) -> List<Swap> {
  var swaps = List<Swap>()
  for later in 1..size {
    for earlier in 0..later {
      for exchange in Exchange.all { swaps.push(Swap { earlier, later, exchange }) }
    }
  }

  swaps
}

fn Swap.apply(self, edit order: [Pivot]) {
  (a, b) = (order[@earlier], order[@later])
  if @exchange.moves_rows { (order[@earlier].row, order[@later].row) = (b.row, a.row) }
  if @exchange.moves_columns {
    (order[@earlier].column, order[@later].column) = (b.column, a.column)
  }
}
