// Finds a matrix's drafts. A search ranks its orders in floats, and only the few that no other
// beats on both error and width are drafted, with exact bounds. So a float's rounding never gets
// into a plan.
import parallel
import ./ball { Ball }
import ./draft { Draft, draft }
import ./factor { Pivot, greedy_order, triangular_order }
import ./matrix { Matrix }
import ./probe { Probe }
import ./range { Range, Width }
import ./search { Findings, Searcher }
import ./sketch { Sketch, balls_of }
import ./unbeaten { are_among, is_matched, unbeaten_drafts }
import ./whole { WholeRow }

// Returns drafts from the narrowest to the most accurate, each wider than the one before and with
// less error. The list is empty if nothing that was tried fits. The determinant must be 1 or -1.
pub fn best_drafts(
  matrix: Matrix,
  input: Range,
  max_width: Width,
  max_orders: Size,
) -> List<Draft> {
  claim every found in result {
    found.bounds.width() <= max_width and found.bounds.are_for(input, matrix)
  }

  claim every promised in Survey.even(matrix, input, max_orders).promised_drafts(max_width) {
    is_matched(promised, result)
  }

  claim if max_width == widest {
    are_among(result, Survey.even(matrix, input, max_orders).unlimited_drafts)
  }

  var survey = Survey.even(matrix, input, max_orders)
  unbeaten_drafts(survey.drafts_within(max_width))
}

// Finds a matrix's drafts under any width limit.
pub type Survey {
  matrix: read Matrix,
  whole_rows: List<WholeRow>,
  balls: List<List<Ball>>?,
  searcher: Searcher,

  // What the search finds with no width limit, and the drafts that come of it.
  first_findings: Findings,
  pub readonly unlimited_drafts: List<Draft> = [],

  // The greedy order for each spare band, once those have been needed.
  greedy: List<List<Pivot>> = [],
}
  claim @whole_rows.size == @matrix.rows.size
  claim every at, row in @whole_rows { row.stands_for(@matrix.rows[at]) }
  claim every found in @unlimited_drafts { found.bounds.are_for(@searcher.input, @matrix) }

pub spec fn Survey.is_of(self, input: Range, matrix: Matrix) -> Bool {
  @searcher.input == input and @matrix == matrix
}

// A width limit never loses these: the drafts that are found with no limit, and that fit it.
pub spec fn Survey.promised_drafts(self, max_width: Width) -> [Draft] {
  @unlimited_drafts.filter(found => found.bounds.width() <= max_width)
}

// Ranks orders by the largest of their outputs' errors, each times its cost.
pub fn Survey.new(matrix: Matrix, error_costs: [F64], input: Range, max_orders: Size) -> Survey {
  claim result.is_of(input, matrix)

  probes = matrix.rows.map(row => row.map(Probe.of))
  whole_rows = matrix.whole_rows()
  balls = balls_of(matrix, whole_rows)
  searcher = Searcher { rows: probes, error_costs, input, max_orders }
  first_findings = searcher.search(widest)
  var survey = Survey { matrix, whole_rows, balls, searcher, first_findings }

  survey.unlimited_drafts = survey.drafts_of(survey.first_findings.unbeaten_orders(), widest)
  if survey.unlimited_drafts.is_empty() { survey.unlimited_drafts = survey.greedy_drafts(widest) }

  // With many bands, swaps seldom lead to this order, though it's exact for whole numbers.
  if triangular_order(matrix.rows) is some(order) {
    survey.unlimited_drafts += survey.drafts_of([order], widest)
  }

  survey
}

// Ranks orders by their `error_bound`.
pub fn Survey.even(matrix: Matrix, input: Range, max_orders: Size) -> Survey {
  claim result.is_of(input, matrix)

  Survey.new(matrix, List.filled(matrix.size(), 1.0), input, max_orders)
}

const widest: Width = 64

// Returns the drafts of the orders that looked best, though some of them may beat others.
//
// A search under a limit can miss a draft that fits, and that's found with no limit. A climb can't
// pass through an order that's too wide, and an order that floats misjudge can crowd out a good
// one. So the promised drafts are always included.
pub fn Survey.drafts_within(edit self, max_width: Width) -> List<Draft> {
  claim every found in result {
    found.bounds.width() <= max_width and found.bounds.are_for(@searcher.input, @matrix)
  }

  claim identical(@unlimited_drafts, old @unlimited_drafts)
  claim are_among(@promised_drafts(max_width), result)
  claim if max_width == widest { are_among(result, @unlimited_drafts) }

  fitting = @unlimited_drafts.filter(found => found.bounds.width() <= max_width)
  if max_width == widest { return fitting }
  var orders = @searcher.search_again(max_width, @first_findings).unbeaten_orders()
  orders.retain(order => not fitting.any(found => found.order == order))
  drafts = @drafts_of(orders, max_width) + fitting
  if drafts.is_empty() { @greedy_drafts(max_width) } else { drafts }
}

// An order that was estimated too wide, or not at all, may still fit.
fn Survey.greedy_drafts(edit self, max_width: Width) -> List<Draft> {
  if @greedy.is_empty() {
    @greedy = parallel.filled_by(@searcher.rows.size, spare => @greedy_order(spare))
  }

  @drafts_of(@greedy, max_width)
}

// Floats can lose a very small entry, and balls a difference that's exactly zero. Fractions lose
// nothing, but they're by far the slowest.
fn Survey.greedy_order(self, spare: Size) -> List<Pivot> {
  if greedy_order(@searcher.rows, spare) is some(order) { return order }
  if @balls is some(rows) and greedy_order(rows, spare) is some(order) { return order }
  greedy_order(@matrix.rows, spare) else panic("the matrix isn't singular")
}

// Returns none if the order can't be used.
fn Survey.sketch(self, order: [Pivot]) -> Sketch? {
  if @balls is some(rows) and Sketch.rough(rows, order) is some(rough) { return rough }
  Sketch.exact(@whole_rows, order)
}

// Leaves out the orders that can't be used, or don't fit.
fn Survey.drafts_of(self, orders: [List<Pivot>], max_width: Width) -> List<Draft> {
  claim every found in result {
    found.bounds.width() <= max_width and found.bounds.are_for(@searcher.input, @matrix)
  }

  attempts = parallel.map(
    orders,
    order => draft(@whole_rows, try @sketch(order), @searcher.input, max_width),
  )
  var drafts = List<Draft>()
  for attempt in take attempts {
    if take attempt is some(found) { drafts.push(found) }
  }

  drafts
}
