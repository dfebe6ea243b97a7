// Chooses the quickest arithmetic that runs a plan's steps exactly, in one direction.
part proofs/program, proofs/gaps

import ./audit { follows }
import ./block {
  Count, Direction, Lift, Row, Upcoming, after_lifts, after_negating, are_kept, block_pixels,
  column, first_outside, is_inside, negate, picked,
}
import ./bounds { Bounds, pixel_is_in_range }
import ./chain { Chain }
import ./course { Course, Start, is_an_order, seated }
import ./float_audit
import ./floats { FloatRow, FloatSteps, blank_row }
import ./gaps { Marks, are_filled, fill_marked, first_new_gap, is_gap_at, marked_gaps }
import ./ieee { floats_obey_ieee }
import ./limbs { chain_of, chain_order }
import ./range { fits }
import ./scheme { Pixel, Scheme, signed }
import ./transform {
  Transform, accepting_follows_the_scheme, forward_accepts_what_it_takes, result_decides,
  turned_is_accepted,
}

pub data Program {
  scheme: Scheme,
  no_data: i32?,
  direction: Direction,
  arithmetic: Arithmetic,

  // The row of a block that each band of the samples is loaded into, and stored from.
  load_slots: List<Size>,
  store_slots: List<Size>,

  // The rows of any negated outputs that the arithmetic doesn't see to.
  negated_slots: List<Size>,
}
  where is_an_order(load_slots)
    and load_slots.size == scheme.outputs.size
    and is_an_order(store_slots)
    and store_slots.size == scheme.outputs.size

pub type Arithmetic = in_limbs(Chain) | in_floats(FloatSteps) | in_integers(List<Lift>)

pub spec fn Program.transform(self) -> Transform {
  Transform { scheme: @scheme, no_data: @no_data }
}

// Whether the arithmetic takes each in-range pixel to its output, or back, and takes nothing else
// there.
pub spec fn Program.is_exact(self) -> Bool { @joins_every_pixel() }

// The proof about floats supposes a few laws of their arithmetic. The others suppose nothing.
pub spec fn Program.is_provable(self) -> Bool {
  @arithmetic is not :in_floats(_) or floats_obey_ieee()
}

pub fn Program.new(bounds: Bounds, no_data: i32?, direction: Direction) -> Program {
  claim result.scheme == bounds.scheme
    and result.no_data == no_data
    and result.direction == direction
  claim if result.is_provable() { result.is_exact() }

  course = Course { bounds, direction }
  if audited_chain(course) is some((chain, order)) {
    program = Program.of(course, no_data, :in_limbs(chain), order, [])
    proof chain_joins_every_pixel(program, course, order)
    return program
  }

  order = List<Size>.filled_by(course.bands(), band => band)

  program = Program.of(course, no_data, lifts_of(course), order, negated_rows(bounds.scheme))
  proof if program.is_provable() { steps_join_every_pixel(program, course, order) }
  program
}

// Row r of a block holds band order[r].
fn Program.of(
  course: Course,
  no_data: i32?,
  take arithmetic: Arithmetic,
  order: [Size],
  take negated_slots: List<Size>,
) -> Program {
  proved require is_an_order(order), order.size == course.bands()
  claim result.is_on(course, order),
    result.no_data == no_data,
    identical(result.arithmetic, arithmetic),
    result.negated_slots == negated_slots

  (scheme, direction) = (course.bounds.scheme, course.direction)
  var input_slots = List<Size>.filled(order.size, 0)
  for row, band in order { input_slots[band] = row }

  output_slots = scheme.outputs.map(output => input_slots[output.band])
  proof slots_are_orders(scheme, order, input_slots, output_slots)
  (load_slots, store_slots) = if direction is :forward {
    (input_slots, output_slots)
  } else {
    (output_slots, input_slots)
  }

  Program { scheme, no_data, direction, arithmetic, load_slots, store_slots, negated_slots }
}

// Returns a chain, and the band that each of its rows holds.
fn audited_chain(course: Course) -> (Chain, List<Size>)? {
  claim if result is some((chain, order)) {
    is_an_order(order) and order.size == course.bands() and is_audited(chain, course, order)
  }

  (chain, order) = try proposed_chain(course)
  (upright, negated) = (List.filled(course.bands(), false), negated_bands(course.bounds.scheme))
  (first, last) = if course.direction is :forward {
    (upright[..], negated[..])
  } else {
    (negated[..], upright[..])
  }

  if audit.is_exact(chain, course, order, first, last) { (chain, order) } else { none }
}

fn proposed_chain(course: Course) -> (Chain, List<Size>)? {
  scheme = course.bounds.scheme
  order = try chain_order(scheme.steps, scheme.bands(), course.direction)
  step_ranges = List.filled_by(course.moves(), at => course.bounds.step_range(at))
  (
    try chain_of(scheme.input, scheme.steps, step_ranges, scheme.outputs, order, course.direction),
    order,
  )
}

// Returns whether each band's output is negated.
fn negated_bands(scheme: Scheme) -> List<Bool> {
  claim result == negated_of(scheme)

  List.filled_by(scheme.bands(), band => is_negated(scheme, band))
}

fn negated_rows(scheme: Scheme) -> List<Size> {
  claim are_negated_rows(result, scheme, scheme.bands())

  var rows = List<Size>()
  for band in 0..scheme.bands() {
    if is_negated(scheme, band) { rows.push(band) }
  }

  rows
}

fn is_negated(scheme: Scheme, band: Size) -> Bool {
  scheme.outputs.any(output => output.band == band and output.is_negated)
}

// Floats don't pay for converting to them if every sum fits in 32 bits.
fn lifts_of(course: Course) -> Arithmetic {
  claim result.is_made_for(course)

  (bounds, steps) = (course.bounds, course.bounds.scheme.steps[..])
  if bounds.width() > 32 and audited_floats(course) is some(found) { return :in_floats(found) }
  :in_integers(List.filled_by(steps.size, move => {
    at = course.step_of(move)
    Lift.new(steps[at], bounds.step_widths[at], course.direction)
  }))
}

fn audited_floats(course: Course) -> FloatSteps? {
  claim if result is some(steps) {
    steps.has_shape(course.bands()) and float_audit.runs(steps, course)
  }

  steps = try FloatSteps.new(course)
  if float_audit.is_exact(steps, course) { steps } else { none }
}

pub fn Program.bands(self) -> Size { @load_slots.size }

// The space that a program works in.
pub data Block { rows: List<Row>, floats: List<FloatRow> }

pub fn Program.new_block(self) -> Block {
  claim result.rows.size == @bands()

  bands = @bands()
  Block {
    rows: List<Row>.filled(bands, [i32(0); block_pixels]),
    floats: List<FloatRow>.filled(
      if @arithmetic is :in_floats(steps) { steps.row_count } else { 0 },
      blank_row,
    ),
  }
}

// Transforms the first `count` pixels of the block, or returns the first of them that's refused.
//
// It's the original samples whose range is checked, so that comes before the arithmetic going
// forward, and after it in the inverse. `run_around_gaps` has the same order, but goes over the
// block four more times. This shorter way is kept so that a plan with no no-data value doesn't pay
// for that.
pub fn Program.run(self, edit space: Block, count: Count, upcoming: Upcoming) -> Size? {
  claim space.rows.size == (old space.rows).size
  claim if result is some(pixel) { pixel < count }
  claim if @is_exact() and space.rows.size == @bands() {
    @has_run(old space.rows, space.rows, count, result)
  }

  if @no_data is some(no_data) {
    return @run_around_gaps(edit space, count, upcoming, no_data)
  }

  spec before = space.rows
  if @direction is :forward {
    if first_outside(edit space.rows, count, @scheme.input) is some(pixel) {
      proof forward_refuses(self, before, space.rows, count, pixel)
      return pixel
    }

    spec checked = space.rows
    @compute(edit space, count, upcoming)
    proof forward_is_right(self, before, checked, space.rows, count)
    return none
  }

  @compute(edit space, count, upcoming)
  spec computed = space.rows
  refused = first_outside(edit space.rows, count, @scheme.input)
  proof inverse_is_right(self, before, computed, space.rows, count, refused)
  refused
}

// The vectors can't skip a gap. So it's given a value that passes the check of the range, and gets
// its own back once the arithmetic is done.
//
// Unlike `run`, this can't stop as soon as it finds a pixel that's out of range. An earlier one may
// yet become a gap, and it's the first refusal that has to be named.
fn Program.run_around_gaps(
  self,
  edit space: Block,
  count: Count,
  upcoming: Upcoming,
  no_data: i32,
) -> Size? {
  proved require @no_data == no_data
  claim space.rows.size == (old space.rows).size
  claim if result is some(pixel) { pixel < count }
  claim if @is_exact() and space.rows.size == @bands() {
    @has_run(old space.rows, space.rows, count, result)
  }

  spec before = space.rows
  gaps = marked_gaps(space.rows, no_data)
  if @direction is :inverse { @compute(edit space, count, upcoming) }
  spec unfilled = space.rows
  fill_marked(edit space.rows, gaps, @scheme.input.low)
  outside = first_outside(edit space.rows, count, @scheme.input)
  spec checked = space.rows
  inside: Count = outside else count
  if @direction is :forward { @compute(edit space, inside, upcoming) }
  spec computed = space.rows
  fill_marked(edit space.rows, gaps, no_data)

  // A pixel that has become a gap couldn't be turned back.
  refused = first_new_gap(space.rows, inside, gaps, no_data) else outside
  proof if @is_exact() and before.size == @bands() {
    gaps_are_run_around(
      self, no_data, gaps, count, before, unfilled, checked, computed, space.rows, outside, refused,
    )
  }

  refused
}

// Whether each pixel before the refused one has a right result, that one has none, and if none was
// refused, the rows hold those results.
pub spec fn Program.has_run(
  self,
  before: [Row],
  rows: [Row],
  count: Count,
  refused: Size?,
) -> Bool {
  if refused is some(first) {
    first < count
      and not @transform().accepts(@direction, picked(column(before, first), @load_slots))
      and every pixel in 0..first {
        @transform().accepts(@direction, picked(column(before, pixel), @load_slots))
      }
  } else {
    every pixel in 0..count {
      @transform().turns(
        @direction,
        picked(column(before, pixel), @load_slots),
        picked(column(rows, pixel), @store_slots),
      )
    }
  }
}

inline fn Program.compute(self, edit space: Block, count: Count, upcoming: Upcoming) {
  claim space.rows.size == (old space.rows).size
  claim @has_computed(old space.rows, space.rows, count)

  if @direction is :inverse and not @negated_slots.is_empty() {
    negate(edit space.rows, @negated_slots)
  }

  match @arithmetic {
    :in_limbs(chain) => chain.run(edit space.rows, count, upcoming)
    :in_floats(steps) => steps.run(edit space.rows, edit space.floats, count, upcoming)
    :in_integers(lifts) => block.run(lifts, edit space.rows, count, upcoming)
  }

  if @direction is :forward and not @negated_slots.is_empty() {
    negate(edit space.rows, @negated_slots)
  }
}
