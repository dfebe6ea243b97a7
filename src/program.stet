// Chooses the quickest arithmetic that runs a plan's steps exactly, in one direction.
import ./audit
import ./block { Count, Direction, Lift, Row, Upcoming, block_pixels, first_outside, negate }
import ./bounds { Bounds }
import ./chain { Chain }
import ./course { Course }
import ./floats { FloatRow, FloatSteps, blank_row }
import ./limbs { chain_of, chain_order }
import ./range { Range }
import ./scheme { Scheme }
import ./step { Step }

pub data Program {
  input: Range,
  direction: Direction,
  arithmetic: Arithmetic,

  // The row of a block that each band of the samples is loaded into, and stored from.
  load_slots: List<Size>,
  store_slots: List<Size>,

  // The rows of any negated outputs that the arithmetic doesn't see to.
  negated_slots: List<Size>,
}

pub type Arithmetic = in_limbs(Chain) | in_floats(FloatSteps) | in_integers(List<Lift>)

pub fn Program.new(bounds: Bounds, direction: Direction) -> Program {
  (course, outputs) = (Course { bounds, direction }, bounds.scheme.outputs[..])
  var input_slots = List<Size>.filled_by(outputs.size, band => band), negated_slots = List<Size>()
  arithmetic: Arithmetic = if audited_chain(course) is some((chain, order)) {
    for row, band in order { input_slots[band] = row }
    :in_limbs(chain)
  } else {
    negated_slots = outputs.filter(output => output.is_negated).map(output => output.band)
    lifts_of(bounds.scheme.steps, bounds, direction)
  }

  output_slots = outputs.map(output => input_slots[output.band])
  (load_slots, store_slots) = if direction is :forward {
    (input_slots, output_slots)
  } else {
    (output_slots, input_slots)
  }

  Program {
    input: bounds.scheme.input,
    direction,
    arithmetic,
    load_slots,
    store_slots,
    negated_slots,
  }
}

// Returns a chain, and the band that each of its rows holds.
fn audited_chain(course: Course) -> (Chain, List<Size>)? {
  (chain, order) = try proposed_chain(course)
  (upright, negated) = (List.filled(course.bands(), false), negated_bands(course.bounds.scheme))
  (first, last) = if course.direction is :forward {
    (upright[..], negated[..])
  } else {
    (negated[..], upright[..])
  }

  if audit.is_exact(chain, course, order, first, last) { (chain, order) } else { none }
}

fn proposed_chain(course: Course) -> (Chain, List<Size>)? {
  scheme = course.bounds.scheme
  order = try chain_order(scheme.steps, scheme.bands(), course.direction)
  step_ranges = List.filled_by(course.moves(), at => course.bounds.step_range(at))
  (
    try chain_of(scheme.input, scheme.steps, step_ranges, scheme.outputs, order, course.direction),
    order,
  )
}

// Returns whether each band's output is negated.
fn negated_bands(scheme: Scheme) -> List<Bool> {
  var negated = List.filled(scheme.bands(), false)
  for output in scheme.outputs { negated[output.band] = output.is_negated }
  negated
}

// Floats don't pay for converting to them if every sum fits in 32 bits.
fn lifts_of(steps: [Step], bounds: Bounds, direction: Direction) -> Arithmetic {
  if bounds.width() > 32 and FloatSteps.new(steps, bounds, direction) is some(found) {
    return :in_floats(found)
  }

  lifts = List.filled_by(steps.size, at => Lift.new(steps[at], bounds.step_widths[at], direction))
  :in_integers(if direction is :forward { lifts } else { lifts.reversed() })
}

pub fn Program.bands(self) -> Size { @load_slots.size }

// The space that a program works in.
pub data Block { rows: List<Row>, floats: List<FloatRow> }

pub fn Program.new_block(self) -> Block {
  bands = @bands()
  Block {
    rows: List<Row>.filled(bands, [i32(0); block_pixels]),
    floats: List<FloatRow>.filled(
      if @arithmetic is :in_floats(steps) { steps.row_count } else { 0 },
      blank_row,
    ),
  }
}

// Transforms the first `count` pixels of the block, or returns the first of them that's refused.
pub fn Program.run(self, edit space: Block, count: Count, upcoming: Upcoming) -> Size? {
  if @direction is :forward {
    if first_outside(edit space.rows, count, @input) is some(pixel) { return pixel }
  } else if not @negated_slots.is_empty() {
    negate(edit space.rows, @negated_slots)
  }

  match @arithmetic {
    :in_limbs(chain) => chain.run(edit space.rows, count, upcoming)
    :in_floats(steps) => steps.run(edit space.rows, edit space.floats, count, upcoming)
    :in_integers(lifts) => block.run(lifts, edit space.rows, count, upcoming)
  }

  if @direction is :inverse { return first_outside(edit space.rows, count, @input) }
  if not @negated_slots.is_empty() { negate(edit space.rows, @negated_slots) }
  none
}
