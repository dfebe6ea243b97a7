// A scheme's steps in the order that one direction runs them. A *move* does a step, or undoes it.
import ./block { Direction }
import ./bounds { Bounds }
import ./range { are_within, fits }
import ./scheme { Pixel, Scheme, signed }
import ./step { step_is_undone, width_is_enough }

pub data Course { bounds: read Bounds, direction: Direction }

pub fn Course.moves(self) -> Size { @bounds.scheme.steps.size }

pub fn Course.bands(self) -> Size { @bounds.scheme.outputs.size }

// Returns the position of the step that a move does or undoes.
pub fn Course.step_of(self, move: Size) -> Size {
  require move < @moves()

  if @direction is :forward { move } else { @moves() - 1 - move }
}

// Returns how many steps are in effect after this many moves.
pub fn Course.stage_after(self, moves: Size) -> Size {
  require moves <= @moves()

  if @direction is :forward { moves } else { @moves() - moves }
}

// What the bands should hold after this many moves, for an original pixel.
pub spec fn Course.held(self, pixel: Pixel, moves: Size) -> [Int] {
  require @bounds.scheme.is_in_range(pixel), moves <= @moves()

  @bounds.scheme.stage(pixel, @stage_after(moves))
}

pub proof fn one_move(course: Course, pixel: Pixel, move: Size) {
  require course.bounds.scheme.is_in_range(pixel), move < course.moves()

  spec step = course.bounds.scheme.steps[course.step_of(move)]
  spec from = course.held(pixel, move)
  spec to = course.held(pixel, move + 1)
  spec amount = signed(step.lift(from), course.direction is :inverse)
  claim to == from.with_item_at(step.target, from[step.target] + amount)
  claim fits(step.sum(from, from.size), course.bounds.step_widths[course.step_of(move)])
  claim are_within(from, course.bounds.stage_ranges[course.stage_after(move)])
  claim are_within(to, course.bounds.stage_ranges[course.stage_after(move + 1)])

  at = course.step_of(move)
  before = course.bounds.scheme.stage(pixel, at)
  step_is_undone(step, before)
  width_is_enough(
    step,
    course.bounds.step_widths[at],
    course.bounds.stage_ranges[at],
    before,
    before.size - 1,
  )
}

// An in-range pixel, and anything that a block's rows could hold.
pub spec data Start { pixel: Pixel, rows: List<Int> }

pub spec fn Start.is_possible(self, scheme: Scheme) -> Bool {
  scheme.is_in_range(@pixel)
    and @rows.size == scheme.outputs.size
    and every row in @rows { fits(row, 32) }
}

// What a block's rows hold if row r has band order[r], and some bands are held negated.
pub spec fn seated(bands: [Int], order: [Size], negated: [Bool]) -> [Int] {
  require negated.size == bands.size, every band in order { band < bands.size }

  order.map(band => signed(bands[band], negated[band]))
}

// Whether the list has each of its own positions once.
pub fn is_an_order(order: [Size]) -> Bool {
  order.all(band => band < order.size)
    and (every band in 0..order.size { order.has(band) })
    and every row, band in order { not order[..row].has(band) }
}
