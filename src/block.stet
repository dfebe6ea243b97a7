// A block of pixels that's small enough to stay in the cache, and integer arithmetic on it.
//
// That wraps on purpose. For in-range samples, a plan's widths show that no sum wraps. For any
// others, wrapping keeps each step reversible, which is what lets the inverse check only its final
// result.
part proofs/block

import ./course { Course, one_move }
import ./range { Range, Width, fits }
import ./scheme { Pixel, signed }
import ./step { Shift, Step, target_is_ignored }

pub const block_pixels = 128

// How many pixels of a block are in use.
pub type Count = Int where 0 <= it <= block_pixels

// One band of a block.
pub type Row = [i32; block_pixels]

// What the rows hold for one pixel.
pub spec fn column(rows: [Row], pixel: Int) -> [Int] {
  require 0 <= pixel < block_pixels

  rows.map(row => Int(row[pixel]))
}

// The pixel whose band b is in rows[slots[b]].
pub spec fn picked(rows: [Int], slots: [Size]) -> [Int] { slots.map(slot => rows.get(slot) else 0) }

pub type Direction = forward | inverse

// The samples in a vector, and in a line of the cache.
pub const lanes = 16

// Where the samples of a later block are, in one stretch for each band. Asking for a stretch
// between one step and the next keeps memory busy while the arithmetic is done. It's only a hint,
// so it may point outside `samples`.
pub data Upcoming { samples: [i32], start: Int, stride: Int }

pub inline fn Upcoming.fetch<count>(self, band: Size, at: Size) {
  first = @start +% at +% band *% @stride
  for line in 0..count by lanes { @samples.prefetch(first +% line) }
}

// A step, without its zero weights.
pub data Lift {
  target: Size,
  terms: List<Term>,
  half: i32,
  shift: Shift,
  is_narrow: Bool,
  direction: Direction,
}

pub data Term { row: Size, weight: i32 }

pub fn Lift.new(step: Step, width: Width, direction: Direction) -> Lift {
  claim result.is_for(step, width, direction)

  var terms = List<Term>()
  for row, weight in step.weights {
    if weight != 0 { terms.push(Term { row, weight }) }
  }

  Lift {
    target: step.target,
    terms,
    half: i32(step.half()),
    shift: step.shift,
    is_narrow: width <= 32,
    direction,
  }
}

spec fn terms_of(step: Step, count: Int) -> [Term] {
  require 0 <= count <= step.weights.size

  if count == 0 { return [] }
  weight = step.weights[count - 1]
  terms_of(step, count - 1) + if weight == 0 { [] } else { [Term { row: count - 1, weight }] }
}

pub spec fn Lift.is_for(self, step: Step, width: Width, direction: Direction) -> Bool {
  @target == step.target
    and @terms == terms_of(step, step.weights.size)
    and @half == step.half()
    and @shift == step.shift
    and @direction == direction
    and (width <= 32 or not @is_narrow)
}

pub spec fn Lift.makes(self, course: Course, move: Size) -> Bool {
  require move < course.moves()

  at = course.step_of(move)
  @is_for(course.bounds.scheme.steps[at], course.bounds.step_widths[at], course.direction)
}

// What the vector code does to one pixel, wrapping and all.

spec fn Lift.sum(self, bands: [Int], count: Int) -> Int {
  require 0 <= count <= @terms.size

  if count == 0 { return @half }
  term = @terms[count - 1]
  @sum(bands, count - 1) + (bands.get(term.row) else 0) * term.weight
}

spec fn Lift.amount(self, bands: [Int]) -> i32 {
  sum = @sum(bands, @terms.size)
  if @is_narrow { i32.wrap(sum) >> @shift } else { i32.wrap(u64.wrap(sum) >> @shift) }
}

spec fn Lift.moved(self, bands: [Int]) -> i32 {
  require @target < bands.size

  i32.wrap(bands[@target] + signed(@amount(bands), @direction is :inverse))
}

spec fn Lift.done(self, bands: [Int]) -> [Int] {
  if @target < bands.size { bands.with_item_at(@target, Int(@moved(bands))) } else { bands }
}

pub spec fn after_lifts(lifts: [Lift], bands: [Int], count: Int) -> [Int] {
  require 0 <= count <= lifts.size
  claim result.size == bands.size

  if count == 0 { bands } else { lifts[count - 1].done(after_lifts(lifts, bands, count - 1)) }
}

// The lifts take an in-range pixel from one end of its course to the other, and take nothing else
// there, however its sums wrap.
pub proof fn lifts_are_exact(
  lifts: [Lift],
  course: Course,
  pixel: Pixel,
  bands: [Int],
  count: Size,
) {
  require count <= lifts.size == course.moves(),
    every move, lift in lifts { lift.makes(course, move) }
  require course.bounds.scheme.is_in_range(pixel)
  require bands.size == course.bands(), every band in bands { fits(band, 32) }
  claim (bands == course.held(pixel, 0))
    == (after_lifts(lifts, bands, count) == course.held(pixel, count))
  claim every band in after_lifts(lifts, bands, count) { fits(band, 32) }

  if count > 0 {
    lifts_are_exact(lifts, course, pixel, bands, count - 1)
    move_is_exact(lifts[count - 1], course, count - 1, pixel, after_lifts(lifts, bands, count - 1))
  }
}

// This works on whole vectors, so it may also change pixels past `count`.
pub simd fn run(lifts: [Lift], edit rows: [Row], count: Count, upcoming: Upcoming) {
  claim every pixel in 0..count {
    column(rows, pixel) == after_lifts(lifts, column(old rows, pixel), lifts.size)
  }

  for at in 0..max(lifts.size, rows.size) {
    invariant every pixel in 0..count {
      column(rows, pixel) == after_lifts(lifts, column(old rows, pixel), min(at, lifts.size))
    }

    if at < rows.size { upcoming.fetch<block_pixels>(at, 0) }
    lift = lifts.get(at) else continue
    if lift.is_narrow {
      lift_narrow(lift, edit rows, count)
    } else {
      lift_wide(lift, edit rows, count)
    }
  }
}

// Each of these is as many sums as fit in half of AVX2's registers.
const narrow_lanes = 64
const wide_lanes = 32

// Whether the lift has been done to the pixels before `end`, and to no others.
spec fn Lift.has_reached(self, end: Int, before: [Row], rows: [Row]) -> Bool {
  rows.size == before.size and every at, row in rows {
    every pixel in 0..block_pixels {
      row[pixel]
        == if at == @target and pixel < end {
          @moved(column(before, pixel))
        } else {
          before[at][pixel]
        }
    }
  }
}

inline fn lift_narrow(lift: Lift, edit rows: [Row], count: Count) {
  proved require lift.is_narrow
  claim every pixel in 0..count { column(rows, pixel) == lift.done(column(old rows, pixel)) }

  for at in 0..count by narrow_lanes {
    invariant lift.has_reached(min(at, block_pixels), old rows, rows)

    var sums = [lift.half; narrow_lanes]
    for index, term in lift.terms {
      invariant every k in 0..narrow_lanes {
        sums[k] == i32.wrap(lift.sum(column(old rows, at + k), index))
      }

      samples = rows[term.row][at..at + narrow_lanes]
      for k in 0..narrow_lanes { sums[k] = sums[k] +% samples[k] *% term.weight }
    }

    for k in 0..narrow_lanes { sums[k] = sums[k] >> lift.shift }
    add_amounts(edit rows[lift.target][at..at + narrow_lanes], sums, lift.direction)
  }
}

inline fn lift_wide(lift: Lift, edit rows: [Row], count: Count) {
  proved require not lift.is_narrow
  claim every pixel in 0..count { column(rows, pixel) == lift.done(column(old rows, pixel)) }

  for at in 0..count by wide_lanes {
    invariant lift.has_reached(min(at, block_pixels), old rows, rows)

    var sums = [Int(lift.half); wide_lanes]
    for index, term in lift.terms {
      invariant every k in 0..wide_lanes {
        sums[k] == Int.wrap(lift.sum(column(old rows, at + k), index))
      }

      samples = rows[term.row][at..at + wide_lanes]
      for k in 0..wide_lanes { sums[k] = sums[k] +% Int(samples[k]) * Int(term.weight) }
    }

    // AVX2 has no signed 64-bit shift. The unsigned one gives the same low 32 bits, and those are
    // enough, since the band's new value fits in them.
    var amounts = [i32(0); wide_lanes]
    for k in 0..wide_lanes { amounts[k] = i32.wrap(u64.wrap(sums[k]) >> lift.shift) }
    add_amounts(edit rows[lift.target][at..at + wide_lanes], amounts, lift.direction)
  }
}

inline fn add_amounts<n>(edit samples: [i32], amounts: [i32; n], direction: Direction) {
  require samples.size == n
  claim every k in 0..n {
    samples[k] == i32.wrap((old samples)[k] + signed(amounts[k], direction is :inverse))
  }

  match direction {
    :forward => for k in 0..n { samples[k] = samples[k] +% amounts[k] }
    :inverse => for k in 0..n { samples[k] = samples[k] -% amounts[k] }
  }
}

pub simd fn negate(edit rows: [Row], slots: [Size]) {
  claim every pixel in 0..block_pixels {
    column(rows, pixel) == after_negating(column(old rows, pixel), slots, slots.size)
  }

  for slot in slots { negate_row(edit rows[slot]) }
}

inline fn negate_row(edit row: Row) {
  claim every pixel in 0..block_pixels { row[pixel] == 0 -% (old row)[pixel] }

  for at in 0..block_pixels by lanes {
    for k in 0..lanes { row[at + k] = 0 -% row[at + k] }
  }
}

spec fn with_negated(rows: [Int], slot: Size) -> [Int] {
  if slot < rows.size { rows.with_item_at(slot, Int(i32.wrap(-rows[slot]))) } else { rows }
}

pub spec fn after_negating(rows: [Int], slots: [Size], count: Int) -> [Int] {
  require 0 <= count <= slots.size
  claim result.size == rows.size

  if count == 0 {
    rows
  } else {
    with_negated(after_negating(rows, slots, count - 1), slots[count - 1])
  }
}

pub proof fn negating_changes_each_slot_once(rows: [Int], slots: [Size], count: Int) {
  require 0 <= count <= slots.size, every at, slot in slots { not slots[..at].has(slot) }
  claim every at, row in rows {
    after_negating(rows, slots, count)[at]
      == if slots[..count].any(slot => slot == at) { Int(i32.wrap(-row)) } else { row }
  }

  if count > 0 { negating_changes_each_slot_once(rows, slots, count - 1) }
}

pub spec fn is_inside(rows: [Row], pixel: Int, range: Range) -> Bool {
  0 <= pixel < block_pixels and every row in rows { range.low <= row[pixel] <= range.high }
}

// Whether the first `count` pixels are as they were.
pub spec fn are_kept(before: [Row], rows: [Row], count: Count) -> Bool {
  rows.size == before.size and every at, row in rows {
    every pixel in 0..count { row[pixel] == before[at][pixel] }
  }
}

// Returns the first pixel that has a sample outside the range. It may change pixels past `count`.
pub fn first_outside(edit rows: [Row], count: Count, range: Range) -> Size? {
  claim are_kept(old rows, rows, count)
  claim if result is some(pixel) { pixel < count and not is_inside(rows, pixel, range) }
  claim every pixel in 0..(result else count) { is_inside(rows, pixel, range) }

  if are_inside(edit rows, count, range) { return none }
  for pixel in 0..count {
    if rows.any(row => not range.has(row[pixel])) { return pixel }
  }

  panic("some sample is outside the range")
}

// The pixels that aren't in use are first set to a value that passes.
simd fn are_inside(edit rows: [Row], count: Count, range: Range) -> Bool {
  claim are_kept(old rows, rows, count)
  claim result == every pixel in 0..count { is_inside(rows, pixel, range) }

  if count < block_pixels {
    for edit row in rows { row[count..].fill(range.low) }
  }

  // An unsigned range only needs the samples' bits gathered, which is quicker than comparing them.
  span = u32.wrap(range.high -% range.low)
  var highest = [u32(0); lanes]
  if range.low == 0 and (Int(range.high) + 1).is_power_of_two() {
    for done, row in rows {
      invariant are_at_most(highest, span)
        == every earlier in rows[..done] { is_row_inside(earlier, block_pixels, range) }

      gather_bits(edit highest, row, proof_only(range))
    }
  } else {
    for done, row in rows {
      invariant are_at_most(highest, span)
        == every earlier in rows[..done] { is_row_inside(earlier, block_pixels, range) }

      gather_highest(edit highest, row, range)
    }
  }

  var is_outside = false
  for k in 0..lanes { is_outside |= highest[k] > span }
  not is_outside
}

inline fn gather_bits(edit highest: [u32; lanes], row: Row, range: ProofOnly<Range>) {
  spec span = u32.wrap(range.high)

  proved require range.low == 0, span & (span + 1) == 0
  claim are_at_most(highest, span)
    == (are_at_most(old highest, span) and is_row_inside(row, block_pixels, range))

  for at in 0..block_pixels by lanes {
    spec before = highest
    for k in 0..lanes { highest[k] |= u32.wrap(row[at + k]) }
    prove every k in 0..lanes {
      (highest[k] <= span) == (before[k] <= span and range.has(row[at + k]))
    }
  }
}

inline fn gather_highest(edit highest: [u32; lanes], row: Row, range: Range) {
  spec span = u32.wrap(range.high -% range.low)

  claim are_at_most(highest, span)
    == (are_at_most(old highest, span) and is_row_inside(row, block_pixels, range))

  for at in 0..block_pixels by lanes {
    for k in 0..lanes {
      highest[k] = max(highest[k], u32.wrap(row[at + k] -% range.low))
    }
  }
}
