// A block of pixels that's small enough to stay in the cache, and integer arithmetic on it.
//
// That wraps on purpose. For permitted samples, a plan's widths show that no sum wraps. For any
// others, wrapping keeps each step reversible, which is what lets the inverse check only its final
// result.
import ./range { Range, Width }
import ./step { Shift, Step }

pub const block_pixels = 128

// How many pixels of a block are in use.
pub type Count = Int where 0 <= it <= block_pixels

// One band of a block.
pub type Row = [i32; block_pixels]

pub type Direction = forward | inverse

// The samples in a vector, and in a line of the cache.
pub const lanes = 16

// Where the samples of a later block are, in one stretch for each band. Asking for a stretch
// between one step and the next keeps memory busy while the arithmetic is done. It's only a hint,
// so it may point outside `samples`.
pub data Upcoming { samples: [i32], start: Int, stride: Int }

pub inline fn Upcoming.fetch<count>(self, band: Size, at: Size) {
  first = @start +% at +% band *% @stride
  for line in 0..count by lanes { @samples.prefetch(first +% line) }
}

// A step, without its zero weights.
pub data Lift {
  target: Size,
  terms: List<Term>,
  half: i32,
  shift: Shift,
  is_narrow: Bool,
  direction: Direction,
}

pub data Term { row: Size, weight: i32 }

pub fn Lift.new(step: Step, width: Width, direction: Direction) -> Lift {
  var terms = List<Term>()
  for row, weight in step.weights {
    if weight != 0 { terms.push(Term { row, weight }) }
  }

  Lift {
    target: step.target,
    terms,
    half: i32(step.half()),
    shift: step.shift,
    is_narrow: width <= 32,
    direction,
  }
}

// This works on whole vectors, so it may also change pixels past `count`.
pub simd fn run(lifts: [Lift], edit rows: [Row], count: Count, upcoming: Upcoming) {
  for at in 0..max(lifts.size, rows.size) {
    if at < rows.size { upcoming.fetch<block_pixels>(at, 0) }
    lift = lifts.get(at) else continue
    if lift.is_narrow {
      lift_narrow(lift, edit rows, count)
    } else {
      lift_wide(lift, edit rows, count)
    }
  }
}

// Each of these is as many sums as fit in half of AVX2's registers.
const narrow_lanes = 64
const wide_lanes = 32

inline fn lift_narrow(lift: Lift, edit rows: [Row], count: Count) {
  for at in 0..count by narrow_lanes {
    var sums = [lift.half; narrow_lanes]
    for term in lift.terms {
      samples = rows[term.row][at..at + narrow_lanes]
      for k in 0..narrow_lanes { sums[k] = sums[k] +% samples[k] *% term.weight }
    }

    for k in 0..narrow_lanes { sums[k] = sums[k] >> lift.shift }
    add_amounts(edit rows[lift.target][at..at + narrow_lanes], sums, lift.direction)
  }
}

inline fn lift_wide(lift: Lift, edit rows: [Row], count: Count) {
  for at in 0..count by wide_lanes {
    var sums = [Int(lift.half); wide_lanes]
    for term in lift.terms {
      samples = rows[term.row][at..at + wide_lanes]
      for k in 0..wide_lanes { sums[k] = sums[k] +% Int(samples[k]) * Int(term.weight) }
    }

    // AVX2 has no signed 64-bit shift. The unsigned one gives the same low 32 bits, and those are
    // enough, since the band's new value fits in them.
    var amounts = [i32(0); wide_lanes]
    for k in 0..wide_lanes { amounts[k] = i32.wrap(u64.wrap(sums[k]) >> lift.shift) }
    add_amounts(edit rows[lift.target][at..at + wide_lanes], amounts, lift.direction)
  }
}

inline fn add_amounts<n>(edit samples: [i32], amounts: [i32; n], direction: Direction) {
  require samples.size == n

  match direction {
    :forward => for k in 0..n { samples[k] = samples[k] +% amounts[k] }
    :inverse => for k in 0..n { samples[k] = samples[k] -% amounts[k] }
  }
}

pub simd fn negate(edit rows: [Row], slots: [Size]) {
  for slot in slots {
    edit row = rows[slot]
    for at in 0..block_pixels by lanes {
      for k in 0..lanes { row[at + k] = 0 -% row[at + k] }
    }
  }
}

// Returns the first pixel that has a sample outside the range. It may change pixels past `count`.
pub fn first_outside(edit rows: [Row], count: Count, range: Range) -> Size? {
  if are_inside(edit rows, count, range) { return none }
  for pixel in 0..count {
    if rows.any(row => not range.has(row[pixel])) { return pixel }
  }

  panic("some sample is outside the range")
}

// The pixels that aren't in use are first set to a value that passes.
simd fn are_inside(edit rows: [Row], count: Count, range: Range) -> Bool {
  if count < block_pixels {
    for edit row in rows { row[count..].fill(range.low) }
  }

  // An unsigned range only needs the samples' bits gathered, which is quicker than comparing them.
  var highest = [u32(0); lanes]
  if range.low == 0 and (Int(range.high) + 1).is_power_of_two() {
    for row in rows {
      for at in 0..block_pixels by lanes {
        for k in 0..lanes { highest[k] |= u32.wrap(row[at + k]) }
      }
    }
  } else {
    for row in rows {
      for at in 0..block_pixels by lanes {
        for k in 0..lanes {
          highest[k] = max(highest[k], u32.wrap(row[at + k] -% range.low))
        }
      }
    }
  }

  var is_outside = false
  for k in 0..lanes { is_outside |= highest[k] > u32.wrap(range.high -% range.low) }
  not is_outside
}
