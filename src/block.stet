// The arithmetic of a transform, on a block of pixels that's small enough to stay in the cache.
//
// It wraps on purpose. For permitted samples, a plan's widths show that no sum wraps. For any
// others, wrapping keeps each step reversible, which is what lets the inverse check only its final
// result.
import ./range { Range, Width }
import ./step { Shift, Step }

pub const block_pixels = 256

// How many pixels of a block are in use.
pub type Count = Int where 0 <= it <= block_pixels

// One band of a block.
pub type Row = [i32; block_pixels]

pub type Direction = forward | inverse

// A step, without its zero weights.
pub type Lift { target: Size, terms: List<Term>, half: i32, shift: Shift, is_narrow: Bool }

pub Lift is Equal

data Term { band: Size, weight: i32 }

pub fn Lift.new(step: Step, width: Width) -> Lift {
  var terms = List<Term>()
  for band, weight in step.weights {
    if weight != 0 { terms.push(Term { band, weight }) }
  }

  Lift {
    target: step.target,
    terms,
    half: i32(step.half()),
    shift: step.shift,
    is_narrow: width <= 32,
  }
}

// This works on whole vectors, so it may also change pixels past `count`.
pub fn Lift.run(self, edit rows: [Row], count: Count, direction: Direction) {
  if @is_narrow {
    lift_narrow(self, edit rows, count, direction)
  } else {
    lift_wide(self, edit rows, count, direction)
  }
}

// Each of these is as many sums as fit in half of AVX2's registers.
const narrow_lanes = 64
const wide_lanes = 32

simd fn lift_narrow(lift: Lift, edit rows: [Row], count: Count, direction: Direction) {
  for at in 0..count by narrow_lanes {
    var sums = [lift.half; narrow_lanes]
    for term in lift.terms {
      samples = rows[term.band][at..at + narrow_lanes]
      for k in 0..narrow_lanes { sums[k] = sums[k] +% samples[k] *% term.weight }
    }

    for k in 0..narrow_lanes { sums[k] = sums[k] >> lift.shift }
    add_amounts(edit rows[lift.target][at..at + narrow_lanes], sums, direction)
  }
}

simd fn lift_wide(lift: Lift, edit rows: [Row], count: Count, direction: Direction) {
  for at in 0..count by wide_lanes {
    var sums = [Int(lift.half); wide_lanes]
    for term in lift.terms {
      samples = rows[term.band][at..at + wide_lanes]
      for k in 0..wide_lanes { sums[k] = sums[k] +% Int(samples[k]) * Int(term.weight) }
    }

    // AVX2 has no signed 64-bit shift. The unsigned one gives the same low 32 bits, and those are
    // enough, since the band's new value fits in them.
    var amounts = [i32(0); wide_lanes]
    for k in 0..wide_lanes { amounts[k] = i32.wrap(u64.wrap(sums[k]) >> lift.shift) }
    add_amounts(edit rows[lift.target][at..at + wide_lanes], amounts, direction)
  }
}

inline fn add_amounts<n>(edit samples: [i32], amounts: [i32; n], direction: Direction) {
  require samples.size == n

  match direction {
    :forward => for k in 0..n { samples[k] = samples[k] +% amounts[k] }
    :inverse => for k in 0..n { samples[k] = samples[k] -% amounts[k] }
  }
}

pub simd fn negate(edit row: Row) {
  for edit sample in row { sample = 0 -% sample }
}

// Returns the first pixel that has a sample outside the range.
pub fn first_outside(rows: [Row], count: Count, range: Range) -> Size? {
  if are_inside(rows, count, range) { return none }
  for pixel in 0..count {
    if rows.any(row => not range.has(row[pixel])) { return pixel }
  }

  panic("some sample is outside the range")
}

simd fn are_inside(rows: [Row], count: Count, range: Range) -> Bool {
  var low = range.low, high = range.high
  for row in rows {
    for sample in row[..count] {
      low = min(low, sample)
      high = max(high, sample)
    }
  }

  low == range.low and high == range.high
}
