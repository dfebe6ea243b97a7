// The arithmetic of a transform, on a block of pixels that's small enough to stay in the cache.
//
// It wraps on purpose. For permitted samples, a plan's widths and src/program.stet see that nothing
// which matters is lost. For any others, each step still only adds some function of the other
// bands, so it stays reversible. That's what lets the inverse check only its final result.
import ./range { Range }
import ./step { Shift }

pub const block_pixels = 128

// How many pixels of a block are in use.
pub type Count = Int where 0 <= it <= block_pixels

// One band of a block, or a pair of 16-bit limbs for each pixel.
pub type Row = [i32; block_pixels]

pub type Operation =
  | check(bands: Size, range: Range)
  | negate(row: Size)
  | pack(Pack)
  | narrow_lift(Lift)
  | wide_lift(Lift)
  | paired_lift(PairedLift)

pub type Direction = forward | inverse

// Adds (half + each term's weight * its row) >> shift to the target, or subtracts it.
pub data Lift { target: Size, terms: List<Term>, half: i32, shift: Shift, direction: Direction }

pub data Term { row: Size, weight: i32 }

// Fills a row with pairs of limbs. The low one is the masked bits of one row, and the high one is
// what a shift brings into the top half of another. Flipping a limb's top bit takes 32,768 from it.
pub data Pack { row: Size, low: Size, low_mask: i32, high: Size, high_shift: Shift, flips: i32 }

// A step on pairs of limbs. A processor multiplies those eight times as fast as it does 64-bit
// numbers. Each weight is cut in two at bit `cut`, and the parts are summed separately. The step
// adds (upper + (lower >> cut)) >> shift.
pub data PairedLift {
  target: Size,
  terms: List<PairedTerm>,
  upper_start: i32,
  lower_start: i32,
  cut: Shift,
  shift: Shift,
}

// Each weight is a pair, like its row. If the term `carries_first`, the lower sum is about to
// overflow, so its top bits are moved to the upper one.
pub data PairedTerm { row: Size, upper: i32, lower: i32, carries_first: Bool }

// Returns the first pixel that fails a check, and stops there. This works on whole vectors, so it
// may also change pixels past `count`.
pub simd fn run(operations: [Operation], edit rows: [Row], count: Count) -> Size? {
  for operation in operations {
    match operation {
      :check(bands, range) => if not are_inside(edit rows[..bands], count, range) {
        return first_outside(rows[..bands], range)
      }
      :negate(row) => negate(edit rows[row])
      :pack(packing) => pack(packing, edit rows)
      :narrow_lift(lift) => lift_narrow(lift, edit rows, count)
      :wide_lift(lift) => lift_wide(lift, edit rows, count)
      :paired_lift(lift) => lift_paired(lift, edit rows, count)
    }
  }

  none
}

const lanes = 16

// The pixels whose sums are kept in registers together.
const group_pixels = 64
const wide_group_pixels = 32

inline fn lift_narrow(lift: Lift, edit rows: [Row], count: Count) {
  for at in 0..count by group_pixels {
    var sums = [lift.half; group_pixels]
    for term in lift.terms {
      samples = rows[term.row][at..at + group_pixels]
      for k in 0..group_pixels { sums[k] = sums[k] +% samples[k] *% term.weight }
    }

    for k in 0..group_pixels { sums[k] = sums[k] >> lift.shift }
    add_amounts(edit rows[lift.target][at..at + group_pixels], sums, lift.direction)
  }
}

inline fn lift_wide(lift: Lift, edit rows: [Row], count: Count) {
  for at in 0..count by wide_group_pixels {
    var sums = [Int(lift.half); wide_group_pixels]
    for term in lift.terms {
      samples = rows[term.row][at..at + wide_group_pixels]
      for k in 0..wide_group_pixels { sums[k] = sums[k] +% Int(samples[k]) * Int(term.weight) }
    }

    // AVX2 has no signed 64-bit shift. The unsigned one gives the same low 32 bits, and those are
    // enough, since the band's new value fits in them.
    var amounts = [i32(0); wide_group_pixels]
    for k in 0..wide_group_pixels { amounts[k] = i32.wrap(u64.wrap(sums[k]) >> lift.shift) }
    add_amounts(edit rows[lift.target][at..at + wide_group_pixels], amounts, lift.direction)
  }
}

inline fn lift_paired(lift: PairedLift, edit rows: [Row], count: Count) {
  for at in 0..count by group_pixels {
    var upper = [lift.upper_start; group_pixels], lower = [lift.lower_start; group_pixels]
    for term in lift.terms {
      if term.carries_first {
        mask = i32((1 << lift.cut) - 1)
        for k in 0..group_pixels { upper[k] = upper[k] +% (lower[k] >> lift.cut) }
        for k in 0..group_pixels { lower[k] &= mask }
      }

      pairs = rows[term.row][at..at + group_pixels]
      for k in 0..group_pixels {
        upper[k] = upper[k] +% dot(pairs[k], term.upper)
        lower[k] = lower[k] +% dot(pairs[k], term.lower)
      }
    }

    for k in 0..group_pixels {
      upper[k] = (upper[k] +% (lower[k] >> lift.cut)) >> lift.shift
    }

    add_amounts(edit rows[lift.target][at..at + group_pixels], upper, :forward)
  }
}

// In a vector loop, this is one instruction.
inline fn dot(a: i32, b: i32) -> i32 {
  i32(i16.wrap(a)) * i32(i16.wrap(b)) +% (a >> 16) * (b >> 16)
}

inline fn add_amounts<n>(edit samples: [i32], amounts: [i32; n], direction: Direction) {
  require samples.size == n

  match direction {
    :forward => for k in 0..n { samples[k] = samples[k] +% amounts[k] }
    :inverse => for k in 0..n { samples[k] = samples[k] -% amounts[k] }
  }
}

inline fn pack(packing: Pack, edit rows: [Row]) {
  for at in 0..block_pixels by group_pixels {
    var pairs = [i32(0); group_pixels]
    low = rows[packing.low][at..at + group_pixels]
    high = rows[packing.high][at..at + group_pixels]
    for k in 0..group_pixels {
      pairs[k] =
        ((low[k] & packing.low_mask) ^ packing.flips) ^ ((high[k] <<% packing.high_shift) & -65_536)
    }

    edit row = rows[packing.row][at..at + group_pixels]
    for k in 0..group_pixels { row[k] = pairs[k] }
  }
}

inline fn negate(edit row: Row) {
  for at in 0..block_pixels by group_pixels {
    edit samples = row[at..at + group_pixels]
    for k in 0..group_pixels { samples[k] = 0 -% samples[k] }
  }
}

// The pixels that aren't in use are first set to a value that passes.
inline fn are_inside(edit rows: [Row], count: Count, range: Range) -> Bool {
  if count < block_pixels {
    for edit row in rows { row[count..].fill(range.low) }
  }

  var highest = [u32(0); lanes]
  for row in rows {
    for at in 0..block_pixels by lanes {
      for k in 0..lanes {
        highest[k] = max(highest[k], u32.wrap(row[at + k] -% range.low))
      }
    }
  }

  var is_outside = false
  for k in 0..lanes { is_outside |= highest[k] > u32.wrap(range.high -% range.low) }
  not is_outside
}

fn first_outside(rows: [Row], range: Range) -> Size {
  for pixel in 0..block_pixels {
    if rows.any(row => not range.has(row[pixel])) { return pixel }
  }

  panic("some sample is outside the range")
}
