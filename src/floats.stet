// Runs a plan's steps in floats, which are exact while a sum and its fraction bits fit in 53 bits.
// A processor multiplies and adds those about three times as fast as it does 64-bit integers.
//
// A pixel that no permitted one transforms to can make the inverse's sums inexact. But if a step
// reads only values that are in range, and its result is in range, its sum was small and so exact.
// Going back from the last step, it's still enough to check the final result.
import ./block { Count, Direction, Row, Upcoming, block_pixels }
import ./range { Width }
import ./step { Step }

pub type FloatRow = [F64; block_pixels]

// The target becomes the whole number nearest to itself + nudge + each term's weight * its row.
pub data FloatLift { target: Size, terms: List<FloatTerm>, nudge: F64 }

pub data FloatTerm { row: Size, weight: F64 }

// Results are clamped to this on their way back to integers, so it mustn't be in any band's range.
const far_out = 1 << 30

// Returns none if floats wouldn't be exact.
pub fn FloatLift.new(
  step: Step,
  width: Width,
  band_width: Width,
  direction: Direction,
) -> FloatLift? {
  if band_width > 30 or max(width, band_width + step.shift) > 52 { return none }

  unit = (if direction is :forward { 1.0 } else { -1.0 }) / F64(1 << step.shift)
  var terms = List<FloatTerm>()
  for row, weight in step.weights {
    if weight != 0 { terms.push(FloatTerm { row, weight: F64(weight) * unit }) }
  }

  // Half of the last fraction bit settles each tie as the step does.
  FloatLift { target: step.target, terms, nudge: if step.shift == 0 { 0.0 } else { unit / 2.0 } }
}

// Floats of this size are one apart, so adding it and taking it away rounds to a whole number.
const rounder = 6_755_399_441_055_744.0

// The pixels whose sums are kept in registers together.
const group = 64

// This works on whole vectors, so it may also change pixels past `count`.
pub simd fn run(
  lifts: [FloatLift],
  edit rows: [Row],
  edit floats: [FloatRow],
  count: Count,
  upcoming: Upcoming,
) {
  require floats.size == rows.size

  for at in 0..count by group {
    for band, row in rows {
      from = row[at..at + group]
      edit to = floats[band][at..at + group]
      var converted = [0.0; group]
      for k in 0..group { converted[k] = F64(from[k]) }
      for k in 0..group { to[k] = converted[k] }
    }

    for step, lift in lifts {
      if step < rows.size { upcoming.fetch<group>(step, at) }
      var sums = [0.0; group]
      held = floats[lift.target][at..at + group]
      for k in 0..group { sums[k] = held[k] + lift.nudge }
      for term in lift.terms {
        samples = floats[term.row][at..at + group]
        for k in 0..group { sums[k] = samples[k].mul_add(term.weight, sums[k]) }
      }

      edit target = floats[lift.target][at..at + group]
      for k in 0..group { target[k] = (sums[k] + rounder) - rounder }
    }

    for band, edit row in rows {
      from = floats[band][at..at + group]
      var converted = [i32(0); group]
      for k in 0..group {
        converted[k] = i32(from[k].to_int_clamped(-far_out, far_out))
      }

      edit to = row[at..at + group]
      for k in 0..group { to[k] = converted[k] }
    }
  }
}
