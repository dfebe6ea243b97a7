// Runs a plan's steps in floats, which are exact while a sum and its fraction bits fit in 53 bits.
// A processor multiplies and adds those about three times as fast as it does 64-bit integers.
//
// A pixel that no permitted one transforms to can make the inverse's sums inexact. But rounding
// keeps numbers in order, so if a step's sum is exact with its target one too high or too low, no
// other target can give the right result. Going back from the last step, it's still enough to check
// the final result.
import parallel
import cpu/simd512
import ./block { Count, Direction, Row, Upcoming }
import ./course { Course }
import ./step { Step }

// The pixels that are worked on together.
const group = 64

// There's one of these for each band, and then one for what each step makes.
pub type FloatRow = [F64; group]

pub const blank_row: FloatRow = [0.0; group]

// `final_rows` says which row each band ends up in.
pub data FloatSteps { batches: List<Batch>, final_rows: List<Size>, row_count: Size }

// Loading a row takes as long as multiplying it, so this many steps share each load.
const batch_steps = 3

// Step i makes the whole number nearest to nudges[i], plus each term's weights[i] times its row,
// plus carried[i][j] times what each earlier step j of the batch made.
data Batch {
  nudges: [F64; batch_steps],
  terms: List<Term>,
  carried: [[F64; batch_steps]; batch_steps],
}

data Term { row: Size, weights: [F64; batch_steps] }

// Results are clamped to this on their way back to integers, so it mustn't be in any band's range.
const far_out = 1 << 30

// Returns none if floats wouldn't be exact.
pub fn FloatSteps.new(course: Course) -> FloatSteps? {
  (bounds, steps, direction) = (course.bounds, course.bounds.scheme.steps[..], course.direction)
  most_shift = steps.map(step => step.shift).max() else 0
  if bounds.band_width > 30 or max(bounds.width(), bounds.band_width + most_shift) > 52 {
    return none
  }

  if not every move in 0..course.moves() { has_room(course, move) } { return none }

  bands = bounds.output_ranges.size
  var all = FloatSteps {
    batches: [],
    final_rows: List<Size>.filled_by(bands, band => band),
    row_count: bands,
  }

  ordered = if direction is :forward { steps.list() } else { steps.reversed() }
  for some_steps in ordered.chunks(batch_steps) { all.add_batch(some_steps, direction) }
  all
}

// Whether a move's sums fit in 53 bits, in halves of its last fraction bit, even if its target is
// one outside its range.
fn has_room(course: Course, move: Size) -> Bool {
  require move < course.moves()

  at = course.step_of(move)
  step = course.bounds.scheme.steps[at]
  peak = course.bounds.stage_ranges[course.stage_after(move)][step.target].peak()
  (i128(peak + 1) << (step.shift + 1)) + (i128(1) << course.bounds.step_widths[at]) < i128(1) << 53
}

fn FloatSteps.add_batch(edit self, steps: [Step], direction: Direction) {
  (zeros, first_made) = ([0.0; batch_steps], @row_count)
  var batch = Batch {
    nudges: zeros,
    terms: @final_rows.map(row => Term { row, weights: zeros }),
    carried: [zeros; batch_steps],
  }

  for at, step in steps {
    unit = (if direction is :forward { 1.0 } else { -1.0 }) / F64(1 << step.shift)

    // Half of the last fraction bit settles each tie as the step does.
    if step.shift > 0 { batch.nudges[at] = unit / 2.0 }
    for band, row in @final_rows {
      factor = if band == step.target { 1.0 } else { F64(step.weights[band]) * unit }
      if row < first_made {
        batch.terms[band].weights[at] = factor
      } else {
        batch.carried[at][row - first_made] = factor
      }
    }

    @final_rows[step.target] = @row_count
    @row_count += 1
  }

  batch.terms.retain(term => term.weights != zeros)
  @batches.push(batch)
}

// This works on whole vectors, so it may also change pixels past `count`.
pub simd fn FloatSteps.run(
  self,
  edit rows: [Row],
  edit floats: [FloatRow],
  count: Count,
  upcoming: Upcoming,
) {
  require floats.size == @row_count, rows.size == @final_rows.size

  simd512.enable()
  for at in 0..count by group {
    for band, row in rows {
      from = row[at..at + group]
      var converted = [0.0; group]
      for k in 0..group { converted[k] = F64(from[k]) }
      for k in 0..group { floats[band][k] = converted[k] }
    }

    for index, batch in @batches {
      done = index * batch_steps
      for band in done..min(done + batch_steps, rows.size) { upcoming.fetch<group>(band, at) }
      known = rows.size + done
      match floats.size - known {
        1 => run_batch<1>(batch, floats[..known], edit floats[known..])
        2 => run_batch<2>(batch, floats[..known], edit floats[known..])
        else => run_batch<batch_steps>(batch, floats[..known], edit floats[known..])
      }
    }

    for band, edit row in rows {
      from = floats[@final_rows[band]]
      var converted = [i32(0); group]
      for k in 0..group {
        converted[k] = i32(from[k].to_int_clamped(-far_out, far_out))
      }

      edit to = row[at..at + group]
      for k in 0..group { to[k] = converted[k] }
    }
  }
}

// Floats of this size are one apart, so adding it and taking it away rounds to a whole number.
const rounder = 6_755_399_441_055_744.0

// A batch's sums for this many pixels fill AVX2's registers. AVX-512 has room for a whole group's.
const fold_pixels = 16

inline fn run_batch<steps>(batch: Batch, known: [FloatRow], edit made: [FloatRow]) {
  require made.size >= steps

  var nudges = [[0.0; fold_pixels]; steps]
  for step in 0..steps { nudges[step] = [batch.nudges[step]; fold_pixels] }
  parallel.interleave_folds(
    group / fold_pixels,
    nudges,
    fold => fold * fold_pixels,
    _ => (0, batch.terms.size),
    (at, index, before) => {
      term = batch.terms[index]
      samples = known[term.row][at..at + fold_pixels]
      var sums = copy before
      for step in 0..steps {
        for k in 0..fold_pixels {
          sums[step][k] = samples[k].mul_add(term.weights[step], sums[step][k])
        }
      }

      sums
    },
    (fold, totals) => finish_batch(batch, totals, edit made, fold * fold_pixels),
  )
}

inline fn finish_batch<steps>(
  batch: Batch,
  totals: [[F64; fold_pixels]; steps],
  edit made: [FloatRow],
  at: Size,
) {
  var sums = copy totals
  for step in 0..steps {
    for earlier in 0..steps {
      if earlier < step {
        carried = batch.carried[step][earlier]
        for k in 0..fold_pixels {
          sums[step][k] = sums[earlier][k].mul_add(carried, sums[step][k])
        }
      }
    }

    for k in 0..fold_pixels { sums[step][k] = (sums[step][k] + rounder) - rounder }
    edit target = made[step][at..at + fold_pixels]
    for k in 0..fold_pixels { target[k] = sums[step][k] }
  }
}
