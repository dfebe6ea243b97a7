// Runs a plan's steps in floats, which are exact while a sum and its fraction bits fit in 53 bits.
// A processor multiplies and adds those about three times as fast as it does 64-bit integers.
//
// A pixel that no in-range one transforms to can make the inverse's sums inexact. But rounding
// keeps numbers in order, so if a step's sum is exact with its target one too high or too low, no
// other target can give the right result. Going back from the last step, it's still enough to check
// the final result.
part float_lane, proofs/floats

import parallel
import cpu/simd512
import ./block { Count, Direction, Row, Upcoming, block_pixels, column }
import ./course { Course }
import ./step { Step }

// The pixels that are worked on together.
const group = 64

// There's one of these for each band, and then one for what each step makes.
pub type FloatRow = [F64; group]

pub const blank_row: FloatRow = [0.0; group]

// `final_rows` says which row each band ends up in.
pub data FloatSteps { batches: List<Batch>, final_rows: List<Size>, row_count: Size }

// Loading a row takes as long as multiplying it, so this many steps share each load.
pub const batch_steps = 3

// Step i makes the whole number nearest to nudges[i], plus each term's weights[i] times its row,
// plus carried[i][j] times what each earlier step j of the batch made.
pub data Batch {
  nudges: [F64; batch_steps],
  terms: List<Term>,
  carried: [[F64; batch_steps]; batch_steps],
}

pub data Term { row: Size, weights: [F64; batch_steps] }

// Returns the row and the factor of one of a step's reads. `known` rows come before the batch's
// own.
pub fn Batch.source(self, known: Size, step: Size, at: Size) -> (Size, F64) {
  require step < batch_steps, at < @terms.size + step
  claim result.0 == @read(known, step, at).0 and identical(result.1, @read(known, step, at).1)

  if @terms.get(at) is some(term) { return (term.row, term.weights[step]) }
  (known + at - @terms.size, @carried[step][at - @terms.size])
}

// Results are clamped to this on their way back to integers, so it mustn't be in any band's range.
pub const far_out = 1 << 30

// Returns none if floats wouldn't be exact. src/float_audit.stet checks the rest before it's used.
pub fn FloatSteps.new(course: Course) -> FloatSteps? {
  (bounds, steps, direction) = (course.bounds, course.bounds.scheme.steps[..], course.direction)
  most_shift = steps.map(step => step.shift).max() else 0
  if bounds.band_width > 30 or max(bounds.width(), bounds.band_width + most_shift) > 52 {
    return none
  }

  if not every move in 0..course.moves() { has_room(course, move) } { return none }

  bands = bounds.output_ranges.size
  var all = FloatSteps {
    batches: [],
    final_rows: List<Size>.filled_by(bands, band => band),
    row_count: bands,
  }

  ordered = if direction is :forward { steps.list() } else { steps.reversed() }
  for some_steps in ordered.chunks(batch_steps) { all.add_batch(some_steps, direction) }
  all
}

// Whether a move's sums fit in 53 bits, in halves of its last fraction bit, even if its target is
// one outside its range.
pub fn has_room(course: Course, move: Size) -> Bool {
  require move < course.moves()

  at = course.step_of(move)
  step = course.bounds.scheme.steps[at]
  peak = course.bounds.stage_ranges[course.stage_after(move)][step.target].peak()
  i128(peak + 1) * (2 << step.shift) + (i128(1) << course.bounds.step_widths[at]) < 1 << 53
}

fn FloatSteps.add_batch(edit self, steps: [Step], direction: Direction) {
  (zeros, first_made) = ([0.0; batch_steps], @row_count)
  var batch = Batch {
    nudges: zeros,
    terms: @final_rows.map(row => Term { row, weights: zeros }),
    carried: [zeros; batch_steps],
  }

  for at, step in steps {
    unit = (if direction is :forward { 1.0 } else { -1.0 }) / F64(1 << step.shift)

    // Half of the last fraction bit settles each tie as the step does.
    if step.shift > 0 { batch.nudges[at] = unit / 2.0 }
    for band, row in @final_rows {
      factor = if band == step.target { 1.0 } else { F64(step.weights[band]) * unit }
      if row < first_made {
        batch.terms[band].weights[at] = factor
      } else {
        batch.carried[at][row - first_made] = factor
      }
    }

    @final_rows[step.target] = @row_count
    @row_count += 1
  }

  batch.terms.retain(term => term.weights != zeros)
  @batches.push(batch)
}

// This works on whole vectors, so it may also change pixels past `count`.
pub simd fn FloatSteps.run(
  self,
  edit rows: [Row],
  edit floats: [FloatRow],
  count: Count,
  upcoming: Upcoming,
) {
  require floats.size == @row_count, rows.size == @final_rows.size
  claim if @has_shape(rows.size) {
    every pixel in 0..count { column(rows, pixel) == @done(column(old rows, pixel)) }
  }

  simd512.enable()
  for at in 0..count by group {
    invariant at % group == 0, if @has_shape(rows.size) { @has_reached(at, old rows, rows) }

    for band, row in rows {
      invariant every done in 0..band {
        every k in 0..group { identical(floats[done][k], F64(rows[done][at + k])) }
      }

      convert_to_floats(row[at..at + group], edit floats[band])
    }

    for index, batch in @batches {
      invariant @has_made(rows, at, index, floats)

      spec before = floats
      done = index * batch_steps
      for band in done..min(done + batch_steps, rows.size) { upcoming.fetch<group>(band, at) }
      known = rows.size + done
      match floats.size - known {
        1 => run_batch<1>(batch, floats[..known], edit floats[known..])
        2 => run_batch<2>(batch, floats[..known], edit floats[known..])
        else => run_batch<batch_steps>(batch, floats[..known], edit floats[known..])
      }

      proof batch_is_made(self, rows, at, index, before, floats)
    }

    spec before = rows
    for band in 0..rows.size {
      invariant @has_stored(before, rows, at, band, floats)

      convert_to_integers(floats[@final_rows[band]], edit rows[band][at..at + group])
    }
  }
}

inline fn convert_to_floats(from: [i32], edit to: FloatRow) {
  require from.size == group
  claim every k in 0..group { identical(to[k], F64(from[k])) }

  var converted = [0.0; group]
  for k in 0..group { converted[k] = F64(from[k]) }
  for k in 0..group { to[k] = converted[k] }
}

inline fn convert_to_integers(from: FloatRow, edit to: [i32]) {
  require to.size == group
  claim every k in 0..group { to[k] == to_whole(from[k]) }

  var converted = [i32(0); group]
  for k in 0..group { converted[k] = i32(to_whole(from[k])) }
  for k in 0..group { to[k] = converted[k] }
}

// A NaN gives the lower limit.
pub inline fn to_whole(x: F64) -> Int { x.to_int_clamped(-far_out, far_out) }

// Floats of this size are one apart, so adding it and taking it away rounds to a whole number.
const rounder = 6_755_399_441_055_744.0

pub inline fn rounded(x: F64) -> F64 { (x + rounder) - rounder }

// A batch's sums for this many pixels fill AVX2's registers. AVX-512 has room for a whole group's.
const fold_pixels = 16

inline fn run_batch<steps>(batch: Batch, known: [FloatRow], edit made: [FloatRow]) {
  require made.size >= steps
  claim batch.has_run(known, made, steps, group)

  var nudges = [[0.0; fold_pixels]; steps]
  for step in 0..steps { nudges[step] = [batch.nudges[step]; fold_pixels] }

  parallel.interleave_folds(
    group / fold_pixels,
    nudges,
    fold => fold * fold_pixels,
    _ => (0, batch.terms.size),
    (at, index, before) => with_term(batch, known, at, index, before),
    (fold, totals) => {
      finish_batch(batch, known, totals, edit made, fold * fold_pixels)
    },
  )
}

inline fn with_term<steps>(
  batch: Batch,
  known: [FloatRow],
  at: Size,
  index: Size,
  before: [[F64; fold_pixels]; steps],
) -> [[F64; fold_pixels]; steps] {
  claim if batch.has_totals(known, at, index, before) {
    batch.has_totals(known, at, index + 1, result)
  }

  term = batch.terms[index]
  samples = known[term.row][at..at + fold_pixels]
  var sums = copy before
  for step in 0..steps { add_multiple(edit sums[step], samples, term.weights[step]) }

  sums
}

inline fn add_multiple(edit sums: [F64; fold_pixels], samples: [F64], factor: F64) {
  require samples.size == fold_pixels
  claim every k in 0..fold_pixels {
    identical(sums[k], samples[k].mul_add(factor, (old sums)[k]))
  }

  for k in 0..fold_pixels { sums[k] = samples[k].mul_add(factor, sums[k]) }
}

// `known` is only here for the claim.
inline fn finish_batch<steps>(
  batch: Batch,
  known: [FloatRow],
  totals: [[F64; fold_pixels]; steps],
  edit made: [FloatRow],
  at: Size,
) {
  proved require batch.has_totals(known, at, batch.terms.size, totals),
    batch.has_run(known, made, steps, at)
  claim batch.has_run(known, made, steps, at + fold_pixels)

  var sums = copy totals
  for step in 0..steps {
    for earlier in 0..steps {
      invariant batch.is_finishing(known, at, step, min(earlier, step), sums)

      if earlier < step {
        source = sums[earlier]
        add_multiple(edit sums[step], source, batch.carried[step][earlier])
      }
    }

    round_each(edit sums[step])
    write_fold(edit made[step], at, sums[step])
  }
}

inline fn round_each(edit sums: [F64; fold_pixels]) {
  claim every k in 0..fold_pixels { identical(sums[k], rounded((old sums)[k])) }

  for k in 0..fold_pixels { sums[k] = rounded(sums[k]) }
}

inline fn write_fold(edit row: FloatRow, at: Size, sums: [F64; fold_pixels]) {
  claim every pixel in 0..group {
    identical(
      row[pixel],
      if at <= pixel < at + fold_pixels { sums[pixel - at] } else { (old row)[pixel] },
    )
  }

  edit part = row[at..at + fold_pixels]
  for k in 0..fold_pixels { part[k] = sums[k] }
}
