// Checks that steps in floats run a course exactly: that each reads every band once, from the right
// row and with the right factor, and that no sum needs more than 53 bits. src/floats.stet only
// proposes the numbers, and it's this check that's proved.
part proofs/float_audit

import ./bounds { pixel_is_in_range }
import ./course { Course, Start, one_move }
import ./floats {
  Batch, FloatSteps, batch_steps, far_out, has_room, rounded, to_whole, whole_values,
}
import ./ieee { Product, Rounding, fixed_point, floats_obey_ieee, is_whole_or_far, reaches }
import ./range { Range, Width, are_within, fits }
import ./scheme { signed }
import ./step { Step }

pub fn is_exact(steps: FloatSteps, course: Course) -> Bool {
  claim if result { steps.has_shape(course.bands()) and runs(steps, course) }

  bands = course.bands()
  if steps.final_rows.size != bands or steps.row_count != bands + course.moves() { return false }
  if steps.batches.size != course.moves().ceil_div(batch_steps) or course.bounds.band_width > 30 {
    return false
  }

  // The row that each band is in.
  var places = List<Size>.filled_by(bands, band => band)
  proof start_is_followed(steps, course, places)
  for move in 0..course.moves() {
    invariant places.size == bands, every row in places { row < bands + move }

    // The moves so far are exact, and have left the bands in these rows.
    invariant follows(steps, course, places, move)

    step = course.bounds.scheme.steps[course.step_of(move)]
    turn = Turn { steps, course, move, places }
    if not has_room(course, move) or not turn.reads_each_band() { return false }

    proof move_is_followed(turn)
    places[step.target] = bands + move
  }

  places == steps.final_rows
}

// Whether the steps take each in-range pixel from one end of the course to the other, and take
// nothing else there, if floats obey IEEE 754.
pub spec fn runs(steps: FloatSteps, course: Course) -> Bool {
  opaque

  not floats_obey_ieee() or every start: Start {
    if start.is_possible(course.bounds.scheme) {
      (start.rows == course.held(start.pixel, 0))
        == (steps.done(start.rows) == course.held(start.pixel, course.moves()))
    }
  }
}

// One move, and the row that each band is in when it starts.
data Turn { steps: read FloatSteps, course: Course, move: Size, places: [Size] }

fn Turn.reads_each_band(self) -> Bool {
  proved require @is_sound(), @has_room()
  claim if result { @is_right() }

  (batch, own) = (@steps.batches[@move / batch_steps], @move % batch_steps)
  step = @course.bounds.scheme.steps[@course.step_of(@move)]
  sign = if @course.direction is :forward { 1 } else { -1 }
  if batch.nudges[own] != fixed_point(sign * Int(step.shift > 0), step.shift + 1) { return false }

  var is_read = List.filled(@places.size, false)
  proof sum_is_started(self, is_read)
  for at in 0..batch.terms.size + own {
    invariant is_read.size == @places.size, @has_summed(is_read, at), @has_good_reads(at)

    known = @places.size + @move - own
    (row, factor) = batch.source(known, own, at)
    if row >= known + own or not factor.is_finite() { return false }
    if factor == fixed_point(0, step.shift) {
      proof read_is_skipped(self, is_read, at)
      continue
    }

    band = @places.find(row) else return false
    weight = if band == step.target { 1 << step.shift } else { sign * step.weights[band] }
    if is_read[band] or factor != fixed_point(weight, step.shift) { return false }
    proof read_is_summed(self, is_read, at, band)
    is_read[band] = true
  }

  is_complete = is_read[step.target]
    and every band, weight in step.weights { weight == 0 or is_read[band] }
  proof if is_complete { sum_is_finished(self, is_read) }
  is_complete
}
