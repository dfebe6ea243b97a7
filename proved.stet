// What a plan promises about every permitted pixel. This file is only here for its proofs, and
// users can't import it.
import ./lifting { Plan }
import ./src/bounds { errors_hold, pixel_is_in_range }
import ./src/fraction { Fraction }
import ./src/range { are_within, fits }
import ./src/scheme { Pixel, Scheme }
import ./src/step { Step, all_done, step_is_undone, target_is_ignored, width_is_enough }
import ./src/whole { WholeRow }

// The plan's width holds each weight, product and running sum of each step, and the amount that the
// step adds. It holds them in the inverse too, where the step finds the bands as it left them.
pub proof fn sums_fit_the_width(plan: Plan, pixel: Pixel, at: Size, band: Size) {
  spec scheme = plan.proved_bounds().scheme

  require scheme.permits(pixel), at < plan.steps.size, band < pixel.bands.size

  claim plan.steps[at].is_held_by(plan.width, scheme.stage(pixel, at), band)
  claim plan.steps[at].is_held_by(plan.width, scheme.stage(pixel, at + 1), band)

  bounds = plan.proved_bounds()
  pixel_is_in_range(bounds, pixel, at)
  step = plan.steps[at]
  before = scheme.stage(pixel, at)
  width_is_enough(step, bounds.step_widths[at], bounds.stage_ranges[at], before, band)
  step_is_undone(step, before)
  target_is_ignored(step, before, step.done(before), band)
  target_is_ignored(step, before, step.done(before), band + 1)
  prove bounds.step_widths[at] <= plan.width
  prove step.is_held_by(plan.width, before, band)
}

// The band width, which is no more than the width, holds every band at every step and every output.
// Each output is in its stated range.
pub proof fn bands_fit_their_width(plan: Plan, pixel: Pixel, count: Size) {
  spec scheme = plan.proved_bounds().scheme

  require scheme.permits(pixel), count <= plan.steps.size

  claim plan.band_width <= plan.width
  claim every sample in scheme.stage(pixel, count) { fits(sample, plan.band_width) }
  claim every sample in scheme.mixed(pixel) { fits(sample, plan.band_width) }
  claim are_within(scheme.mixed(pixel), plan.output_ranges)

  pixel_is_in_range(plan.proved_bounds(), pixel, count)
}

// Each output is within the plan's error, as an exact fraction, of the matrix's row times the
// pixel. That `error_bound` is that fraction rounded up to a float is only tested.
pub proof fn outputs_are_within_the_error(plan: Plan, pixel: Pixel, at: Size) {
  spec bounds = plan.proved_bounds()
  spec row = plan.proved_bounds().rows[at]

  require bounds.scheme.permits(pixel), at < plan.matrix.rows.size

  claim row.stands_for(plan.matrix.rows[at])
  claim row.is_near(bounds.scheme.mixed(pixel)[at], pixel.bands, bounds.error())

  unfold errors_hold(bounds.scheme, bounds.rows, bounds.errors)
  more_error_is_allowed(
    row,
    bounds.scheme.mixed(pixel)[at],
    pixel.bands,
    bounds.errors[at],
    bounds.error(),
  )
}

proof fn more_error_is_allowed(
  row: WholeRow,
  value: Int,
  samples: [Int],
  less: Fraction,
  more: Fraction,
) {
  require row.is_near(value, samples, less), less.is_at_most(more)
  claim row.is_near(value, samples, more)
}

// Subtracting the steps in reverse order restores any pixel, whatever the weights and shifts are.
pub proof fn inverse_restores(steps: [Step], bands: [Int]) {
  require every step in steps { step.weights.size == bands.size }
  claim undone(steps, all_done(steps, bands)) == bands

  if steps.last() is some(step) {
    earlier = steps[..steps.size - 1]
    step_is_undone(step, all_done(earlier, bands))
    inverse_restores(earlier, bands)
  }
}

spec fn undone(steps: [Step], bands: [Int]) -> [Int] {
  require every step in steps { step.weights.size == bands.size }

  step = steps.last() else return bands
  undone(steps[..steps.size - 1], step.undone(bands))
}
