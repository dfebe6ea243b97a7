// What a plan promises about every permitted pixel. This file is only here for its proofs, and
// users can't import it.
import ./lifting { Layout, Plan }
import ./src/bounds { pixel_is_in_range }
import ./src/fraction { Fraction }
import ./src/kernel { has_transformed }
import ./src/layout { pixels_decide_the_samples, pixels_of, sample_has_a_pixel }
import ./src/range { are_within, fits }
import ./src/scheme { Pixel, Scheme, forward_accepts_what_is_permitted, turning_is_undone }
import ./src/step { Step, all_done, step_is_undone, width_is_enough }
import ./src/whole { WholeRow }

// `forward` takes exactly the samples that are whole pixels and in the input range, and otherwise
// leaves them alone. `inverse` takes what it makes, and gives back every sample.
pub fn samples_come_back(plan: Plan, original: [i32], layout: Layout) -> ProofOnly<Bool> {
  claim if plan.is_provable() { result }

  spec scheme = plan.proved_bounds().scheme
  spec is_permitted = original.size % plan.band_count() == 0
    and every sample in original { plan.input_range.has(sample) }
  proof if original.size % plan.band_count() == 0 {
    permitted_samples_are_accepted(scheme, original, layout)
  }

  var samples = copy original
  plan.forward(edit samples, layout) catch _ {
    return proof_only(not is_permitted and samples == original)
  }

  spec mixed = samples
  plan.inverse(edit samples, layout) catch problem {
    proof if plan.is_provable() and problem is :not_an_output(pixel) {
      inverse_undoes_forward(scheme, layout, original, mixed, samples, pixel)
    }

    return proof_only(false)
  }

  proof if plan.is_provable() {
    inverse_undoes_forward(scheme, layout, original, mixed, samples, none)
  }

  proof_only(is_permitted and samples == original)
}

proof fn permitted_samples_are_accepted(scheme: Scheme, samples: [i32], layout: Layout) {
  spec bands = scheme.bands()
  spec pixels = pixels_of(samples, layout, bands)

  require samples.size % bands == 0

  claim (every sample in samples { scheme.input.has(sample) })
    == every pixel in pixels { scheme.accepts(:forward, pixel) }

  prove every pixel in pixels {
    scheme.accepts(:forward, pixel) == scheme.permits(Pixel { bands: pixel })
  } by {
    forward_accepts_what_is_permitted(scheme, pixel)
  }

  if every pixel in pixels { scheme.accepts(:forward, pixel) } {
    prove every at, sample in samples { scheme.input.has(sample) } by {
      sample_has_a_pixel(samples, layout, bands, at)
    }
  }
}

proof fn inverse_undoes_forward(
  scheme: Scheme,
  layout: Layout,
  original: [i32],
  mixed: [i32],
  restored: [i32],
  refused: Size?,
) {
  spec was = pixels_of(original, layout, scheme.bands())

  require original.size % scheme.bands() == 0
  require has_transformed(scheme, :forward, layout, original, mixed, none)
  require has_transformed(scheme, :inverse, layout, mixed, restored, refused)

  claim refused is none and restored == original
  claim every pixel in was { scheme.accepts(:forward, pixel) }

  (between, now) =
    (pixels_of(mixed, layout, scheme.bands()), pixels_of(restored, layout, scheme.bands()))
  prove every at, pixel in was {
    scheme.accepts(:forward, pixel)
      and scheme.accepts(:inverse, between[at])
      and (not scheme.turns(:inverse, between[at], now[at]) or now[at] == pixel)
  } by {
    turning_is_undone(scheme, :forward, :inverse, pixel, between[at], now[at])
  }

  pixels_decide_the_samples(original, restored, layout, scheme.bands())
}

// The plan's width holds each weight, product and running sum of each step, and the amount that the
// step adds. It holds them in the inverse too, where the step finds the bands as it left them.
pub proof fn sums_fit_the_width(plan: Plan, pixel: Pixel, at: Size, band: Size) {
  spec scheme = plan.proved_bounds().scheme

  require scheme.permits(pixel), at < plan.steps.size, band < pixel.bands.size

  claim plan.steps[at].is_held_by(plan.width, scheme.stage(pixel, at), band)
  claim plan.steps[at].is_held_by(plan.width, scheme.stage(pixel, at + 1), band)

  bounds = plan.proved_bounds()
  step = plan.steps[at]
  before = scheme.stage(pixel, at)
  width_is_enough(step, bounds.step_widths[at], bounds.stage_ranges[at], before, band)
  step_is_undone(step, before)
}

// The band width, which is no more than the width, holds every band at every step and every output.
// Each output is in its stated range.
pub proof fn bands_fit_their_width(plan: Plan, pixel: Pixel, count: Size) {
  spec scheme = plan.proved_bounds().scheme

  require scheme.permits(pixel), count <= plan.steps.size

  claim plan.band_width <= plan.width
  claim every sample in scheme.stage(pixel, count) { fits(sample, plan.band_width) }
  claim every sample in scheme.mixed(pixel) { fits(sample, plan.band_width) }
  claim are_within(scheme.mixed(pixel), plan.output_ranges)

  pixel_is_in_range(plan.proved_bounds(), pixel, count)
}

// Each output is within the plan's error, as an exact fraction, of the matrix's row times the
// pixel. That `error_bound` is that fraction rounded up to a float is only tested.
pub proof fn outputs_are_within_the_error(plan: Plan, pixel: Pixel, at: Size) {
  spec bounds = plan.proved_bounds()
  spec row = plan.proved_bounds().rows[at]

  require bounds.scheme.permits(pixel), at < plan.matrix.rows.size

  claim row.stands_for(plan.matrix.rows[at])
  claim row.is_near(bounds.scheme.mixed(pixel)[at], pixel.bands, bounds.error())

  more_error_is_allowed(
    row,
    bounds.scheme.mixed(pixel)[at],
    pixel.bands,
    bounds.errors[at],
    bounds.error(),
  )
}

proof fn more_error_is_allowed(
  row: WholeRow,
  value: Int,
  samples: [Int],
  less: Fraction,
  more: Fraction,
) {
  require row.is_near(value, samples, less), less.is_at_most(more)
  claim row.is_near(value, samples, more)
}

// Subtracting the steps in reverse order restores any pixel, whatever the weights and shifts are.
pub proof fn inverse_restores(steps: [Step], bands: [Int]) {
  require every step in steps { step.weights.size == bands.size }
  claim undone(steps, all_done(steps, bands)) == bands

  if steps.last() is some(step) {
    earlier = steps[..steps.size - 1]
    step_is_undone(step, all_done(earlier, bands))
    inverse_restores(earlier, bands)
  }
}

spec fn undone(steps: [Step], bands: [Int]) -> [Int] {
  require every step in steps { step.weights.size == bands.size }

  step = steps.last() else return bands
  undone(steps[..steps.size - 1], step.undone(bands))
}
