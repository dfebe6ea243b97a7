// What a plan promises about its pixels. This file is only here for its proofs, and users can't
// import it.
//
// As in the README, a pixel is *permitted* if it's in the input range, isn't a gap, and wouldn't be
// mixed into one. That's `Transform.permits`. The promises about widths and errors only ask for
// `Scheme.is_in_range`, so they cover every permitted pixel.
import ./lifting { Layout, Plan }
import ./src/block { Direction }
import ./src/bounds { pixel_is_in_range }
import ./src/fraction { Fraction }
import ./src/kernel { has_transformed }
import ./src/layout { pixels_decide_the_samples, pixels_of, position, sample_has_a_pixel }
import ./src/range { are_within, fits }
import ./src/scaling { is_multiple }
import ./src/scheme { Pixel, nothing_is_lost }
import ./src/step { Step, all_done, step_is_undone, width_is_enough }
import ./src/transform {
  Transform, accepting_follows_the_scheme, forward_accepts_what_it_takes, transform_is_undone,
}
import ./src/whole { WholeRow, total }

// `forward` takes exactly the samples that are whole pixels, each a gap or permitted, and otherwise
// leaves them alone. With no no-data value, that means that every sample is in the input range.
// `inverse` takes what it makes, and gives back every sample.
pub fn samples_come_back(plan: Plan, original: [i32], layout: Layout) -> ProofOnly<Bool> {
  claim if plan.is_provable() { result }

  spec transform = plan.transform()
  spec are_taken = original.size % plan.band_count() == 0
    and if plan.no_data is none {
      every sample in original { plan.input_range.has(sample) }
    } else {
      every pixel in pixels_of(original, layout, plan.band_count()) { transform.takes(pixel) }
    }

  proof if original.size % plan.band_count() == 0 {
    taken_samples_are_accepted(transform, original, layout)
  }

  var samples = copy original
  plan.forward(edit samples, layout) catch _ {
    return proof_only(not are_taken and samples == original)
  }

  spec mixed = samples
  plan.inverse(edit samples, layout) catch problem {
    proof if plan.is_provable() and problem is :not_an_output(pixel) {
      inverse_undoes_forward(transform, layout, original, mixed, samples, pixel)
    }

    return proof_only(false)
  }

  proof if plan.is_provable() {
    inverse_undoes_forward(transform, layout, original, mixed, samples, none)
  }

  proof_only(are_taken and samples == original)
}

proof fn taken_samples_are_accepted(transform: Transform, samples: [i32], layout: Layout) {
  spec scheme = transform.scheme
  spec bands = scheme.bands()
  spec pixels = pixels_of(samples, layout, bands)

  require samples.size % bands == 0

  claim if transform.no_data is none {
    (every sample in samples { scheme.input.has(sample) })
      == every pixel in pixels { transform.accepts(:forward, pixel) }
  }

  claim every pixel in pixels { transform.accepts(:forward, pixel) == transform.takes(pixel) }

  // Both claims come down to this, for each pixel.
  prove every pixel in pixels { transform.accepts(:forward, pixel) == transform.takes(pixel) } by {
    forward_accepts_what_it_takes(transform, pixel)
  }

  if transform.no_data is none and every pixel in pixels { transform.accepts(:forward, pixel) } {
    prove every at, sample in samples { scheme.input.has(sample) } by {
      sample_has_a_pixel(samples, layout, bands, at)
    }
  }
}

proof fn inverse_undoes_forward(
  transform: Transform,
  layout: Layout,
  original: [i32],
  mixed: [i32],
  restored: [i32],
  refused: Size?,
) {
  spec scheme = transform.scheme
  spec was = pixels_of(original, layout, scheme.bands())

  require original.size % scheme.bands() == 0
  require has_transformed(transform, :forward, layout, original, mixed, none)
  require has_transformed(transform, :inverse, layout, mixed, restored, refused)

  claim refused is none and restored == original
  claim every pixel in was { transform.accepts(:forward, pixel) }

  (between, now) =
    (pixels_of(mixed, layout, scheme.bands()), pixels_of(restored, layout, scheme.bands()))
  prove every at, pixel in was {
    transform.accepts(:forward, pixel)
      and transform.accepts(:inverse, between[at])
      and (not transform.turns(:inverse, between[at], now[at]) or now[at] == pixel)
  } by {
    transform_is_undone(transform, :forward, :inverse, pixel, between[at], now[at])
  }

  pixels_decide_the_samples(original, restored, layout, scheme.bands())
}

// Neither direction changes a gap, refuses one or makes one, whatever else is in the scan.
pub fn gaps_are_left_alone(
  plan: Plan,
  original: [i32],
  layout: Layout,
  direction: Direction,
  pixel: Size,
) -> ProofOnly<Bool> {
  require original.size % plan.band_count() == 0, pixel < original.size / plan.band_count()
  claim if plan.is_provable() { result }

  spec was_gap = is_a_gap(plan, original, layout, pixel)
  proof {
    gap_is_in_the_samples(plan, original, layout, pixel)
    accepting_follows_the_scheme(
      plan.transform(),
      direction,
      pixels_of(original, layout, plan.band_count())[pixel],
    )
  }

  var samples = copy original
  match direction {
    :forward => plan.forward(edit samples, layout)
    :inverse => plan.inverse(edit samples, layout)
  } catch problem {
    is_named =
      problem is :out_of_range(at) | :becomes_a_gap(at) | :not_an_output(at) and at == pixel
    return proof_only(samples == original and not (was_gap and is_named))
  }

  proof gap_is_in_the_samples(plan, samples, layout, pixel)
  proof_only(is_a_gap(plan, samples, layout, pixel) == was_gap)
}

// Whether the caller's own samples have the no-data value in every band of the pixel.
spec fn is_a_gap(plan: Plan, samples: [i32], layout: Layout, pixel: Int) -> Bool {
  bands = plan.band_count()
  plan.no_data is some(value) and every band in 0..bands {
    samples.get(position(layout, samples.size, bands, pixel, band)) == value
  }
}

proof fn gap_is_in_the_samples(plan: Plan, samples: [i32], layout: Layout, pixel: Int) {
  spec bands = plan.band_count()

  require samples.size % bands == 0, 0 <= pixel < samples.size / bands

  claim is_a_gap(plan, samples, layout, pixel)
    == plan.transform().is_gap(pixels_of(samples, layout, bands)[pixel])
}

// At most one pixel would become a gap, and none if the value is outside one of the output ranges.
pub proof fn few_pixels_become_gaps(plan: Plan, pixel: Pixel, other: Pixel) {
  spec scheme = plan.proved_bounds().scheme

  require scheme.is_in_range(pixel), plan.transform().is_gap(scheme.mixed(pixel))
  require scheme.is_in_range(other), plan.transform().is_gap(scheme.mixed(other))

  claim other == pixel
  claim plan.no_data is some(value) and every range in plan.output_ranges { range.has(value) }

  nothing_is_lost(scheme, pixel, other)
}

// The plan's width holds each weight, product and running sum of each step, and the amount that the
// step adds. It holds them in the inverse too, where the step finds the bands as it left them.
pub proof fn sums_fit_the_width(plan: Plan, pixel: Pixel, at: Size, band: Size) {
  spec scheme = plan.proved_bounds().scheme

  require scheme.is_in_range(pixel), at < plan.steps.size, band < pixel.bands.size

  claim plan.steps[at].is_held_by(plan.width, scheme.stage(pixel, at), band)
  claim plan.steps[at].is_held_by(plan.width, scheme.stage(pixel, at + 1), band)

  bounds = plan.proved_bounds()
  step = plan.steps[at]
  before = scheme.stage(pixel, at)
  width_is_enough(step, bounds.step_widths[at], bounds.stage_ranges[at], before, band)
  step_is_undone(step, before)
}

// The band width, which is no more than the width, holds every band at every step and every output.
// Each output is in its stated range.
pub proof fn bands_fit_their_width(plan: Plan, pixel: Pixel, count: Size) {
  spec scheme = plan.proved_bounds().scheme

  require scheme.is_in_range(pixel), count <= plan.steps.size

  claim plan.band_width <= plan.width
  claim every sample in scheme.stage(pixel, count) { fits(sample, plan.band_width) }
  claim every sample in scheme.mixed(pixel) { fits(sample, plan.band_width) }
  claim are_within(scheme.mixed(pixel), plan.output_ranges)

  pixel_is_in_range(plan.proved_bounds(), pixel, count)
}

// Each output is within the plan's error, as an exact fraction, of the matrix's row times the
// pixel. That `error_bound` is that fraction rounded up to a float is only tested.
pub proof fn outputs_are_within_the_error(plan: Plan, pixel: Pixel, at: Size) {
  spec bounds = plan.proved_bounds()
  spec row = plan.proved_bounds().rows[at]

  require bounds.scheme.is_in_range(pixel), at < plan.matrix.rows.size

  claim row.stands_for(plan.matrix.rows[at])
  claim row.is_near(bounds.scheme.mixed(pixel)[at], pixel.bands, bounds.error())

  more_error_is_allowed(
    row,
    bounds.scheme.mixed(pixel)[at],
    pixel.bands,
    bounds.errors[at],
    bounds.error(),
  )
}

proof fn more_error_is_allowed(
  row: WholeRow,
  value: Int,
  samples: [Int],
  less: Fraction,
  more: Fraction,
) {
  require row.is_near(value, samples, less), less.is_at_most(more)
  claim row.is_near(value, samples, more)
}

// Each output, divided by its band's scale, is within that band's error of the measured matrix's
// row times the pixel. The row and the error are the bounds' own, divided by the scale. That
// `band_errors` has that error rounded up to a float is only tested.
pub proof fn outputs_are_within_their_band_errors(
  plan: Plan,
  pixel: Pixel,
  at: Size,
  row: WholeRow,
  error: Fraction,
) {
  spec bounds = plan.proved_bounds()
  spec scale = plan.scales[at]
  spec output = bounds.scheme.mixed(pixel)[at]

  require bounds.scheme.is_in_range(pixel), at < plan.measured_matrix.rows.size
  require row.entries == bounds.rows[at].entries,
    is_quotient(row.scale, bounds.rows[at].scale, scale)
  require is_quotient(error, bounds.errors[at], scale)

  claim row.stands_for(plan.measured_matrix.rows[at])
  claim is_near_once_divided(row, output, scale, pixel.bands, error)

  dividing_restores_the_row(
    bounds.rows[at],
    plan.matrix.rows[at],
    scale,
    row,
    plan.measured_matrix.rows[at],
  )
  dividing_keeps_it_near(bounds.rows[at], bounds.errors[at], scale, row, error, output, pixel.bands)
}

// Whether value / scale is no further than `error` from the row times the samples. Both sides have
// been multiplied by the denominators.
spec fn is_near_once_divided(
  row: WholeRow,
  value: Int,
  scale: Fraction,
  samples: [Int],
  error: Fraction,
) -> Bool {
  exact = row.scale.numerator.value() * total(row.entries, samples, samples.size)
  found = value * scale.denominator.value() * row.scale.denominator.value()
  (found - exact * scale.numerator.value()).abs() * error.denominator.value()
    <= error.numerator.value() * row.scale.denominator.value() * scale.numerator.value()
}

spec fn is_quotient(quotient: Fraction, x: Fraction, scale: Fraction) -> Bool {
  scale.numerator.value() > 0
    and quotient.is_ratio(
      x.numerator.value() * scale.denominator.value(),
      x.denominator.value() * scale.numerator.value(),
    )
}

proof fn dividing_restores_the_row(
  scaled: WholeRow,
  fractions: [Fraction],
  scale: Fraction,
  row: WholeRow,
  measured: [Fraction],
) {
  require scaled.stands_for(fractions), is_multiple(fractions, scale, measured)
  require row.entries == scaled.entries, is_quotient(row.scale, scaled.scale, scale)
  claim row.stands_for(measured)

  prove every at, entry in measured {
    entry.is_ratio(
      row.scale.numerator.value() * row.entries[at].value(),
      row.scale.denominator.value(),
    )
  } by {
    dividing_restores_an_entry(
      entry,
      scale,
      fractions[at],
      scaled.scale,
      row.scale,
      row.entries[at].value(),
    )
  }
}

proof fn dividing_restores_an_entry(
  entry: Fraction,
  scale: Fraction,
  product: Fraction,
  scaled_unit: Fraction,
  unit: Fraction,
  count: Int,
) {
  require product.is_ratio(
    entry.numerator.value() * scale.numerator.value(),
    entry.denominator.value() * scale.denominator.value(),
  )
  require product.is_ratio(scaled_unit.numerator.value() * count, scaled_unit.denominator.value())
  require is_quotient(unit, scaled_unit, scale)
  claim entry.is_ratio(unit.numerator.value() * count, unit.denominator.value())

  // The two sides of the claim are equal once both are multiplied by this, which isn't zero.
  common = scale.numerator.value() * product.denominator.value() * scaled_unit.denominator.value()
  left = entry.numerator.value() * unit.denominator.value()
  right = unit.numerator.value() * count * entry.denominator.value()
  prove left * common == right * common
}

proof fn dividing_keeps_it_near(
  scaled: WholeRow,
  scaled_error: Fraction,
  scale: Fraction,
  row: WholeRow,
  error: Fraction,
  value: Int,
  samples: [Int],
) {
  require scaled.is_near(value, samples, scaled_error), is_quotient(error, scaled_error, scale)
  require row.entries == scaled.entries, is_quotient(row.scale, scaled.scale, scale)
  claim is_near_once_divided(row, value, scale, samples, error)

  sum = total(row.entries, samples, samples.size)
  (below, stretch) =
    (scaled.scale.denominator.value(), scale.denominator.value() * row.scale.denominator.value())
  scaled_miss = value * below - scaled.scale.numerator.value() * sum
  miss = value * stretch - row.scale.numerator.value() * sum * scale.numerator.value()
  allowed = error.numerator.value() * row.scale.denominator.value() * scale.numerator.value()

  // Dividing by the scale stretches the miss and the error alike.
  prove miss * below == scaled_miss * stretch
  stretching_keeps_order(
    scaled_miss,
    miss,
    below,
    stretch,
    scaled_error.numerator.value(),
    scaled_error.denominator.value(),
    allowed,
    error.denominator.value(),
  )
}

// If |a| / below <= p / q, and both sides are multiplied by `stretch`, then |b| <= r / s.
proof fn stretching_keeps_order(
  a: Int,
  b: Int,
  below: Int,
  stretch: Int,
  p: Int,
  q: Int,
  r: Int,
  s: Int,
) {
  require below > 0, stretch > 0, q > 0, s > 0
  require a.abs() * q <= p * below, b * below == a * stretch, r * q == p * stretch * s
  claim b.abs() * s <= r

  prove b.abs() * below == a.abs() * stretch
}

// Subtracting the steps in reverse order restores any pixel, whatever the weights and shifts are.
//
// No other proof needs this. It's for someone who restores samples from a saved plan's steps with
// code of their own. `samples_come_back` is only about this package's `inverse`, and
// `nothing_is_lost` says that there's one original, but not how to find it.
pub proof fn inverse_restores(steps: [Step], bands: [Int]) {
  require every step in steps { step.weights.size == bands.size }
  claim undone(steps, all_done(steps, bands)) == bands

  if steps.last() is some(step) {
    earlier = steps[..steps.size - 1]
    step_is_undone(step, all_done(earlier, bands))
    inverse_restores(earlier, bands)
  }
}

spec fn undone(steps: [Step], bands: [Int]) -> [Int] {
  require every step in steps { step.weights.size == bands.size }

  step = steps.last() else return bands
  undone(steps[..steps.size - 1], step.undone(bands))
}
