// What a plan promises about every permitted pixel. This file is only here for its proofs, and
// users can't import it.
import ./lifting { Layout, Plan }
import ./src/bounds { pixel_is_in_range }
import ./src/fraction { Fraction }
import ./src/kernel { has_transformed }
import ./src/layout { pixels_decide_the_samples, pixels_of, sample_has_a_pixel }
import ./src/range { are_within, fits }
import ./src/scaling { is_multiple }
import ./src/scheme { Pixel, Scheme, forward_accepts_what_is_permitted, turning_is_undone }
import ./src/step { Step, all_done, step_is_undone, width_is_enough }
import ./src/transform { Transform }
import ./src/whole { WholeRow, total }

// `forward` takes exactly the samples that are whole pixels and in the input range, and otherwise
// leaves them alone. `inverse` takes what it makes, and gives back every sample.
pub fn samples_come_back(plan: Plan, original: [i32], layout: Layout) -> ProofOnly<Bool> {
  claim if plan.is_provable() { result }

  spec scheme = plan.proved_bounds().scheme
  spec is_permitted = original.size % plan.band_count() == 0
    and every sample in original { plan.input_range.has(sample) }
  proof if original.size % plan.band_count() == 0 {
    permitted_samples_are_accepted(scheme, original, layout)
  }

  var samples = copy original
  plan.forward(edit samples, layout) catch _ {
    return proof_only(not is_permitted and samples == original)
  }

  spec mixed = samples
  plan.inverse(edit samples, layout) catch problem {
    proof if plan.is_provable() and problem is :not_an_output(pixel) {
      inverse_undoes_forward(scheme, layout, original, mixed, samples, pixel)
    }

    return proof_only(false)
  }

  proof if plan.is_provable() {
    inverse_undoes_forward(scheme, layout, original, mixed, samples, none)
  }

  proof_only(is_permitted and samples == original)
}

proof fn permitted_samples_are_accepted(scheme: Scheme, samples: [i32], layout: Layout) {
  spec bands = scheme.bands()
  spec pixels = pixels_of(samples, layout, bands)

  require samples.size % bands == 0

  claim (every sample in samples { scheme.input.has(sample) })
    == every pixel in pixels { scheme.accepts(:forward, pixel) }

  prove every pixel in pixels {
    scheme.accepts(:forward, pixel) == scheme.permits(Pixel { bands: pixel })
  } by {
    forward_accepts_what_is_permitted(scheme, pixel)
  }

  if every pixel in pixels { scheme.accepts(:forward, pixel) } {
    prove every at, sample in samples { scheme.input.has(sample) } by {
      sample_has_a_pixel(samples, layout, bands, at)
    }
  }
}

proof fn inverse_undoes_forward(
  scheme: Scheme,
  layout: Layout,
  original: [i32],
  mixed: [i32],
  restored: [i32],
  refused: Size?,
) {
  spec was = pixels_of(original, layout, scheme.bands())

  require original.size % scheme.bands() == 0
  require has_transformed(
    Transform { scheme, no_data: none },
    :forward,
    layout,
    original,
    mixed,
    none,
  )
  require has_transformed(
    Transform { scheme, no_data: none },
    :inverse,
    layout,
    mixed,
    restored,
    refused,
  )

  claim refused is none and restored == original
  claim every pixel in was { scheme.accepts(:forward, pixel) }

  (between, now) =
    (pixels_of(mixed, layout, scheme.bands()), pixels_of(restored, layout, scheme.bands()))
  prove every at, pixel in was {
    scheme.accepts(:forward, pixel)
      and scheme.accepts(:inverse, between[at])
      and (not scheme.turns(:inverse, between[at], now[at]) or now[at] == pixel)
  } by {
    turning_is_undone(scheme, :forward, :inverse, pixel, between[at], now[at])
  }

  pixels_decide_the_samples(original, restored, layout, scheme.bands())
}

// The plan's width holds each weight, product and running sum of each step, and the amount that the
// step adds. It holds them in the inverse too, where the step finds the bands as it left them.
pub proof fn sums_fit_the_width(plan: Plan, pixel: Pixel, at: Size, band: Size) {
  spec scheme = plan.proved_bounds().scheme

  require scheme.permits(pixel), at < plan.steps.size, band < pixel.bands.size

  claim plan.steps[at].is_held_by(plan.width, scheme.stage(pixel, at), band)
  claim plan.steps[at].is_held_by(plan.width, scheme.stage(pixel, at + 1), band)

  bounds = plan.proved_bounds()
  step = plan.steps[at]
  before = scheme.stage(pixel, at)
  width_is_enough(step, bounds.step_widths[at], bounds.stage_ranges[at], before, band)
  step_is_undone(step, before)
}

// The band width, which is no more than the width, holds every band at every step and every output.
// Each output is in its stated range.
pub proof fn bands_fit_their_width(plan: Plan, pixel: Pixel, count: Size) {
  spec scheme = plan.proved_bounds().scheme

  require scheme.permits(pixel), count <= plan.steps.size

  claim plan.band_width <= plan.width
  claim every sample in scheme.stage(pixel, count) { fits(sample, plan.band_width) }
  claim every sample in scheme.mixed(pixel) { fits(sample, plan.band_width) }
  claim are_within(scheme.mixed(pixel), plan.output_ranges)

  pixel_is_in_range(plan.proved_bounds(), pixel, count)
}

// Each output is within the plan's error, as an exact fraction, of the matrix's row times the
// pixel. That `error_bound` is that fraction rounded up to a float is only tested.
pub proof fn outputs_are_within_the_error(plan: Plan, pixel: Pixel, at: Size) {
  spec bounds = plan.proved_bounds()
  spec row = plan.proved_bounds().rows[at]

  require bounds.scheme.permits(pixel), at < plan.matrix.rows.size

  claim row.stands_for(plan.matrix.rows[at])
  claim row.is_near(bounds.scheme.mixed(pixel)[at], pixel.bands, bounds.error())

  more_error_is_allowed(
    row,
    bounds.scheme.mixed(pixel)[at],
    pixel.bands,
    bounds.errors[at],
    bounds.error(),
  )
}

proof fn more_error_is_allowed(
  row: WholeRow,
  value: Int,
  samples: [Int],
  less: Fraction,
  more: Fraction,
) {
  require row.is_near(value, samples, less), less.is_at_most(more)
  claim row.is_near(value, samples, more)
}

// Each output, divided by its band's scale, is within that band's error of the measured matrix's
// row times the pixel. The row and the error are the bounds' own, divided by the scale. That
// `band_errors` has that error rounded up to a float is only tested.
pub proof fn outputs_are_within_their_band_errors(
  plan: Plan,
  pixel: Pixel,
  at: Size,
  row: WholeRow,
  error: Fraction,
) {
  spec bounds = plan.proved_bounds()
  spec scale = plan.scales[at]
  spec output = bounds.scheme.mixed(pixel)[at]

  require bounds.scheme.permits(pixel), at < plan.measured_matrix.rows.size
  require row.entries == bounds.rows[at].entries,
    is_quotient(row.scale, bounds.rows[at].scale, scale)
  require is_quotient(error, bounds.errors[at], scale)

  claim row.stands_for(plan.measured_matrix.rows[at])
  claim is_near_once_divided(row, output, scale, pixel.bands, error)

  dividing_restores_the_row(
    bounds.rows[at],
    plan.matrix.rows[at],
    scale,
    row,
    plan.measured_matrix.rows[at],
  )
  dividing_keeps_it_near(bounds.rows[at], bounds.errors[at], scale, row, error, output, pixel.bands)
}

// Whether value / scale is no further than `error` from the row times the samples. Both sides have
// been multiplied by the denominators.
spec fn is_near_once_divided(
  row: WholeRow,
  value: Int,
  scale: Fraction,
  samples: [Int],
  error: Fraction,
) -> Bool {
  exact = row.scale.numerator.value() * total(row.entries, samples, samples.size)
  found = value * scale.denominator.value() * row.scale.denominator.value()
  (found - exact * scale.numerator.value()).abs() * error.denominator.value()
    <= error.numerator.value() * row.scale.denominator.value() * scale.numerator.value()
}

spec fn is_quotient(quotient: Fraction, x: Fraction, scale: Fraction) -> Bool {
  scale.numerator.value() > 0
    and quotient.is_ratio(
      x.numerator.value() * scale.denominator.value(),
      x.denominator.value() * scale.numerator.value(),
    )
}

proof fn dividing_restores_the_row(
  scaled: WholeRow,
  fractions: [Fraction],
  scale: Fraction,
  row: WholeRow,
  measured: [Fraction],
) {
  require scaled.stands_for(fractions), is_multiple(fractions, scale, measured)
  require row.entries == scaled.entries, is_quotient(row.scale, scaled.scale, scale)
  claim row.stands_for(measured)

  prove every at, entry in measured {
    entry.is_ratio(
      row.scale.numerator.value() * row.entries[at].value(),
      row.scale.denominator.value(),
    )
  } by {
    dividing_restores_an_entry(
      entry,
      scale,
      fractions[at],
      scaled.scale,
      row.scale,
      row.entries[at].value(),
    )
  }
}

proof fn dividing_restores_an_entry(
  entry: Fraction,
  scale: Fraction,
  product: Fraction,
  scaled_unit: Fraction,
  unit: Fraction,
  count: Int,
) {
  require product.is_ratio(
    entry.numerator.value() * scale.numerator.value(),
    entry.denominator.value() * scale.denominator.value(),
  )
  require product.is_ratio(scaled_unit.numerator.value() * count, scaled_unit.denominator.value())
  require is_quotient(unit, scaled_unit, scale)
  claim entry.is_ratio(unit.numerator.value() * count, unit.denominator.value())

  // The two sides of the claim are equal once both are multiplied by this, which isn't zero.
  common = scale.numerator.value() * product.denominator.value() * scaled_unit.denominator.value()
  left = entry.numerator.value() * unit.denominator.value()
  right = unit.numerator.value() * count * entry.denominator.value()
  prove left * common == right * common
}

proof fn dividing_keeps_it_near(
  scaled: WholeRow,
  scaled_error: Fraction,
  scale: Fraction,
  row: WholeRow,
  error: Fraction,
  value: Int,
  samples: [Int],
) {
  require scaled.is_near(value, samples, scaled_error), is_quotient(error, scaled_error, scale)
  require row.entries == scaled.entries, is_quotient(row.scale, scaled.scale, scale)
  claim is_near_once_divided(row, value, scale, samples, error)

  sum = total(row.entries, samples, samples.size)
  (below, stretch) =
    (scaled.scale.denominator.value(), scale.denominator.value() * row.scale.denominator.value())
  scaled_miss = value * below - scaled.scale.numerator.value() * sum
  miss = value * stretch - row.scale.numerator.value() * sum * scale.numerator.value()
  allowed = error.numerator.value() * row.scale.denominator.value() * scale.numerator.value()

  // Dividing by the scale stretches the miss and the error alike.
  prove miss * below == scaled_miss * stretch
  stretching_keeps_order(
    scaled_miss,
    miss,
    below,
    stretch,
    scaled_error.numerator.value(),
    scaled_error.denominator.value(),
    allowed,
    error.denominator.value(),
  )
}

// If |a| / below <= p / q, and both sides are multiplied by `stretch`, then |b| <= r / s.
proof fn stretching_keeps_order(
  a: Int,
  b: Int,
  below: Int,
  stretch: Int,
  p: Int,
  q: Int,
  r: Int,
  s: Int,
) {
  require below > 0, stretch > 0, q > 0, s > 0
  require a.abs() * q <= p * below, b * below == a * stretch, r * q == p * stretch * s
  claim b.abs() * s <= r

  prove b.abs() * below == a.abs() * stretch
}

// Subtracting the steps in reverse order restores any pixel, whatever the weights and shifts are.
pub proof fn inverse_restores(steps: [Step], bands: [Int]) {
  require every step in steps { step.weights.size == bands.size }
  claim undone(steps, all_done(steps, bands)) == bands

  if steps.last() is some(step) {
    earlier = steps[..steps.size - 1]
    step_is_undone(step, all_done(earlier, bands))
    inverse_restores(earlier, bands)
  }
}

spec fn undone(steps: [Step], bands: [Int]) -> [Int] {
  require every step in steps { step.weights.size == bands.size }

  step = steps.last() else return bands
  undone(steps[..steps.size - 1], step.undone(bands))
}
