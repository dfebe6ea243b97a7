// Laws about lifting steps. This file is only here for its proofs, and users can't import it.
import ./src/range { Range, are_within, fits }
import ./src/scheme
import ./src/step { Step, all_done, step_is_undone }

// While the bands are in their ranges, the width that a step reports holds each product, each
// running sum, and the amount that it adds.
pub proof fn width_is_enough(step: Step, ranges: [Range], bands: [Int], band: Size) {
  require ranges.size == step.weights.size, are_within(bands, ranges), band < bands.size
  claim if step.width(ranges) is some(width) {
    fits(step.weights[band] * bands[band], width)
      and fits(step.sum(bands, band), width)
      and fits(step.sum(bands, band + 1), width)
      and fits(step.lift(bands), width)
  }

  sum_is_bounded(step, ranges, bands, band)
  bounds_only_widen(step, ranges, band + 1)
  product_is_bounded(step.weights[band], ranges[band], bands[band])
}

proof fn product_is_bounded(weight: i32, range: Range, sample: Int) {
  require range.low <= sample <= range.high
  claim min(weight * range.low, weight * range.high) <= weight * sample
  claim weight * sample <= max(weight * range.low, weight * range.high)
}

proof fn sum_is_bounded(step: Step, ranges: [Range], bands: [Int], count: Int) {
  require ranges.size == step.weights.size, are_within(bands, ranges), 0 <= count <= bands.size
  claim step.least_sum(ranges, count) <= step.sum(bands, count) <= step.most_sum(ranges, count)

  if count > 0 { sum_is_bounded(step, ranges, bands, count - 1) }
}

proof fn bounds_only_widen(step: Step, ranges: [Range], count: Int) {
  require ranges.size == step.weights.size, 0 <= count <= ranges.size
  claim step.least_sum(ranges, ranges.size) <= step.least_sum(ranges, count)
  claim step.most_sum(ranges, count) <= step.most_sum(ranges, ranges.size)
  decreases ranges.size - count

  if count < ranges.size { bounds_only_widen(step, ranges, count + 1) }
}

// Subtracting the steps in reverse order restores any pixel, whatever the weights and shifts are.
pub proof fn inverse_restores(steps: [Step], bands: [Int]) {
  require every step in steps { step.weights.size == bands.size }
  claim undone(steps, all_done(steps, bands)) == bands

  if steps.last() is some(step) {
    earlier = steps[..steps.size - 1]
    step_is_undone(step, all_done(earlier, bands))
    inverse_restores(earlier, bands)
  }
}

spec fn undone(steps: [Step], bands: [Int]) -> [Int] {
  require every step in steps { step.weights.size == bands.size }

  step = steps.last() else return bands
  undone(steps[..steps.size - 1], step.undone(bands))
}
