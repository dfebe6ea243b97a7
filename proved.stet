// Laws about lifting steps. This file is only here for its proofs, and users can't import it.
import ./src/range { Range, fits }
import ./src/step { Step }

// While the bands are in their ranges, the width that a step reports holds each product, each
// running sum, and the amount that it adds.
pub proof fn width_is_enough(step: Step, ranges: [Range], bands: [Int], band: Size) {
  require ranges.size == step.weights.size, are_within(bands, ranges), band < bands.size
  claim if step.width(ranges) is some(width) {
    fits(step.weights[band] * bands[band], width)
      and fits(step.sum(bands, band), width)
      and fits(step.sum(bands, band + 1), width)
      and fits(step.lift(bands), width)
  }

  sum_is_bounded(step, ranges, bands, band)
  sum_is_bounded(step, ranges, bands, band + 1)
  sum_is_bounded(step, ranges, bands, bands.size)
  bounds_only_widen(step, ranges, band)
  bounds_only_widen(step, ranges, band + 1)
  product_is_bounded(step.weights[band], ranges[band], bands[band])
}

spec fn are_within(bands: [Int], ranges: [Range]) -> Bool {
  bands.size == ranges.size
    and every band, range in ranges { range.low <= bands[band] <= range.high }
}

proof fn product_is_bounded(weight: i32, range: Range, sample: Int) {
  require range.low <= sample <= range.high
  claim min(weight * range.low, weight * range.high) <= weight * sample
  claim weight * sample <= max(weight * range.low, weight * range.high)
}

proof fn sum_is_bounded(step: Step, ranges: [Range], bands: [Int], count: Int) {
  require ranges.size == step.weights.size, are_within(bands, ranges), 0 <= count <= bands.size
  claim step.least_sum(ranges, count) <= step.sum(bands, count) <= step.most_sum(ranges, count)

  if count > 0 {
    sum_is_bounded(step, ranges, bands, count - 1)
    product_is_bounded(step.weights[count - 1], ranges[count - 1], bands[count - 1])
  }
}

proof fn bounds_only_widen(step: Step, ranges: [Range], count: Int) {
  require ranges.size == step.weights.size, 0 <= count <= ranges.size
  claim step.least_sum(ranges, ranges.size) <= step.least_sum(ranges, count)
  claim step.most_sum(ranges, count) <= step.most_sum(ranges, ranges.size)
  decreases ranges.size - count

  if count < ranges.size { bounds_only_widen(step, ranges, count + 1) }
}
