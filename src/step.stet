// A lifting step: a shear whose coefficients have been rounded to fixed point.
import ./range { Range, Width, are_within, fits, width_of }

// The kernel shifts 32-bit lanes by this, so it can't be more.
pub const max_shift = 31

pub type Shift = Int where 0 <= it <= max_shift

// Adds (half + weights[0] * band 0 + weights[1] * band 1 + ...) >> shift to the target band. The
// target has no weight, so the same amount can be worked out afterward, and subtracted.
pub data Step { target: Size, weights: List<i32>, shift: Shift }
  where target < weights.size and weights[target] == 0

// Starting the sum at this makes the shift round to the nearest integer, with ties going up.
pub fn Step.half(self) -> Int { (1 << @shift) / 2 }

// Returns the bits that the step's arithmetic needs while each band is in its range, or none if
// that's more than 64.
pub fn Step.width(self, ranges: [Range]) -> Width? {
  require ranges.size == @weights.size
  claim if result is some(width) { @fits_in(width, ranges) }

  var least = 0, most = @half(), lightest = 0, heaviest = 0
  for band, weight in @weights {
    invariant least == @least_sum(ranges, band) and most == @most_sum(ranges, band)

    (at_low, at_high) = (Int(weight) * ranges[band].low, Int(weight) * ranges[band].high)
    least = try least.checked_add(min(min(at_low, at_high), 0))
    most = try most.checked_add(max(max(at_low, at_high), 0))
    lightest = min(lightest, weight)
    heaviest = max(heaviest, weight)
  }

  width_of(min(least, lightest), max(most, heaviest))
}

// What a step means, in numbers that can't overflow.

// The step's running sum, once it has taken in the first `count` bands.
pub spec fn Step.sum(self, bands: [Int], count: Int) -> Int {
  require 0 <= count <= bands.size, bands.size == @weights.size

  if count == 0 {
    @half()
  } else {
    @sum(bands, count - 1) + @weights[count - 1] * bands[count - 1]
  }
}

pub spec fn Step.lift(self, bands: [Int]) -> Int {
  require bands.size == @weights.size

  @sum(bands, bands.size).floor_div(1 << @shift)
}

pub spec fn Step.done(self, bands: [Int]) -> [Int] {
  require bands.size == @weights.size

  bands.with_item_at(@target, bands[@target] + @lift(bands))
}

pub spec fn Step.undone(self, bands: [Int]) -> [Int] {
  require bands.size == @weights.size

  bands.with_item_at(@target, bands[@target] - @lift(bands))
}

pub spec fn all_done(steps: [Step], bands: [Int]) -> [Int] {
  require every step in steps { step.weights.size == bands.size }
  claim result.size == bands.size

  step = steps.last() else return bands
  step.done(all_done(steps[..steps.size - 1], bands))
}

pub proof fn step_is_undone(step: Step, bands: [Int]) {
  require step.weights.size == bands.size
  claim step.lift(step.done(bands)) == step.lift(bands)
  claim step.undone(step.done(bands)) == bands
}

// This is why lifting works: the one band that a step changes has no part in its sum.
pub proof fn target_is_ignored(step: Step, a: [Int], b: [Int], count: Int) {
  require step.weights.size == a.size, a.size == b.size, 0 <= count <= a.size
  require every band in 0..a.size { band == step.target or a[band] == b[band] }
  claim step.sum(a, count) == step.sum(b, count)

  if count > 0 { target_is_ignored(step, a, b, count - 1) }
}

// Whether the width holds each weight, and any sum of products, while the bands are in the ranges.
pub spec fn Step.fits_in(self, width: Width, ranges: [Range]) -> Bool {
  ranges.size == @weights.size
    and fits(@least_sum(ranges, ranges.size), width)
    and fits(@most_sum(ranges, ranges.size), width)
    and every weight in @weights { fits(weight, width) }
}

// Whether the width holds this band's weight and product, the running sum before and after it, and
// the amount that the step adds.
pub spec fn Step.is_held_by(self, width: Width, bands: [Int], band: Int) -> Bool {
  require bands.size == @weights.size, 0 <= band < bands.size

  fits(@weights[band], width)
    and fits(@weights[band] * bands[band], width)
    and fits(@sum(bands, band), width)
    and fits(@sum(bands, band + 1), width)
    and fits(@lift(bands), width)
}

// The sum of the first `count` products if each is as negative as it can be, leaving out any that
// can't be negative.
pub spec fn Step.least_sum(self, ranges: [Range], count: Int) -> Int {
  require 0 <= count <= ranges.size, ranges.size == @weights.size
  claim result <= 0

  if count == 0 { return 0 }
  (weight, range) = (@weights[count - 1], ranges[count - 1])
  @least_sum(ranges, count - 1) + min(min(weight * range.low, weight * range.high), 0)
}

pub spec fn Step.most_sum(self, ranges: [Range], count: Int) -> Int {
  require 0 <= count <= ranges.size, ranges.size == @weights.size
  claim result >= 0

  if count == 0 { return @half() }
  (weight, range) = (@weights[count - 1], ranges[count - 1])
  @most_sum(ranges, count - 1) + max(max(weight * range.low, weight * range.high), 0)
}

pub proof fn width_is_enough(step: Step, width: Width, ranges: [Range], bands: [Int], band: Int) {
  require step.fits_in(width, ranges), are_within(bands, ranges), 0 <= band < bands.size
  claim step.is_held_by(width, bands, band)

  sum_is_bounded(step, ranges, bands, band)
  bounds_only_widen(step, ranges, band + 1)
}

proof fn sum_is_bounded(step: Step, ranges: [Range], bands: [Int], count: Int) {
  require ranges.size == step.weights.size, are_within(bands, ranges), 0 <= count <= bands.size
  claim step.least_sum(ranges, count) <= step.sum(bands, count) <= step.most_sum(ranges, count)

  if count > 0 { sum_is_bounded(step, ranges, bands, count - 1) }
}

proof fn bounds_only_widen(step: Step, ranges: [Range], count: Int) {
  require ranges.size == step.weights.size, 0 <= count <= ranges.size
  claim step.least_sum(ranges, ranges.size) <= step.least_sum(ranges, count)
  claim step.most_sum(ranges, count) <= step.most_sum(ranges, ranges.size)
  decreases ranges.size - count

  if count < ranges.size { bounds_only_widen(step, ranges, count + 1) }
}
