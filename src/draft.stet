// Turns a pivot order into fixed-point steps, with their bounds.
import ./bounds { Bounds, Tracker }
import ./factor { Factors, Pivot, Shear, factor }
import ./range { Range, Width }
import ./scalar { Scalar, whole }
import ./step { Shift, Step, max_shift }

// A step has enough fraction bits once its rounded weights can't move its sum by more than about
// 1/64. That's little beside the 1/2 that rounding the sum costs anyway. Simple coefficients can
// drift by exactly 1/64, where floats and fractions would disagree, so the limit is just above it.
pub fn drift_limit<N: Scalar>() -> N { N.ratio(15_626, 1_000_003) }

// Each step is the shear at the same position, rounded.
pub data Draft<N: Scalar> { factors: Factors<N>, steps: List<Step>, bounds: Bounds<N> }

// Returns none if the order can't be used, or needs more than `max_width` bits.
pub fn draft<N: Scalar>(
  rows: [List<N>],
  order: [Pivot],
  input: Range,
  max_width: Width,
) -> Draft<N>? {
  claim if result is some(found) { found.bounds.width() <= max_width }

  factors = try factor(rows, order)
  var tracker = Tracker<N>.new(rows.size, input), steps = List<Step>()
  for shear in factors.shears {
    step = try best_step(shear, tracker.ranges, max_width)
    tracker = try tracker.after(step)
    steps.push(step)
  }

  bounds = try tracker.finish(rows, factors.outputs)
  if bounds.width() > max_width { return none }
  Draft { factors, steps, bounds }
}

// Uses the fewest fraction bits that are enough, or as many as help and fit.
fn best_step<N: Scalar>(shear: Shear<N>, ranges: [Range], max_width: Width) -> Step? {
  var best: Step? = none, least_drift = whole<N>(0)
  for shift in 0..=max_shift {
    step = rounded(shear, shift) else break
    width = step.width(ranges) else break
    if width > max_width { break }

    drift = drift_of(step, shear, ranges)
    if not drift_limit<N>().is_less(drift) { return step }
    if best is none or drift.is_less(least_drift) {
      best = step
      least_drift = drift
    }
  }

  best
}

// Rounds each coefficient to the nearest weight. Returns none if one doesn't fit in an i32.
pub fn rounded<N: Scalar>(shear: Shear<N>, shift: Shift) -> Step? {
  var weights = List.filled(shear.coefficients.size, i32(0))
  for band, coefficient in shear.coefficients {
    scaled = coefficient.times(whole(1 << shift))
    weights[band] = try i32.of(try scaled.plus(N.ratio(1, 2)).rounded_down())
  }

  Step { target: shear.target, weights, shift }
}

// Returns the most by which a step's sum can differ from its shear's, before it's rounded.
fn drift_of<N: Scalar>(step: Step, shear: Shear<N>, ranges: [Range]) -> N {
  var drift = whole<N>(0)
  for band, coefficient in shear.coefficients {
    miss = coefficient.minus(N.ratio(step.weights[band], 1 << step.shift)).magnitude()
    drift = drift.plus(miss.times(whole(ranges[band].peak())))
  }

  drift
}
