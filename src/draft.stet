// Turns a pivot order into fixed-point steps, with their bounds.
import ./bounds { Bounds, Tracker }
import ./factor { Factors, Shear }
import ./fraction { Fraction, quotient }
import ./minors { exact_factors }
import ./product { multiplies_out }
import ./range { Range, Width }
import ./scalar { Scalar }
import ./sketch { Sketch, max_short, short_bits }
import ./step { Shift, Step, max_shift }
import ./whole { WholeRow }

// A step has enough fraction bits once its rounded weights can't move its sum by more than about
// 1/64. That's little beside the 1/2 that rounding the sum costs anyway. Simple coefficients can
// drift by exactly 1/64, where floats and fractions would disagree, so the limit is just above it.
pub fn drift_limit<N: Scalar>() -> N { N.ratio(15_626, 1_000_003) }

pub type Draft {
  pub readonly sketch: Sketch,
  pub readonly bounds: Bounds,
  pub readonly error: Fraction,
}
  claim @error == @bounds.error()

// Each step is the shear at the same position, rounded.
pub fn Draft.steps(self) -> [Step] { @bounds.scheme.steps }

// Returns none if a weight doesn't fit in an i32, or the steps need more than `max_width` bits.
pub fn draft(rows: [WholeRow], take sketch: Sketch, input: Range, max_width: Width) -> Draft? {
  claim if result is some(found) {
    found.bounds.width() <= max_width
      and found.bounds.scheme.input == input
      and found.bounds.rows == rows
  }

  var tracker = Tracker.new(rows.size, input)
  for shear in sketch.factors.shears {
    step = try best_step(shear, tracker.ranges(), max_width)
    tracker = try tracker.after(step)
  }

  bounds = try tracker.finish(rows, sketch.factors.outputs)
  if bounds.width() > max_width { return none }
  Draft { sketch, bounds, error: bounds.error() }
}

// Returns the exact factors. It panics rather than give any that a saved plan would be refused for.
pub fn Draft.checked_factors(self) -> Factors<Fraction> {
  factors = if @sketch.is_exact {
    @sketch.factors
  } else {
    exact_factors(@bounds.rows, @sketch.order) else panic("an order that was sketched can be used")
  }

  is_sketched = factors.outputs == @bounds.scheme.outputs
    and factors.shears.size == @steps().size
    and every at, step in @steps() { rounded(factors.shears[at], step.shift) == step }
  if not is_sketched { panic("the exact factors round to the steps") }
  if not multiplies_out(factors, @bounds.rows) { panic("the factors multiply out to the matrix") }
  factors
}

// Uses the fewest fraction bits that are enough, or as many as help and fit.
fn best_step(shear: Shear<Fraction>, ranges: [Range], max_width: Width) -> Step? {
  short = try shortened(shear)
  var best: Step? = none, least = Drift { low: 0, high: 0 }
  for shift in 0..=max_shift {
    step = short.rounded(shift) else break
    width = step.width(ranges) else break
    if width > max_width { break }

    drift = short.drift_of(step, ranges)
    is_enough = drift.high <= short_limit
      or (drift.low <= short_limit
        and not drift_limit<Fraction>().is_below(exact_drift(step, shear, ranges)))
    if is_enough { return step }

    is_better = best is not some(rival)
      or drift.high < least.low
      or (not is_same_sum(step, rival)
        and exact_drift(step, shear, ranges).is_below(exact_drift(rival, shear, ranges)))
    if is_better { (best, least) = (step, drift) }
  }

  best
}

// Rounds each coefficient to the nearest weight. Returns none if one doesn't fit in an i32.
pub fn rounded(shear: Shear<Fraction>, shift: Shift) -> Step? {
  (try shortened(shear)).rounded(shift)
}

// Each coefficient is rounded down to `short_bits` fraction bits, which settle nearly every
// question about drift.
data ShortShear { target: Size, coefficients: List<i128> }

// Returns none if a coefficient is far too large for any weight.
fn shortened(shear: Shear<Fraction>) -> ShortShear? {
  var coefficients = List<i128>()
  for coefficient in shear.coefficients {
    short = try in_short_units(coefficient)
    if not (-max_short <= short <= max_short) { return none }
    coefficients.push(short)
  }

  ShortShear { target: shear.target, coefficients }
}

fn in_short_units(x: Fraction) -> i128? {
  quotient(x.numerator.shl(short_bits), x.denominator).to_i128()
}

const short_limit = in_short_units(drift_limit<Fraction>()) else panic("it's less than 1")

fn ShortShear.rounded(self, shift: Shift) -> Step? {
  var weights = List.filled(@coefficients.size, i32(0))
  for band, coefficient in @coefficients {
    weights[band] = try i32.of(((coefficient >> (short_bits - 1 - shift)) + 1) >> 1)
  }

  Step { target: @target, weights, shift }
}

// A step's drift is the most by which its sum can differ from its shear's, before it's rounded.
// These bounds on it have `short_bits` fraction bits.
data Drift { low: i128, high: i128 }

fn ShortShear.drift_of(self, step: Step, ranges: [Range]) -> Drift {
  var drift = i128(0), doubt = i128(0)
  for band, coefficient in @coefficients {
    miss = coefficient - (i128(step.weights[band]) << (short_bits - step.shift))
    drift += miss.abs() * ranges[band].peak()
    doubt += ranges[band].peak()
  }

  Drift { low: drift - doubt, high: drift + doubt }
}

fn exact_drift(step: Step, shear: Shear<Fraction>, ranges: [Range]) -> Fraction {
  var drift = Fraction.new(0)
  for band, coefficient in shear.coefficients {
    miss = coefficient.sub(Fraction.new(step.weights[band], 1 << step.shift)).abs()
    drift = drift.add(miss.mul(Fraction.new(ranges[band].peak())))
  }

  drift
}

// Whether the extra fraction bits of `finer` are all zeros, as often happens.
fn is_same_sum(finer: Step, coarser: Step) -> Bool {
  scale = 1 << (finer.shift - coarser.shift)
  for band, weight in finer.weights {
    if weight != coarser.weights[band] * scale { return false }
  }

  true
}
