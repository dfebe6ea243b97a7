// Turns a pivot order into fixed-point steps, with their bounds.
import ./bounds { Bounds, Tracker }
import ./factor { Factors, Pivot, Shear }
import ./fraction { Fraction }
import ./minors { exact_factors }
import ./product { multiplies_out }
import ./range { Range, Width }
import ./scalar { Scalar }
import ./short { ShortShear, drift_doubt, shortened }
import ./sketch { Sketch }
import ./step { Shift, Step, max_shift }
import ./whole { WholeRow }

// A step has enough fraction bits once its rounded weights can't move its sum by more than about
// 1/64. That's little beside the 1/2 that rounding the sum costs anyway. Simple coefficients can
// drift by exactly 1/64, where floats and fractions would disagree, so the limit is just above it.
pub fn drift_limit<N: Scalar>() -> N { N.ratio(15_626, 1_000_003) }

const short_drift_limit = shortened(drift_limit<Fraction>())

pub type Draft {
  pub readonly order: List<Pivot>,
  pub readonly bounds: Bounds,

  // This repeats `bounds.error()`, so that claims can compare drafts without calling that. It may
  // panic, and a proof would then have to show that it doesn't.
  pub readonly error: Fraction,

  // If its sketch had these, they needn't be found again.
  exact_factors: Factors<Fraction>?,
}
  claim @error == @bounds.error()

// Each step is the shear at the same position, rounded.
pub fn Draft.steps(self) -> [Step] { @bounds.scheme.steps }

// Returns none if a weight doesn't fit in an i32, or the steps need more than `max_width` bits.
pub fn draft(rows: [WholeRow], take sketch: Sketch, input: Range, max_width: Width) -> Draft? {
  claim if result is some(found) {
    found.bounds.width() <= max_width
      and found.bounds.scheme.input == input
      and found.bounds.rows == rows
  }

  var tracker = Tracker.new(rows.size, input)
  for at in 0..sketch.shears.size {
    step = try best_step(sketch, at, tracker.ranges(), max_width)
    tracker = try tracker.after(step)
  }

  bounds = try tracker.finish(rows, sketch.outputs)
  if bounds.width() > max_width { return none }
  Draft { order: sketch.order, bounds, error: bounds.error(), exact_factors: sketch.exact_factors }
}

// Returns the exact factors. It panics rather than give any that a saved plan would be refused for.
pub fn Draft.checked_factors(self) -> Factors<Fraction> {
  factors = @exact_factors
    else exact_factors(@bounds.rows, @order)
    else panic("an order that was sketched can be used")

  is_sketched = factors.outputs == @bounds.scheme.outputs
    and factors.shears.size == @steps().size
    and every at, step in @steps() { rounded(factors.shears[at], step.shift) == step }
  if not is_sketched { panic("the exact factors round to the steps") }
  if not multiplies_out(factors, @bounds.rows) { panic("the factors multiply out to the matrix") }
  factors
}

// Rounds one of the sketch's shears, with the fewest fraction bits that are enough, or as many as
// help and fit.
//
// Drifts that are too close for the short coefficients to tell are settled by the exact ones. A
// sketch from balls has none, so there the short ones decide.
fn best_step(sketch: Sketch, at: Size, ranges: [Range], max_width: Width) -> Step? {
  (short, doubt) = (sketch.shears[at], drift_doubt(ranges))
  var best: Step? = none, least = i128(0)
  for shift in 0..=max_shift {
    step = short.rounded(shift) else break
    width = step.width(ranges) else break
    if width > max_width { break }

    drift = short.drift_of(step, ranges)
    is_enough = if (drift - short_drift_limit).abs() <= doubt
        and sketch.exact_factors is some(exact) {
      not drift_limit<Fraction>().is_below(exact_drift(step, exact.shears[at], ranges))
    } else {
      drift <= short_drift_limit
    }

    if is_enough { return step }

    is_better = best is not some(rival)
      or if (drift - least).abs() <= 2 * doubt and sketch.exact_factors is some(exact) {
        drifts_less(step, rival, exact.shears[at], ranges)
      } else {
        drift < least
      }

    if is_better { (best, least) = (step, drift) }
  }

  best
}

// Rounds each coefficient to the nearest weight. Returns none if one doesn't fit in an i32.
pub fn rounded(shear: Shear<Fraction>, shift: Shift) -> Step? {
  ShortShear.of(shear).rounded(shift)
}

fn drifts_less(finer: Step, coarser: Step, shear: Shear<Fraction>, ranges: [Range]) -> Bool {
  not is_same_sum(finer, coarser)
    and exact_drift(finer, shear, ranges).is_below(exact_drift(coarser, shear, ranges))
}

// A step's drift is the most by which its sum can differ from its shear's, before it's rounded.
fn exact_drift(step: Step, shear: Shear<Fraction>, ranges: [Range]) -> Fraction {
  var drift = Fraction.new(0)
  for band, coefficient in shear.coefficients {
    miss = coefficient.sub(Fraction.new(step.weights[band], 1 << step.shift)).abs()
    drift = drift.add(miss.mul(Fraction.new(ranges[band].peak())))
  }

  drift
}

// Whether the extra fraction bits of `finer` are all zeros, as often happens.
fn is_same_sum(finer: Step, coarser: Step) -> Bool {
  scale = 1 << (finer.shift - coarser.shift)
  for band, weight in finer.weights {
    if weight != coarser.weights[band] * scale { return false }
  }

  true
}
