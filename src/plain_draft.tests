// The plain version of a draft and its bounds, in either floats or fractions. It tries each shift
// in turn, and does all of its arithmetic in those numbers.
import ./draft { drift_limit }
import ./factor { Factors, Output, Pivot, Shear, factor }
import ./range { Range, Width }
import ./scalar { Scalar, whole }
import ./step { Shift, Step, max_shift }

// Each step is the shear at the same position, rounded.
pub data Draft<N: Scalar> { factors: Factors<N>, steps: List<Step>, bounds: Bounds<N> }

// Returns none if the order can't be used, or needs more than `max_width` bits.
pub fn draft<N: Scalar>(
  rows: [List<N>],
  order: [Pivot],
  input: Range,
  max_width: Width,
) -> Draft<N>? {
  factors = try factor(rows, order)
  var tracker = Tracker<N>.new(rows.size, input), steps = List<Step>()
  for shear in factors.shears {
    step = try best_step(shear, tracker.ranges, max_width)
    tracker = try tracker.after(step)
    steps.push(step)
  }

  bounds = try tracker.finish(rows, factors.outputs)
  if bounds.width() > max_width { return none }
  Draft { factors, steps, bounds }
}

// Uses the fewest fraction bits that are enough, or as many as help and fit.
fn best_step<N: Scalar>(shear: Shear<N>, ranges: [Range], max_width: Width) -> Step? {
  var best: Step? = none, least_drift = whole<N>(0)
  for shift in 0..=max_shift {
    step = rounded(shear, shift) else break
    width = step.width(ranges) else break
    if width > max_width { break }

    drift = drift_of(step, shear, ranges)
    if not drift_limit<N>().is_less(drift) { return step }
    if best is none or drift.is_less(least_drift) {
      best = step
      least_drift = drift
    }
  }

  best
}

// Rounds each coefficient to the nearest weight. Returns none if one doesn't fit in an i32.
pub fn rounded<N: Scalar>(shear: Shear<N>, shift: Shift) -> Step? {
  var weights = List.filled(shear.coefficients.size, i32(0))
  for band, coefficient in shear.coefficients {
    scaled = coefficient.times(whole(1 << shift))
    weights[band] = try i32.of(try scaled.plus(N.ratio(1, 2)).rounded_down())
  }

  Step { target: shear.target, weights, shift }
}

// Returns the most by which a step's sum can differ from its shear's, before it's rounded.
fn drift_of<N: Scalar>(step: Step, shear: Shear<N>, ranges: [Range]) -> N {
  var drift = whole<N>(0)
  for band, coefficient in shear.coefficients {
    miss = coefficient.minus(N.ratio(step.weights[band], 1 << step.shift)).magnitude()
    drift = drift.plus(miss.times(whole(ranges[band].peak())))
  }

  drift
}

pub data Bounds<N: Scalar> {
  output_ranges: List<Range>,

  // For each output, the most that it can differ from the matrix product.
  errors: List<N>,
  step_widths: List<Width>,
  step_ranges: List<Range>,
  band_width: Width,
}

// Returns the bits that hold every band, product and sum.
pub fn Bounds.width(self) -> Width { max(@band_width, @step_widths.max() else 1) }

pub fn Bounds.error(self) -> N {
  var worst = whole<N>(0)
  for error in @errors { worst = larger(worst, error) }
  worst
}

pub fn costliest(errors: [F64], costs: [F64]) -> F64 {
  var worst = 0.0
  for band, error in errors { worst = larger(worst, costs[band] * error) }
  worst
}

pub type Tracker<N: Scalar> {
  unknowns: List<Interval<N>>,

  // Each band's multiple of each unknown.
  bands: List<List<N>>,
  pub readonly ranges: List<Range>,
  step_widths: List<Width>,
  step_ranges: List<Range>,
  band_width: Width,
}

data Interval<N: Scalar> { low: N, high: N }

pub fn Tracker.new(size: Size, input: Range) -> Tracker<N> {
  Tracker {
    unknowns: List.filled(size, Interval { low: whole<N>(input.low), high: whole<N>(input.high) }),
    bands: List.filled_by(size, i => List.filled_by(size, j => whole<N>(Int(i == j)))),
    ranges: List.filled(size, input),
    step_widths: [],
    step_ranges: [],
    band_width: input.width(),
  }
}

// Follows one more step. Returns none if its sums could outgrow 64 bits, or its band an i32.
pub fn Tracker.after(take self, step: Step) -> Tracker<N>? {
  var next = self
  next.step_widths.push(try step.width(next.ranges))

  unit = 1 << step.shift
  coefficients = step.weights.map(weight => N.ratio(weight, unit))
  next.bands[step.target] = sheared(next.bands, step.target, coefficients)

  // The step adds a half, and then its shift drops between 0 and unit - 1.
  low = N.ratio(step.half() - (unit - 1), unit)
  next.unknowns.push(Interval { low, high: N.ratio(step.half(), unit) })
  for band, edit multiples in next.bands { multiples.push(whole(Int(band == step.target))) }

  range = try next.range_of(next.bands[step.target])
  next.ranges[step.target] = range
  next.step_ranges.push(range)
  next.band_width = max(next.band_width, range.width())
  next
}

// Compares the outputs with the matrix's rows. Returns none if negating one could outgrow an i32.
pub fn Tracker.finish(self, rows: [List<N>], outputs: [Output]) -> Bounds<N>? {
  require rows.size == outputs.size

  var output_ranges = List<Range>(), errors = List<N>(), band_width = @band_width
  for index, output in outputs {
    var multiples = @bands[output.band].map(x => if output.is_negated { x.negated() } else { x })
    range = try @range_of(multiples)
    output_ranges.push(range)
    band_width = max(band_width, range.width())

    for input, entry in rows[index] { multiples[input] = multiples[input].minus(entry) }
    error = @interval_of(multiples)
    errors.push(larger(error.low.negated(), error.high))
  }

  Bounds { output_ranges, errors, step_widths: @step_widths, step_ranges: @step_ranges, band_width }
}

fn Tracker.interval_of(self, multiples: [N]) -> Interval<N> {
  zero = whole<N>(0)
  var low = zero, high = zero
  for at, multiple in multiples {
    if multiple.vanishes() { continue }
    (at_low, at_high) = (multiple.times(@unknowns[at].low), multiple.times(@unknowns[at].high))
    is_falling = multiple.is_less(zero)
    low = low.plus(if is_falling { at_high } else { at_low })
    high = high.plus(if is_falling { at_low } else { at_high })
  }

  Interval { low, high }
}

// A band only holds integers, so its interval can be rounded inward.
fn Tracker.range_of(self, multiples: [N]) -> Range? {
  interval = @interval_of(multiples)
  low = try Int(0).checked_sub(try interval.low.negated().rounded_down())
  Range.between(low, try interval.high.rounded_down())
}

fn larger<N: Scalar>(a: N, b: N) -> N {
  if a.is_less(b) { b } else { a }
}

// Multiplies the factors out, to give the rows of the matrix that they stand for.
pub fn product_of<N: Scalar>(factors: Factors<N>) -> List<List<N>> {
  size = factors.outputs.size
  var bands = List.filled_by(size, i => List.filled_by(size, j => whole<N>(Int(i == j))))
  for shear in factors.shears {
    bands[shear.target] = sheared(bands, shear.target, shear.coefficients)
  }

  factors.outputs.map(output => bands[output.band].map(x => if output.is_negated {
    x.negated()
  } else {
    x
  }))
}

// Each band is a list of multiples of some unknowns. Returns what a shear makes of the target's.
fn sheared<N: Scalar>(bands: [List<N>], target: Size, coefficients: [N]) -> List<N> {
  var sum = copy bands[target]
  for band, coefficient in coefficients {
    if coefficient.vanishes() { continue }
    for at, multiple in bands[band] {
      if not multiple.vanishes() { sum[at] = sum[at].plus(coefficient.times(multiple)) }
    }
  }

  sum
}
