// Works out what a list of steps can do to permitted samples: how wide its values get, and how far
// its results can be from the matrix product.
//
// Each band is followed as a linear combination of unknowns, which are the input samples and the
// steps' rounding errors. Intervals alone would be far looser, as they can't see that a later shear
// cancels an earlier one.
import ./factor { Output, sheared }
import ./range { Range, Width }
import ./scalar { Scalar, whole }
import ./step { Step }

pub data Bounds<N: Scalar> {
  output_ranges: List<Range>,

  // For each output, the most that it can differ from the matrix product.
  errors: List<N>,
  step_widths: List<Width>,
  band_width: Width,
}

// Returns the bits that hold every band, product and sum.
pub fn Bounds.width(self) -> Width {
  claim result >= @band_width and every width in @step_widths { result >= width }

  max(@band_width, @step_widths.max() else 1)
}

pub fn Bounds.error(self) -> N {
  var worst = whole<N>(0)
  for error in @errors { worst = larger(worst, error) }
  worst
}

pub type Tracker<N: Scalar> {
  unknowns: List<Interval<N>>,

  // Each band's multiple of each unknown.
  bands: List<List<N>>,
  pub readonly ranges: List<Range>,
  step_widths: List<Width>,
  band_width: Width,
}

data Interval<N: Scalar> { low: N, high: N }

pub fn Tracker.new(size: Size, input: Range) -> Tracker<N> {
  Tracker {
    unknowns: List.filled(size, Interval { low: whole<N>(input.low), high: whole<N>(input.high) }),
    bands: List.filled_by(size, i => List.filled_by(size, j => whole<N>(Int(i == j)))),
    ranges: List.filled(size, input),
    step_widths: [],
    band_width: input.width(),
  }
}

// Follows one more step. Returns none if its sums could outgrow 64 bits, or its band an i32.
pub fn Tracker.after(take self, step: Step) -> Tracker<N>? {
  var next = self
  next.step_widths.push(try step.width(next.ranges))

  unit = 1 << step.shift
  coefficients = step.weights.map(weight => N.ratio(weight, unit))
  next.bands[step.target] = sheared(next.bands, step.target, coefficients)

  // The step adds a half, and then its shift drops between 0 and unit - 1.
  low = N.ratio(step.half() - (unit - 1), unit)
  next.unknowns.push(Interval { low, high: N.ratio(step.half(), unit) })
  for band, edit multiples in next.bands { multiples.push(whole(Int(band == step.target))) }

  range = try next.range_of(next.bands[step.target])
  next.ranges[step.target] = range
  next.band_width = max(next.band_width, range.width())
  next
}

// Compares the outputs with the matrix's rows. Returns none if negating one could outgrow an i32.
pub fn Tracker.finish(self, rows: [List<N>], outputs: [Output]) -> Bounds<N>? {
  require rows.size == outputs.size

  var output_ranges = List<Range>(), errors = List<N>(), band_width = @band_width
  for index, output in outputs {
    var multiples = @bands[output.band].map(x => if output.is_negated { x.negated() } else { x })
    range = try @range_of(multiples)
    output_ranges.push(range)
    band_width = max(band_width, range.width())

    for input, entry in rows[index] { multiples[input] = multiples[input].minus(entry) }
    error = @interval_of(multiples)
    errors.push(larger(error.low.negated(), error.high))
  }

  Bounds { output_ranges, errors, step_widths: @step_widths, band_width }
}

fn Tracker.interval_of(self, multiples: [N]) -> Interval<N> {
  zero = whole<N>(0)
  var low = zero, high = zero
  for at, multiple in multiples {
    if multiple.vanishes() { continue }
    (at_low, at_high) = (multiple.times(@unknowns[at].low), multiple.times(@unknowns[at].high))
    is_falling = multiple.is_less(zero)
    low = low.plus(if is_falling { at_high } else { at_low })
    high = high.plus(if is_falling { at_low } else { at_high })
  }

  Interval { low, high }
}

// A band only holds integers, so its interval can be rounded inward.
fn Tracker.range_of(self, multiples: [N]) -> Range? {
  interval = @interval_of(multiples)
  low = try Int(0).checked_sub(try interval.low.negated().rounded_down())
  Range.between(low, try interval.high.rounded_down())
}

fn larger<N: Scalar>(a: N, b: N) -> N {
  if a.is_less(b) { b } else { a }
}
