// Works out what a list of steps can do to permitted samples: how wide its values get, and how far
// its results can be from the matrix product.
//
// Each band is followed as a linear combination of unknowns, which are the input samples and the
// steps' rounding errors. Intervals alone would be far looser, as they can't see that a later shear
// cancels an earlier one.
import big { Integer }
import ./factor { Output }
import ./fraction { Fraction }
import ./range { Range, Width }
import ./step { Step }
import ./sum { Sum }
import ./whole { WholeRow }

pub data Bounds {
  output_ranges: List<Range>,

  // For each output, the most that it can differ from the matrix product.
  errors: List<Fraction>,
  step_widths: List<Width>,

  // For each step, the range that it leaves its target in.
  step_ranges: List<Range>,
  band_width: Width,
}

// Returns the bits that hold every band, product and sum.
pub fn Bounds.width(self) -> Width {
  claim result >= @band_width and every width in @step_widths { result >= width }

  max(@band_width, @step_widths.max() else 1)
}

pub fn Bounds.error(self) -> Fraction {
  var worst = Fraction.new(0)
  for error in @errors {
    if worst.is_below(error) { worst = error }
  }

  worst
}

pub type Tracker {
  // A step's rounding error is counted in units of its last fraction bit, so it's a whole number.
  unknowns: List<Range>,
  bands: List<Combination>,
  pub readonly ranges: List<Range>,
  step_widths: List<Width>,
  step_ranges: List<Range>,
  band_width: Width,
}

// A band's multiple of each unknown, in fixed point. Any that are left off the end are zero.
data Combination { multiples: List<Integer>, fraction_bits: Size }

pub fn Tracker.new(size: Size, input: Range) -> Tracker {
  Tracker {
    unknowns: List.filled(size, input),
    bands: List.filled_by(size, i => Combination {
      multiples: List.filled_by(i + 1, j => Integer.from_int(Int(i == j))),
      fraction_bits: 0,
    }),
    ranges: List.filled(size, input),
    step_widths: [],
    step_ranges: [],
    band_width: input.width(),
  }
}

// Follows one more step. Returns none if its sums could outgrow 64 bits, or its band an i32.
pub fn Tracker.after(take self, step: Step) -> Tracker? {
  var next = self
  next.step_widths.push(try step.width(next.ranges))
  next.bands[step.target] = next.lifted(step)

  // The step adds a half, and then its shift drops between 0 and 2^shift - 1.
  half = step.half()
  next.unknowns.push(Range { low: i32(half - ((1 << step.shift) - 1)), high: i32(half) })

  range = try next.range_of(next.bands[step.target])
  next.ranges[step.target] = range
  next.step_ranges.push(range)
  next.band_width = max(next.band_width, range.width())
  next
}

// Returns what a step makes of its target, with its rounding error as one more unknown.
fn Tracker.lifted(self, step: Step) -> Combination {
  target = @bands[step.target]
  var bits: Size = max(target.fraction_bits, step.shift), sum = Sum.new()
  for band, weight in step.weights {
    if weight != 0 { bits = max(bits, @bands[band].fraction_bits + step.shift) }
  }

  var multiples = List.filled_by(@unknowns.size, at => {
    if target.multiples.get(at) is some(own) {
      sum.add_multiple(own, 1, bits - target.fraction_bits)
    }

    for band, weight in step.weights {
      source = @bands[band]
      if weight != 0 and source.multiples.get(at) is some(multiple) {
        sum.add_multiple(multiple, weight, bits - step.shift - source.fraction_bits)
      }
    }

    sum.take_total()
  })

  multiples.push(Integer.from_int(1).shl(bits - step.shift))
  Combination { multiples, fraction_bits: bits }
}

// Compares the outputs with the matrix's rows. Returns none if negating one could outgrow an i32.
pub fn Tracker.finish(self, rows: [WholeRow], outputs: [Output]) -> Bounds? {
  require rows.size == outputs.size

  var output_ranges = List<Range>(), errors = List<Fraction>(), band_width = @band_width
  for index, output in outputs {
    held = @ranges[output.band]
    range = if output.is_negated { try held.negated() } else { held }
    output_ranges.push(range)
    band_width = max(band_width, range.width())
    errors.push(@error_of(@bands[output.band], rows[index], output.is_negated))
  }

  Bounds { output_ranges, errors, step_widths: @step_widths, step_ranges: @step_ranges, band_width }
}

fn Tracker.error_of(self, band: Combination, row: WholeRow, is_negated: Bool) -> Fraction {
  // These put the band's multiples and the row's entries over one denominator.
  band_factor = row.scale.denominator.mul_int(if is_negated { -1 } else { 1 })
  row_factor = row.scale.numerator.shl(band.fraction_bits)

  var sum = Sum.new()
  misses = List.filled_by(max(band.multiples.size, row.entries.size), at => {
    if band.multiples.get(at) is some(multiple) { sum.add_product(multiple, band_factor) }
    if row.entries.get(at) is some(entry) { sum.subtract_product(entry, row_factor) }
    sum.take_total()
  })

  (below, above) = @reach_of(misses)
  Fraction.whole(if below.compare(above) < 0 { above } else { below })
    .over_whole(row.scale.denominator.shl(band.fraction_bits))
}

// Returns minus the least that the multiples can add up to, and the most.
fn Tracker.reach_of(self, multiples: [Integer]) -> (Integer, Integer) {
  var least = Sum.new(), most = Sum.new()
  for at, multiple in multiples {
    unknown = @unknowns[at]
    least.add_multiple(multiple, if multiple.negative { unknown.high } else { unknown.low })
    most.add_multiple(multiple, if multiple.negative { unknown.low } else { unknown.high })
  }

  (least.take_total().neg(), most.take_total())
}

// A band only holds integers, so its interval can be rounded inward.
fn Tracker.range_of(self, band: Combination) -> Range? {
  (below, above) = @reach_of(band.multiples)
  low = try below.shr(band.fraction_bits).neg().to_int()
  Range.between(low, try above.shr(band.fraction_bits).to_int())
}
