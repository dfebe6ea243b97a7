// Works out what a list of steps can do to in-range samples: how wide its values get, and how far
// its results can be from the matrix product.
//
// Each band is followed as a linear combination of unknowns, which are the input samples and the
// steps' rounding errors. Intervals alone would be far looser, as they can't see that a later shear
// cancels an earlier one.
part proofs/bounds

import big { Integer, power }
import ./factor { Output }
import ./fraction { Fraction }
import ./matrix { Matrix }
import ./range { Range, Width, are_within }
import ./scheme { Pixel, Scheme, signed }
import ./step { Step, all_done }
import ./sum { Sum }
import ./whole { WholeRow, multiple_at, total }

pub type Bounds {
  pub readonly scheme: Scheme,

  // The range of each band before each step, and then after the last.
  pub readonly stage_ranges: List<List<Range>>,
  pub readonly output_ranges: List<Range>,

  // For each output, the most that it can differ from its row of the matrix times the pixel.
  pub readonly errors: List<Fraction>,
  pub readonly rows: List<WholeRow>,
  pub readonly step_widths: List<Width>,
  pub readonly band_width: Width,
}
  claim @output_ranges.size == @scheme.outputs.size
  claim widths_hold(@scheme.steps, @scheme.outputs.size, @stage_ranges, @step_widths, @band_width)
  claim every range in @output_ranges { range.fits_in(@band_width) }
  claim ranges_hold(@scheme, @stage_ranges, @output_ranges)
  claim @errors.size == @scheme.outputs.size, @rows.size == @errors.size
  claim errors_hold(@scheme, @rows, @errors)

pub spec fn widths_hold(
  steps: [Step],
  bands: Int,
  stage_ranges: [List<Range>],
  step_widths: [Width],
  band_width: Width,
) -> Bool {
  step_widths.size == steps.size
    and stage_ranges.size == steps.size + 1
    and (every at, step in steps { step.fits_in(step_widths[at], stage_ranges[at]) })
    and (every at, step in steps {
      differ_only_at(stage_ranges[at], stage_ranges[at + 1], step.target)
    })
    and every ranges in stage_ranges {
      ranges.size == bands and every range in ranges { range.fits_in(band_width) }
    }
}

pub spec fn differ_only_at(before: [Range], after: [Range], target: Int) -> Bool {
  after.size == before.size
    and every band, range in before { band == target or after[band] == range }
}

// Whether every in-range pixel stays in the ranges.
pub spec fn ranges_hold(
  scheme: Scheme,
  stage_ranges: [List<Range>],
  output_ranges: [Range],
) -> Bool {
  opaque

  stage_ranges.size == scheme.steps.size + 1 and every pixel: Pixel {
    if scheme.is_in_range(pixel) {
      are_within(scheme.mixed(pixel), output_ranges)
        and every count, ranges in stage_ranges { are_within(scheme.stage(pixel, count), ranges) }
    }
  }
}

// Whether these are bounds for that input range, whose errors are distances from that matrix.
pub spec fn Bounds.are_for(self, input: Range, matrix: Matrix) -> Bool {
  @scheme.input == input
    and @rows.size == matrix.rows.size
    and every at, row in @rows { row.stands_for(matrix.rows[at]) }
}

pub proof fn pixel_is_in_range(bounds: Bounds, pixel: Pixel, count: Int) {
  require bounds.scheme.is_in_range(pixel), 0 <= count <= bounds.scheme.steps.size
  claim are_within(bounds.scheme.stage(pixel, count), bounds.stage_ranges[count])
  claim are_within(bounds.scheme.mixed(pixel), bounds.output_ranges)
}

// Whether each output of every in-range pixel is within its error of the row times the pixel.
pub spec fn errors_hold(scheme: Scheme, rows: [WholeRow], errors: [Fraction]) -> Bool {
  opaque

  rows.size == scheme.outputs.size and errors.size == rows.size and every pixel: Pixel {
    if scheme.is_in_range(pixel) {
      every at, row in rows {
        row.is_near(scheme.mixed(pixel)[at], pixel.bands, errors[at])
      }
    }
  }
}

// Returns the range that a step leaves its target in.
pub fn Bounds.step_range(self, at: Size) -> Range {
  @stage_ranges[at + 1][@scheme.steps[at].target]
}

// Returns the bits that hold every band, product and sum.
pub fn Bounds.width(self) -> Width {
  claim result >= @band_width and every width in @step_widths { result >= width }

  max(@band_width, @step_widths.max() else 1)
}

pub fn Bounds.error(self) -> Fraction {
  claim every error in @errors { error.is_at_most(result) }

  var worst = Fraction.new(0)
  for at, error in @errors {
    invariant every earlier in @errors[..at] { earlier.is_at_most(worst) }

    if worst.is_below(error) {
      prove every earlier in @errors[..at] { earlier.is_at_most(error) } by {
        fraction.order_is_transitive(earlier, worst, error)
      }

      worst = error
    }
  }

  worst
}

pub type Tracker {
  input: Range,
  steps: List<Step>,

  // A step's rounding error is counted in units of its last fraction bit, so it's a whole number.
  unknowns: List<Range>,
  bands: List<Combination>,
  stage_ranges: List<List<Range>>,
  step_widths: List<Width>,
  band_width: Width,
}
  claim widths_hold(@steps, @bands.size, @stage_ranges, @step_widths, @band_width)
  claim @unknowns.size == @bands.size + @steps.size
  claim follows_every_pixel(@input, @steps, @unknowns, @bands, @stage_ranges)

// A band's multiple of each unknown, in fixed point. Any that are left off the end are zero.
data Combination { multiples: List<Integer>, fraction_bits: Size }

pub fn Tracker.new(size: Size, input: Range) -> Tracker {
  claim result.input_range() == input

  unknowns = List.filled(size, input)
  bands = List.filled_by(size, band => Combination.of_unknown(band))
  stage_ranges: List<List<Range>> = [unknowns]
  proof start_is_followed(input, unknowns, bands, stage_ranges)
  Tracker {
    input,
    steps: [],
    unknowns,
    bands,
    stage_ranges,
    step_widths: [],
    band_width: input.width(),
  }
}

fn Combination.of_unknown(at: Size) -> Combination {
  claim result.is_just(at)

  var multiples = List.filled(at, Integer.from_int(0))
  multiples.push(Integer.from_int(1))
  Combination { multiples, fraction_bits: 0 }
}

pub spec fn Tracker.input_range(self) -> Range { @input }

// Returns the range that each band is in now.
pub fn Tracker.ranges(self) -> [Range] { @stage_ranges[@steps.size] }

// Follows one more step. Returns none if its sums could outgrow 64 bits, or its band an i32.
pub fn Tracker.after(take self, step: Step) -> Tracker? {
  claim if result is some(next) { next.input_range() == @input_range() }

  width = try step.width(@ranges())
  band = lifted(@bands, @unknowns.size, step)
  spec before = self
  var unknowns = take @unknowns, bands = take @bands, steps = take @steps
  var stage_ranges = take @stage_ranges, step_widths = take @step_widths
  unknowns.push(rounding_error(step))

  range = try range_of(band, unknowns)
  var ranges = copy stage_ranges[steps.size]
  ranges[step.target] = range
  proof step_is_followed(before, step, band, unknowns[unknowns.size - 1], range)

  bands[step.target] = band
  steps.push(step)
  stage_ranges.push(ranges)
  step_widths.push(width)
  band_width = max(@band_width, range.width())
  Tracker { input: @input, steps, unknowns, bands, stage_ranges, step_widths, band_width }
}

// The step adds a half, and then its shift drops between 0 and 2^shift - 1.
fn rounding_error(step: Step) -> Range {
  half = step.half()
  Range { low: i32(half - ((1 << step.shift) - 1)), high: i32(half) }
}

// Returns what a step makes of its target, with its rounding error as one more unknown.
fn lifted(bands: [Combination], unknowns: Size, step: Step) -> Combination {
  require step.weights.size == bands.size
  claim result.is_lifted(bands, unknowns, step)

  var bits: Size = max(bands[step.target].fraction_bits, step.shift)
  for band, weight in step.weights {
    invariant has_enough_bits(bands, step, bits, band)

    if weight != 0 { bits = max(bits, bands[band].fraction_bits + step.shift) }
  }

  var multiples = List<Integer>(), sum = Sum.new()
  multiples.reserve(unknowns + 1)
  for at in 0..unknowns {
    invariant sum.value() == 0, multiples.size == at

    add_lifted_multiple(edit sum, bands, step, bits, at)
    multiples.push(sum.take_total())
  }

  multiples.push(Integer.from_int(1).shl(bits - step.shift))
  Combination { multiples, fraction_bits: bits }
}

fn add_lifted_multiple(edit sum: Sum, bands: [Combination], step: Step, bits: Size, at: Size) {
  require step.weights.size == bands.size
  claim sum.value() == (old sum).value() + lifted_multiple(bands, step, bits, at, bands.size)

  target = bands[step.target]
  if target.multiples.get(at) is some(own) { sum.add_multiple(own, 1, bits - target.fraction_bits) }

  for band, weight in step.weights {
    invariant sum.value() == (old sum).value() + lifted_multiple(bands, step, bits, at, band)

    source = bands[band]
    if weight != 0 and source.multiples.get(at) is some(multiple) {
      sum.add_multiple(multiple, weight, bits - step.shift - source.fraction_bits)
    }
  }
}

// Compares the outputs with the matrix's rows. Returns none unless each band has one output, or if
// negating one could outgrow an i32.
pub fn Tracker.finish(self, rows: [WholeRow], outputs: [Output]) -> Bounds? {
  require rows.size == outputs.size, outputs.size == @bands.size
  require rows.all(row => row.entries.size == rows.size)
  claim if result is some(bounds) {
    bounds.scheme.input == @input_range() and bounds.rows == rows
  }

  scheme = try Scheme.new(@input, @steps, outputs)
  var output_ranges = List<Range>(), errors = List<Fraction>(), band_width = @band_width
  for index, output in outputs {
    invariant output_ranges.size == index, errors.size == index, band_width >= @band_width

    held = @ranges()[output.band]
    range = if output.is_negated { try held.negated() } else { held }
    output_ranges.push(range)
    band_width = max(band_width, range.width())
    errors.push(error_of(@bands[output.band], @unknowns, rows[index], output.is_negated))
  }

  proof outputs_are_in_range(self, scheme, output_ranges)
  proof outputs_are_near(self, scheme, rows, errors)
  Bounds {
    scheme,
    stage_ranges: @stage_ranges,
    output_ranges,
    errors,
    rows,
    step_widths: @step_widths,
    band_width,
  }
}

fn error_of(band: Combination, unknowns: [Range], row: WholeRow, is_negated: Bool) -> Fraction {
  claim band.stays_near(row, is_negated, unknowns, result)

  // These put the band's multiples and the row's entries over one denominator.
  band_factor = row.scale.denominator.mul_int(if is_negated { -1 } else { 1 })
  row_factor = row.scale.numerator.shl(band.fraction_bits)

  var misses = List<Integer>(), sum = Sum.new()
  misses.reserve(unknowns.size)
  for at in 0..max(band.multiples.size, row.entries.size) {
    invariant sum.value() == 0, misses.size == at, are_misses(misses, band, row, is_negated)

    if band.multiples.get(at) is some(multiple) { sum.add_product(multiple, band_factor) }
    if row.entries.get(at) is some(entry) { sum.subtract_product(entry, row_factor) }
    misses.push(sum.take_total())
  }

  (below, above) = reach_of(misses, unknowns)
  reach = if below.compare(above) < 0 { above } else { below }
  error = Fraction.whole(reach).over_whole(row.scale.denominator.shl(band.fraction_bits))
  proof misses_bound_the_error(misses, band, row, is_negated, unknowns, reach.value(), error)
  error
}

// Returns minus the least that the multiples can add up to, and the most.
fn reach_of(multiples: [Integer], unknowns: [Range]) -> (Integer, Integer) {
  require multiples.size <= unknowns.size
  claim result.0.value() == -least_total(multiples, unknowns, multiples.size)
  claim result.1.value() == most_total(multiples, unknowns, multiples.size)

  var least = Sum.new(), most = Sum.new()
  for at, multiple in multiples {
    invariant least.value() == least_total(multiples, unknowns, at)
    invariant most.value() == most_total(multiples, unknowns, at)

    unknown = unknowns[at]
    least.add_multiple(multiple, if multiple.negative { unknown.high } else { unknown.low })
    most.add_multiple(multiple, if multiple.negative { unknown.low } else { unknown.high })
  }

  (least.take_total().neg(), most.take_total())
}

// A band only holds integers, so its interval can be rounded inward.
fn range_of(band: Combination, unknowns: [Range]) -> Range? {
  require band.multiples.size <= unknowns.size
  claim if result is some(range) { band.stays_in(range, unknowns) }

  (below, above) = reach_of(band.multiples, unknowns)
  low = try below.shr(band.fraction_bits).neg().to_int()
  Range.between(low, try above.shr(band.fraction_bits).to_int())
}
