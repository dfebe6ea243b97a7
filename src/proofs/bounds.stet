part of bounds

// What a combination stands for

spec fn Combination.gives(self, value: Int, values: [Int]) -> Bool {
  @multiples.size <= values.size
    and value * power(2, @fraction_bits) == total(@multiples, values, values.size)
}

// What the unknowns really are for a pixel: its samples, and then each step's rounding error.
spec fn unknowns_of(steps: [Step], pixel: [Int]) -> [Int] {
  require every step in steps { step.weights.size == pixel.size }
  claim result.size == pixel.size + steps.size and result[..pixel.size] == pixel

  step = steps.last() else return pixel
  earlier = steps[..steps.size - 1]
  unknowns_of(earlier, pixel) + [rounding_of(step, all_done(earlier, pixel))]
}

spec fn rounding_of(step: Step, bands: [Int]) -> Int {
  require step.weights.size == bands.size

  step.lift(bands) * (1 << step.shift) - (step.sum(bands, bands.size) - step.half())
}

spec fn is_inside(pixel: Pixel, size: Int, input: Range) -> Bool {
  pixel.bands.size == size and every sample in pixel.bands { input.low <= sample <= input.high }
}

// What a tracker knows about each in-range pixel.
spec fn follows(
  steps: [Step],
  unknowns: [Range],
  bands: [Combination],
  stage_ranges: [List<Range>],
  pixel: [Int],
) -> Bool {
  opaque

  (every step in steps { step.weights.size == pixel.size })
    and bands.size == pixel.size
    and stage_ranges.size == steps.size + 1
    and are_within(unknowns_of(steps, pixel), unknowns)
    and (every at, band in bands {
      band.gives(all_done(steps, pixel)[at], unknowns_of(steps, pixel))
    })
    and every count, ranges in stage_ranges { are_within(all_done(steps[..count], pixel), ranges) }
}

spec fn follows_every_pixel(
  input: Range,
  steps: [Step],
  unknowns: [Range],
  bands: [Combination],
  stage_ranges: [List<Range>],
) -> Bool {
  opaque

  every pixel: Pixel {
    if is_inside(pixel, bands.size, input) {
      follows(steps, unknowns, bands, stage_ranges, pixel.bands)
    }
  }
}

proof fn pixel_is_followed(tracker: Tracker, pixel: Pixel) {
  require is_inside(pixel, tracker.bands.size, tracker.input)
  claim follows(tracker.steps, tracker.unknowns, tracker.bands, tracker.stage_ranges, pixel.bands)
}

proof fn later_values_are_ignored(multiples: [Integer], short: [Int], long: [Int], count: Int) {
  require multiples.size <= short.size, short.is_prefix_of(long), 0 <= count <= long.size
  claim total(multiples, long, count) == total(multiples, short, min(count, short.size))

  if count > 0 { later_values_are_ignored(multiples, short, long, count - 1) }
}

// The start

spec fn Combination.is_just(self, unknown: Int) -> Bool {
  @fraction_bits == 0
    and @multiples.size == unknown + 1
    and every at, multiple in @multiples { multiple.value() == Int(at == unknown) }
}

proof fn start_is_followed(
  input: Range,
  unknowns: [Range],
  bands: [Combination],
  stage_ranges: [List<Range>],
) {
  require unknowns.size == bands.size, every range in unknowns { range == input }
  require every at, band in bands { band.is_just(at) }
  require stage_ranges.size == 1, stage_ranges[0] == unknowns
  claim follows_every_pixel(input, [], unknowns, bands, stage_ranges)

  prove every pixel: Pixel {
    if is_inside(pixel, bands.size, input) {
      follows([], unknowns, bands, stage_ranges, pixel.bands)
    }
  }
}

// A combination's range

spec fn least_total(multiples: [Integer], unknowns: [Range], count: Int) -> Int {
  require 0 <= count <= multiples.size <= unknowns.size

  if count == 0 { return 0 }
  (multiple, range) = (multiples[count - 1].value(), unknowns[count - 1])
  least_total(multiples, unknowns, count - 1)
    + multiple * if multiple < 0 { range.high } else { range.low }
}

spec fn most_total(multiples: [Integer], unknowns: [Range], count: Int) -> Int {
  require 0 <= count <= multiples.size <= unknowns.size

  if count == 0 { return 0 }
  (multiple, range) = (multiples[count - 1].value(), unknowns[count - 1])
  most_total(multiples, unknowns, count - 1)
    + multiple * if multiple < 0 { range.low } else { range.high }
}

proof fn total_is_bounded(multiples: [Integer], unknowns: [Range], values: [Int], count: Int) {
  require are_within(values, unknowns), multiples.size <= values.size, 0 <= count <= values.size

  spec used = min(count, multiples.size)
  claim least_total(multiples, unknowns, used) <= total(multiples, values, count)
  claim total(multiples, values, count) <= most_total(multiples, unknowns, used)

  if count > 0 { total_is_bounded(multiples, unknowns, values, count - 1) }
}

spec fn Combination.stays_in(self, range: Range, unknowns: [Range]) -> Bool {
  unit = power(2, @fraction_bits)
  @multiples.size <= unknowns.size
    and (range.low - 1) * unit < least_total(@multiples, unknowns, @multiples.size)
    and most_total(@multiples, unknowns, @multiples.size) < (range.high + 1) * unit
}

proof fn value_is_in_range(
  band: Combination,
  range: Range,
  unknowns: [Range],
  values: [Int],
  value: Int,
) {
  require band.stays_in(range, unknowns), are_within(values, unknowns), band.gives(value, values)
  claim range.low <= value <= range.high

  total_is_bounded(band.multiples, unknowns, values, values.size)
}

// A step

spec fn has_enough_bits(bands: [Combination], step: Step, bits: Int, count: Int) -> Bool {
  require step.weights.size == bands.size, 0 <= count <= bands.size

  bits >= max(bands[step.target].fraction_bits, step.shift) and every band in 0..count {
    step.weights[band] == 0 or bits >= bands[band].fraction_bits + step.shift
  }
}

// The target's multiple of one unknown, once the first `count` bands have been added to it.
spec fn lifted_multiple(bands: [Combination], step: Step, bits: Int, at: Int, count: Int) -> Int {
  require step.weights.size == bands.size, 0 <= count <= bands.size

  if count == 0 {
    return multiple_at(bands[step.target].multiples, at)
      * power(2, bits - bands[step.target].fraction_bits)
  }

  source = bands[count - 1]
  lifted_multiple(bands, step, bits, at, count - 1)
    + multiple_at(source.multiples, at) * step.weights[count - 1]
      * power(2, bits - step.shift - source.fraction_bits)
}

// The same for the total of the first `used` unknowns.
spec fn lifted_total(
  bands: [Combination],
  step: Step,
  bits: Int,
  values: [Int],
  used: Int,
  count: Int,
) -> Int {
  require step.weights.size == bands.size, 0 <= count <= bands.size, 0 <= used <= values.size

  if count == 0 {
    return total(bands[step.target].multiples, values, used)
      * power(2, bits - bands[step.target].fraction_bits)
  }

  source = bands[count - 1]
  lifted_total(bands, step, bits, values, used, count - 1)
    + total(source.multiples, values, used) * step.weights[count - 1]
      * power(2, bits - step.shift - source.fraction_bits)
}

spec fn Combination.is_lifted(self, bands: [Combination], unknowns: Int, step: Step) -> Bool {
  step.weights.size == bands.size
    and has_enough_bits(bands, step, @fraction_bits, bands.size)
    and 0 <= unknowns == @multiples.size - 1
    and @multiples[unknowns].value() == power(2, @fraction_bits - step.shift)
    and every at in 0..unknowns {
      @multiples[at].value() == lifted_multiple(bands, step, @fraction_bits, at, bands.size)
    }
}

proof fn one_more_unknown(
  bands: [Combination],
  step: Step,
  bits: Int,
  values: [Int],
  used: Int,
  count: Int,
) {
  require step.weights.size == bands.size, 0 <= count <= bands.size, 0 <= used <= values.size
  claim lifted_total(bands, step, bits, values, used, count)
    == if used == 0 {
      0
    } else {
      lifted_total(bands, step, bits, values, used - 1, count)
        + lifted_multiple(bands, step, bits, used - 1, count) * values[used - 1]
    }

  if count > 0 { one_more_unknown(bands, step, bits, values, used, count - 1) }
}

// Adding up by unknowns gives the same as adding up by bands.
proof fn total_by_bands(
  made: Combination,
  bands: [Combination],
  step: Step,
  values: [Int],
  used: Int,
) {
  require made.is_lifted(bands, values.size - 1, step), 0 <= used < values.size
  claim total(made.multiples, values, used)
    == lifted_total(bands, step, made.fraction_bits, values, used, bands.size)

  one_more_unknown(bands, step, made.fraction_bits, values, used, bands.size)
  if used > 0 { total_by_bands(made, bands, step, values, used - 1) }
}

proof fn bands_add_up(
  bands: [Combination],
  step: Step,
  bits: Int,
  values: [Int],
  held: [Int],
  count: Int,
) {
  require step.weights.size == bands.size, held.size == bands.size, 0 <= count <= bands.size
  require has_enough_bits(bands, step, bits, bands.size), values.size > 0
  require every at, band in bands {
    held[at] * power(2, band.fraction_bits) == total(band.multiples, values, values.size - 1)
  }

  claim lifted_total(bands, step, bits, values, values.size - 1, count)
    == held[step.target] * power(2, bits)
      + (step.sum(held, count) - step.half()) * power(2, bits - step.shift)

  if count == 0 {
    own_bits = bands[step.target].fraction_bits
    big.exponents_add(2, own_bits, bits - own_bits)
  } else {
    bands_add_up(bands, step, bits, values, held, count - 1)
    source_bits = bands[count - 1].fraction_bits
    if step.weights[count - 1] != 0 {
      big.exponents_add(2, source_bits, bits - step.shift - source_bits)
    }
  }
}

proof fn lifted_gives_target(
  made: Combination,
  bands: [Combination],
  step: Step,
  values: [Int],
  held: [Int],
) {
  require made.is_lifted(bands, values.size, step), held.size == bands.size
  require every at, band in bands { band.gives(held[at], values) }

  spec more = values + [rounding_of(step, held)]
  claim made.gives(held[step.target] + step.lift(held), more)

  total_by_bands(made, bands, step, more, values.size)
  bands_add_up(bands, step, made.fraction_bits, more, held, bands.size)
  big.exponents_add(2, step.shift, made.fraction_bits - step.shift)
  big.power_of_two_is_shift(step.shift)
}

proof fn step_is_followed(
  before: Tracker,
  step: Step,
  made: Combination,
  error: Range,
  range: Range,
) {
  require made.is_lifted(before.bands, before.unknowns.size, step)
  require error.high == step.half(), error.low == step.half() - ((1 << step.shift) - 1)
  require made.stays_in(range, before.unknowns + [error])

  spec steps = before.steps + [step]
  spec unknowns = before.unknowns + [error]
  spec bands = before.bands.with_item_at(step.target, made)
  spec ranges = before.stage_ranges[before.steps.size].with_item_at(step.target, range)
  spec stage_ranges = before.stage_ranges + [ranges]
  claim follows_every_pixel(before.input, steps, unknowns, bands, stage_ranges)

  prove every pixel: Pixel {
    if is_inside(pixel, bands.size, before.input) {
      follows(steps, unknowns, bands, stage_ranges, pixel.bands)
    }
  } by {
    pixel_is_followed(before, pixel)
    unfold follows(before.steps, before.unknowns, before.bands, before.stage_ranges, pixel.bands)
    held = all_done(before.steps, pixel.bands)
    values = unknowns_of(before.steps, pixel.bands)
    more = values + [rounding_of(step, held)]
    prove all_done(steps, pixel.bands) == step.done(held), unknowns_of(steps, pixel.bands) == more
    lifted_gives_target(made, before.bands, step, values, held)
    value_is_in_range(made, range, unknowns, more, held[step.target] + step.lift(held))
    prove every at, band in bands { band.gives(step.done(held)[at], more) } by {
      later_values_are_ignored(before.bands[at].multiples, values, more, more.size)
    }

    prove every count, stage in stage_ranges {
      are_within(all_done(steps[..count], pixel.bands), stage)
    }
  }
}

// The outputs

spec fn is_signed_range(range: Range, held: Range, output: Output) -> Bool {
  if output.is_negated {
    range.low == -held.high and range.high == -held.low
  } else {
    range == held
  }
}

proof fn stage_is_all_done(scheme: Scheme, pixel: Pixel, count: Int) {
  require pixel.bands.size == scheme.outputs.size, 0 <= count <= scheme.steps.size
  claim scheme.stage(pixel, count) == all_done(scheme.steps[..count], pixel.bands)

  if count > 0 { stage_is_all_done(scheme, pixel, count - 1) }
}

spec fn Tracker.has_followed(self, scheme: Scheme) -> Bool {
  scheme.input == @input and scheme.steps == @steps and scheme.outputs.size == @bands.size
}

proof fn outputs_are_in_range(tracker: Tracker, scheme: Scheme, output_ranges: [Range]) {
  require tracker.has_followed(scheme), output_ranges.size == scheme.outputs.size
  require every row, output in scheme.outputs {
    is_signed_range(
      output_ranges[row],
      tracker.stage_ranges[scheme.steps.size][output.band],
      output,
    )
  }

  claim ranges_hold(scheme, tracker.stage_ranges, output_ranges)

  prove every pixel: Pixel {
    if scheme.is_in_range(pixel) {
      are_within(scheme.mixed(pixel), output_ranges)
        and every count, ranges in tracker.stage_ranges {
          are_within(scheme.stage(pixel, count), ranges)
        }
    }
  } by {
    prove every count, ranges in tracker.stage_ranges {
      are_within(scheme.stage(pixel, count), ranges)
    } by {
      stage_is_all_done(scheme, pixel, count)
    }
  }
}

// The errors

// The misses are the band's multiples less the row's entries, over one denominator.
spec fn are_misses(misses: [Integer], band: Combination, row: WholeRow, is_negated: Bool) -> Bool {
  every at, miss in misses {
    miss.value()
      == multiple_at(band.multiples, at) * signed(row.scale.denominator.value(), is_negated)
        - multiple_at(row.entries, at) * row.scale.numerator.value() * power(2, band.fraction_bits)
  }
}

proof fn total_of_misses(
  misses: [Integer],
  band: Combination,
  row: WholeRow,
  is_negated: Bool,
  values: [Int],
  count: Int,
) {
  require are_misses(misses, band, row, is_negated), 0 <= count <= values.size
  require misses.size == max(band.multiples.size, row.entries.size)
  claim total(misses, values, count)
    == total(band.multiples, values, count) * signed(row.scale.denominator.value(), is_negated)
      - total(row.entries, values, count) * row.scale.numerator.value()
        * power(2, band.fraction_bits)

  if count > 0 {
    total_of_misses(misses, band, row, is_negated, values, count - 1)
  }
}

// Values for the unknowns, and what they make of a band.
spec data Outcome { samples: List<Int>, values: List<Int>, held: Int }

spec fn Outcome.is_possible(self, band: Combination, unknowns: [Range], row: WholeRow) -> Bool {
  @samples.size == row.entries.size
    and @samples.is_prefix_of(@values)
    and are_within(@values, unknowns)
    and band.gives(@held, @values)
}

spec fn Combination.stays_near(
  self,
  row: WholeRow,
  is_negated: Bool,
  unknowns: [Range],
  error: Fraction,
) -> Bool {
  opaque

  every outcome: Outcome {
    if outcome.is_possible(self, unknowns, row) {
      row.is_near(signed(outcome.held, is_negated), outcome.samples, error)
    }
  }
}

proof fn misses_bound_the_error(
  misses: [Integer],
  band: Combination,
  row: WholeRow,
  is_negated: Bool,
  unknowns: [Range],
  reach: Int,
  error: Fraction,
) {
  require are_misses(misses, band, row, is_negated)
  require max(band.multiples.size, row.entries.size) == misses.size <= unknowns.size
  require -least_total(misses, unknowns, misses.size) <= reach
  require most_total(misses, unknowns, misses.size) <= reach
  require error.is_ratio(reach, row.scale.denominator.value() * power(2, band.fraction_bits))
  claim band.stays_near(row, is_negated, unknowns, error)

  prove every outcome: Outcome {
    if outcome.is_possible(band, unknowns, row) {
      row.is_near(signed(outcome.held, is_negated), outcome.samples, error)
    }
  } by {
    values = outcome.values
    total_of_misses(misses, band, row, is_negated, values, values.size)
    total_is_bounded(misses, unknowns, values, values.size)
    later_values_are_ignored(row.entries, outcome.samples, values, values.size)
    unit = power(2, band.fraction_bits)
    miss = signed(outcome.held, is_negated) * row.scale.denominator.value()
      - row.scale.numerator.value() * total(row.entries, outcome.samples, outcome.samples.size)
    scales_cancel(miss, unit, reach, row.scale.denominator.value(), error)
  }
}

proof fn scales_cancel(miss: Int, unit: Int, reach: Int, below: Int, error: Fraction) {
  require unit > 0, -reach <= miss * unit <= reach, error.is_ratio(reach, below * unit)
  claim miss.abs() * error.denominator.value() <= error.numerator.value() * below

  prove miss.abs() * unit * error.denominator.value() <= reach * error.denominator.value()
}

proof fn outputs_are_near(tracker: Tracker, scheme: Scheme, rows: [WholeRow], errors: [Fraction]) {
  require tracker.has_followed(scheme), rows.size == scheme.outputs.size, errors.size == rows.size
  require every at, output in scheme.outputs {
    rows[at].entries.size == rows.size
      and tracker.bands[output.band].stays_near(
        rows[at],
        output.is_negated,
        tracker.unknowns,
        errors[at],
      )
  }

  claim errors_hold(scheme, rows, errors)

  prove every pixel: Pixel {
    if scheme.is_in_range(pixel) {
      every at, row in rows {
        row.is_near(scheme.mixed(pixel)[at], pixel.bands, errors[at])
      }
    }
  } by {
    pixel_is_followed(tracker, pixel)
    stage_is_all_done(scheme, pixel, scheme.steps.size)
    prove scheme.steps[..scheme.steps.size] == tracker.steps
    prove every at, row in rows {
      row.is_near(scheme.mixed(pixel)[at], pixel.bands, errors[at])
    } by {
      output = scheme.outputs[at]
      outcome = Outcome {
        samples: pixel.bands,
        values: unknowns_of(tracker.steps, pixel.bands),
        held: all_done(tracker.steps, pixel.bands)[output.band],
      }

      outcome_is_near(
        outcome,
        tracker.bands[output.band],
        row,
        output.is_negated,
        tracker.unknowns,
        errors[at],
      )
    }
  }

  unfold errors_hold(scheme, rows, errors)
}

proof fn outcome_is_near(
  outcome: Outcome,
  band: Combination,
  row: WholeRow,
  is_negated: Bool,
  unknowns: [Range],
  error: Fraction,
) {
  require outcome.is_possible(band, unknowns, row),
    band.stays_near(row, is_negated, unknowns, error)
  claim row.is_near(signed(outcome.held, is_negated), outcome.samples, error)
}
