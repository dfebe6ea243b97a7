// Mixes the bands of integer samples by a matrix, in a way that can be undone bit for bit.

pub module

import ./src/allowance { Allowance }
import ./src/block { Direction }
import ./src/bounds { Bounds }
import ./src/draft { Draft }
import ./src/factor { Factors }
import ./src/fraction { is_one, rounded_up }
import ./src/kernel { Kernel, has_transformed }
import ./src/layout as layouts
import ./src/matrix
import ./src/range
import ./src/saved
import ./src/scaling { Scaling, is_scaled, keeps, shared_scales, stated_error }
import ./src/search
import ./src/step
import ./src/survey { Survey, best_drafts }
import ./src/transform { Transform }
import ./src/unbeaten { are_among }

pub type Fraction = fraction.Fraction
pub type Matrix = matrix.Matrix
pub type BadMatrix = matrix.BadMatrix
pub type Range = range.Range
pub type Width = range.Width
pub type Shift = step.Shift
pub type Step = step.Step
pub type Output = factor.Output
pub type Goal = search.Goal
pub type Layout = layouts.Layout

pub data Options {
  // The most bits that any value may need. A lower limit leaves fewer fraction bits, and so can
  // raise the error bound.
  max_width: Width = 64,

  // The most pivot orders to estimate in a search. The default covers all 14,400 orders of 5 bands.
  // If `max_width` is under 64, there's a second search without that limit.
  max_orders: Size = 15_000,

  // The most that any of a plan's `band_errors` may be. The narrowest plan then has as few fraction
  // bits as this allows.
  max_error: F64? = none,

  // A pixel with this value in every band is a gap, which both directions leave as it is. It has no
  // effect on which steps are chosen.
  no_data: i32? = none,
}

pub type Refusal =
  | no_such_band(Int)
  | zero_determinant
  | unsuitable_determinant(Fraction)
  | too_wide(max_width: Width)
  | too_inaccurate(least_limit: F64)

Refusal is Shown {
  fn text(self) -> Text {
    match self {
      :no_such_band(band) => "band {band} can't be kept, since there's no such band"
      :zero_determinant => "the determinant is 0, so no scales can make it 1 or -1"
      :unsuitable_determinant(determinant) =>
        "the determinant is {determinant}, and must be 1 or -1"
      :too_wide(max_width) => "no plan was found whose bands fit in an i32, and whose values all fit in max_width ({max_width}) bits"
      :too_inaccurate(least_limit) =>
        "no plan that fits is within max_error, and the least limit that one meets is {least_limit}"
    }
  }
}

// A transform that's ready to run, and what it promises for samples in its input range. Its steps,
// widths, errors and output ranges describe the pixels that aren't gaps.
pub type Plan {
  // What the steps multiply out to: the measured matrix, with each row times its band's scale.
  pub readonly matrix: Matrix,

  // The matrix as it was given. Its scales are all 1, unless the caller asked for others.
  pub readonly measured_matrix: Matrix,
  pub readonly scales: List<Fraction>,
  pub readonly input_range: Range,

  // The value that a gap has in every band.
  pub readonly no_data: i32?,
  pub readonly steps: List<Step>,

  // For each step, the exact coefficients that its weights were rounded from.
  pub readonly coefficients: List<List<Fraction>>,

  // For each row of the matrix, where the steps leave its result. A transform moves it from there,
  // so its output bands are in the order of the matrix's rows.
  pub readonly outputs: List<Output>,
  pub readonly output_ranges: List<Range>,

  // No transformed sample is further than this from the exact matrix product.
  pub readonly error_bound: F64,

  // How far each band's output, divided by its scale, can be from the measured matrix's product.
  pub readonly band_errors: List<F64>,

  // The bits, with a sign, that hold every band, weight, product and sum.
  pub readonly width: Width,

  // The bits, with a sign, that hold every band at every step.
  pub readonly band_width: Width,
  bounds: Bounds,
  kernel: Kernel,
}
  claim is_unit(@matrix.determinant())
  claim is_scaled(@measured_matrix, @scales, @matrix)
  claim @bounds.are_for(@input_range, @matrix)
  claim @steps == @bounds.scheme.steps and @outputs == @bounds.scheme.outputs
  claim @output_ranges == @bounds.output_ranges and @band_width == @bounds.band_width
  claim @width == @bounds.width() and identical(@error_bound, rounded_up(@bounds.error()))
  claim @band_errors.size == @scales.size and every band, error in @band_errors {
    identical(error, stated_error(@bounds.errors[band], @scales[band]))
  }
  claim @kernel.transform() == @transform()

// The bounds that a plan's promises come from. proved.stet spells those promises out.
internal spec fn Plan.proved_bounds(self) -> Bounds { @bounds }

internal spec fn Plan.transform(self) -> Transform {
  Transform { scheme: @bounds.scheme, no_data: @no_data }
}

pub Plan is Equal

// Returns the plans that are worth choosing among, for samples that are all in `input_range`. They
// go from the narrowest to the most accurate.
pub fn compare_plans(
  matrix: Matrix,
  input_range: Range,
  options: Options = Options {},
) -> List<Plan> fails Refusal {
  claim (fails :unsuitable_determinant(_)) == not is_unit(matrix.determinant())
  claim if succeeds {
    result.size > 0 and every plan in result {
      plan.is_for(matrix, input_range, options) and plan.is_unscaled()
    }
  }

  all_plans(ordinary_scaling(matrix), input_range, options)
}

// Returns whichever of `compare_plans` best meets the goal.
pub fn Plan.new(
  matrix: Matrix,
  input_range: Range,
  goal: Goal = :least_error,
  options: Options = Options {},
) -> Plan fails Refusal {
  claim (fails :unsuitable_determinant(_)) == not is_unit(matrix.determinant())
  claim if succeeds {
    result.is_for(matrix, input_range, options) and result.is_unscaled()
  }

  // Limits never lose a plan that's listed without them, and that meets them.
  claim if compare_plans(matrix, input_range, options.without_limits()) returns listed {
    every rival in listed {
      if rival.meets(options) {
        succeeds
          and (goal is :least_width or result.bounds.error().is_at_most(rival.bounds.error()))
      }
    }
  }

  best_plan(ordinary_scaling(matrix), input_range, goal, options)
}

// Like `compare_plans`, for a matrix with any determinant but 0. The output bands that aren't kept
// share the scale that takes it to 1 or -1. Bands are counted from 0.
pub fn compare_measured_plans(
  measured: Matrix,
  input_range: Range,
  options: Options = Options {},
  kept_bands: [Int] = [],
) -> List<Plan> fails Refusal {
  claim (fails :no_such_band(_)) == not are_bands_of(measured, kept_bands)
  claim (fails :zero_determinant) == is_singular(measured, kept_bands)
  claim (fails :unsuitable_determinant(_)) == is_kept_unsuitable(measured, kept_bands)
  claim if succeeds {
    result.size > 0 and every plan in result {
      plan.is_for(measured, input_range, options) and keeps(plan.scales, kept_bands)
    }
  }

  all_plans(measured_scaling(measured, kept_bands), input_range, options)
}

// Returns whichever of `compare_measured_plans` best meets the goal.
pub fn Plan.from_measured(
  measured: Matrix,
  input_range: Range,
  goal: Goal = :least_error,
  options: Options = Options {},
  kept_bands: [Int] = [],
) -> Plan fails Refusal {
  claim (fails :no_such_band(_)) == not are_bands_of(measured, kept_bands)
  claim (fails :zero_determinant) == is_singular(measured, kept_bands)
  claim (fails :unsuitable_determinant(_)) == is_kept_unsuitable(measured, kept_bands)
  claim if succeeds {
    result.is_for(measured, input_range, options) and keeps(result.scales, kept_bands)
  }

  // Limits never lose a plan here either.
  claim if compare_measured_plans(
    measured,
    input_range,
    options.without_limits(),
    kept_bands,
  ) returns listed {
    every rival in listed {
      if rival.meets(options) {
        succeeds
          and (goal is :least_width or result.bounds.error().is_at_most(rival.bounds.error()))
      }
    }
  }

  best_plan(measured_scaling(measured, kept_bands), input_range, goal, options)
}

fn ordinary_scaling(matrix: Matrix) -> Scaling fails Refusal {
  claim fails == not is_unit(matrix.determinant())
  claim if fails { fails :unsuitable_determinant(_) }
  claim if succeeds { result.measured == matrix and result.matrix == matrix }
  claim if succeeds {
    every scale in result.scales { is_one(scale) }
  }

  determinant = matrix.determinant()
  if not is_unit(determinant) { fail :unsuitable_determinant(determinant) }
  Scaling.unscaled(matrix)
}

fn measured_scaling(measured: Matrix, kept_bands: [Int]) -> Scaling fails Refusal {
  claim (fails :no_such_band(_)) == not are_bands_of(measured, kept_bands)
  claim (fails :zero_determinant) == is_singular(measured, kept_bands)
  claim (fails :unsuitable_determinant(_)) == is_kept_unsuitable(measured, kept_bands)
  claim if succeeds {
    result.measured == measured and keeps(result.scales, kept_bands)
  }

  claim if succeeds { is_unit(result.matrix.determinant()) }

  size = measured.size()
  if kept_bands.first_where(band => not (0 <= band < size)) is some(band) {
    fail :no_such_band(band)
  }

  determinant = measured.determinant()
  if determinant.is_zero() { fail :zero_determinant }
  if keeps_all(measured, kept_bands) { return ordinary_scaling(measured) }

  scaling = Scaling.new(measured, shared_scales(size, determinant, kept_bands))
  if not is_unit(scaling.matrix.determinant()) { panic("the scales make the determinant 1 or -1") }
  scaling
}

spec fn are_bands_of(matrix: Matrix, bands: [Int]) -> Bool {
  every band in bands { 0 <= band < matrix.rows.size }
}

spec fn is_singular(measured: Matrix, kept_bands: [Int]) -> Bool {
  are_bands_of(measured, kept_bands) and measured.determinant().is_zero()
}

spec fn is_kept_unsuitable(measured: Matrix, kept_bands: [Int]) -> Bool {
  are_bands_of(measured, kept_bands)
    and (every band in 0..measured.rows.size { kept_bands.has(band) })
    and not measured.determinant().is_zero()
    and not is_unit(measured.determinant())
}

fn keeps_all(measured: Matrix, kept_bands: [Int]) -> Bool {
  every band in 0..measured.size() { kept_bands.has(band) }
}

fn all_plans(scaling: Scaling, input_range: Range, options: Options) -> List<Plan> fails Refusal {
  proved require is_unit(scaling.matrix.determinant())
  claim never fails :no_such_band(_) | :zero_determinant | :unsuitable_determinant(_)
  claim if succeeds {
    result.size > 0 and every plan in result {
      plan.is_for(scaling.measured, input_range, options) and plan.has_scaling(scaling)
    }
  }

  claim if succeeds and options.has_no_limits() {
    every plan in result {
      any free in Survey.even(scaling.matrix, input_range, options.max_orders).unlimited_drafts {
        plan.width == free.bounds.width()
          and identical(plan.bounds.error(), free.error)
          and identical(plan.band_errors, scaling.band_errors(free.bounds))
      }
    }
  }

  drafts_for(scaling, input_range, options)
    .map(found => checked_plan(scaling, input_range, options.no_data, found))
}

fn best_plan(take scaling: Scaling, input_range: Range, goal: Goal, options: Options) -> Plan
    fails Refusal {
  proved require is_unit(scaling.matrix.determinant())
  claim never fails :no_such_band(_) | :zero_determinant | :unsuitable_determinant(_)
  claim if succeeds {
    result.is_for((old scaling).measured, input_range, options) and result.has_scaling(old scaling)
  }

  claim if fails { loses_no_draft(old scaling, input_range, options, none) }
  claim if succeeds and goal is :least_error {
    loses_no_draft(old scaling, input_range, options, result.bounds.error())
  }

  var drafts = drafts_for(scaling, input_range, options)
  chosen = match goal {
    :least_width => 0
    :least_error => drafts.size - 1
  }

  checked_plan(scaling, input_range, options.no_data, drafts.swap_remove(chosen))
}

fn drafts_for(scaling: Scaling, input_range: Range, options: Options) -> List<Draft> fails Refusal {
  claim never fails :no_such_band(_) | :zero_determinant | :unsuitable_determinant(_)
  claim if succeeds {
    result.size > 0 and every found in result {
      found.bounds.width() <= options.max_width
        and found.bounds.are_for(input_range, scaling.matrix)
        and options.admits(scaling.band_errors(found.bounds))
    }
  }

  claim if fails { loses_no_draft(scaling, input_range, options, none) }
  claim if succeeds {
    loses_no_draft(scaling, input_range, options, result[result.size - 1].error)
  }

  claim if succeeds and options.has_no_limits() {
    are_among(result, Survey.even(scaling.matrix, input_range, options.max_orders).unlimited_drafts)
  }

  Options { max_width, max_orders, .. } = options
  max_error = options.max_error else {
    drafts = best_drafts(scaling.matrix, input_range, max_width, max_orders)
    if drafts.is_empty() { fail :too_wide(max_width) }
    return drafts
  }

  var allowance = Allowance.new(scaling, input_range, max_orders, max_error)
  candidates = allowance.candidates(max_width)
  if candidates.is_empty() { fail :too_wide(max_width) }
  admitted = allowance.best_of(candidates, max_width)
  if admitted.is_empty() { fail :too_inaccurate(allowance.least_limit(candidates)) }
  admitted
}

// Whether the least error that's offered, which is none for a refusal, is as good as that of each
// draft that's found with no limits, and that meets the request's.
spec fn loses_no_draft(
  scaling: Scaling,
  input_range: Range,
  options: Options,
  offered: Fraction?,
) -> Bool {
  every free in Survey.even(scaling.matrix, input_range, options.max_orders).unlimited_drafts {
    if free.bounds.width() <= options.max_width
        and options.admits(scaling.band_errors(free.bounds)) {
      offered is some(error) and error.is_at_most(free.error)
    }
  }
}

fn checked_plan(
  take scaling: Scaling,
  input_range: Range,
  no_data: i32?,
  take found: Draft,
) -> Plan {
  proved require is_unit(scaling.matrix.determinant())
  proved require found.bounds.are_for(input_range, scaling.matrix)
  claim result.measured_matrix == (old scaling).measured and result.has_scaling(old scaling)
  claim result.input_range == input_range and result.no_data == no_data
  claim identical(result.bounds, (old found).bounds)
  claim identical(result.band_errors, (old scaling).band_errors((old found).bounds))

  factors = found.checked_factors()
  plan_of(scaling, input_range, no_data, factors, found.bounds)
}

spec fn Plan.is_for(self, matrix: Matrix, input_range: Range, options: Options) -> Bool {
  @measured_matrix == matrix
    and @input_range == input_range
    and @no_data == options.no_data
    and @meets(options)
}

spec fn Plan.meets(self, options: Options) -> Bool {
  @width <= options.max_width and options.admits(@band_errors)
}

spec fn Options.without_limits(self) -> Options {
  Options { ..self, max_width: 64, max_error: none }
}

spec fn Options.has_no_limits(self) -> Bool { @max_width == 64 and @max_error is none }

spec fn Options.admits(self, band_errors: [F64]) -> Bool {
  if @max_error is some(limit) {
    every error in band_errors { error <= limit }
  }
}

spec fn Plan.has_scaling(self, scaling: Scaling) -> Bool {
  @matrix == scaling.matrix and @scales == scaling.scales
}

spec fn Plan.is_unscaled(self) -> Bool {
  @matrix == @measured_matrix and every scale in @scales { is_one(scale) }
}

fn is_unit(x: Fraction) -> Bool {
  claim result == (x.numerator.value().abs() == x.denominator.value())

  x.numerator.abs().compare(x.denominator) == 0
}

fn plan_of(
  take scaling: Scaling,
  input_range: Range,
  no_data: i32?,
  take factors: Factors<Fraction>,
  take bounds: Bounds,
) -> Plan {
  proved require is_unit(scaling.matrix.determinant())
  proved require bounds.are_for(input_range, scaling.matrix)

  band_errors = scaling.band_errors(bounds)
  var coefficients = List<List<Fraction>>()
  for shear in take factors.shears { coefficients.push(shear.coefficients) }
  Plan {
    matrix: scaling.matrix,
    measured_matrix: scaling.measured,
    scales: scaling.scales,
    input_range,
    no_data,
    steps: bounds.scheme.steps,
    coefficients,
    outputs: bounds.scheme.outputs,
    output_ranges: bounds.output_ranges,
    error_bound: rounded_up(bounds.error()),
    band_errors,
    width: bounds.width(),
    band_width: bounds.band_width,
    bounds: bounds,
    kernel: Kernel.new(bounds, no_data),
  }
}

pub fn Plan.band_count(self) -> Size { @matrix.size() }

// Pixels are counted from 0, gaps included, and the one that's named is the first that was refused.
pub type BadSamples =
  | partial_pixel
  | out_of_range(pixel: Size)
  | becomes_a_gap(pixel: Size)
  | not_an_output(pixel: Size)

BadSamples is Shown {
  fn text(self) -> Text {
    match self {
      :partial_pixel => "the number of samples isn't a multiple of the number of bands"
      :out_of_range(pixel) => "pixel {pixel} has a sample outside the plan's input range"
      :becomes_a_gap(pixel) =>
        "pixel {pixel} would become the no-data value in every band, so it couldn't be restored"
      :not_an_output(pixel) => "pixel {pixel} isn't what the plan makes of any permitted pixel"
    }
  }
}

// True of a plan that runs in limbs or integers, and of any plan if the laws in src/ieee.stet hold.
internal spec fn Plan.is_provable(self) -> Bool { @kernel.is_provable() }

internal spec fn Plan.has_run(
  self,
  direction: Direction,
  layout: Layout,
  before: [i32],
  after: [i32],
  refused: Size?,
) -> Bool {
  not @is_provable() or has_transformed(@transform(), direction, layout, before, after, refused)
}

// Multiplies each pixel but the gaps by the matrix, to within the error bound. If it fails, no
// sample has changed.
pub fn Plan.forward(self, edit samples: [i32], layout: Layout = :interleaved) fails BadSamples {
  claim (fails :partial_pixel) == (samples.size % @band_count() != 0)
  claim if fails :partial_pixel { samples == old samples }
  claim never fails :not_an_output(_)
  claim if fails :out_of_range(pixel) {
    @has_run(:forward, layout, old samples, samples, pixel)
      and not @is_in_range(samples, layout, pixel)
  }

  claim if fails :becomes_a_gap(pixel) {
    @has_run(:forward, layout, old samples, samples, pixel) and @is_in_range(samples, layout, pixel)
  }

  claim if succeeds { @has_run(:forward, layout, old samples, samples, none) }

  if samples.size % @band_count() != 0 { fail :partial_pixel }
  pixel = @kernel.run(edit samples, layout, :forward) else return
  if @is_in_range(samples, layout, pixel) { fail :becomes_a_gap(pixel) }
  fail :out_of_range(pixel)
}

fn Plan.is_in_range(self, samples: [i32], layout: Layout, pixel: Size) -> Bool {
  layouts.pixel_at(samples, layout, @band_count(), pixel).all(sample => @input_range.has(sample))
}

// Restores exactly the samples that `forward` was given. If it fails, no sample has changed.
pub fn Plan.inverse(self, edit samples: [i32], layout: Layout = :interleaved) fails BadSamples {
  claim (fails :partial_pixel) == (samples.size % @band_count() != 0)
  claim if fails :partial_pixel { samples == old samples }
  claim never fails :out_of_range(_) | :becomes_a_gap(_)
  claim if fails :not_an_output(pixel) { @has_run(:inverse, layout, old samples, samples, pixel) }
  claim if succeeds { @has_run(:inverse, layout, old samples, samples, none) }

  if samples.size % @band_count() != 0 { fail :partial_pixel }
  if @kernel.run(edit samples, layout, :inverse) is some(pixel) { fail :not_an_output(pixel) }
}

// Keep this with the transformed samples. Only the same steps can restore them, and a later version
// of this package may choose other steps for the same matrix.
pub fn Plan.to_json(self) -> Text {
  saved.encode(saved.Contents {
    measured_matrix: @measured_matrix,
    scales: @scales,
    matrix: @matrix,
    input_range: @input_range,
    no_data: @no_data,
    steps: @steps,
    coefficients: @coefficients,
    outputs: @outputs,
  })
}

pub type DamagedPlan = unreadable(reason: Text) | inconsistent

DamagedPlan is Shown {
  fn text(self) -> Text {
    match self {
      :unreadable(reason) => "the saved plan can't be read: {reason}"
      :inconsistent => "the saved plan's steps don't agree with its checksum, matrix or input range"
    }
  }
}

pub fn Plan.from_json(text: [u8]) -> Plan fails DamagedPlan {
  stored = saved.decode(text) catch e { fail :unreadable("{e}") }
  (input_range, no_data) = (stored.input_range, stored.no_data)
  (scaling, factors, bounds) = stored.checked() else fail :inconsistent
  if not is_unit(scaling.matrix.determinant()) { fail :inconsistent }
  plan_of(scaling, input_range, no_data, factors, bounds)
}
