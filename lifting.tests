import sim
import ./src/helpers { Bands }
import ./src/matrices { Kind, any_kept_bands, any_matrix, measured_matrix }
import ./src/model

fn refusal_of(text: Str) -> Text {
  _ = Plan.new(Matrix.parse(text), Range.unsigned(8)) catch e { return "{e}" }
  "accepted"
}

test refusal_of {
  "1 1; 1 -1"                     => "the determinant is -2, and must be 1 or -1"
  "1 2; 2 4"                      => "the determinant is 0, and must be 1 or -1"
  "1/2"                           => "the determinant is 1/2, and must be 1 or -1"
  "1 0; 0 1.00000000000000000001" => "the determinant is 100000000000000000001/100000000000000000000, and must be 1 or -1"
  "-1"                            => "accepted"
  "0 1; 1 0"                      => "accepted"
  "1 1e400; 0 1"                  => "no plan was found whose bands fit in an i32, and whose values all fit in max_width (64) bits"
}

test "a refused matrix is accepted once the caller has rescaled a row" {
  haar = Matrix.parse("1 1; 1 -1")
  expect Plan.new(haar, Range.unsigned(8)) fails :unsuitable_determinant(_)
  plan = Plan.new(haar.with_row_divided(0, Fraction.new(2)), Range.unsigned(8))
  expect "{plan.matrix}" == "1/2 1/2; 1 -1"
}

test "a permutation needs no steps, and takes any i32" {
  plan = Plan.new(Matrix.parse("0 0 1; 1 0 0; 0 1 0"), Range.signed(32))
  expect plan.steps.is_empty() and plan.error_bound == 0.0 and plan.width == 32
}

test "the goal chooses between the narrowest plan and the most accurate" {
  matrix = Matrix.parse("2/3 -1/3 2/3; 2/3 2/3 -1/3; -1/3 2/3 2/3")
  narrowest = Plan.new(matrix, Range.unsigned(12), :least_width)
  closest = Plan.new(matrix, Range.unsigned(12), :least_error)
  expect narrowest.width < closest.width and closest.error_bound < narrowest.error_bound
}

expect rounded_up(Fraction.new(1, 3)) > 1.0 / 3.0
expect rounded_up(Fraction.new(1, 2)) == 0.5

// The proof of the error bound stops at the fraction.
test "an error bound is the least float that isn't under its fraction" (
  above: u32,
  below: u32,
  scale: i8,
) {
  power = Fraction.of_float(F64(2).powi(scale)) else panic("it's finite")
  error = Fraction.new(above, Int(below) + 1).mul(power)
  bound = rounded_up(error)
  expect Fraction.of_float(bound) is some(exact) and not exact.is_below(error)
  expect Fraction.of_float(bound.nextafter(-1.0)) is some(lower) and lower.is_below(error)
}

test "a band error is never understated at either end of the floats" (above: u32, exponent: i8) {
  error = Fraction.parse("{Int(above) + 1}e{each(-320, 300) + Int(exponent) / 4}")
    else panic("it's a number")
  bound = rounded_up(error)
  expect bound > 0.0
    and Fraction.of_float(bound.nextafter(-1.0)) is some(lower)
    and lower.is_below(error)
  if Fraction.of_float(bound) is some(exact) { expect not exact.is_below(error) }
}

// Checks all that a plan promises about one pixel, and returns the transformed pixel.
fn expect_promises(plan: Plan, pixel: [Int]) -> List<Int> {
  there = model.forward(plan.steps, plan.outputs, pixel)
  back = model.inverse(plan.steps, plan.outputs, there.pixel)
  expect back.pixel == pixel
  for trace in [there, back] {
    expect trace.band_values.all(value => model.is_held(value, plan.band_width))
    expect trace.step_values.flatten().all(value => model.is_held(value, plan.width))
  }

  bound = Fraction.of_float(plan.error_bound) else panic("a bound is finite")
  for row, found in there.pixel {
    expect plan.output_ranges[row].has(found)
    expect not bound.is_below(model.distance(plan.matrix.rows[row], pixel, Fraction.new(found)))

    stated = Fraction.of_float(plan.band_errors[row]) else panic("a band error is finite")
    unscaled = Fraction.new(found).div(plan.scales[row]) else panic("a scale isn't zero")
    expect not stated.is_below(model.distance(plan.measured_matrix.rows[row], pixel, unscaled))
  }

  there.pixel
}

type SampleBits = Int where 1 <= it <= 20

// The corners of the input range are where the sums are largest, and the weights' errors too.
test "a plan keeps its promises" (
  bands: Bands<1, 5>,
  seed: u64,
  bits: SampleBits,
  is_signed: Bool,
  goal: Goal,
) {
  input = if is_signed { Range.signed(bits) } else { Range.unsigned(bits) }
  plan = Plan.new(any_matrix(bands, seed), input, goal)
  expect plan.band_width <= min(plan.width, 32)
  for pixel in model.all_pixels(bands, [input.low, input.high]) { _ = expect_promises(plan, pixel) }
  for _ in 0..20 {
    _ = expect_promises(plan, List.filled_by(bands, _ => Sim.below(1 << bits) + input.low))
  }
}

test "a scaled plan keeps its promises, in the measured matrix's units too" (
  kind: Kind,
  bands: Bands<1, 5>,
  seed: u64,
  is_signed: Bool,
  goal: Goal,
) {
  (measured, kept_bands) = (measured_matrix(kind, bands, seed), any_kept_bands(bands, seed))
  input = if is_signed { Range.signed(4) } else { Range.unsigned(4) }
  plan = Plan.from_measured(
    measured,
    input,
    goal,
    Options { max_orders: 600 },
    kept_bands,
  ) catch :too_wide(_) {
    return
  }

  expect plan.measured_matrix == measured
  expect kept_bands.all(band => plan.matrix.rows[band] == measured.rows[band])
  for pixel in model.all_pixels(bands, [input.low, input.high]) { _ = expect_promises(plan, pixel) }
  for _ in 0..20 {
    _ = expect_promises(plan, List.filled_by(bands, _ => Sim.below(16) + input.low))
  }
}

test "an ordinary plan isn't scaled, and its largest band error is its bound" (
  bands: Bands<1, 5>,
  seed: u64,
) {
  matrix = any_matrix(bands, seed)
  for plan in compare_plans(matrix, Range.unsigned(12)) {
    expect plan.matrix == matrix and plan.measured_matrix == matrix
    expect plan.scales == List.filled(bands, Fraction.new(1))
    expect plan.band_errors.max() == plan.error_bound
  }
}

test "each band has its own error" {
  expect Plan.new(Matrix.parse(matrices.color), Range.unsigned(8)).band_errors == [0.5, 0.0, 0.0]
}

type TightWidth = Int where 4 <= it <= 16

test "a plan that's short of bits keeps its promises for every pixel" (
  bands: Bands<2, 3>,
  seed: u64,
  max_width: TightWidth,
) {
  plans = compare_plans(
    any_matrix(bands, seed),
    Range { low: -2, high: 4 },
    Options { max_width },
  ) catch :too_wide(_) {
    return
  }

  for plan in plans {
    expect plan.width <= max_width
    for pixel in model.all_pixels(bands, [-2, -1, 0, 1, 2, 3, 4]) {
      _ = expect_promises(plan, pixel)
    }
  }
}

test "the width limit covers the bands too" {
  identity = Matrix.parse("1 0; 0 1")
  expect Plan.new(identity, Range.unsigned(8), options: Options { max_width: 9 }).width == 9
  expect Plan.new(identity, Range.unsigned(8), options: Options { max_width: 8 }) fails :too_wide(8)
}

test "failures say where the trouble is" {
  expect "{BadMatrix.bad_entry(1, 0)}" == "the entry in row 1, column 0 isn't a number"
  expect "{BadSamples.out_of_range(7)}" == "pixel 7 has a sample outside the plan's input range"
  expect "{BadSamples.becomes_a_gap(7)}"
    == "pixel 7 would become the no-data value in every band, so it couldn't be restored"
  expect "{DamagedPlan.unreadable("cut short")}" == "the saved plan can't be read: cut short"
}
