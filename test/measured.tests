// Plans from a measured matrix.
import lifting {
  Fraction, Goal, Matrix, Options, Plan, Range, compare_measured_plans, compare_plans,
}
import ../src/helpers { Bands }
import ../src/matrices { Kind, any_kept_bands, measured_matrix }
import ./common { round_trip }

fn measured_plan(text: Str, kept_bands: [Int] = []) -> Plan {
  Plan.from_measured(Matrix.parse(text), Range.unsigned(8), kept_bands: kept_bands)
}

fn numbers(text: Str) -> List<Fraction> {
  text.words().map(word => Fraction.parse(word) else panic("it's a number"))
}

test "a sum and a difference share a scale, but only if that's asked for" {
  expect Plan.new(Matrix.parse("1 1; 1 -1"), Range.unsigned(8)) fails :unsuitable_determinant(
    Fraction.new(-2)
  )
  plan = measured_plan("1 1; 1 -1")
  expect plan.scales == numbers("707107/1000000 500000/707107")
  mixed = round_trip(plan, [200, 100])
  for band, exact in [300.0, 100.0] {
    expect (F64(mixed[band]) / plan.scales[band].to_float() - exact).abs() <= plan.band_errors[band]
  }
}

test "a kept band isn't scaled" {
  plan = measured_plan("1 1; 1 -1", [1])
  expect plan.scales == numbers("1/2 1") and round_trip(plan, [200, 100]) == [150, 100]
}

test "the error bound is in the outputs' units, and the band errors in the caller's" {
  plan = Plan.from_measured(Matrix.parse(matrices.hadamard), Range.unsigned(16))
  expect plan.scales == numbers("50 50 50 50") and plan.error_bound == 0.5
  expect plan.band_errors.all(error => error <= 0.0101)
  expect round_trip(plan, [1000, 2000, 3000, 4000]) == [5000, -1000, -2000, 0]
}

fn color_scales(kept_bands: [Int]) -> List<Fraction> {
  measured_plan(matrices.luma_chroma, kept_bands).scales
}

test "the last band that isn't kept makes the determinant exact" {
  expect color_scales([]) == numbers("1.61755 1.61755 97656250000000000/60372888191303083")
  expect color_scales([0]) == numbers("1 2.05725 976562500000/474693839607")
  expect color_scales([2]) == numbers("2.05725 976562500000/474693839607 1")
  expect color_scales([2, 2]) == color_scales([2])
}

test "a root that's a fraction is exact" {
  plan = measured_plan("3 0 0; 0 3 0; 0 0 3")
  expect plan.scales == numbers("1/3 1/3 1/3") and plan.band_errors == [0.0, 0.0, 0.0]
  expect round_trip(plan, [1, 2, 3]) == [1, 2, 3]
}

test "a single negative band is scaled and negated, with no steps" {
  plan = measured_plan("-5")
  expect plan.scales == numbers("1/5") and plan.steps.is_empty()
  expect plan.width == 9 and plan.error_bound == 0.0
  expect round_trip(plan, [0, 7, 255]) == [0, -7, -255]

  var data: List<i32> = [0, 1, -255]
  expect plan.inverse(edit data) fails :not_an_output(1)
  expect data == [0, 1, -255]
}

test "a determinant can be beyond any float" {
  plan = measured_plan("2e-200 0; 0 1e-200")
  expect plan.scales[..1] == numbers("7.07107e199")
  expect plan.band_errors.all(error => 0.0 < error < 1e-199)
}

test "a band error that's beyond any float is never understated" {
  least = F64.from_bits(1)
  expect measured_plan("2e-5000 0; 0 1e-5000").band_errors == [least, least]
  expect measured_plan("2e5000 0; 0 1e5000").band_errors == [F64.infinity(), F64.infinity()]
}

fn refusal_of(text: Str, kept_bands: [Int]) -> Text {
  (measured, input) = (Matrix.parse(text), Range.unsigned(8))
  _ = Plan.from_measured(measured, input, kept_bands: kept_bands) catch e {
    expect compare_measured_plans(measured, input, kept_bands: kept_bands) fails e
    return "{e}"
  }

  "accepted"
}

test refusal_of {
  "1 2; 2 4", [2]            => "band 2 can't be kept, since there's no such band"
  "1 1; 1 -1", [0, 1, -1, 2] => "band -1 can't be kept, since there's no such band"
  "1 2; 2 4", []             => "the determinant is 0, so no scales can make it 1 or -1"
  "1 2; 2 4", [0, 1]         => "the determinant is 0, so no scales can make it 1 or -1"
  "1 1; 1 -1", [1, 0]        => "the determinant is -2, and must be 1 or -1"
  "1 1; 1 -1", [0, 0]        => "accepted"
  "-5", []                   => "accepted"
  "1 1e400; 0 2", []         => "no plan was found whose bands fit in an i32, and whose values all fit in max_width (64) bits"
}

test "a matrix that needs no scales gets the ordinary plan" {
  ordinary = Plan.new(Matrix.parse(matrices.rotation), Range.unsigned(8))
  expect measured_plan(matrices.rotation) == ordinary
  expect measured_plan(matrices.rotation, [0, 1]) == ordinary
}

test "a scaled matrix gets the steps that it would in the ordinary way" (
  kind: Kind,
  bands: Bands<1, 5>,
  seed: u64,
  goal: Goal,
) {
  (measured, kept) = (measured_matrix(kind, bands, seed), any_kept_bands(bands, seed))
  (input, options) = (Range.unsigned(4), Options { max_width: 40, max_orders: 600 })
  plans = compare_measured_plans(measured, input, options, kept) catch :too_wide(_) { return }
  ordinary = compare_plans(plans[0].matrix, input, options)
  expect plans.map(plan => plan.steps) == ordinary.map(plan => plan.steps)

  chosen = if goal is :least_width { 0 } else { plans.size - 1 }
  expect Plan.from_measured(measured, input, goal, options, kept) == plans[chosen]
}
