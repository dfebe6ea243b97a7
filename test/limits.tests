// What a caller can expect of an error limit.
import lifting {
  BadMatrix, Matrix, Options, Plan, Range, Refusal, compare_measured_plans, compare_plans,
}
import ../programs/support { largest_error }
import ../src/helpers { Bands }
import ../src/matrices { Kind, any_kept_bands, measured_matrix }
import ./common { color_plan }

const thirds = "2/3 2/3 1/3; -2/3 1/3 2/3; 1/3 -2/3 2/3"

fn narrowest(options: Options) -> Plan {
  Plan.new(Matrix.parse(thirds), Range.unsigned(16), :least_width, options)
}

// Returns the figure that a request is refused with.
fn figure_of(request: fn() -> Plan fails Refusal | BadMatrix) -> F64 {
  _ = request() catch :too_inaccurate(figure) { return figure }
  panic("it should have been refused")
}

test "a limit that's too low is refused with one that works" {
  figure = figure_of(() => narrowest(Options { max_error: 1.0 }))
  expect figure.to_fixed(2) == "1.02"
  expect narrowest(Options { max_error: figure }).error_bound == figure
}

test "the goal of least width spends the allowance on fewer fraction bits" {
  options = Options { max_error: 2.5 }
  plan = narrowest(options)
  expect narrowest(Options {}).width == 38 and plan.width == 32 and plan.error_bound <= 2.5
  expect compare_plans(Matrix.parse(thirds), Range.unsigned(16), options)[0] == plan
}

test "the goal of least error keeps its fraction bits under a loose error limit" {
  (matrix, input) = (Matrix.parse(thirds), Range.unsigned(16))
  expect Plan.new(matrix, input, options: Options { max_error: 2.5 }) == Plan.new(matrix, input)
}

test "a refusal's figure is for the plans that fit the width" {
  expect figure_of(() => narrowest(Options { max_error: 2.5, max_width: 31 })).to_fixed(2) == "3.33"
  expect narrowest(Options { max_error: each(2.5, -1.0), max_width: 17 }) fails :too_wide(17)
}

test "a limit is met by a narrower plan that happens to be more accurate" {
  narrower = narrowest(Options { max_width: 36 })
  expect narrower.error_bound < 1.09 < narrowest(Options { max_width: 37 }).error_bound
  expect narrowest(Options { max_width: 37, max_error: 1.09 }) == narrower
  expect figure_of(() => narrowest(Options { max_width: 37, max_error: 1.0 }))
    == narrower.error_bound
}

fn limited(text: Str, bits: Int, max_error: F64) -> Plan {
  Plan.from_measured(Matrix.parse(text), Range.unsigned(bits), options: Options { max_error })
}

test "an error limit is in the measured matrix's units" {
  expect limited(matrices.hadamard, 16, 0.02).error_bound == 0.5
  expect figure_of(() => limited(matrices.hadamard, 16, 0.005)).to_fixed(4) == "0.0100"
}

test "an exact plan meets a limit of 0, but not one that's negative or not a number" {
  tripled = "3 0 0; 0 3 0; 0 0 3"
  expect limited(tripled, 8, each(0.0, -0.0)).band_errors == [0.0, 0.0, 0.0]
  unmet = each(-1e-300, -F64.infinity(), 0.0 / 0.0)
  expect figure_of(() => limited(tripled, 8, unmet)) == 0.0
}

test "a refusal's figure works as it's printed, however large or small" {
  text = each(thirds, "2e-200 0; 0 1e-200", "2e-5000 0; 0 1e-5000", "2e200 0; 0 1e200")
  _ = limited(text, 8, 0.0) catch refusal {
    printed = "{refusal}"
    expect printed.starts_with("no plan that fits is within max_error")
    figure = printed.words().last()?.to_float() else panic("it ends with the figure")
    expect largest_error(limited(text, 8, figure)) == figure
    return
  }

  panic("it should have been refused")
}

test "an error beyond any float is only within a limit of infinity" {
  huge = "2e5000 0; 0 1e5000"
  figure = figure_of(() => limited(huge, 8, F64.max_value()))
  expect figure == F64.infinity() and largest_error(limited(huge, 8, figure)) == figure
}

test "a limit finds an order that spares the kept band" {
  (measured, input) = (Matrix.parse(matrices.luma_chroma), Range.unsigned(8))
  expect compare_measured_plans(measured, input, kept_bands: [0])
    .all(plan => largest_error(plan) > 0.7)
  expect largest_error(color_plan(Options { max_error: 0.7 })) <= 0.7
}

test "a limit of 0 leads to the least band error, as the README says" {
  plan = color_plan(Options { max_error: 0.0 }) catch :too_inaccurate(least_limit) {
    color_plan(Options { max_error: least_limit })
  }

  expect largest_error(plan).to_fixed(2) == "0.67"
  expect largest_error(color_plan()).to_fixed(2) == "1.00"
}

fn quarter_turn(max_error: F64) -> Plan {
  measured = Matrix.parse("0.021531 -0.999768; 0.999768 0.021531")
  Plan.from_measured(measured, Range.unsigned(8), :least_error, Options { max_error }, [0])
}

test "a limit is met by a plan that's only found within a far lower width" {
  expect largest_error(quarter_turn(0.6)) <= 0.6
  figure = figure_of(() => quarter_turn(0.0))
  expect figure < 0.57 and largest_error(quarter_turn(figure)) == figure
}

data Request { kind: Kind, bands: Bands<1, 6>, seed: u64 }

fn Request.plans(self, max_error: F64?, max_width: Int = 64) -> List<Plan> {
  compare_measured_plans(
    measured_matrix(@kind, @bands, @seed),
    Range.unsigned(6),
    Options { max_width, max_orders: 100, max_error },
    any_kept_bands(@bands, @seed),
  )
}

test "a refusal's figure is the least limit that gives a plan" (request: Request) {
  unlimited = request.plans(none) catch :too_wide(_) { return }
  figure = figure_of(() => request.plans(-1.0)[0])
  expect unlimited.all(plan => figure <= largest_error(plan))
  expect request.plans(figure).all(plan => largest_error(plan) <= figure)
  expect figure_of(() => request.plans(figure.nextafter(-1.0))[0]) == figure
}

// Follows the README: each lower width limit counts, until its error is twice the least so far.
fn expect_lower_widths_are_covered(measured: Matrix, kept_bands: [Int]) {
  (input, options) = (Range.unsigned(4), Options { max_orders: 50 })
  var least = F64.infinity()
  for max_width in reverse 1..=64 {
    plans = compare_measured_plans(
      measured,
      input,
      Options { ..options, max_width },
      kept_bands,
    ) catch :too_wide(_) {
      break
    }

    error = plans.map(largest_error).min() else panic("there's a plan")
    if error >= 2.0 * least { break }
    least = min(least, error)
  }

  if least == F64.infinity() { return }
  limited = Options { ..options, max_error: -1.0 }
  expect figure_of(() => Plan.from_measured(measured, input, :least_error, limited, kept_bands))
    <= least
}

test "a refusal's figure covers lower width limits, for a rotation" (angle: u16) {
  (sin, cos) = (F64(angle).sin().to_fixed(6), F64(angle).cos().to_fixed(6))
  negated = (-F64(angle).sin()).to_fixed(6)
  expect_lower_widths_are_covered(Matrix.parse("{cos} {negated}; {sin} {cos}"), [0])
}

test "a refusal's figure covers lower width limits, for any matrix of up to five bands" (
  kind: Kind,
  bands: Bands<1, 5>,
  seed: u64,
) {
  set_time_limit(120s)
  expect_lower_widths_are_covered(measured_matrix(kind, bands, seed), any_kept_bands(bands, seed))
}

test "a limit never loses a plan that's within it, or offers one that isn't" (
  request: Request,
  at: u8,
) {
  unlimited = request.plans(none) catch :too_wide(_) { return }
  rival = unlimited[Int(at) % unlimited.size]
  plans = request.plans(largest_error(rival))
  expect plans.all(plan => largest_error(plan) <= largest_error(rival))
  expect plans.any(plan => plan.width <= rival.width and plan.error_bound <= rival.error_bound)
  expect every i in 1..plans.size {
    plans[i - 1].width < plans[i].width and plans[i - 1].error_bound >= plans[i].error_bound
  }
}

test "an error limit is met if a plan that's listed with just the width limit meets it" (
  request: Request,
  spare_bits: u8,
) {
  max_width = 8 + Int(spare_bits) % 16
  listed = request.plans(none, max_width) catch :too_wide(_) { return }
  least = listed.map(largest_error).min() else panic("there's a plan")
  expect request.plans(least, max_width) succeeds
}

test "one bit less than the narrowest plan is refused" (request: Request, slack: u8, cut: Bool) {
  unlimited = request.plans(none) catch :too_wide(_) { return }
  max_error = largest_error(unlimited[0]) * (1.0 + F64(slack) / 8.0)
  plans = request.plans(max_error, if cut { unlimited[0].width } else { 64 })
  expect largest_error(plans[0]) <= max_error
  expect request.plans(max_error, plans[0].width - 1) fails :too_wide(_) | :too_inaccurate(_)
}

test "a plan can be a single bit wide" {
  options = Options { max_error: 0.0 }
  expect Plan.new(Matrix.parse("1"), Range.signed(1), :least_width, options).width == 1
}
