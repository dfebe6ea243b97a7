// What a caller can expect of a no-data value.
import lifting { Layout, Matrix, Options, Plan, Range, compare_measured_plans, compare_plans }
import ../src/cases { laid_out }
import ../src/helpers { Bands }
import ../src/matrices { Kind, any_kept_bands, any_matrix, measured_matrix }
import ./common { color_plan, round_trip }

fn rotation_plan(no_data: i32?) -> Plan {
  Plan.new(Matrix.parse(matrices.rotation), Range.unsigned(12), options: Options { no_data })
}

test "a gap is left alone, but only by a plan that has its value" {
  var data: List<i32> = [1000, 2000, -9999, -9999, 4095, 7]
  expect round_trip(rotation_plan(-9999), data) == [-1000, 2000, -9999, -9999, 2451, 3281]
  expect rotation_plan(each<i32?>(none, -9998)).forward(edit data) fails :out_of_range(1)
}

test "a planar gap is left alone" {
  expect round_trip(rotation_plan(-9999), [1000, -9999, 4095, 2000, -9999, 7], :planar)
    == [-1000, -9999, 2451, 2000, -9999, 3281]
}

test "a pixel with no_data in only some bands is refused like any other, and gaps are counted" {
  plan = rotation_plan(-9999)
  var data: List<i32> = [-9999, -9999, 1000, 2000, -9999, 5]
  expect plan.forward(edit data) fails :out_of_range(2)
  expect data == [-9999, -9999, 1000, 2000, -9999, 5]

  data = [-9999, -9999, -9999, 5]
  expect plan.inverse(edit data) fails :not_an_output(1)
  expect data == [-9999, -9999, -9999, 5]
}

test "the no-data value may be inside the input range" {
  (plan, plain) = (rotation_plan(4095), rotation_plan(none))
  expect round_trip(plan, [4095, 4095, 4095, 7]) == [4095, 4095, 2451, 3281]
  expect round_trip(plain, [4095, 4095, 4095, 7]) == [-819, 5734, 2451, 3281]
  expect plan.width == 32 and plain.width == 32 and plan.steps == plain.steps
  expect plan.error_bound == plain.error_bound and plan.error_bound.to_fixed(2) == "1.05"
}

test "an output may have the no-data value in some bands" {
  expect round_trip(rotation_plan(-1000), [1000, 2000]) == [-1000, 2000]
}

test "a measured matrix's plans have the no-data value that was asked for" {
  (measured, input) = (Matrix.parse(matrices.luma_chroma), Range.unsigned(8))
  options = Options { no_data: 255 }
  plan = color_plan(options)
  expect plan.no_data == 255
  expect round_trip(plan, [255, 255, 255, 255, 128, 0]) == [255, 255, 255, 151, -175, 152]
  expect compare_measured_plans(measured, input, options, [0]).all(found => found.no_data == 255)
}

test "scaled differences of bands keep their planar gaps, and a saved plan restores them" {
  options = Options { max_error: 0.0, no_data: -9999 }
  measured = Matrix.parse("2 0 0; -2 2 0; 0 -2 2")
  plan = Plan.from_measured(measured, Range.unsigned(12), :least_width, options)
  expect "{plan.scales}" == "[1/2, 1/2, 1/2]" and plan.width == 13

  original: List<i32> = [10, -9999, 4095, 30, -9999, 0, 25, -9999, 4095]
  var data = round_trip(plan, original, :planar)
  expect data == [10, -9999, 4095, 20, -9999, -4095, -5, -9999, 4095]
  Plan.from_json(plan.to_json()).inverse(edit data, :planar)
  expect data == original
}

test "differences of bands may nearly be a gap, but not a whole one or part of a pixel" {
  matrix = Matrix.parse("1 0 0; -1 1 0; 0 -1 1")
  plan = Plan.new(matrix, Range.unsigned(12), options: Options { no_data: 5 })
  expect round_trip(plan, [5, 5, 5, 5, 10, 16]) == [5, 5, 5, 5, 5, 6]

  var data: List<i32> = [5, 5, 5, 5, 10, 16, 5, 10, 15]
  expect plan.forward(edit data) fails :becomes_a_gap(2)
  expect data == [5, 5, 5, 5, 10, 16, 5, 10, 15]

  data = [5, 5, 5, 5]
  expect plan.forward(edit data) fails :partial_pixel
  expect data == [5, 5, 5, 5]
}

// Every seventh pixel and the first 100,000 are gaps.
fn long_scan(layout: Layout, rock: [i32; 2]) -> List<i32> {
  List.filled_by(2_000_000, at => {
    (pixel, band) = if layout is :planar {
      (at % 1_000_000, at / 1_000_000)
    } else {
      (at / 2, at % 2)
    }

    if pixel < 100_000 or pixel % 7 == 0 { i32.min_value() } else { rock[band] }
  })
}

test "a million pixels keep their gaps, and are put back if the last is refused" {
  set_time_limit(120s)
  (plan, layout) = (rotation_plan(i32.min_value()), each(Layout.all))
  var original = long_scan(layout, [1000, 2000])
  expect round_trip(plan, original, layout) == long_scan(layout, [-1000, 2000])

  original[if layout is :planar { 999_999 } else { 1_999_998 }] = 4096
  original[1_999_999] = 0
  var data = copy original
  expect plan.forward(edit data, layout) fails :out_of_range(999_999)
  expect data == original
}

test "a pixel that would be mixed into a gap is refused, since it couldn't be restored" {
  layout = each(Layout.all)
  original = laid_out([[1000, 2000], [100, 100], [2020, 0], [140, -20]], layout)
  plan =
    Plan.new(Matrix.parse(matrices.rotation), Range.signed(12), options: Options { no_data: 100 })
  var data = copy original
  expect plan.forward(edit data, layout) fails :becomes_a_gap(3)
  expect data == original

  // This one is outside the range, which is what the caller has to hear.
  expect rotation_plan(100).forward(edit data, layout) fails :out_of_range(3)
}

test "a pixel that would become a gap is refused even if no_data is outside the input range" {
  plan =
    Plan.new(Matrix.parse("-1 0; 0 -1"), Range.unsigned(14), options: Options { no_data: -9999 })
  var data: List<i32> = [9999, 9998, 9999, 9999]
  expect plan.forward(edit data) fails :becomes_a_gap(1)
}

test "the inverse refuses what it would restore to a gap, since nothing is mixed into that" {
  var data: List<i32> = [2451, 3281, -819, 5734]
  expect rotation_plan(4095).inverse(edit data) fails :not_an_output(1)
  expect data == [2451, 3281, -819, 5734]
}

fn expect_same_promises(plans: [Plan], no_data: i32, plain_plans: [Plan]) {
  expect plans.size == plain_plans.size
  for at, plain in plain_plans {
    plan = plans[at]
    expect plan.no_data == no_data and plain.no_data is none
    expect plan.steps == plain.steps and plan.outputs == plain.outputs
    expect plan.width == plain.width and plan.band_width == plain.band_width
    expect plan.error_bound == plain.error_bound and plan.band_errors == plain.band_errors
    expect plan.output_ranges == plain.output_ranges
  }
}

test "the no-data value changes no steps, widths, errors or ranges" (
  kind: Kind,
  bands: Bands<1, 5>,
  seed: u64,
  no_data: i32,
) {
  (input, plain) = (Range.unsigned(6), Options { max_orders: 50 })
  options = Options { ..plain, no_data }
  matrix = any_matrix(bands, seed)
  expect_same_promises(
    compare_plans(matrix, input, options),
    no_data,
    compare_plans(matrix, input, plain),
  )

  (measured, kept) = (measured_matrix(kind, bands, seed), any_kept_bands(bands, seed))
  plain_plans = compare_measured_plans(measured, input, plain, kept) catch :too_wide(_) { return }
  expect_same_promises(compare_measured_plans(measured, input, options, kept), no_data, plain_plans)
}
