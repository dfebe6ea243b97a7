import lifting { Fraction, Goal, Matrix, Options, Plan, Range }
import ../programs/support { overlap_matrix }
import ../src/helpers { Bands }
import ../src/matrices { Kind, any_kept_bands, any_matrix, measured_matrix }
import ./common { color_plan }

// Scans may be kept for decades, so this text has to go on meaning what it does now.
const saved_rotation = `{"matrix":[["3/5","-4/5"],["4/5","3/5"]],"input_range":{"low":0,"high":255},"steps":[{"target":1,"weights":[1,0],"shift":1},{"target":0,"weights":[0,-13107],"shift":14},{"target":1,"weights":[1,0],"shift":1}],"coefficients":[["1/2","0"],["0","-4/5"],["1/2","0"]],"outputs":[{"band":0,"is_negated":false},{"band":1,"is_negated":false}],"checksum":3775283550}`

// The same plan as it's saved today, with a checksum of its input range.
const resaved_rotation = saved_rotation.trim_suffix("}") + `,"range_checksum":3139951000}`

// Replaces one byte at a time with each patch, going from `first` by `stride`. Each text has to be
// refused, or open as the same plan.
fn expect_no_other_plan(plan: Plan, patches: [Str], first: Size = 0, stride: Size = 1) {
  saved = plan.to_json().into_bytes()
  for at in first..saved.size by stride {
    for patch in patches {
      damaged = concat([saved[..at], patch, saved[at + 1..]])
      expect (Plan.from_json(damaged) catch _ { continue }) == plan
    }
  }
}

// Returns every text that differs from this one in a single digit.
fn with_a_changed_digit(saved: Str) -> List<List<u8>> {
  var texts = List<List<u8>>()
  for at, byte in saved.bytes {
    if not byte.is_digit() { continue }
    for digit in "0123456789".bytes {
      if digit != byte {
        texts.push(concat([saved.bytes[..at], [digit], saved.bytes[at + 1..]]))
      }
    }
  }

  texts
}

test "a plan that was saved earlier restores its samples" {
  plan = Plan.from_json(each(saved_rotation[..], resaved_rotation[..]))
  var data: List<i32> = [-51, 358, 153, 205]
  plan.inverse(edit data)
  expect data == [255, 255, 255, 0]
  expect plan.to_json() == resaved_rotation
}

test "a plan reads back the same, bounds and all" (bands: Bands<1, 5>, seed: u64, goal: Goal) {
  plan = Plan.new(any_matrix(bands, seed), Range.signed(14), goal)
  expect Plan.from_json(plan.to_json()) == plan
}

test "an entry with thousands of digits reads back" {
  plan = Plan.new(Matrix.parse("1 0.1e-5000; 0 1"), Range.unsigned(8))
  expect Plan.from_json(plan.to_json()) == plan
}

test "a changed input range is refused" {
  saved = Plan.new(Matrix.parse(matrices.rotation), Range.unsigned(12)).to_json()
  expect Plan.from_json(saved.replace("4095", "1095")) fails :inconsistent
  expect Plan.from_json(saved.replace(`"low":0`, `"low":-1`)) fails :inconsistent
}

test "any changed digit is refused" {
  expect Plan.from_json(resaved_rotation) succeeds
  for damaged in with_a_changed_digit(resaved_rotation) { expect Plan.from_json(damaged) fails _ }
}

test "a changed or lost byte never gives another plan" (bands: Bands<1, 5>, seed: u64, at: u16) {
  plan = Plan.new(any_matrix(bands, seed), Range.signed(12))
  expect_no_other_plan(plan, ["", "1", "-", "x"], first: Int(at) % 16, stride: 16)
}

test "in a plan with no range checksum, a damaged digit is refused unless it's in the range" {
  original = Plan.from_json(saved_rotation)
  for damaged in with_a_changed_digit(saved_rotation) {
    plan = Plan.from_json(damaged) catch _ { continue }
    expect plan.matrix == original.matrix and plan.steps == original.steps
    expect plan.outputs == original.outputs
  }
}

test "a saved plan that's cut short, or has a changed sign, shape or range, is refused" {
  expect Plan.from_json(saved_rotation[..100]) fails :unreadable(_)
  (before, after) = each(
    ("false", "true"),
    (`"weights":[0,-13107]`, `"weights":[0,-13107,0]`),
    (`["0","-4/5"],`, ""),
    (`["0","-4/5"]`, `["0"]`),
    (`,["4/5","3/5"]`, ""),
    (`"high":255`, `"high":2147483647`),
  )

  expect Plan.from_json(saved_rotation.replace(before, after)) fails :inconsistent
  expect Plan.from_json(resaved_rotation.replace(before, after)) fails :inconsistent
}

test "a saved plan can't bring in a singular matrix" {
  text = `{"matrix":[["1","0"],["1","0"]],"input_range":{"low":0,"high":1},"steps":[],"coefficients":[],"outputs":[{"band":0,"is_negated":false},{"band":0,"is_negated":false}],"checksum":0}`
  expect Plan.from_json(text) fails :inconsistent
}

test "wrong weights are refused even with the right checksum" {
  (weights, checksum) = each(("[0,-13106]", "2585314237"), ("[0,-13107,0]", "2131229944"))
  text = saved_rotation.replace("[0,-13107]", weights).replace("3775283550", checksum)
  expect Plan.from_json(text) fails :inconsistent
}

// This was saved before plans had scales.
const rotation_of_12_bits = `{"matrix":[["3/5","-4/5"],["4/5","3/5"]],"input_range":{"low":0,"high":4095},"steps":[{"target":1,"weights":[1,0],"shift":1},{"target":0,"weights":[0,-209715],"shift":18},{"target":1,"weights":[1,0],"shift":1}],"coefficients":[["1/2","0"],["0","-4/5"],["1/2","0"]],"outputs":[{"band":0,"is_negated":false},{"band":1,"is_negated":false}],"checksum":2545887213,"range_checksum":2960891557}`

test "an ordinary plan is saved as it always was, and opens with scales of 1" {
  plan = Plan.from_json(rotation_of_12_bits)
  expect plan.scales == [Fraction.new(1), Fraction.new(1)] and plan.measured_matrix == plan.matrix
  expect plan.band_errors.max() == plan.error_bound and plan.error_bound.to_fixed(2) == "1.05"
  expect Plan.new(Matrix.parse(matrices.rotation), Range.unsigned(12)).to_json()
    == rotation_of_12_bits
}

test "a scaled plan opens with its measured matrix, scales and band errors" {
  plan = color_plan()
  opened = Plan.from_json(plan.to_json())
  expect opened.measured_matrix == Matrix.parse(matrices.luma_chroma)
  expect opened.scales == plan.scales and opened.band_errors == plan.band_errors

  var data: List<i32> = [255, 128, 0]
  plan.forward(edit data)
  opened.inverse(edit data)
  expect data == [255, 128, 0]
}

test "any scaled plan reads back the same" (kind: Kind, bands: Bands<1, 5>, seed: u64) {
  (measured, kept) = (measured_matrix(kind, bands, seed), any_kept_bands(bands, seed))
  plan = Plan.from_measured(
    measured,
    Range.signed(4),
    :least_error,
    Options { max_orders: 50 },
    kept,
  ) catch :too_wide(_) {
    return
  }

  expect Plan.from_json(plan.to_json()) == plan
}

test "a plan whose scales have thousands of digits reads back the same" {
  plan = Plan.from_measured(Matrix.parse("2e-5000 0; 0 0.1e-5000"), Range.unsigned(8))
  expect Plan.from_json(plan.to_json()) == plan
}

test "a changed or lost byte never gives a scaled plan other scales, or none" {
  patch = each("", "0", "1", "-", "x", "e", "/", " ", ",", `"`, "]", "}")
  expect_no_other_plan(color_plan(), [patch])
}

// Scans may be kept for decades, so this text has to go on meaning what it does now.
const saved_halves = `{"measured_matrix":[["1","1"],["1","-1"]],"matrix":[["1/2","1/2"],["1","-1"]],"input_range":{"low":0,"high":255},"steps":[{"target":1,"weights":[-1,0],"shift":0},{"target":0,"weights":[0,1],"shift":1}],"coefficients":[["-1","0"],["0","1/2"]],"outputs":[{"band":0,"is_negated":false},{"band":1,"is_negated":true}],"checksum":3691298634,"range_checksum":3139951000,"scales":["1/2","1"]}`

test "a scaled plan that was saved earlier restores its samples" {
  plan = Plan.from_json(saved_halves)
  var data: List<i32> = [150, 100]
  plan.inverse(edit data)
  expect data == [200, 100] and "{plan.measured_matrix}" == "1 1; 1 -1"
  expect plan.to_json() == saved_halves
}

test "scales are refused unless they're positive, and take the measured matrix to the plan's" {
  (measured, scales) = each(
    (`[["1","1"],["1","-1"]]`, `["1/2"]`),
    (`[["1","1"],["1","-1"]]`, `["1/2","1","1"]`),
    (`[["1","1"],["1","-1"]]`, `["1/2","0"]`),
    (`[["1","1"],["1","-1"]]`, `["1","1/2"]`),
    (`[["1","1"],["1","-1"]]`, "null"),
    (`[["1","1"],["-1","1"]]`, `["1/2","-1"]`),
    (`[["1","1"],["1"]]`, `["1/2","1"]`),
    (`[["1"]]`, `["1/2"]`),
    ("null", `["1/2","1"]`),
  )

  text = saved_halves
    .replace(`"measured_matrix":[["1","1"],["1","-1"]]`, `"measured_matrix":` + measured)
    .replace(`"scales":["1/2","1"]`, `"scales":` + scales)
  expect Plan.from_json(text) fails :inconsistent
}

test "a plan that was saved before there were gaps opens with no no-data value" {
  text = each(saved_rotation[..], rotation_of_12_bits[..], saved_halves[..])
  expect Plan.from_json(text).no_data is none
}

// Scans may be kept for decades, so this text has to go on meaning what it does now.
const saved_with_gaps = `{"matrix":[["3/5","-4/5"],["4/5","3/5"]],"input_range":{"low":0,"high":4095},"no_data":-9999,"steps":[{"target":1,"weights":[1,0],"shift":1},{"target":0,"weights":[0,-209715],"shift":18},{"target":1,"weights":[1,0],"shift":1}],"coefficients":[["1/2","0"],["0","-4/5"],["1/2","0"]],"outputs":[{"band":0,"is_negated":false},{"band":1,"is_negated":false}],"checksum":906208697,"range_checksum":2960891557}`

test "a plan that was saved with a no-data value restores its samples" {
  plan = Plan.from_json(saved_with_gaps)
  var data: List<i32> = [-1000, 2000, -9999, -9999]
  plan.inverse(edit data)
  expect data == [1000, 2000, -9999, -9999] and plan.no_data == -9999
  expect plan.to_json() == saved_with_gaps
}

test "a scaled plan that was saved with a no-data value restores its samples" {
  opened = Plan.from_json(color_plan(Options { no_data: 255 }).to_json())
  var data: List<i32> = [255, 255, 255, 151, -175, 152]
  opened.inverse(edit data)
  expect data == [255, 255, 255, 255, 128, 0] and opened.no_data == 255
}

test "any no-data value reads back" (bands: Bands<1, 5>, seed: u64, no_data: i32) {
  plan = Plan.new(any_matrix(bands, seed), Range.signed(14), options: Options {
    max_orders: 50,
    no_data,
  })

  expect Plan.from_json(plan.to_json()) == plan
}

test "a changed or lost byte never gives a plan another no-data value, or none" {
  options = Options { no_data: each(0, -9999, i32.min_value()) }
  plan = Plan.new(Matrix.parse(each(matrices.rotation, "1")), Range.unsigned(12), options: options)
  expect_no_other_plan(plan, ["", "0", "1", "-", "x", "e", ".", " ", ",", `"`, "}"])
}

// An earlier version skips the field, so it sees the first of these.
test "a no-data value can't be dropped or added" {
  text = each(
    saved_with_gaps.replace(`"no_data":-9999,`, ""),
    saved_with_gaps.replace("-9999", "null"),
    rotation_of_12_bits.replace(`"steps"`, `"no_data":0,"steps"`),
  )

  expect Plan.from_json(text) fails :inconsistent
}

type Hundredths = Int where 3 <= it <= 30

// Its steps are drafted from the first few digits of its coefficients, but opening checks them all.
test "a plan of overlapping bands keeps its faintest entries, and reads back the same" (
  bands: Bands<1, 5>,
  breadth: Hundredths,
  goal: Goal,
) {
  measured = overlap_matrix(bands + 1, F64(breadth) / 100.0)
  plan = Plan.from_measured(measured, Range.unsigned(16), goal, Options { max_orders: 50 }, [0])
  opened = Plan.from_json(plan.to_json())
  expect opened == plan and opened.measured_matrix == measured
  expect opened.matrix.rows[0] == measured.rows[0]
}
