// A plan as JSON. It has the steps themselves, so it doesn't depend on how the search or the choice
// of fraction bits may change. Bounds aren't saved, but worked out again.
import crc
import json { Json }
import parallel
import ./bounds { Bounds, Tracker }
import ./draft { rounded }
import ./factor { Factors, Output, Shear }
import ./fraction { Fraction, is_one }
import ./matrix { Matrix }
import ./product { multiplies_out }
import ./range { Range }
import ./scaling { Scaling }
import ./step { Step }
import ./whole { WholeRow }

pub data SavedPlan {
  // Only a scaled plan has this and `scales`. Each vouches for the other, since without both it
  // would pass for an ordinary plan. They're at opposite ends, so that no one gap can take both.
  measured_matrix: List<List<Fraction>>? = none,
  matrix: List<List<Fraction>>,
  input_range: Range,
  no_data: i32? = none,
  steps: List<Step>,
  coefficients: List<List<Fraction>>,
  outputs: List<Output>,
  checksum: u32,

  // Plans that were saved before this was added don't have it, and still have to open.
  range_checksum: u32? = none,
  scales: List<Fraction>? = none,
}

pub SavedPlan is Json { is_saved = true }

// The same JSON, with each row's fractions as text. Most of the time goes in turning long fractions
// into text and back, and this lets that be done on all the cores.
data Written {
  measured_matrix: List<List<Text>>? = none,
  matrix: List<List<Text>>,
  input_range: Range,
  no_data: i32? = none,
  steps: List<Step>,
  coefficients: List<List<Text>>,
  outputs: List<Output>,
  checksum: u32,
  range_checksum: u32? = none,
  scales: List<Fraction>? = none,
}

Written is Json

// What's saved of a plan. It only borrows, since exact entries can run to megabytes.
pub data Contents {
  measured_matrix: read Matrix,
  scales: [Fraction],
  matrix: read Matrix,
  input_range: Range,
  no_data: i32?,
  steps: [Step],
  coefficients: [List<Fraction>],
  outputs: [Output],
}

pub fn encode(plan: Contents) -> Text {
  is_ordinary = plan.scales.all(is_one)
  json.encode(Written {
    measured_matrix: if is_ordinary { none } else { texts_of(plan.measured_matrix.rows) },
    matrix: texts_of(plan.matrix.rows),
    input_range: plan.input_range,
    no_data: plan.no_data,
    steps: plan.steps,
    coefficients: texts_of(plan.coefficients),
    outputs: plan.outputs,
    checksum: checksum_of(plan.steps, plan.no_data),
    range_checksum: range_checksum_of(plan.input_range),
    scales: if is_ordinary { none } else { copy plan.scales },
  })
}

fn texts_of(rows: [List<Fraction>]) -> List<List<Text>> {
  parallel.map(rows, row => row.map(fraction => "{fraction}"))
}

// Text that the quick way can't read goes to the plain decoder, whose failure says where it's
// wrong.
pub fn decode(text: [u8]) -> SavedPlan { decode_quickly(text) else json.decode<SavedPlan>(text) }

fn decode_quickly(text: [u8]) -> SavedPlan? {
  written = json.decode<Written>(text) catch _ { return none }
  SavedPlan {
    measured_matrix: if written.measured_matrix is some(rows) {
      try fractions_of(rows)
    } else {
      none
    },
    matrix: try fractions_of(written.matrix),
    input_range: written.input_range,
    no_data: written.no_data,
    steps: written.steps,
    coefficients: try fractions_of(written.coefficients),
    outputs: written.outputs,
    checksum: written.checksum,
    range_checksum: written.range_checksum,
    scales: written.scales,
  }
}

type NotAFraction {}

fn fractions_of(rows: [List<Text>]) -> List<List<Fraction>>? {
  parallel.map(
    rows,
    row => row.map(text => Fraction.parse(text) else fail NotAFraction {}),
  ) catch _ {
    none
  }
}

// Checking the steps against the matrix isn't enough to catch damage. A coefficient of 1/2 has the
// weight 1 with a shift of either 0 or 1, and those steps restore different samples.
//
// The no-data value is in this checksum, which every version checks. So a plan that has lost its
// value is refused, and so is one that's opened by a version that would take its gaps for rock.
fn checksum_of(steps: [Step], no_data: i32?) -> u32 {
  var bytes = List<u8>()
  for step in steps {
    bytes.put_le64(u64(step.target))
    bytes.push(u8(step.shift))
    for weight in step.weights { bytes.put_le32(u32.wrap(weight)) }
  }

  if no_data is some(value) { bytes.put_le32(u32.wrap(value)) }
  crc.crc32(0, bytes)
}

// Nothing else in a plan says what its input range was. This is apart from the steps' checksum so
// that earlier versions can still read new plans.
fn range_checksum_of(range: Range) -> u32 {
  var bytes = List<u8>()
  bytes.put_le32(u32.wrap(range.low))
  bytes.put_le32(u32.wrap(range.high))
  crc.crc32(0, bytes)
}

// Returns none unless the checksums match, any scales take the measured matrix to the matrix, and
// the coefficients multiply out to the matrix and round to the weights.
pub fn SavedPlan.checked(take self) -> (Scaling, Factors<Fraction>, Bounds)? {
  claim if result is some((scaling, _, bounds)) { bounds.are_for(@input_range, scaling.matrix) }

  if @checksum != checksum_of(@steps, @no_data) { return none }
  if @range_checksum is some(saved) and saved != range_checksum_of(@input_range) { return none }
  scaling = try checked_scaling(@matrix, @measured_matrix, @scales)
  size = scaling.matrix.size()
  if @outputs.size != size or @outputs.any(output => output.band >= size) { return none }
  if @coefficients.size != @steps.size { return none }

  var shears = List<Shear<Fraction>>()
  for at, coefficients in take @coefficients {
    step = @steps[at]
    shear = Shear { target: step.target, coefficients }
    if shear.coefficients.size != size or step.weights.size != size { return none }
    if not shear.coefficients[step.target].is_zero() { return none }
    shears.push(shear)
  }

  factors = Factors { shears, outputs: @outputs }
  rows = scaling.matrix.whole_rows()
  (is_product, bounds) = parallel.both_complete(
    () => multiplies_out(factors, rows),
    () => checked_bounds(factors, @steps, rows, @input_range),
  )

  if not is_product { return none }
  (scaling, factors, try bounds)
}

fn checked_scaling(
  take rows: List<List<Fraction>>,
  take measured_rows: List<List<Fraction>>?,
  take saved_scales: List<Fraction>?,
) -> Scaling? {
  matrix = Matrix.new(rows) catch _ { return none }
  if measured_rows is none and saved_scales is none { return Scaling.unscaled(matrix) }

  measured = Matrix.new(try measured_rows) catch _ { return none }
  scales = try saved_scales
  if scales.size != measured.size() or scales.any(scale => scale.numerator.sign() <= 0) {
    return none
  }

  scaling = Scaling.new(measured, scales)
  if scaling.matrix != matrix { return none }
  scaling
}

// Returns none unless each step is its shear, rounded, and they fit.
fn checked_bounds(
  factors: Factors<Fraction>,
  steps: [Step],
  rows: [WholeRow],
  input: Range,
) -> Bounds? {
  claim if result is some(bounds) { bounds.scheme.input == input and bounds.rows == rows }

  var tracker = Tracker.new(rows.size, input)
  for at, step in steps {
    if rounded(factors.shears[at], step.shift) != step { return none }
    tracker = try tracker.after(step)
  }

  tracker.finish(rows, factors.outputs)
}
