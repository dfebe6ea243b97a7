import random
import ./cases { Case, any_case }
import ./chain { Form }
import ./factor { Output }
import ./helpers { Bands, any_pixels, any_range }
import ./matrices { dense_matrix }
import ./range { Range }
import ./step { Step }
import ./survey { best_drafts }

fn program_of(case: Case, direction: Direction) -> Program {
  Program.new(case.bounds, none, direction)
}

// Returns none if a pixel is refused.
fn transformed(program: Program, pixels: [List<Int>]) -> List<List<Int>>? {
  var space = program.new_block()
  for at, pixel in pixels {
    for band, slot in program.load_slots { space.rows[slot][at] = i32(pixel[band]) }
  }

  nothing = Upcoming { samples: [], start: 0, stride: 0 }
  if program.run(edit space, pixels.size, nothing) is not none { return none }
  List.filled_by(pixels.size, at => program.store_slots.map(slot => Int(space.rows[slot][at])))
}

fn expect_plain_results(case: Case, edit rng: random.Rng) {
  // Arithmetic that failed its audit would only be slow, so nothing else would notice.
  for direction in Direction.all {
    course = Course { bounds: case.bounds, direction }
    expect audited_chain(course) == proposed_chain(course)
    expect audited_floats(course) == FloatSteps.new(course)
  }

  pixels = any_pixels(32, case.outputs.size, case.input, edit rng)
  plain = case.plain_forward(pixels)
  inverse = program_of(case, :inverse)
  expect transformed(program_of(case, :forward), pixels) == plain
  expect transformed(inverse, plain) == pixels

  // Limbs can't see a band's highest bits, and floats lose their lowest, but neither may be fooled.
  for pixel in plain[..4] {
    var damaged = copy pixel
    edit sample = damaged[rng.below(damaged.size)]
    sample = i32.wrap(sample + (1 << rng.below(32)))
    if transformed(inverse, [damaged]) is some(restored) {
      expect restored[0].all(value => case.input.has(value))
      expect case.plain_forward(restored) == [damaged]
    }
  }
}

test "a program does what its steps do, in both directions" (
  bands: Bands<1, 8>,
  is_chained: Bool,
  seed: u64,
) {
  var rng = random.new(seed)
  case = any_case(bands, any_range(edit rng), rng.below(32) + 1, is_chained, edit rng) else return
  expect_plain_results(case, edit rng)
}

fn form_of(program: Program) -> Form? {
  if program.arithmetic is :in_limbs(chain) { chain.form } else { none }
}

test "each number of bands has a chain of each form" {
  bands = each(2..=16)
  var rng = random.new(u64(bands))
  (input, forward, inverse) = each(
    (Range.unsigned(12), Form.short, Form.short),
    (Range.unsigned(16), Form.widening, Form.narrowing),
    (Range.signed(16), Form.widening, Form.narrowing),
  )

  case = any_case(bands, input, 20, true, edit rng) else panic("it fits")
  expect form_of(program_of(case, :forward)) == forward
    and form_of(program_of(case, :inverse)) == inverse
  expect_plain_results(case, edit rng)
}

test "longer samples go in floats, and the longest in integers" {
  var rng = random.new(1)
  (long, longest) = (
    any_case(5, Range.signed(20), 28, true, edit rng),
    any_case(5, Range.signed(26), 28, true, edit rng),
  )
  expect long is some(case) and program_of(case, :forward).arithmetic is :in_floats(_)
  expect longest is some(case) and program_of(case, :forward).arithmetic is :in_integers(_)
  for case in [long, longest] { expect_plain_results(case else panic("it fits"), edit rng) }
}

// Random steps stay too small for a long chain's extras, so these are a plan's.
fn planned_case(bands: Size, input: Range, seed: u64) -> Case? {
  drafts = best_drafts(dense_matrix(bands, 2, seed), input, 64, 100)
  found = try drafts.last()
  Case { input, steps: found.steps(), outputs: found.bounds.scheme.outputs, bounds: found.bounds }
}

test "a long chain carries, and takes weights that are too long for two parts" {
  var rng = random.new(1)
  case = planned_case(16, Range.unsigned(16), 1) else panic("it fits")
  :in_limbs(chain) = program_of(case, each(Direction.all)).arithmetic else panic("it's a chain")
  expect chain.weights.any(weight => weight.carries)
    and chain.weights.any(weight => weight.top != 0)
  expect_plain_results(case, edit rng)
}

test "any long chain does what its steps do" (bands: Bands<10, 16>, is_signed: Bool, seed: u64) {
  set_time_limit(120s)
  var rng = random.new(seed)
  input = if is_signed { Range.signed(16) } else { Range.unsigned(16) }
  expect_plain_results(planned_case(bands, input, seed) else return, edit rng)
}

type Slip = upper | lower | top | carry | start | cut | sign | mask | flips

// Returns whether the audit passes a plan's long chain, once one of its numbers has been changed.
fn passes_audit(slip: Slip?) -> Bool {
  case = planned_case(16, Range.unsigned(16), 1) else panic("it fits")
  course = Course { bounds: case.bounds, direction: :forward }
  (proposed, order) = proposed_chain(course) else panic("it's a chain")
  var chain = proposed
  match slip {
    some(:upper) => chain.weights[1].upper += 1
    some(:lower) => chain.weights[1].lower += 1
    some(:top) => chain.weights[1].top += 1
    some(:carry) => for edit weight in chain.weights { weight.carries = false }
    some(:start) => chain.links[3].lower_start += 1
    some(:cut) => chain.links[3].cut -= 1
    some(:sign) => chain.links[3].is_negated = not chain.links[3].is_negated
    some(:mask) => chain.splits[0].mask += 1
    some(:flips) => chain.flips = 0
    none => {}
  }

  audit.is_exact(chain, course, order, List.filled(16, false), negated_bands(case.bounds.scheme))
}

test "the audit passes a chain, but not with any slip in it" {
  expect passes_audit(none)
  for slip in Slip.all { expect not passes_audit(slip) }
}

// The last step's sum is a tie that just fits in 52 bits, and so does its target with the fraction
// bits. With a target that's one lower, a float can't hold the half that settles the tie.
test "a sample that's one below its range is refused, even if floats would round it back in" {
  steps = [
    Step { target: 0, weights: [0, 0, 0, -536_870_913], shift: 0 },
    Step { target: 1, weights: [0, 0, 0, -536_854_273], shift: 0 },
    Step { target: 2, weights: [0, 0, 0, -531_699_201], shift: 0 },
    Step { target: 0, weights: [0, -4_194_434, 4_235_101, 0], shift: 22 },
  ]

  outputs = List.filled_by(4, band => Output { band, is_negated: false })
  case = Case.of(Range { low: 1, high: 1 }, steps, outputs) else panic("it fits")
  expect case.bounds.width() == 52 and case.bounds.band_width == 30

  var mixed = case.plain_forward([[1, 1, 1, 1]])
  expect transformed(program_of(case, :inverse), mixed) == [[1, 1, 1, 1]]
  mixed[0][0] -= 1
  expect transformed(program_of(case, :inverse), mixed) is none
}

type FloatSlip = nudge | weight | carried | row | lost_term | repeated_term | final_row

fn passes_float_audit(slip: FloatSlip?) -> Bool {
  var rng = random.new(1)
  case = any_case(5, Range.signed(20), 28, true, edit rng) else panic("it fits")
  course = Course { bounds: case.bounds, direction: :inverse }
  var steps = FloatSteps.new(course) else panic("floats can hold it")
  match slip {
    some(:nudge) => steps.batches[1].nudges[0] = -steps.batches[1].nudges[0]
    some(:weight) => steps.batches[0].terms[1].weights[0] += 1e-9
    some(:carried) => steps.batches[0].carried[1][0] = 0.0
    some(:row) => steps.batches[1].terms[0].row ^= 1
    some(:lost_term) => _ = steps.batches[0].terms.pop()
    some(:repeated_term) => steps.batches[0].terms.push(steps.batches[0].terms[0])
    some(:final_row) => steps.final_rows.swap(0, 1)
    none => {}
  }

  float_audit.is_exact(steps, course)
}

test "the audit passes steps in floats, but not with any slip in them" {
  expect passes_float_audit(none)
  for slip in FloatSlip.all { expect not passes_float_audit(slip) }
}
