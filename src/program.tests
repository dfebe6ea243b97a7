import random
import ./cases { Case, any_case }
import ./chain { Form }
import ./samples { any_range }

fn program_of(case: Case, direction: Direction) -> Program {
  Program.new(case.input, case.steps, case.bounds, case.outputs, direction)
}

// Returns none if a pixel is refused.
fn transformed(program: Program, pixels: [List<Int>]) -> List<List<Int>>? {
  var space = program.new_block()
  for at, pixel in pixels {
    for band, slot in program.load_slots { space.rows[slot][at] = i32(pixel[band]) }
  }

  nothing = Upcoming { samples: [], start: 0, stride: 0 }
  if program.run(edit space, pixels.size, nothing) is not none { return none }
  List.filled_by(pixels.size, at => program.store_slots.map(slot => Int(space.rows[slot][at])))
}

fn expect_plain_results(case: Case, edit rng: random.Rng) {
  pixels = case.any_pixels(32, edit rng)
  plain = case.plain_forward(pixels)
  inverse = program_of(case, :inverse)
  expect transformed(program_of(case, :forward), pixels) == plain
  expect transformed(inverse, plain) == pixels

  // Limbs can't see a band's highest bits, and floats lose their lowest, but neither may be fooled.
  for pixel in plain[..4] {
    var damaged = copy pixel
    edit sample = damaged[rng.below(damaged.size)]
    sample = i32.wrap(sample + (1 << rng.below(32)))
    if transformed(inverse, [damaged]) is some(restored) {
      expect restored[0].all(value => case.input.has(value))
      expect case.plain_forward(restored) == [damaged]
    }
  }
}

type Bands = Int where 1 <= it <= 8

test "a program does what its steps do, in both directions" (
  bands: Bands,
  is_chained: Bool,
  seed: u64,
) {
  var rng = random.new(seed)
  case = any_case(bands, any_range(edit rng), rng.below(32) + 1, is_chained, edit rng) else return
  expect_plain_results(case, edit rng)
}

fn form_of(program: Program) -> Form? {
  if program.arithmetic is :in_limbs(chain) { chain.form } else { none }
}

test "each number of bands has a chain of each form" {
  bands = each(2..=16)
  var rng = random.new(u64(bands))
  (input, forward, inverse) = each(
    (Range.unsigned(12), Form.short, Form.short),
    (Range.unsigned(16), Form.widening, Form.narrowing),
    (Range.signed(16), Form.widening, Form.narrowing),
  )

  case = any_case(bands, input, 20, true, edit rng) else panic("it fits")
  expect form_of(program_of(case, :forward)) == forward
    and form_of(program_of(case, :inverse)) == inverse
  expect_plain_results(case, edit rng)
}

test "longer samples go in floats, and the longest in integers" {
  var rng = random.new(1)
  (long, longest) = (
    any_case(5, Range.signed(20), 28, true, edit rng),
    any_case(5, Range.signed(26), 28, true, edit rng),
  )
  expect long is some(case) and program_of(case, :forward).arithmetic is :in_floats(_)
  expect longest is some(case) and program_of(case, :forward).arithmetic is :in_integers(_)
  for case in [long, longest] { expect_plain_results(case else panic("it fits"), edit rng) }
}
