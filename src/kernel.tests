import random
import ./cases { Case, any_case, laid_out }
import ./factor { Output }
import ./helpers { Bands, any_pixels }
import ./model
import ./range { Range }
import ./step { Step }

const rotation_steps = [
  Step { target: 1, weights: [1, 0], shift: 1 },
  Step { target: 0, weights: [0, -13107], shift: 14 },
  Step { target: 1, weights: [1, 0], shift: 1 },
]

fn kernel_of(case: Case) -> Kernel { Kernel.new(case.bounds, none) }

type PartPixels = Int where 1 <= it <= 700
type Position = Int where 0 <= it < 2000

test "parts on threads do just what one loop does" (
  part_pixels: PartPixels,
  strays: List<Position>,
  direction: Direction,
  layout: Layout,
) {
  outputs = [Output { band: 1, is_negated: true }, Output { band: 0, is_negated: false }]
  kernel = kernel_of(Case.of(Range.signed(9), rotation_steps, outputs) else panic("it fits"))
  var original = List.filled_by(2000, at => i32(at * 37 % 100))
  for at in strays.first_items(3) { original[at] = 1000 }

  var in_order = copy original, in_parts = copy original
  refused = kernel.run_in_order(edit in_order, layout, direction)
  expect refused
    == strays.first_items(3).map(at => if layout is :planar { at % 1000 } else { at / 2 }).min()
  expect kernel.run_in_parts(edit in_parts, layout, direction, part_pixels) == refused
  expect in_parts == in_order and (in_parts == original) == (refused is not none)
}

test "any number of bands is shared out, and the pixels that are left over aren't missed" {
  (bands, layout) = (each(1..=17), each(Layout.all))
  var rng = random.new(1)
  case = any_case(bands, Range.unsigned(12), 20, true, edit rng) else panic("it fits")
  few = any_pixels(7, bands, case.input, edit rng)
  mixed = case.plain_forward(few)
  count = (least_shared_planar_samples / bands).round_up(least_parts) + 3
  original = laid_out(List.filled_by(count, at => few[at % 7]), layout)

  var samples = copy original
  expect kernel_of(case).run(edit samples, layout, :forward) is none
  expect samples == laid_out(List.filled_by(count, at => mixed[at % 7]), layout)
  expect kernel_of(case).run(edit samples, layout, :inverse) is none
  expect samples == original
}

table Kind    | bits: Int | weight_bits: Int | is_chained: Bool {
  short_limbs | 12        | 20               | true
  long_limbs  | 16        | 20               | true
  floats      | 20        | 28               | true
  narrow_sums | 8         | 12               | false
  wide_sums   | 26        | 28               | true
}

fn kind_of(program: Program) -> Kind {
  match program.arithmetic {
    :in_limbs(chain) => if chain.form is :short { :short_limbs } else { :long_limbs }
    :in_floats(_) => :floats
    :in_integers(lifts) => if lifts.all(lift => lift.is_narrow) { :narrow_sums } else { :wide_sums }
  }
}

test "each kind of arithmetic refuses the first stray, and puts back what it had changed" {
  (kind, direction, layout) = (each(Kind.all), each(Direction.all), each(Layout.all))
  var rng = random.new(2)
  case = any_case(4, Range.signed(kind.bits), kind.weight_bits, kind.is_chained, edit rng)
    else panic("it fits")
  kernel = kernel_of(case)
  expect kind_of(kernel.forward) == kind and kind_of(kernel.inverse) == kind

  // Each stray is only just out of range, or is what the steps make of such a pixel.
  var pixels = any_pixels(700, 4, case.input, edit rng)
  pixels[450][2] = Int(case.input.high) + 1
  pixels[690][0] = Int(case.input.low) - 1
  original =
    laid_out(if direction is :forward { pixels } else { case.plain_forward(pixels) }, layout)

  var samples = copy original
  expect kernel.run_in_order(edit samples, layout, direction) == 450 and samples == original
  expect kernel.run_in_parts(edit samples, layout, direction, 300) == 450 and samples == original
}

// Runs the pixels in one loop and in parts, and returns the one that was refused.
fn expect_plain_gaps(
  case: Case,
  no_data: i32,
  direction: Direction,
  layout: Layout,
  pixels: [List<Int>],
) -> Size? {
  plain = pixels.map(pixel => {
    model.around_gaps(case.steps, case.outputs, case.input, no_data, direction is :forward, pixel)
  })

  refused = plain.find_where(pixel => pixel is none)
  expected =
    laid_out(if refused is none { plain.filter_map(pixel => pixel) } else { copy pixels }, layout)
  kernel = Kernel.new(case.bounds, no_data)
  var in_order = laid_out(pixels, layout), in_parts = laid_out(pixels, layout)
  expect kernel.run_in_order(edit in_order, layout, direction) == refused and in_order == expected
  expect kernel.run_in_parts(edit in_parts, layout, direction, 150) == refused
    and in_parts == expected
  refused
}

test "each kind of arithmetic leaves gaps alone, even when it puts back what it had changed" {
  (kind, direction, layout) = (each(Kind.all), each(Direction.all), each(Layout.all))
  no_data = each(i32.min_value(), i32.max_value(), 100)
  var rng = random.new(2)
  case = any_case(4, Range.signed(kind.bits), kind.weight_bits, kind.is_chained, edit rng)
    else panic("it fits")
  var pixels = any_pixels(400, 4, case.input, edit rng)
  if direction is :inverse { pixels = case.plain_forward(pixels) }
  for at, edit pixel in pixels {
    if at % 7 == 0 or 120 <= at < 260 { pixel.fill(no_data) }
  }

  expect expect_plain_gaps(case, no_data, direction, layout, pixels) is none
  pixels[290][1] = i32.min_value()
  expect expect_plain_gaps(case, no_data, direction, layout, pixels) == 290
}

test "the first refusal is named, whether it's a stray or would come out as a gap" {
  (direction, layout) = (each(Direction.all), each(Layout.all))
  outputs = List.filled_by(2, band => Output { band, is_negated: false })
  case = Case.of(Range.signed(9), rotation_steps, outputs) else panic("it fits")
  (stray, false_gap) = each((290, 291), (291, 290), (127, 128), (128, 127), (399, 0))
  var pixels = List.filled_by(400, at => List.filled(2, if at % 3 == 0 { 100 } else { 50 }))
  pixels[stray] = [100, i32.max_value()]
  pixels[false_gap] = if direction is :forward { [140, -20] } else { [-20, 140] }
  expect expect_plain_gaps(case, 100, direction, layout, pixels) == min(stray, false_gap)
}

// In so small a range, many pixels are gaps, have the value in some bands, or would become gaps.
test "gaps are handled as the plain version handles them" (
  bands: Bands<1, 5>,
  no_data: i8,
  direction: Direction,
  layout: Layout,
  seed: u64,
) {
  var rng = random.new(seed)
  case = any_case(bands, Range.signed(2), 4, rng.below(2) == 0, edit rng) else return
  value = i32(no_data % 4)
  var pixels = List.filled_by(rng.below(200), _ => List.filled_by(bands, _ => rng.below(4) - 2))
  if direction is :inverse { pixels = case.plain_forward(pixels) }
  for edit pixel in pixels {
    if rng.below(4) == 0 { pixel.fill(value) }
  }

  // Each pixel that's refused is made a gap, so that the later ones are reached.
  for _ in 0..3 {
    refused = expect_plain_gaps(case, value, direction, layout, pixels) else return
    pixels[refused].fill(value)
  }
}
