import ./cases { Case }

const rotation_steps = [
  Step { target: 1, weights: [1, 0], shift: 1 },
  Step { target: 0, weights: [0, -13107], shift: 14 },
  Step { target: 1, weights: [1, 0], shift: 1 },
]

type PartPixels = Int where 1 <= it <= 700
type Position = Int where 0 <= it < 2000

test "parts on threads do just what one loop does" (
  part_pixels: PartPixels,
  strays: List<Position>,
  direction: Direction,
) {
  outputs = [Output { band: 1, is_negated: true }, Output { band: 0, is_negated: false }]
  case = Case.of(Range.signed(9), rotation_steps, outputs) else panic("it fits")
  kernel = Kernel.new(case.input, case.steps, case.bounds, case.outputs)
  var original = List.filled_by(2000, at => i32(at * 37 % 100))
  for at in strays.first_items(3) { original[at] = 1000 }

  var in_order = copy original, in_parts = copy original
  refused = kernel.run_in_order(edit in_order, :interleaved, direction)
  expect refused == strays.first_items(3).min().map(at => at / 2)
  expect kernel.run_in_parts(edit in_parts, direction, part_pixels) == refused
  expect in_parts == in_order and (in_parts == original) == (refused is not none)
}
