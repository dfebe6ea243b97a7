import random
import ./block { Row, block_pixels }
import ./bounds { Tracker }
import ./model
import ./samples { any_order, any_range }

data Case { input: Range, steps: List<Step>, step_ranges: List<Range>, outputs: List<Output> }

// The weights have up to `weight_bits` bits. A step that would outgrow an i32 is left out.
fn any_case(bands: Size, input: Range, weight_bits: Int, edit rng: random.Rng) -> Case {
  var tracker = Tracker.new(bands, input), steps = List<Step>(), step_ranges = List<Range>()
  for _ in 0..=bands {
    target = rng.below(bands)
    weights = List.filled_by(bands, band => if band == target or rng.below(8) == 0 {
      i32(0)
    } else {
      i32(rng.below(1 << weight_bits) - (1 << (weight_bits - 1)))
    })

    step = Step { target, weights, shift: (weight_bits + 1 - rng.below(4)).clamp(0, 31) }
    tracker = tracker.after(step) else continue
    steps.push(step)
    step_ranges.push(tracker.ranges[target])
  }

  outputs = any_order(bands, edit rng).map(pivot => Output {
    band: pivot.column,
    is_negated: pivot.row % 2 == 0 and tracker.ranges[pivot.column].negated() is not none,
  })

  Case { input, steps, step_ranges, outputs }
}

fn Case.program(self, direction: Direction) -> Program {
  Program.new(@input, @steps, @step_ranges, @outputs, direction)
}

fn transformed(program: Program, pixels: [List<Int>]) -> List<List<Int>> {
  var rows = List<Row>.filled(program.row_count, [i32(0); block_pixels])
  for at, pixel in pixels {
    for band, slot in program.load_slots { rows[slot][at] = i32(pixel[band]) }
  }

  expect block.run(program.operations, edit rows, pixels.size) is none
  List.filled_by(pixels.size, at => program.store_slots.map(slot => Int(rows[slot][at])))
}

// Most samples are at an end of their range, where a sum is likeliest to overflow.
fn expect_plain_results(case: Case, edit rng: random.Rng) {
  (low, high) = (Int(case.input.low), Int(case.input.high))
  pixels = List.filled_by(64, _ => case.outputs.map(_ => match rng.below(9) {
    0 => low + rng.below(high - low + 1)
    1..=4 => low
    else => high
  }))

  plain = pixels.map(pixel => model.forward(case.steps, case.outputs, pixel).pixel)
  expect transformed(case.program(:forward), pixels) == plain
  expect transformed(case.program(:inverse), plain) == pixels
}

type Bands = Int where 1 <= it <= 9

test "a program does what its steps do, in both directions" (bands: Bands, seed: u64) {
  var rng = random.new(seed)
  expect_plain_results(any_case(bands, any_range(edit rng), rng.below(32) + 1, edit rng), edit rng)
}

test "so does one whose lower sums have to carry" {
  var rng = random.new(u64(each(0..8)))
  case = any_case(16, each(Range.unsigned(16), Range.signed(17)), 27, edit rng)
  expect case.program(each(Direction.all)).operations.any(
    operation => operation is :paired_lift(lift) and lift.terms.any(term => term.carries_first)
  )

  expect_plain_results(case, edit rng)
}

test "bands that fit in 16 bits share a row" {
  step = Step { target: 0, weights: [0, 70_001, -70_003], shift: 18 }
  outputs = List.filled_by(3, band => Output { band, is_negated: false })
  program = Program.new(Range.unsigned(16), [step], [Range.signed(18)], outputs, :forward)
  expect program.operations is [:check(_, _), :pack(_), :paired_lift(lift)] and lift.terms.size == 1
}
