import random
import ./factor { Output }
import ./helpers { any_sample }
import ./model

type Bits = Int where 1 <= it <= 32

test "a step adds what the plain version does, modulo 2^32, and takes it away again" (
  seed: u64,
  count: Count,
  shift: Shift,
  sample_bits: Bits,
  weight_bits: Bits,
) {
  var rng = random.new(seed)
  range = Range.signed(sample_bits)
  weights = List.filled_by(3, band => if band == 1 {
    i32(0)
  } else {
    any_sample(Range.signed(weight_bits), 0.5, edit rng)
  })

  step = Step { target: 1, weights, shift }
  width = step.width([range; 3]) else return
  var before = List<Row>.filled(3, [i32(0); block_pixels])
  for edit row in before {
    for edit sample in row { sample = any_sample(range, 0.5, edit rng) }
  }

  nothing = Upcoming { samples: [], start: 0, stride: 0 }
  var rows = copy before
  run([Lift.new(step, width, :forward)], edit rows, count, nothing)
  for pixel in 0..count {
    outputs = List.filled_by(3, band => Output { band, is_negated: false })
    plain = model.forward([step], outputs, before.map(row => Int(row[pixel])))
    expect rows.map(row => row[pixel]) == plain.pixel.map(sample => i32.wrap(sample))
  }

  run([Lift.new(step, width, :inverse)], edit rows, count, nothing)
  expect rows == before
}

fn first_refused(count: Count, range: Range) -> Size? {
  var rows = [[i32(5); block_pixels]; 2]
  rows[0][100] = 8
  rows[1][50] = -1
  first_outside(edit rows, count, range)
}

test "only the pixels that are in use are checked" {
  expect first_refused(50, Range.unsigned(3)) is none
  expect first_refused(51, Range.unsigned(3)) == 50
  expect first_refused(block_pixels, Range.unsigned(3)) == 50
  expect first_refused(block_pixels, Range.signed(4)) == 100
  expect first_refused(block_pixels, Range.signed(32)) is none
}
