const bytes = [Range.unsigned(8); 3]

test "a step's width covers its rounding term" {
  // 255 + 255 fits in 10 bits with a sign, and adding 2 to it doesn't.
  expect Step { target: 1, weights: [1, 0, 1], shift: 0 }.width(bytes) == 10
  expect Step { target: 1, weights: [1, 0, 1], shift: 2 }.width(bytes) == 11
}

test "a step's width covers products that cancel" {
  ranges = [Range { low: 100, high: 100 }; 3]
  expect Step { target: 0, weights: [0, 1000, -1000], shift: 0 }.width(ranges) == 18
}

test "a step's width covers its weights" {
  expect Step { target: 0, weights: [0, 1000], shift: 0 }.width([Range.unsigned(0); 2]) == 11
}

test "a step that could overflow 64 bits has no width" {
  heaviest = i32.min_value()
  ranges = [Range.signed(32); 3]
  expect Step { target: 0, weights: [0, heaviest, 0], shift: 31 }.width(ranges) == 64
  expect Step { target: 0, weights: [0, heaviest, heaviest], shift: 0 }.width(ranges) is none
}
