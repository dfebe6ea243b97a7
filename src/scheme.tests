fn is_scheme(weights: [i32], bands: [Size]) -> Bool {
  Scheme.new(Range.unsigned(8), [Step { target: 0, weights, shift: 0 }], bands.map(band => Output {
    band,
    is_negated: false,
  })) is not none
}

test "a scheme has a weight and exactly one output for each band" {
  expect is_scheme([0, 1], [1, 0])
  expect not is_scheme([0, 1, 1], [1, 0])
  expect not is_scheme([0, 1], [1, 1])
  expect not is_scheme([0, 1], [0, 2])
}
