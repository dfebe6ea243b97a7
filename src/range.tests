test width_of {
  0, 0                             => 1
  -1, 0                            => 1
  0, 255                           => 9
  -128, 127                        => 8
  -129, -129                       => 9
  Int.min_value(), Int.max_value() => 64
}

expect Range.unsigned(12) == Range { low: 0, high: 4095 }
expect Range.signed(32) == Range { low: i32.min_value(), high: i32.max_value() }
expect Range.signed(8).peak() == 128
expect Range.between(0, 1 << 31) is none and Range.between(1, 0) is none
