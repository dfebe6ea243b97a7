import random

// Limbs of all zeros and all ones are the ones that carry furthest.
fn any_integer(edit rng: random.Rng) -> Integer {
  limbs = List.filled_by(rng.below(5), _ => match rng.below(5) {
    0 => u64(0)
    1 => u64.max_value()
    2 => u64(1) << rng.below(64)
    else => u64(rng.below(1 << 62)) *% 0x9e37_79b9_7f4a_7c15
  })

  Integer.from_sign_and_magnitude(rng.below(2) == 0, Nat.from_limbs(limbs))
}

test "a sum agrees with the library's arithmetic, each time that it's used" (
  seed: u64,
  small: i32,
  shift: u8,
) {
  var rng = random.new(seed), sum = Sum.new()
  for _ in 0..4 {
    var expected = Integer.from_int(0)
    for _ in 0..rng.below(5) {
      (a, b, c) = (any_integer(edit rng), any_integer(edit rng), any_integer(edit rng))
      sum.add_product(a, b)
      sum.subtract_product(b, c)
      sum.add_multiple(c, small, shift)
      expected = expected.add(a.mul(b)).sub(b.mul(c)).add(c.mul_int(small).shl(shift))
    }

    expect sum.take_total() == expected
  }
}

test "dividing a product by one factor leaves the other" (seed: u64) {
  var rng = random.new(seed), sum = Sum.new()
  for _ in 0..10 {
    (a, b) = (any_integer(edit rng), any_integer(edit rng))
    if b.is_zero() { continue }
    sum.add_product(a, b)
    expect sum.take_quotient(Divisor.new(b)) == a
  }
}

test "a sum makes more room once it has carried into its last limb" {
  var sum = Sum { limbs: [u64.max_value(), u64.max_value(), (u64(1) << 63) - 1] }
  sum.add_product(Integer.from_int(1), Integer.from_int(1))
  expect sum.take_total() == Integer.from_int(1).shl(191)
}
