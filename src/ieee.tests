// If a law were false of any floats, the claims that suppose it would say nothing. So these try the
// laws where they're likeliest to break: at the bound, just past it, and far away.
import random

// Returns a float that reaches the bound.
fn any_beyond(bound: F64, is_upward: Bool, edit rng: random.Rng) -> F64 {
  far = if is_upward { F64.infinity() } else { -F64.infinity() }
  match rng.below(8) {
    0 => bound.nextafter(far)
    1 => far
    2 => 0.0 / 0.0
    3 => bound + rng.float().ldexp(rng.below(120) - 60) * if is_upward { 1.0 } else { -1.0 }
    4 => bound + rng.float().ldexp(rng.below(1024)) * if is_upward { 1.0 } else { -1.0 }
    else => bound
  }
}

// Returns a number no further than 2^bits from zero, which is often at or near an end of its
// length.
fn any_number(bits: Int, edit rng: random.Rng) -> Int {
  limit = 1 << if rng.below(2) == 0 { bits } else { rng.below(bits + 1) }
  size = if rng.below(2) == 0 { max(limit - rng.below(3), 0) } else { rng.below(limit + 1) }
  if rng.below(2) == 0 { size } else { -size }
}

test "a product never rounds past an exact result that a float can hold" (seed: u64) {
  var rng = random.new(seed), bounded = 0
  for _ in 0..500 {
    (shift, is_upward) = (rng.below(32), rng.below(2) == 0)
    (whole, weight, halves) =
      (i32.wrap(any_number(31, edit rng)), any_number(31, edit rng), any_number(53, edit rng))
    product = Product {
      sample: any_beyond(F64(whole), is_upward == (weight > 0), edit rng),
      factor: fixed_point(weight, shift),
      sum: any_beyond(fixed_point(halves, shift + 1), is_upward, edit rng),
      whole,
      weight,
      halves,
      shift,
      is_upward,
    }

    expect product.obeys_ieee()
    bounded += Int(product.is_bounded())
  }

  expect bounded > 100
}

test "a sum is never rounded past its nearest whole number" (seed: u64) {
  var rng = random.new(seed), bounded = 0
  for _ in 0..500 {
    (shift, is_upward) = (rng.below(32), rng.below(2) == 0)
    nearest = i32.wrap(any_number(min(31, 51 - shift), edit rng))
    halves = Int(nearest) * (2 << shift) + any_number(shift, edit rng)
    sum = any_beyond(fixed_point(halves, shift + 1), is_upward, edit rng)
    rounding = Rounding { sum, halves, nearest, shift, is_upward }
    expect rounding.obeys_ieee()
    bounded += Int(rounding.is_bounded())
  }

  expect bounded > 100
}

test "the laws hold of any floats at all" (product: Product, rounding: Rounding, bits: u64) {
  expect product.obeys_ieee() and rounding.obeys_ieee()
  expect Rounding { ..rounding, sum: F64.from_bits(bits) }.obeys_ieee()
  expect Product { ..product, sample: F64.from_bits(bits), weight: 0, factor: -0.0 }.obeys_ieee()
}
