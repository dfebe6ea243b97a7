part of sum

const radix = i128(1) << 64

proof fn next_place(at: Int) {
  require at >= 0
  claim place_value(2 * at + 2) == radix * place_value(2 * at)
}

proof fn places_grow(low: Int, high: Int) {
  require 0 <= low <= high
  claim place_value(low) <= place_value(high)

  if low < high { places_grow(low, high - 1) }
}

proof fn top_limb_decides(limbs: [u64]) {
  require limbs.size > 0

  spec top = limbs[limbs.size - 1]
  spec place = place_value(2 * limbs.size - 2)
  claim top * place <= limbs_value(limbs) < (top + 1) * place
  claim place_value(2 * limbs.size) == radix * place
  claim (top >= 1 << 63) == (limbs_value(limbs) >= (1 << 63) * place)
  claim limbs_value(limbs) < radix * place
}

proof fn sign_extends(short: [u64], long: [u64], sign: u64) {
  require sign == if short.size > 0 and short[short.size - 1] >= 1 << 63 { radix - 1 } else { 0 }
  require short.is_prefix_of(long), every at in short.size..long.size { long[at] == sign }
  claim signed_value(long) == signed_value(short)
  decreases long.size

  if long.size > short.size {
    sign_extends(short, long[..long.size - 1], sign)
    big.prefix_value_step(long, long.size - 1)
    next_place(long.size - 1)
  }
}

proof fn row_step(limbs: [u64], row: [u64], at: Int, times: Int, carry: Int, low: u64, high: Int) {
  require 0 <= at < row.size <= limbs.size
  require low + radix * high == limbs[at] + row[at] * times + carry
  claim limbs_value(limbs.with_item_at(at, low))
      + high * place_value(2 * at + 2)
      - limbs_value(row[..at + 1]) * times
    == limbs_value(limbs) + carry * place_value(2 * at) - limbs_value(row[..at]) * times

  big.value_after_store(limbs, at, low)
  big.prefix_value_step(row, at)
}

proof fn carry_step(limbs: [u64], at: Int, carry: u64) {
  require 0 <= at < limbs.size

  spec sum = limbs[at] +% carry
  claim limbs_value(limbs.with_item_at(at, sum))
      + (if sum >= carry { 0 } else { place_value(2 * at + 2) })
    == limbs_value(limbs) + carry * place_value(2 * at)
}

proof fn borrow_step(limbs: [u64], at: Int, borrow: u64) {
  require 0 <= at < limbs.size
  claim limbs_value(limbs.with_item_at(at, limbs[at] -% borrow))
      - (if limbs[at] >= borrow { 0 } else { place_value(2 * at + 2) })
    == limbs_value(limbs) - borrow * place_value(2 * at)
}

// Adding to the limbs from `at` on may wrap, but it's right if the total is small.
proof fn wrapped_sum_is_exact(before: [u64], after: [u64], at: Int, amount: Int) {
  require 0 <= at < before.size, after.size == before.size, after[..at] == before[..at]
  require is_wrapped(after[at..], limbs_value(before[at..]) + amount)

  spec total = signed_value(before) + amount * place_value(2 * at)
  claim if total.abs() <= 2 * place_value(2 * before.size - 2) { signed_value(after) == total }

  big.value_split_at_limb(before, at)
  big.value_split_at_limb(after, at)
  big.place_value_of_sum(2 * at, 2 * (before.size - at))
  prove is_wrapped(after, limbs_value(before) + amount * place_value(2 * at))
  top_limb_decides(after)
}

proof fn partial_product_fits(long: [u64], short: [u64], at: Int, size: Int) {
  require 0 <= at < short.size, long.size + short.size <= size

  spec product = limbs_value(long) * limbs_value(short[..at + 1])
  claim product
    == limbs_value(long) * limbs_value(short[..at])
      + limbs_value(long) * short[at] * place_value(2 * at)
  claim 0 <= product <= place_value(2 * size)

  big.prefix_value_step(short, at)
  big.value_upper_bound(long)
  big.place_value_of_sum(2 * long.size, 2 * at + 2)
  places_grow(2 * long.size + 2 * at + 2, 2 * size)
}

proof fn multiple_is_two_rows(row: [u64], times: Int, shift: Int, low: u64, high: u64) {
  require shift >= 0, low + radix * high == times * (1 << (shift % 64))

  spec at = shift / 64
  spec first = limbs_value(row) * low * place_value(2 * at)
  spec second = limbs_value(row) * high * place_value(2 * at + 2)
  claim first + second == limbs_value(row) * times * power(2, shift)
  claim 0 <= first, 0 <= second, first + second <= place_value(2 * (row.size + at + 2))

  next_place(at)
  big.limb_place_value(at)
  big.exponents_add(2, 64 * at, shift % 64)
  big.power_of_two_is_shift(shift % 64)
  big.value_upper_bound(row)
  big.place_value_of_sum(2 * row.size, 2 * at)
  prove limbs_value(row) * place_value(2 * at) <= place_value(2 * (row.size + at))
}
