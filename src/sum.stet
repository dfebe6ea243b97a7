// Adds up products of big integers in place, for the inner loops of determinants, minors, bounds
// and products. The library's own arithmetic would allocate for each product and each sum.
part proofs/sum

import big { Integer, Nat, limbs_value, place_value, power }
import u128 { U128, mul_wide }
import big/limbs { montgomery_inverse }
import ./scheme { signed }

// The limbs are in two's complement, lowest first. Before a product is added, there's one more than
// either it or the sum needs, so the sum can't overflow.
pub type Sum { limbs: List<u64> }

pub spec fn Sum.value(self) -> Int { signed_value(@limbs) }

spec fn signed_value(limbs: [u64]) -> Int {
  is_negative = limbs.size > 0 and limbs[limbs.size - 1] >= 1 << 63
  limbs_value(limbs) - if is_negative { place_value(2 * limbs.size) } else { 0 }
}

// Whether the limbs hold the total, but for a carry or a borrow out of the last one.
spec fn is_wrapped(limbs: [u64], total: Int) -> Bool {
  lost = total - limbs_value(limbs)
  lost == 0 or lost.abs() == place_value(2 * limbs.size)
}

pub fn Sum.new() -> Sum {
  claim result.value() == 0

  Sum { limbs: [] }
}

pub fn Sum.add_product(edit self, a: Integer, b: Integer) {
  claim @value() == (old self).value() + a.value() * b.value()

  @accumulate(a.magnitude.limbs, b.magnitude.limbs, a.negative != b.negative)
}

pub fn Sum.subtract_product(edit self, a: Integer, b: Integer) {
  claim @value() == (old self).value() - a.value() * b.value()

  @accumulate(a.magnitude.limbs, b.magnitude.limbs, a.negative == b.negative)
}

pub fn Sum.add_multiple(edit self, a: Integer, times: i32, shift: Size = 0) {
  claim @value() == (old self).value() + a.value() * times * power(2, shift)

  if a.is_zero() { return }
  factor = mul_wide(u64(Int(times).abs()), u64(1) << (shift % 64))
  is_subtracted = a.negative != (times < 0)
  @make_room(a.magnitude.limbs.size + shift / 64 + 2)
  proof multiple_is_two_rows(a.magnitude.limbs, Int(times).abs(), shift, factor.low, factor.high)
  proof places_grow(2 * (a.magnitude.limbs.size + shift / 64 + 2), 2 * @limbs.size - 2)
  @accumulate_row(a.magnitude.limbs, factor.low, shift / 64, is_subtracted)
  @accumulate_row(a.magnitude.limbs, factor.high, shift / 64 + 1, is_subtracted)
}

// Returns the sum, and starts again from zero.
pub fn Sum.take_total(edit self) -> Integer {
  claim result.value() == (old self).value() and @value() == 0

  is_negative = @make_positive()
  total = Integer.from_sign_and_magnitude(is_negative, Nat.from_limbs(@limbs))
  @limbs.clear()
  total
}

// A divisor, as an odd number times a power of two.
pub type Divisor { is_negative: Bool, odd: Nat, twos: Size, inverse: u64 }

pub fn Divisor.new(value: Integer) -> Divisor {
  twos = value.magnitude.trailing_zeros() else panic("a divisor isn't zero")
  odd = value.magnitude.shr(twos)
  Divisor { is_negative: value.negative, odd, twos, inverse: 0 -% montgomery_inverse(odd.limbs[0]) }
}

// Returns the sum divided by one of its own factors, and starts again from zero. With no remainder,
// the quotient's limbs can be found from the lowest up, without guessing (Jebelean, "An algorithm
// for exact division", 1993).
pub fn Sum.take_quotient(edit self, divisor: Divisor) -> Integer {
  is_negative = @make_positive() != divisor.is_negative
  edit limbs = @limbs[min(divisor.twos / 64, @limbs.size)..]
  shift_down(edit limbs, divisor.twos % 64)

  odd = divisor.odd.limbs
  used = (limbs.find_last_where(limb => limb != 0) else -1) + 1
  edit quotient = limbs[..max(used - odd.size + 1, 0)]
  for at in 0..quotient.size {
    digit = quotient[at] *% divisor.inverse
    subtract_row(edit quotient[at..], odd.first_items(quotient.size - at), digit)
    quotient[at] = digit
  }

  result = Integer.from_sign_and_magnitude(is_negative, Nat.from_limbs(quotient))
  @limbs.clear()
  result
}

inline fn Sum.is_negative(self) -> Bool { @limbs.last() is some(top) and top >> 63 == 1 }

// Returns whether the sum was negative.
fn Sum.make_positive(edit self) -> Bool {
  claim limbs_value(@limbs) == if result { -(old self).value() } else { (old self).value() }

  if not @is_negative() { return false }
  spec before = @limbs
  proof top_limb_decides(before)
  var carry: u64 = 1
  for at in 0..@limbs.size {
    invariant carry <= 1, @limbs.size == before.size, @limbs[at..] == before[at..]
    invariant limbs_value(@limbs[..at]) + carry * place_value(2 * at)
      == place_value(2 * at) - limbs_value(before[..at])

    spec done = @limbs[..at]
    @limbs[at] = (~@limbs[at]) +% carry
    carry &= u64(@limbs[at] == 0)
    prove @limbs[..at] == done
    proof {
      big.prefix_value_step(@limbs, at)
      big.prefix_value_step(before, at)
      next_place(at)
    }
  }

  true
}

fn Sum.accumulate(edit self, a: [u64], b: [u64], is_subtracted: Bool) {
  claim @value() == (old self).value() + signed(limbs_value(a) * limbs_value(b), is_subtracted)

  if a.is_empty() or b.is_empty() { return }
  @make_room(a.size + b.size)
  (long, short) = if a.size < b.size { (b, a) } else { (a, b) }
  spec size = @limbs.size
  for at, limb in short {
    invariant @value()
      == (old self).value() + signed(limbs_value(long) * limbs_value(short[..at]), is_subtracted)

    proof partial_product_fits(long, short, at, size - 1)
    @accumulate_row(long, limb, at, is_subtracted)
  }
}

inline fn Sum.make_room(edit self, product_size: Size) {
  claim @value() == (old self).value() and @limbs.size > product_size
  claim @value().abs() <= place_value(2 * @limbs.size - 2)

  sign = if @is_negative() { u64.max_value() } else { 0 }
  spec before = @limbs
  if @limbs.size <= product_size or @limbs.last() != sign {
    @limbs.grow_to(max(product_size, @limbs.size) + 1, sign)
  }

  proof {
    sign_extends(before, @limbs, sign)
    top_limb_decides(@limbs)
  }
}

inline fn Sum.accumulate_row(edit self, row: [u64], times: u64, at: Size, is_subtracted: Bool) {
  spec total =
    (old self).value() + signed(limbs_value(row) * times * place_value(2 * at), is_subtracted)

  proved require at + row.size < @limbs.size
  claim @limbs.size == (old @limbs).size
  claim if total.abs() <= 2 * place_value(2 * @limbs.size - 2) { @value() == total }

  if times == 0 { return }
  spec before = @limbs
  if is_subtracted {
    subtract_row(edit @limbs[at..], row, times)
  } else {
    add_row(edit @limbs[at..], row, times)
  }

  proof wrapped_sum_is_exact(before, @limbs, at, signed(limbs_value(row) * times, is_subtracted))
}

// A carry out of the last limb is dropped, as two's complement needs.
inline fn add_row(edit limbs: [u64], row: [u64], times: u64) {
  spec total = limbs_value(old limbs) + limbs_value(row) * times

  require row.size <= limbs.size
  claim if row.size < limbs.size { is_wrapped(limbs, total) }

  var carry: u64 = 0
  for at, limb in row {
    invariant limbs_value(limbs) + carry * place_value(2 * at)
      == limbs_value(old limbs) + limbs_value(row[..at]) * times

    sum = mul_wide(limb, times)
      .wrapping_add(U128 { low: limbs[at] })
      .wrapping_add(U128 { low: carry })
    proof row_step(limbs, row, at, times, carry, sum.low, sum.high)
    (limbs[at], carry) = (sum.low, sum.high)
  }

  for at in row.size..limbs.size {
    invariant limbs_value(limbs) + carry * place_value(2 * at) == total
    invariant at == row.size or carry == 1

    proof carry_step(limbs, at, carry)
    limbs[at] = limbs[at] +% carry
    if limbs[at] >= carry { return }
    carry = 1
  }
}

inline fn subtract_row(edit limbs: [u64], row: [u64], times: u64) {
  spec total = limbs_value(old limbs) - limbs_value(row) * times

  require row.size <= limbs.size
  claim if row.size < limbs.size { is_wrapped(limbs, total) }

  // Subtracting from a number is adding to its complement.
  var borrow: u64 = 0
  for at, limb in row {
    invariant limbs_value(limbs) - borrow * place_value(2 * at)
      == limbs_value(old limbs) - limbs_value(row[..at]) * times

    sum = mul_wide(limb, times)
      .wrapping_add(U128 { low: ~limbs[at] })
      .wrapping_add(U128 { low: borrow })
    proof row_step(limbs, row, at, -times, -borrow, ~sum.low, -sum.high)
    (limbs[at], borrow) = (~sum.low, sum.high)
  }

  for at in row.size..limbs.size {
    invariant limbs_value(limbs) - borrow * place_value(2 * at) == total
    invariant at == row.size or borrow == 1

    proof borrow_step(limbs, at, borrow)
    is_covered = limbs[at] >= borrow
    limbs[at] = limbs[at] -% borrow
    if is_covered { return }
    borrow = 1
  }
}

inline fn shift_down(edit limbs: [u64], bits: Int) {
  require 0 <= bits < 64

  if bits == 0 { return }
  for at in 1..limbs.size {
    limbs[at - 1] = (limbs[at - 1] >> bits) | (limbs[at] <<% (64 - bits))
  }

  if edit limbs.last() is some(top) { top >>= bits }
}
