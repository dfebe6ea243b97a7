// Adds up products of big integers in place. Exact planning does little else, and the library's own
// arithmetic would allocate for each product and each sum.
import big { Integer, Nat }
import u128 { U128, mul_wide }
import big/limbs { montgomery_inverse }

// The limbs are in two's complement, lowest first. There's always one more than any product needs,
// so the sum can't overflow.
pub type Sum { limbs: List<u64> }

pub fn Sum.new() -> Sum { Sum { limbs: [] } }

pub fn Sum.add_product(edit self, a: Integer, b: Integer) {
  @accumulate(a.magnitude.limbs, b.magnitude.limbs, a.negative != b.negative)
}

pub fn Sum.subtract_product(edit self, a: Integer, b: Integer) {
  @accumulate(a.magnitude.limbs, b.magnitude.limbs, a.negative == b.negative)
}

// Adds a * times * 2^shift.
pub fn Sum.add_multiple(edit self, a: Integer, times: i32, shift: Size = 0) {
  if a.is_zero() { return }
  factor = mul_wide(u64(Int(times).abs()), u64(1) << (shift % 64))
  is_subtracted = a.negative != (times < 0)
  @make_room(a.magnitude.limbs.size + shift / 64 + 2)
  @accumulate_row(a.magnitude.limbs, factor.low, shift / 64, is_subtracted)
  @accumulate_row(a.magnitude.limbs, factor.high, shift / 64 + 1, is_subtracted)
}

// Returns the sum, and starts again from zero.
pub fn Sum.take_total(edit self) -> Integer {
  is_negative = @make_positive()
  total = Integer.from_sign_and_magnitude(is_negative, Nat.from_limbs(@limbs))
  @limbs.clear()
  total
}

// A divisor, as an odd number times a power of two.
pub type Divisor { is_negative: Bool, odd: Nat, twos: Size, inverse: u64 }

pub fn Divisor.new(value: Integer) -> Divisor {
  twos = value.magnitude.trailing_zeros() else panic("a divisor isn't zero")
  odd = value.magnitude.shr(twos)
  Divisor { is_negative: value.negative, odd, twos, inverse: 0 -% montgomery_inverse(odd.limbs[0]) }
}

// Returns the sum divided by one of its own factors, and starts again from zero. With no remainder,
// the quotient's limbs can be found from the lowest up, without guessing (Jebelean, "An algorithm
// for exact division", 1993).
pub fn Sum.take_quotient(edit self, divisor: Divisor) -> Integer {
  is_negative = @make_positive() != divisor.is_negative
  edit limbs = @limbs[min(divisor.twos / 64, @limbs.size)..]
  shift_down(edit limbs, divisor.twos % 64)

  odd = divisor.odd.limbs
  used = (limbs.find_last_where(limb => limb != 0) else -1) + 1
  edit quotient = limbs[..max(used - odd.size + 1, 0)]
  for at in 0..quotient.size {
    digit = quotient[at] *% divisor.inverse
    subtract_row(edit quotient[at..], odd.first_items(quotient.size - at), digit)
    quotient[at] = digit
  }

  result = Integer.from_sign_and_magnitude(is_negative, Nat.from_limbs(quotient))
  @limbs.clear()
  result
}

inline fn Sum.is_negative(self) -> Bool { @limbs.last() is some(top) and top >> 63 == 1 }

// Returns whether the sum was negative.
fn Sum.make_positive(edit self) -> Bool {
  if not @is_negative() { return false }
  var carry: u64 = 1
  for edit limb in @limbs {
    limb = (~limb) +% carry
    carry &= u64(limb == 0)
  }

  true
}

fn Sum.accumulate(edit self, a: [u64], b: [u64], is_subtracted: Bool) {
  if a.is_empty() or b.is_empty() { return }
  @make_room(a.size + b.size)
  (long, short) = if a.size < b.size { (b, a) } else { (a, b) }
  for at, limb in short { @accumulate_row(long, limb, at, is_subtracted) }
}

inline fn Sum.make_room(edit self, product_size: Size) {
  if @limbs.size > product_size { return }
  @limbs.grow_to(product_size + 1, if @is_negative() { u64.max_value() } else { 0 })
}

inline fn Sum.accumulate_row(edit self, row: [u64], times: u64, at: Size, is_subtracted: Bool) {
  if times == 0 { return }
  if is_subtracted {
    subtract_row(edit @limbs[at..], row, times)
  } else {
    add_row(edit @limbs[at..], row, times)
  }
}

// A carry out of the last limb is dropped, as two's complement needs.
inline fn add_row(edit limbs: [u64], row: [u64], times: u64) {
  require row.size <= limbs.size

  var carry: u64 = 0
  for at, limb in row {
    sum = mul_wide(limb, times)
      .wrapping_add(U128 { low: limbs[at] })
      .wrapping_add(U128 { low: carry })
    (limbs[at], carry) = (sum.low, sum.high)
  }

  for edit limb in limbs[row.size..] {
    limb = limb +% carry
    if limb >= carry { break }
    carry = 1
  }
}

inline fn subtract_row(edit limbs: [u64], row: [u64], times: u64) {
  require row.size <= limbs.size

  // Subtracting from a number is adding to its complement.
  var borrow: u64 = 0
  for at, limb in row {
    sum = mul_wide(limb, times)
      .wrapping_add(U128 { low: ~limbs[at] })
      .wrapping_add(U128 { low: borrow })
    (limbs[at], borrow) = (~sum.low, sum.high)
  }

  for edit limb in limbs[row.size..] {
    is_covered = limb >= borrow
    limb = limb -% borrow
    if is_covered { break }
    borrow = 1
  }
}

inline fn shift_down(edit limbs: [u64], bits: Int) {
  require 0 <= bits < 64

  if bits == 0 { return }
  for at in 1..limbs.size {
    limbs[at - 1] = (limbs[at - 1] >> bits) | (limbs[at] <<% (64 - bits))
  }

  if edit limbs.last() is some(top) { top >>= bits }
}
