// A number that's known to many bits, with a bound on how far off it can be.
//
// A fraction's length grows with each operation, and a ball's doesn't. Its exponent has no limit,
// so unlike a float it never loses a very small number. Each result holds the exact one.
import big { Integer }
import ./fraction { Fraction, quotient }
import ./scalar { Scalar }

// The number is within `radius` of `middle`, both times 2 to the `exponent`. A result keeps as many
// `bits` as the more precise of its operands.
pub type Ball { middle: Integer, radius: Integer, exponent: Int, bits: Size }

pub fn Ball.of(x: Fraction, bits: Size) -> Ball {
  exactly(x.numerator, bits).over(exactly(x.denominator, bits)) else panic("it isn't over zero")
}

fn exactly(take whole: Integer, bits: Size) -> Ball {
  Ball { middle: whole, radius: Integer.from_int(0), exponent: 0, bits }
}

// Returns the least and the most that it can be, rounded down to this many fraction bits.
pub fn Ball.ends(self, fraction_bits: Size) -> (Integer, Integer) {
  shift = @exponent + fraction_bits
  (shifted(@middle.sub(@radius), shift), shifted(@middle.add(@radius), shift))
}

pub fn Ball.may_be_zero(self) -> Bool { @middle.magnitude.compare(@radius.magnitude) <= 0 }

pub Ball is Scalar {
  fn ratio(numerator: Int, denominator: Int) -> Ball {
    Ball.of(Fraction.new(numerator, denominator), constant_bits)
  }

  fn plus(self, other: Ball) -> Ball {
    if other.vanishes() { return self }
    if @vanishes() { return other }
    exponent = min(@exponent, other.exponent)
    (mine, theirs) = (@exponent - exponent, other.exponent - exponent)
    trimmed(Ball {
      middle: @middle.shl(mine).add(other.middle.shl(theirs)),
      radius: @radius.shl(mine).add(other.radius.shl(theirs)),
      exponent,
      bits: max(@bits, other.bits),
    })
  }

  fn minus(self, other: Ball) -> Ball { @plus(Ball { ..copy other, middle: other.middle.neg() }) }

  fn times(self, other: Ball) -> Ball {
    trimmed(Ball {
      middle: @middle.mul(other.middle),
      radius: @middle.abs().add(@radius).mul(other.radius).add(other.middle.abs().mul(@radius)),
      exponent: @exponent + other.exponent,
      bits: max(@bits, other.bits),
    })
  }

  // A divisor that may be zero is refused too.
  fn over(self, divisor: Ball) -> Ball? {
    if divisor.may_be_zero() { return none }
    bits = max(@bits, divisor.bits)
    shift = max(bits + length_of(divisor.middle) - length_of(@middle), 0)
    division = try @middle.shl(shift).div_rem_floor(divisor.middle)
    spread = @radius.shl(shift).add(division.quotient.abs().add_int(1).mul(divisor.radius))
    is_exact = spread.is_zero() and division.remainder.is_zero()
    least_divisor = divisor.middle.abs().sub(divisor.radius)
    trimmed(Ball {
      middle: division.quotient,
      radius: quotient(spread, least_divisor).add_int(if is_exact { 0 } else { 2 }),
      exponent: @exponent - divisor.exponent - shift,
      bits,
    })
  }

  fn magnitude(self) -> Ball { Ball { ..self, middle: @middle.abs() } }

  // This is only true of a number that's certainly zero.
  fn vanishes(self) -> Bool { @middle.is_zero() and @radius.is_zero() }

  // This goes by the most that each can be, so a number that's barely known isn't taken for small.
  fn is_less(self, other: Ball) -> Bool {
    gap = other.exponent - @exponent
    mine = @middle.add(@radius).shl(max(-gap, 0))
    mine.compare(other.middle.add(other.radius).shl(max(gap, 0))) < 0
  }

  fn is_comparable(self, other: Ball) -> Bool { not @minus(other).may_be_zero() }

  fn rounded_down(self) -> Int? {
    (low, high) = @ends(0)
    if low == high { low.to_int() } else { none }
  }
}

const constant_bits = 128

// Bits that are far inside the radius say nothing.
const radius_bits = 32

// Drops the bits that aren't wanted, and any zeros at the end of an exact number.
fn trimmed(take ball: Ball) -> Ball {
  zeros = if ball.radius.is_zero() { ball.middle.magnitude.trailing_zeros() else 0 } else { 0 }
  dropped =
    max(max(length_of(ball.middle) - ball.bits, length_of(ball.radius) - radius_bits), zeros)
  if dropped == 0 { return ball }
  Ball {
    middle: ball.middle.shr(dropped),
    radius: ball.radius.shr(dropped).add_int(if dropped == zeros { 0 } else { 2 }),
    exponent: ball.exponent + dropped,
    bits: ball.bits,
  }
}

fn length_of(x: Integer) -> Int { x.magnitude.bit_length() }

fn shifted(x: Integer, shift: Int) -> Integer {
  if shift < 0 { x.shr(-shift) } else { x.shl(shift) }
}
