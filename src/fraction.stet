// Exact fractions of any size. Factoring a matrix multiplies its entries' denominators together, so
// even a 4 by 4 matrix of six-place decimals outgrows an i128.
import big { Integer }

// A fraction is always in lowest terms, so two are `==` exactly when their values are equal.
pub type Fraction { pub readonly numerator: Integer, pub readonly denominator: Integer }
  where denominator.sign() > 0

pub Fraction is Equal

// Whether the fraction's value is above / below, which needn't be in lowest terms.
pub spec fn Fraction.is_ratio(self, above: Int, below: Int) -> Bool {
  @numerator.value() * below == above * @denominator.value()
}

pub spec fn Fraction.is_at_most(self, other: Fraction) -> Bool {
  @numerator.value() * other.denominator.value() <= other.numerator.value() * @denominator.value()
}

pub proof fn order_is_transitive(a: Fraction, b: Fraction, c: Fraction) {
  require a.is_at_most(b), b.is_at_most(c)
  claim a.is_at_most(c)
}

pub fn Fraction.new(numerator: Int, denominator: Int = 1) -> Fraction {
  require denominator != 0
  claim result.is_ratio(numerator, denominator)

  Fraction.whole(Integer.from_int(numerator)).over_whole(Integer.from_int(denominator))
}

internal fn Fraction.whole(take numerator: Integer) -> Fraction {
  Fraction { numerator, denominator: Integer.from_int(1) }
}

// Returns the float's exact value, so 0.1 isn't 1/10. Returns none for an infinity or a NaN.
pub fn Fraction.of_float(x: F64) -> Fraction? {
  (mantissa, exponent) = x.frexp()
  digits = try mantissa.ldexp(53).to_int()
  if digits == 0 { return Fraction.new(0) }
  twos = digits.trailing_zeros()
  (odd, power) = (Integer.from_int(digits >> twos), exponent - 53 + twos)
  Fraction {
    numerator: odd.shl(max(power, 0)),
    denominator: Integer.from_int(1).shl(max(-power, 0)),
  }
}

// Reads a number such as "3", "-0.299", "1.5e-3" or "2/3".
pub fn Fraction.parse(text: Str) -> Fraction? {
  (above, below) = text.cut('/')
  (try parse_decimal(above)).div(try parse_decimal(below else "1"))
}

fn parse_decimal(text: Str) -> Fraction? {
  lower = text.lower_ascii()
  (mantissa, exponent_text) = lower.cut('e')
  exponent = try (exponent_text else "0").to_int()

  // An exponent needs a limit, or a dozen bytes could ask for gigabytes. Digits mustn't have one,
  // since whatever a plan saves has to be read back.
  if not (-big.max_decimal_digits <= exponent <= big.max_decimal_digits) { return none }

  (whole, after_point) = mantissa.cut('.')
  places = after_point else ""
  if not places.bytes.all(byte => byte.is_digit()) { return none }
  digits = try Integer.parse_decimal("{whole}{places}", max_digits: text.size)
  Fraction.whole(digits).times_ten_to(exponent - places.size)
}

pub Fraction is Shown, FromText {
  fn text(self) -> Text {
    if @denominator == Integer.from_int(1) { "{@numerator}" } else { "{@numerator}/{@denominator}" }
  }

  fn read(text: Str) -> Fraction? { Fraction.parse(text) }
}

pub fn Fraction.is_zero(self) -> Bool { @numerator.is_zero() }

pub fn Fraction.is_below(self, other: Fraction) -> Bool {
  claim result == not other.is_at_most(self)

  @numerator.mul(other.denominator).compare(other.numerator.mul(@denominator)) < 0
}

pub fn Fraction.neg(self) -> Fraction {
  Fraction { numerator: @numerator.neg(), denominator: copy @denominator }
}

pub fn Fraction.abs(self) -> Fraction {
  Fraction { numerator: @numerator.abs(), denominator: @denominator }
}

// Greatest common divisors are the slow part of a fraction's arithmetic. So `add` and `mul` take
// them of the operands' parts, which are shorter than the result's (Knuth, volume 2, section
// 4.5.1).
pub fn Fraction.add(self, other: Fraction) -> Fraction {
  claim result.is_ratio(
    @numerator.value() * other.denominator.value() + other.numerator.value() * @denominator.value(),
    @denominator.value() * other.denominator.value(),
  )

  shared_part = gcd(@denominator, other.denominator)
  (mine, theirs) =
    (without_factor(@denominator, shared_part), without_factor(other.denominator, shared_part))
  sum = @numerator.mul(theirs).add(other.numerator.mul(mine))
  common = gcd(sum, shared_part)
  Fraction {
    numerator: without_factor(sum, common),
    denominator: mine.mul(without_factor(other.denominator, common)),
  }
}

pub fn Fraction.sub(self, other: Fraction) -> Fraction { @add(other.neg()) }

pub fn Fraction.mul(self, other: Fraction) -> Fraction {
  claim result.is_ratio(
    @numerator.value() * other.numerator.value(),
    @denominator.value() * other.denominator.value(),
  )

  (down, up) = (gcd(@numerator, other.denominator), gcd(other.numerator, @denominator))
  Fraction {
    numerator: without_factor(@numerator, down).mul(without_factor(other.numerator, up)),
    denominator: without_factor(@denominator, up).mul(without_factor(other.denominator, down)),
  }
}

// Returns none if the divisor is zero.
pub fn Fraction.div(self, divisor: Fraction) -> Fraction? {
  claim (result is none) == (divisor.numerator.value() == 0)
  claim if result is some(found) {
    found.is_ratio(
      @numerator.value() * divisor.denominator.value(),
      @denominator.value() * divisor.numerator.value(),
    )
  }

  if divisor.is_zero() { return none }
  @mul(Fraction {
    numerator: divisor.denominator.mul_int(divisor.numerator.sign()),
    denominator: divisor.numerator.abs(),
  })
}

// With a whole number, a product or a quotient takes one greatest common divisor, and a sum none.
internal fn Fraction.plus_whole(take self, other: Integer) -> Fraction {
  numerator = @numerator.add(other.mul(@denominator))
  Fraction { numerator, denominator: @denominator }
}

internal fn Fraction.times_whole(self, other: Integer) -> Fraction {
  claim result.is_ratio(@numerator.value() * other.value(), @denominator.value())

  common = gcd(@denominator, other)
  Fraction {
    numerator: @numerator.mul(without_factor(other, common)),
    denominator: without_factor(@denominator, common),
  }
}

internal fn Fraction.over_whole(self, divisor: Integer) -> Fraction {
  require not divisor.is_zero()
  claim result.is_ratio(@numerator.value(), @denominator.value() * divisor.value())

  common =
    Integer.from_sign_and_magnitude(divisor.negative, @numerator.magnitude.gcd(divisor.magnitude))
  Fraction {
    numerator: without_factor(@numerator, common),
    denominator: @denominator.mul(without_factor(divisor, common)),
  }
}

// Rounds down. Returns none if the result doesn't fit in an Int.
pub fn Fraction.floor(self) -> Int? { quotient(@numerator, @denominator).to_int() }

// Returns the nearest float, which is an infinity if the fraction is too large for any other.
pub fn Fraction.to_float(self) -> F64 {
  @numerator.divide_to_float(@denominator) else (F64(@numerator.sign()) * F64.infinity())
}

// The nearest float could be just under a bound.
pub fn rounded_up(bound: Fraction) -> F64 {
  nearest = bound.to_float()
  is_under = Fraction.of_float(nearest) is some(exact) and exact.is_below(bound)
  if is_under { nearest.nextafter(F64.infinity()) } else { nearest }
}

internal fn Fraction.times_ten_to(take self, exponent: Int) -> Fraction {
  if exponent == 0 { return self }
  power = Integer.from_int(10).pow(exponent.abs())
  if exponent < 0 { @over_whole(power) } else { @times_whole(power) }
}

pub fn is_one(x: Fraction) -> Bool {
  claim result == (x.numerator.value() == x.denominator.value())

  x.numerator.compare(x.denominator) == 0
}

pub fn gcd(a: Integer, b: Integer) -> Integer {
  if a.to_int() == 1 or b.to_int() == 1 { return Integer.from_int(1) }
  a.magnitude.gcd(b.magnitude).to_integer()
}

// Rounds down.
pub fn quotient(dividend: Integer, divisor: Integer) -> Integer {
  if divisor.to_int() == 1 { return dividend }
  division = dividend.div_rem_floor(divisor) else panic("a denominator is never zero")
  division.quotient
}

// The library doesn't prove its greatest common divisors, so this sees that there's no remainder.
pub fn without_factor(product: Integer, factor: Integer) -> Integer {
  claim result.value() * factor.value() == product.value() and factor.value() != 0

  if factor.to_int() == 1 { return product }
  division = product.div_rem_floor(factor) else panic("a factor is never zero")
  if not division.remainder.is_zero() { panic("a factor leaves no remainder") }
  division.quotient
}
