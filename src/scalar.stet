// Arithmetic in floats, fractions or the like. It lets src/factor.stet and the tests' plain draft
// work in any of those. For speed, src/minors.stet has an elimination of its own in whole numbers,
// and src/estimate.stet has one in vectors of floats.
import ./fraction { Fraction }

pub trait Scalar: Owned + Copy {
  ratio(numerator: Int, denominator: Int) -> Self
  plus(self, other: Self) -> Self
  minus(self, other: Self) -> Self
  times(self, other: Self) -> Self

  // Returns none if the divisor vanishes.
  over(self, divisor: Self) -> Self?
  magnitude(self) -> Self
  vanishes(self) -> Bool
  is_less(self, other: Self) -> Bool

  // This is false if the numbers know that they're too rough to be compared.
  is_comparable(self, other: Self) -> Bool

  // Returns none if the result doesn't fit in an Int.
  rounded_down(self) -> Int?
}

pub fn whole<N: Scalar>(n: Int) -> N { N.ratio(n, 1) }

pub fn Scalar.negated(self) -> Self { whole<Self>(0).minus(self) }

pub Fraction is Scalar {
  fn ratio(numerator: Int, denominator: Int) -> Fraction { Fraction.new(numerator, denominator) }
  fn plus(self, other: Fraction) -> Fraction { @add(other) }
  fn minus(self, other: Fraction) -> Fraction { @sub(other) }
  fn times(self, other: Fraction) -> Fraction { @mul(other) }
  fn over(self, divisor: Fraction) -> Fraction? { @div(divisor) }
  fn magnitude(self) -> Fraction { @abs() }
  fn vanishes(self) -> Bool { @is_zero() }
  fn is_less(self, other: Fraction) -> Bool { @is_below(other) }
  fn is_comparable(self, _other: Fraction) -> Bool { true }
  fn rounded_down(self) -> Int? { @floor() }
}

// A float this small is taken for a zero that rounding has missed. A wrong guess can cost the
// search a good order, but can't make a plan wrong.
pub const float_noise = 1e-13

pub F64 is Scalar {
  fn ratio(numerator: Int, denominator: Int) -> F64 { F64(numerator) / F64(denominator) }
  fn plus(self, other: F64) -> F64 { self + other }
  fn minus(self, other: F64) -> F64 { self - other }
  fn times(self, other: F64) -> F64 { self * other }

  fn over(self, divisor: F64) -> F64? {
    if divisor.abs() < float_noise { none } else { self / divisor }
  }

  fn magnitude(self) -> F64 { @abs() }
  fn vanishes(self) -> Bool { @abs() < float_noise }
  fn is_less(self, other: F64) -> Bool { self < other }
  fn is_comparable(self, _other: F64) -> Bool { true }
  fn rounded_down(self) -> Int? { @floor().to_int() }
}
