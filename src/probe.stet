// A float that knows whether the fraction that it stands for is exactly zero.
//
// A float can't tell 0 from a hair's breadth, and elimination has to: a pivot of exactly 1 needs
// none of the spare band, but one that's a hair off needs some to be there. So a probe also does
// its arithmetic exactly, modulo a prime, which is far quicker than in fractions. That mistakes
// about one value in two billion for zero, which can cost the search an order, but can't make a
// plan wrong.
import big { Integer }
import ./fraction { Fraction }
import ./scalar { Scalar }

// Two products of residues add up within an Int.
const prime = 2_038_074_743

type Residue = Int where 0 <= it < prime

// The fraction's numerator and denominator are kept apart, so dividing needs no inverse.
pub type Probe { pub readonly value: F64, above: Residue, below: Residue }

pub fn Probe.of(x: Fraction) -> Probe {
  Probe { value: x.to_float(), above: residue_of(x.numerator), below: residue_of(x.denominator) }
}

fn residue_of(x: Integer) -> Residue {
  division = x.div_rem_floor(Integer.from_int(prime)) else panic("the prime isn't zero")
  division.remainder.to_int() else panic("it's less than the prime")
}

pub Probe is Scalar {
  fn ratio(numerator: Int, denominator: Int) -> Probe {
    Probe {
      value: F64.ratio(numerator, denominator),
      above: numerator.floor_mod(prime),
      below: denominator.floor_mod(prime),
    }
  }

  fn plus(self, other: Probe) -> Probe {
    Probe {
      value: @value + other.value,
      above: (@above * other.below + other.above * @below) % prime,
      below: @below * other.below % prime,
    }
  }

  fn minus(self, other: Probe) -> Probe {
    @plus(Probe { ..other, value: -other.value, above: (prime - other.above) % prime })
  }

  fn times(self, other: Probe) -> Probe {
    Probe {
      value: @value * other.value,
      above: @above * other.above % prime,
      below: @below * other.below % prime,
    }
  }

  // A divisor that's lost in the floats' noise is refused too, since the quotient could be
  // anything.
  fn over(self, divisor: Probe) -> Probe? {
    if divisor.above == 0 { return none }
    Probe {
      value: try @value.over(divisor.value),
      above: @above * divisor.below % prime,
      below: @below * divisor.above % prime,
    }
  }

  fn magnitude(self) -> Probe {
    if @value < 0.0 { @negated() } else { self }
  }

  fn vanishes(self) -> Bool { @above == 0 and @value.vanishes() }
  fn is_less(self, other: Probe) -> Bool { @value < other.value }
  fn is_comparable(self, _other: Probe) -> Bool { true }
  fn rounded_down(self) -> Int? { @value.rounded_down() }
}
