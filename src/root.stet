// Roots of positive fractions, in whole numbers, since a determinant can be far beyond any float.
import big { Integer }
import ./fraction { Fraction, quotient }

pub type Positive = Fraction where it.numerator.sign() > 0
pub type Degree = Size where it >= 1

// Returns the root itself if it's a fraction, and otherwise its nearest six significant digits.
pub fn root_of(x: Positive, degree: Degree) -> Positive {
  exact_root(x, degree) else rounded_root(x, degree)
}

// A fraction is in lowest terms, so it's a power only if both of its parts are.
fn exact_root(x: Fraction, degree: Degree) -> Fraction? {
  (above, below) = (whole_root(x.numerator, degree), whole_root(x.denominator, degree))
  if above.pow(degree) != x.numerator or below.pow(degree) != x.denominator { return none }
  Fraction.whole(above).over_whole(below)
}

// Seven digits, rounded down, settle the nearest six. A root that isn't a fraction has no ties.
fn rounded_root(x: Fraction, degree: Degree) -> Fraction {
  // The lengths give the root's size to within a digit, so this many places are more than enough.
  bits = x.numerator.magnitude.bit_length() - x.denominator.magnitude.bit_length()
  magnitude = (F64(bits) * F64(2).log10() / F64(degree)).floor()
  var places = 8 - (magnitude.to_int() else panic("it's less than a length"))

  power = x.times_ten_to(places * degree)
  var digits = whole_root(quotient(power.numerator, power.denominator), degree).to_int()
    else panic("it has at most ten digits")
  while digits >= 10_000_000 {
    digits /= 10
    places -= 1
  }

  Fraction.new((digits + 5) / 10).times_ten_to(1 - places)
}

// Rounds down. Newton's method falls toward the root from above, until it can fall no further.
fn whole_root(n: Integer, degree: Degree) -> Integer {
  require n.sign() > 0

  var root = Integer.from_int(1).shl(n.magnitude.bit_length().ceil_div(degree))
  loop {
    sum = root.mul_int(degree - 1).add(quotient(n, root.pow(degree - 1)))
    next = quotient(sum, Integer.from_int(degree))
    if next.compare(root) >= 0 { return root }
    root = next
  }
}
