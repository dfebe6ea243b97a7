fn number(text: Str) -> Fraction { Fraction.parse(text) else panic("it's a number") }

fn raised(x: Fraction, degree: Degree) -> Fraction {
  Fraction.whole(x.numerator.pow(degree)).over_whole(x.denominator.pow(degree))
}

test "a root is exact if it can be, and otherwise has six digits" {
  (x, degree, root) = each(
    ("1", 24, "1"),
    ("22/7", 1, "22/7"),
    ("1/27", 3, "1/3"),
    ("1/2", 2, "0.707107"),
    ("4/3", 2, "1.15470"),
    ("1e-5000", 3, "2.15443e-1667"),
    ("5e399", 2, "7.07107e199"),

    // On each side of a power of ten, and then a hair to each side of a tie.
    ("99.99989", 2, "9.99999"),
    ("99.99991", 2, "10"),
    ("100.0009", 2, "10"),
    ("100.0011", 2, "10.0001"),
    ("1.000010000024999999999999999999", 2, "1"),
    ("1.000010000025000000000000000001", 2, "1.00001"),
  )

  expect root_of(number(x), degree) == number(root)
}

type FewFactors = Int where 1 <= it <= 24

test "the root of a power is what was raised" (
  above: u32,
  below: u32,
  exponent: i8,
  degree: FewFactors,
) {
  root = Fraction.new(Int(above) + 1, Int(below) + 1).times_ten_to(exponent)
  expect root_of(raised(root, degree), degree) == root
}

test "any other root is within half of its sixth digit" (
  above: u32,
  below: u32,
  exponent: i8,
  degree: FewFactors,
) {
  x = Fraction.new(Int(above) + 1, Int(below) + 1).times_ten_to(Int(exponent) * 5)
  root = root_of(x, degree)
  if raised(root, degree) == x { return }

  var unit = Fraction.new(1)
  while root.is_below(unit.times_ten_to(5)) { unit = unit.times_ten_to(-1) }
  while not root.is_below(unit.times_ten_to(6)) { unit = unit.times_ten_to(1) }
  expect root.div(unit)?.denominator == Integer.from_int(1)

  // Below a power of ten, the digits are ten times as close.
  half = unit.mul(Fraction.new(1, 2))
  lower_half = if root == unit.times_ten_to(5) { half.times_ten_to(-1) } else { half }
  expect raised(root.sub(lower_half), degree).is_below(x)
  expect x.is_below(raised(root.add(half), degree))
}
