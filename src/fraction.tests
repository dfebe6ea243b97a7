fn parsed(text: Str) -> Text { Fraction.parse(text).map(value => "{value}") else "refused" }

test parsed {
  "3"                      => "3"
  "-0.299"                 => "-299/1000"
  "+.5"                    => "1/2"
  "-.5"                    => "-1/2"
  "2."                     => "2"
  "4/-6"                   => "-2/3"
  "0/7"                    => "0"
  "1.5e-3"                 => "3/2000"
  "2.5E+02"                => "250"
  "1/0.25"                 => "4"
  ""                       => "refused"
  "."                      => "refused"
  ".-5"                    => "refused"
  "1/0"                    => "refused"
  "1/2/3"                  => "refused"
  "1e"                     => "refused"
  "nan"                    => "refused"
  "1e999999999"            => "refused"
  "1e-9223372036854775808" => "refused"
}

type Nonzero = i16 where it != 0

test "arithmetic agrees with the schoolbook rules" (a: i16, b: Nonzero, c: i16, d: Nonzero) {
  (p, q, r, s) = (Int(a), Int(b), Int(c), Int(d))
  (x, y) = (Fraction.new(p, q), Fraction.new(r, s))
  expect x.add(y) == Fraction.new(p * s + r * q, q * s)
  expect x.sub(y) == Fraction.new(p * s - r * q, q * s)
  expect x.mul(y) == Fraction.new(p * r, q * s)
  expect x.div(y) == if r == 0 { none } else { some(Fraction.new(p * s, q * r)) }
  expect x.plus_whole(Integer.from_int(r)) == Fraction.new(p + r * q, q)
  expect x.times_whole(Integer.from_int(r)) == Fraction.new(p * r, q)
  expect x.over_whole(Integer.from_int(s)) == Fraction.new(p, q * s)
  expect x.abs() == Fraction.new(p.abs(), q.abs())
  expect x.floor() == p.floor_div(q)
  expect x.to_float() == F64(p) / F64(q)
  expect x.is_below(y) == (F64(p) / F64(q) < F64(r) / F64(s))
  expect Fraction.parse("{x}") == x
}

test "a fraction keeps its value, in lowest terms" (a: i32, b: Nonzero) {
  x = Fraction.new(a, b)
  numerator = x.numerator.to_int() else panic("it only shrinks")
  denominator = x.denominator.to_int() else panic("it only shrinks")
  expect numerator * b == denominator * a and numerator.gcd(denominator) == 1
}

test "a float converts without loss" (x: F64) {
  expect Fraction.of_float(x).map(value => value.to_float() == x)
    == if x.is_finite() { some(true) } else { none }
}

expect Fraction.of_float(0.1) == Fraction.new(3_602_879_701_896_397, 1 << 55)
expect Fraction.parse("-1e400")?.to_float() == -F64.infinity()
expect Fraction.of_float(-48.0) == Fraction.new(-48) and Fraction.of_float(-0.0) == Fraction.new(0)

// The plain reader, which saved plans were first read with. It reduces once, at the end.
fn plain_parse(text: Str) -> (Integer, Integer)? {
  (above, below) = text.cut('/')
  ((a, b), (c, d)) = (try plain_decimal(above), try plain_decimal(below else "1"))
  if c.is_zero() { return none }
  (numerator, denominator) = (a.mul(d), b.mul(c))
  common =
    Integer.from_sign_and_magnitude(c.negative, numerator.magnitude.gcd(denominator.magnitude))
  ((try numerator.div_rem_floor(common)).quotient, (try denominator.div_rem_floor(common)).quotient)
}

fn plain_decimal(text: Str) -> (Integer, Integer)? {
  lower = text.lower_ascii()
  (mantissa, exponent_text) = lower.cut('e')
  exponent = try (exponent_text else "0").to_int()
  (whole, after_point) = mantissa.cut('.')
  places = after_point else ""
  if not (-5000 <= exponent <= 5000) or not places.bytes.all(byte => byte.is_digit()) {
    return none
  }

  digits = try Integer.parse_decimal("{whole}{places}", max_digits: text.size)
  (ten, power) = (Integer.from_int(10), exponent - places.size)
  (digits.mul(ten.pow(max(power, 0))), ten.pow(max(-power, 0)))
}

const pieces = [
  "0", "1", "2", "35", "64", "123456789012345678900", "/", "/", "-", "+", ".", "e", "E",
]

test "any text is read as the plain reader reads it" (picks: [u8; 7], count: u8) {
  text = picks[..count % 8].map(pick => "{pieces[Int(pick) % pieces.size]}").join("")
  expect Fraction.parse(text).map(x => (x.numerator, x.denominator)) == plain_parse(text)
}
