fn Ball.end(self, side: Int) -> Fraction {
  one = Integer.from_int(1)
  Fraction.whole(@middle.add(@radius.mul_int(side)).shl(max(@exponent, 0)))
    .over_whole(one.shl(max(-@exponent, 0)))
}

fn Ball.holds(self, x: Fraction) -> Bool { not x.is_below(@end(-1)) and not @end(1).is_below(x) }

data Number { above: i16, below: u8, tens: i8 }

fn Number.value(self) -> Fraction {
  Fraction.new(@above, Int(@below) + 1).times_ten_to(@tens / 16)
}

type Operation = plus | minus | times | over

fn applied<N: Scalar>(operation: Operation, a: N, b: N) -> N? {
  match operation {
    :plus => a.plus(b)
    :minus => a.minus(b)
    :times => a.times(b)
    :over => a.over(b)
  }
}

// Few bits make the radius count.
type Bits = Int where 1 <= it <= 80

data Made { middle: i16, radius: u8, exponent: i8, bits: Bits }

fn Made.ball(self) -> Ball {
  (middle, radius) = (Integer.from_int(@middle), Integer.from_int(@radius))
  Ball { middle, radius, exponent: @exponent, bits: @bits }
}

// Its radius is at most 3 units, and the fraction is at least 2^(bits - 2) of those.
test "a ball holds the fraction that it was made of, closely" (number: Number, bits: Bits) {
  (x, ball) = (number.value(), Ball.of(number.value(), bits))
  expect ball.holds(x) and ball.vanishes() == x.is_zero() and ball.magnitude().holds(x.abs())
  spread = ball.end(1).sub(ball.end(-1)).times_whole(Integer.from_int(1).shl(bits))
  expect not x.abs().mul(Fraction.new(24)).is_below(spread)
}

// Each operation is at its furthest when both operands are at an end.
test "a result holds whatever its operands could give" (a: Made, b: Made, operation: Operation) {
  (left, right) = (a.ball(), b.ball())
  result = applied(operation, left, right) else {
    expect operation == :over and right.holds(Fraction.new(0))
    return
  }

  for (i, j) in [(-1, -1), (-1, 1), (1, -1), (1, 1)] {
    expect applied(operation, left.end(i), right.end(j)) is some(x) and result.holds(x)
  }
}

test "balls are only comparable if they're apart" (a: Made, b: Made) {
  (left, right) = (a.ball(), b.ball())
  expect left.is_less(right) == left.end(1).is_below(right.end(1))
  if left.is_comparable(right) {
    expect left.end(1).is_below(right.end(-1)) or right.end(1).is_below(left.end(-1))
  }
}

test "a ball's ends are rounded down" {
  expect Ball.ratio(-1, 3).ends(2) == (Integer.from_int(-2), Integer.from_int(-2))
  expect Ball.ratio(-1, 3).rounded_down() == -1
  expect Ball.ratio(1, 3).times(Ball.ratio(3, 1)).rounded_down() is none
}

test "a number beyond any float isn't lost" {
  tiny = Ball.of(Fraction.new(1).times_ten_to(-400), 64)
  expect not tiny.times(tiny).may_be_zero()
  expect Ball.ratio(5, 2).times(tiny).over(tiny)?.rounded_down() == 2
}
