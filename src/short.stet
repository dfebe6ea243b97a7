// Shears whose coefficients have been rounded down to `short_bits` fraction bits. Those are enough
// to give the exact coefficients' weights for every shift, and to settle nearly every question
// about drift.
import big { Integer }
import ./ball { Ball }
import ./factor { Shear }
import ./fraction { Fraction, quotient }
import ./range { Range }
import ./step { Shift, Step }

pub const short_bits = 64

// A short coefficient is in units of its last bit. This one is far too large for any weight, so it
// stands for all that are larger, and they all fail to be rounded alike.
const max_short = i128(1) << (short_bits + 32)

pub type ShortShear { target: Size, coefficients: List<i128> }

pub fn ShortShear.of(shear: Shear<Fraction>) -> ShortShear {
  ShortShear { target: shear.target, coefficients: shear.coefficients.map(shortened) }
}

// Returns none if the balls leave a weight in doubt.
pub fn ShortShear.of_balls(shear: Shear<Ball>) -> ShortShear? {
  var coefficients = List<i128>()
  for ball in shear.coefficients {
    (least, most) = ball.ends(short_bits)
    (low, high) = (capped(least), capped(most))

    // No weight changes at a whole number, so it doesn't matter which side of one a ball is on.
    is_whole = high % (i128(1) << short_bits) == 0
    if not (low == high or (low + 1 == high and is_whole)) { return none }
    coefficients.push(high)
  }

  ShortShear { target: shear.target, coefficients }
}

pub fn shortened(x: Fraction) -> i128 {
  capped(quotient(x.numerator.shl(short_bits), x.denominator))
}

fn capped(units: Integer) -> i128 {
  if units.to_i128() is some(short) and -max_short <= short <= max_short { return short }
  max_short * units.sign()
}

// Rounds each coefficient to the nearest weight. Returns none if one doesn't fit in an i32.
pub fn ShortShear.rounded(self, shift: Shift) -> Step? {
  var weights = List.filled(@coefficients.size, i32(0))
  for band, coefficient in @coefficients {
    weights[band] = try i32.of(((coefficient >> (short_bits - 1 - shift)) + 1) >> 1)
  }

  Step { target: @target, weights, shift }
}

// Returns the most by which the step's sum can differ from this shear's before it's rounded, in the
// coefficients' units.
pub fn ShortShear.drift_of(self, step: Step, ranges: [Range]) -> i128 {
  var drift = i128(0)
  for band, coefficient in @coefficients {
    miss = coefficient - (i128(step.weights[band]) << (short_bits - step.shift))
    drift += miss.abs() * ranges[band].peak()
  }

  drift
}

// Returns how far `drift_of` can be from the exact drift, as each coefficient is within a unit.
pub fn drift_doubt(ranges: [Range]) -> i128 { ranges.sum(range => i128(range.peak())) }
