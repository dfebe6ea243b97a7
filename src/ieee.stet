// What the proof about floats takes from IEEE 754, which the prover can't show for itself. Each
// operation gives the float that's nearest to its exact result. So it never rounds past a number
// that a float can hold, and a whole number of 53 bits times a power of two is one of those.
//
// These laws are only tested, and each claim that needs them says so.
import ./floats { far_out, rounded, to_whole }
import ./step { Shift }

pub spec fn floats_obey_ieee() -> Bool {
  opaque

  (every product: Product { product.obeys_ieee() })
    and every rounding: Rounding { rounding.obeys_ieee() }
}

// Returns count / 2^bits.
pub fn fixed_point(count: Int, bits: Int) -> F64 {
  require 0 <= bits <= 32

  F64(count) / F64(1 << bits)
}

// Whether x is at least the bound, or at most it. A NaN counts as both.
pub fn reaches(x: F64, bound: F64, is_upward: Bool) -> Bool {
  if is_upward { not (x < bound) } else { not (x > bound) }
}

// A number of halves of a step's last fraction bit.
pub type Halves = Int where -(1 << 53) <= it <= 1 << 53
pub type Weight = Int where -(1 << 31) <= it <= 1 << 31

// `sample.mul_add(factor, sum)`, beside the same in whole numbers: 2 * whole * weight + halves.
pub data Product {
  sample: F64,
  factor: F64,
  sum: F64,
  whole: i32,
  weight: Weight,
  halves: Halves,
  shift: Shift,
  is_upward: Bool,
}

// Whether the floats reach the whole numbers, and the exact result fits in a float.
pub fn Product.is_bounded(self) -> Bool {
  @factor == fixed_point(@weight, @shift)
    and (@weight == 0 or reaches(@sample, F64(@whole), @is_upward == (@weight > 0)))
    and reaches(@sum, fixed_point(@halves, @shift + 1), @is_upward)
    and @exact().abs() <= 1 << 53
}

fn Product.exact(self) -> i128 { i128(@whole) * @weight * 2 + @halves }

pub fn Product.obeys_ieee(self) -> Bool {
  found = @sample.mul_add(@factor, @sum)
  (not @is_bounded() or reaches(found, fixed_point(Int(@exact()), @shift + 1), @is_upward))
    and (not found.is_nan() or @sum.is_nan() or not @sample.is_finite() or not @factor.is_finite())
}

// `rounded(sum)`, beside a number of halves and the whole number that's nearest to that.
pub data Rounding { sum: F64, halves: Halves, nearest: i32, shift: Shift, is_upward: Bool }

// Whether the float reaches the halves, and they're less than a half from the whole number.
pub fn Rounding.is_bounded(self) -> Bool {
  reaches(@sum, fixed_point(@halves, @shift + 1), @is_upward)
    and (i128(@halves) - i128(@nearest) * (2 << @shift)).abs() < 1 << @shift
}

pub fn Rounding.obeys_ieee(self) -> Bool {
  found = rounded(@sum)
  (not @is_bounded() or reaches(found, F64(@nearest), @is_upward))
    and (not found.is_nan() or @sum.is_nan())
    and is_whole_or_far(found)
}

pub fn is_whole_or_far(x: F64) -> Bool { to_whole(x).abs() == far_out or x == F64(to_whole(x)) }
