// Finds as much of an order's shears as it takes to round them into steps.
//
// If a matrix has long entries, its exact coefficients run to many thousands of digits, and take
// seconds to find. A search drafts hundreds of orders, and only needs the first few digits of each.
import big { Integer }
import ./ball { Ball }
import ./factor { Factors, Pivot, Shear, factor }
import ./fraction { Fraction }
import ./matrix { Matrix }
import ./minors { exact_factors }
import ./whole { WholeRow }

// Unless they're exact, the factors' coefficients are cut to `short_bits` fraction bits. They still
// round to the same weights as the exact ones, with any shift.
pub data Sketch { order: List<Pivot>, factors: Factors<Fraction>, is_exact: Bool }

// A coefficient's first few bits give its weight for every shift.
pub const short_bits = 64

// In units of the last of those bits. A coefficient beyond this is far too large for any weight.
pub const max_short = i128(1) << (short_bits + 32)

// Returns none if the order can't be used.
pub fn Sketch.exact(rows: [WholeRow], order: [Pivot]) -> Sketch? {
  Sketch { order, factors: try exact_factors(rows, order), is_exact: true }
}

// Returns none if the balls leave a weight, a sign or the need for a step in doubt.
pub fn Sketch.rough(rows: [List<Ball>], order: [Pivot]) -> Sketch? {
  found = try factor(rows, order)
  var shears = List<Shear<Fraction>>()
  for shear in found.shears {
    if shear.coefficients.all(coefficient => coefficient.may_be_zero()) { return none }
    var coefficients = List<Fraction>()
    for coefficient in shear.coefficients { coefficients.push(try cut_short(coefficient)) }
    shears.push(Shear { target: shear.target, coefficients })
  }

  Sketch { order, factors: Factors { shears, outputs: found.outputs }, is_exact: false }
}

// No weight changes at a whole number, so it doesn't matter which side of one a coefficient is on.
fn cut_short(coefficient: Ball) -> Fraction? {
  (low, high) = coefficient.ends(short_bits)
  is_settled = low == high
    or (low.add_int(1) == high and high.magnitude.low_bits(short_bits).is_zero())
    or low.compare(Integer.from_i128(max_short)) > 0
    or high.compare(Integer.from_i128(-max_short)) < 0
  if not is_settled { return none }
  Fraction.whole(high).over_whole(Integer.from_int(1).shl(short_bits))
}

// Returns none if the entries are so short that exact numbers are as quick.
//
// A pivot can differ from 1 by the product of two very small entries, and that difference may then
// be divided by another such product. So the balls have more bits than two entries.
pub fn balls_of(matrix: Matrix, rows: [WholeRow]) -> List<List<Ball>>? {
  longest = rows.flat_map(row => row.entries.map(entry => entry.magnitude.bit_length())).max()
    else panic("there's an entry")
  if longest * rows.size <= most_quick_bits { return none }
  matrix.rows.map(row => row.map(entry => Ball.of(entry, 2 * longest + 4 * short_bits)))
}

// Exact factoring works on minors, which are about as long as a whole row of entries.
const most_quick_bits = 3000
