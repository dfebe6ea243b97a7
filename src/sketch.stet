// Finds as much of an order's shears as it takes to round them into steps.
//
// If a matrix has long entries, its exact coefficients run to many thousands of digits, and take
// seconds to find. A search drafts hundreds of orders, and only needs the first few digits of each.
import ./ball { Ball }
import ./factor { Factors, Output, Pivot, factor }
import ./fraction { Fraction }
import ./matrix { Matrix }
import ./minors { exact_factors }
import ./short { ShortShear, short_bits }
import ./whole { WholeRow }

pub data Sketch {
  order: List<Pivot>,
  shears: List<ShortShear>,
  outputs: List<Output>,

  // What the shears were shortened from, unless that was balls.
  exact_factors: Factors<Fraction>?,
}

// Returns none if the order can't be used.
pub fn Sketch.exact(rows: [WholeRow], order: [Pivot]) -> Sketch? {
  found = try exact_factors(rows, order)
  shears = found.shears.map(ShortShear.of)
  Sketch { order, shears, outputs: found.outputs, exact_factors: found }
}

// Returns none if the balls leave a weight, a sign or the need for a step in doubt.
pub fn Sketch.rough(rows: [List<Ball>], order: [Pivot]) -> Sketch? {
  found = try factor(rows, order)
  var shears = List<ShortShear>()
  for shear in found.shears {
    if shear.coefficients.all(coefficient => coefficient.may_be_zero()) { return none }
    shears.push(try ShortShear.of_balls(shear))
  }

  Sketch { order, shears, outputs: found.outputs, exact_factors: none }
}

// Returns none if the entries are so short that exact numbers are as quick.
//
// A pivot can differ from 1 by the product of two very small entries, and that difference may then
// be divided by another such product. So the balls have more bits than two entries.
pub fn balls_of(matrix: Matrix, rows: [WholeRow]) -> List<List<Ball>>? {
  longest = rows.flat_map(row => row.entries.map(entry => entry.magnitude.bit_length())).max()
    else panic("there's an entry")
  if longest * rows.size <= most_quick_bits { return none }
  matrix.rows.map(row => row.map(entry => Ball.of(entry, 2 * longest + 4 * short_bits)))
}

// Exact factoring works on minors, which are about as long as a whole row of entries.
const most_quick_bits = 3000
