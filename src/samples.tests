// Matrices for the other tests.
import random
import ./fraction { Fraction }
import ./matrix { Matrix }

pub type Bands = Int where 1 <= it <= 5

// The reversible color transform of JPEG 2000.
pub const color = "1/4 1/2 1/4; 0 -1 1; 1 -1 0"
pub const rotation = "0.6 -0.8; 0.8 0.6"

// Returns a matrix of small fractions whose determinant is 1 or -1. Many of its entries are 0, 1 or
// -1, since those are the special cases of factoring.
pub fn any_matrix(bands: Size, seed: u64) -> Matrix {
  var rng = random.new(seed)
  denominator = [1, 2, 3, 10][rng.below(4)]
  loop {
    matrix = Matrix.new(List.filled_by(bands, _ => List.filled_by(bands, _ => match rng.below(3) {
      0 => Fraction.new(rng.below(3) - 1)
      else => Fraction.new(rng.below(4 * denominator + 1) - 2 * denominator, denominator)
    })))

    determinant = matrix.determinant()
    if not determinant.is_zero() {
      return matrix.with_row_divided(rng.below(bands), determinant.abs())
    }
  }
}
