// Matrices for the other tests.
import random
import ./fraction { Fraction }
import ./matrix { Matrix }

// The reversible color transform of JPEG 2000.
pub const color = "1/4 1/2 1/4; 0 -1 1; 1 -1 0"
pub const rotation = "0.6 -0.8; 0.8 0.6"

pub const hadamard =
  "0.01 0.01 0.01 0.01; 0.01 -0.01 0.01 -0.01; 0.01 0.01 -0.01 -0.01; 0.01 -0.01 -0.01 0.01"

// JPEG's color transform, whose determinant is about 0.236.
pub const luma_chroma = "0.299 0.587 0.114; -0.168736 -0.331264 0.5; 0.5 -0.418688 -0.081312"

// Returns a matrix of small fractions whose determinant is 1 or -1. Many of its entries are 0, 1 or
// -1, since those are the special cases of factoring.
pub fn any_matrix(bands: Size, seed: u64) -> Matrix {
  var rng = random.new(seed)
  denominator = [1, 2, 3, 10][rng.below(4)]
  loop {
    matrix = Matrix.new(List.filled_by(bands, _ => List.filled_by(bands, _ => match rng.below(3) {
      0 => Fraction.new(rng.below(3) - 1)
      else => Fraction.new(rng.below(4 * denominator + 1) - 2 * denominator, denominator)
    })))

    determinant = matrix.determinant()
    if not determinant.is_zero() {
      return matrix.with_row_divided(rng.below(bands), determinant.abs())
    }
  }
}

// Returns a matrix with no zeros, whose entries have this many places until one row is divided.
pub fn dense_matrix(bands: Size, places: Size, seed: u64) -> Matrix {
  var rng = random.new(seed)
  unit = Int(10).pow(places)
  loop {
    matrix = Matrix.new(List.filled_by(bands, row => List.filled_by(bands, column => {
      magnitude = unit * Int(row == column) + rng.below(unit / 2) + 1
      Fraction.new(if rng.below(2) == 0 { magnitude } else { -magnitude }, unit)
    })))

    determinant = matrix.determinant()
    if not determinant.is_zero() {
      return matrix.with_row_divided(rng.below(bands), determinant)
    }
  }
}

// Takes floats at their exact values, and then divides the first row, as a caller has to.
pub fn matrix_of_floats(rows: [List<F64>]) -> Matrix {
  matrix = Matrix.new(rows.map(row => row.map(x => Fraction.of_float(x) else panic("it's finite"))))
  matrix.with_row_divided(0, matrix.determinant().abs())
}

// Returns one of `any_matrix`'s, with each entry rounded to a float.
pub fn rounded_matrix(bands: Size, seed: u64) -> Matrix {
  matrix_of_floats(any_matrix(bands, seed).rows.map(row => row.map(entry => entry.to_float())))
}

// Turns a few pairs of bands by multiples of 15 degrees, in floats. That leaves many entries a hair
// from 0, 1 or -1.
pub fn turned_matrix(bands: Size, seed: u64) -> Matrix {
  var rng = random.new(seed)
  var rows = List.filled_by(bands, i => List.filled_by(bands, j => F64(Int(i == j))))
  for _ in 0..bands {
    (a, b, angle) = (rng.below(bands), rng.below(bands), F64(15 * rng.below(24)).to_radians())
    if a == b { continue }
    for column in 0..bands {
      (x, y) = (rows[a][column], rows[b][column])
      rows[a][column] = angle.cos() * x - angle.sin() * y
      rows[b][column] = angle.sin() * x + angle.cos() * y
    }
  }

  matrix_of_floats(rows)
}

// Returns a measured matrix that's nearly the identity, with entries of very different sizes.
// Floats misjudge many of its orders.
pub fn faint_matrix(bands: Size, seed: u64) -> Matrix {
  var rng = random.new(seed)
  Matrix.new(List.filled_by(bands, row => List.filled_by(bands, column => {
    if row == column { return Fraction.new(1) }
    if rng.below(2) == 0 { return Fraction.new(0) }
    Fraction.new(rng.below(19) - 9).times_ten_to(-6 - rng.below(6))
  })))
}

pub type Kind = sparse | short_entries | long_entries

pub fn matrix_of(kind: Kind, bands: Size, seed: u64) -> Matrix {
  match kind {
    :sparse => any_matrix(bands, seed)
    :short_entries => dense_matrix(bands, 1, seed)
    :long_entries => dense_matrix(bands, 17, seed)
  }
}

// Returns one of those with each row in units of its own, so its determinant is anything but 0.
pub fn measured_matrix(kind: Kind, bands: Size, seed: u64) -> Matrix {
  var rng = random.new(seed), matrix = matrix_of(kind, bands, seed)
  unit = Fraction.new(1).times_ten_to(rng.below(5) - 2)
  for row in 0..bands {
    matrix = matrix.with_row_divided(row, unit.mul(Fraction.new(rng.below(40) + 10, 20)))
  }

  matrix
}

// Keeps about a third of the bands, but never all of them.
pub fn any_kept_bands(bands: Size, seed: u64) -> List<Int> {
  var rng = random.new(seed), order = List.filled_by(bands, band => band)
  rng.shuffle(edit order)
  order[1..].filter(_ => rng.below(3) == 0)
}
