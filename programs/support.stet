// What the programs in this folder share with each other, and with the tests.
import lifting { Fraction, Layout, Matrix, Plan }
import math { pi }

// Returns an unsigned sample that looks random, and can be worked out again from its position.
pub fn noise(at: Int, bits: Int) -> i32 { i32((u64(at) *% 0x9e37_79b9_7f4a_7c15) >> (64 - bits)) }

pub data Shape { layout: Layout, bands: Size, pixels: Size }

// This checks src/layout.stet, so it mustn't be shared with that.
pub fn Shape.position(self, pixel: Size, band: Size) -> Int {
  match @layout {
    :interleaved => pixel * @bands + band
    :planar => band * @pixels + pixel
  }
}

pub fn largest_error(plan: Plan) -> F64 { plan.band_errors.max() else panic("there's a band") }

// Returns an entry of the orthonormal cosine transform.
pub fn cosine_entry(bands: Size, row: Int, column: Int) -> F64 {
  scale = (F64(min(row + 1, 2)) / F64(bands)).sqrt()
  scale * (pi * F64(row * (2 * column + 1)) / F64(2 * bands)).cos()
}

// Returns how much two bands overlap, if each is a Gaussian.
pub fn overlap(sigma: F64, row: Int, column: Int) -> F64 {
  (-F64((row - column) * (row - column)) / (2.0 * sigma * sigma)).exp()
}

// Takes each overlap at its float's exact value.
pub fn overlap_matrix(bands: Size, sigma: F64) -> Matrix {
  Matrix.new(List.filled_by(bands, row => List.filled_by(bands, column => {
    Fraction.of_float(overlap(sigma, row, column)) else panic("it's finite")
  })))
}
