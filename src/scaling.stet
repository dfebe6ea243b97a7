// Gives each output band of a measured matrix an exact scale.
import ./bounds { Bounds }
import ./fraction { Fraction, is_one, rounded_up }
import ./matrix { Matrix }
import ./root { Positive, root_of }

pub type Scaling {
  pub readonly measured: Matrix,
  pub readonly scales: List<Fraction>,
  pub readonly matrix: Matrix,
}
  claim is_scaled(@measured, @scales, @matrix)

// Whether the matrix is the measured one, with each row multiplied by its own positive scale.
pub spec fn is_scaled(measured: Matrix, scales: [Fraction], matrix: Matrix) -> Bool {
  scales.size == measured.rows.size
    and matrix.rows.size == measured.rows.size
    and every band, scale in scales {
      scale.numerator.value() > 0 and is_multiple(matrix.rows[band], scale, measured.rows[band])
    }
}

pub spec fn is_multiple(row: [Fraction], scale: Fraction, measured: [Fraction]) -> Bool {
  row.size == measured.size and every at, entry in measured {
    row[at].is_ratio(
      entry.numerator.value() * scale.numerator.value(),
      entry.denominator.value() * scale.denominator.value(),
    )
  }
}

pub fn Scaling.unscaled(take matrix: Matrix) -> Scaling {
  claim result.measured == old matrix and result.matrix == old matrix
  claim every scale in result.scales { is_one(scale) }

  Scaling { measured: matrix, scales: List.filled(matrix.size(), Fraction.new(1)), matrix }
}

pub fn Scaling.new(take measured: Matrix, take scales: List<Fraction>) -> Scaling {
  proved require scales.size == measured.rows.size
  proved require every scale in scales { scale.numerator.value() > 0 }
  claim result.measured == old measured and result.scales == old scales

  rows = List.filled_by(scales.size, band => multiple_of(measured.rows[band], scales[band]))
  matrix = Matrix.new(rows) catch _ { panic("it has the measured matrix's shape") }
  Scaling { measured, scales, matrix }
}

fn multiple_of(row: [Fraction], scale: Fraction) -> List<Fraction> {
  claim is_multiple(result, scale, row)

  row.map(entry => entry.mul(scale))
}

// Returns each band's error, in the measured matrix's units.
pub fn Scaling.band_errors(self, bounds: Bounds) -> List<F64> {
  require bounds.errors.size == @scales.size
  claim result.size == @scales.size and every band, error in result {
    identical(error, stated_error(bounds.errors[band], @scales[band]))
  }

  List.filled_by(@scales.size, band => stated_error(bounds.errors[band], @scales[band]))
}

pub fn stated_error(error: Fraction, scale: Fraction) -> F64 { rounded_up(divided(error, scale)) }

pub fn divided(x: Fraction, scale: Fraction) -> Fraction {
  require not scale.is_zero()
  claim result.is_ratio(
    x.numerator.value() * scale.denominator.value(),
    x.denominator.value() * scale.numerator.value(),
  )

  x.div(scale) else panic("a scale isn't zero")
}

pub spec fn keeps(scales: [Fraction], kept_bands: [Int]) -> Bool {
  every band, scale in scales {
    if kept_bands.has(band) { is_one(scale) }
  }
}

// Returns the scales that take this determinant to 1 or -1, unless every band is kept.
pub fn shared_scales(bands: Size, determinant: Fraction, kept_bands: [Int]) -> List<Fraction> {
  require not determinant.is_zero()
  claim result.size == bands and keeps(result, kept_bands)
  claim every scale in result { scale.numerator.value() > 0 }

  var scales = List.filled(bands, Fraction.new(1))
  sharing = List.filled_by(bands, band => band).filter(band => not kept_bands.has(band))
  last = sharing.last() else return scales

  var rest: Positive = divided(Fraction.new(1), determinant.abs())
  share = root_of(rest, sharing.size)
  for band in sharing[..sharing.size - 1] {
    invariant scales.size == bands and keeps(scales, kept_bands)

    scales[band] = share
    rest = divided(rest, share)
  }

  scales[last] = rest
  scales
}
