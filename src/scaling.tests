import ./helpers { Bands }
import ./matrices { Kind, any_kept_bands, measured_matrix }

fn scales_text(determinant: Str, bands: Size, kept_bands: [Int]) -> Text {
  "{shared_scales(bands, Fraction.parse(determinant) else panic("it's a number"), kept_bands)}"
}

expect scales_text("-27", 3, []) == "[1/3, 1/3, 1/3]"
expect scales_text("-2", 2, [0, 1]) == "[1, 1]"
expect scales_text("2", 4, [3, 1, 3]) == "[707107/1000000, 1, 500000/707107, 1]"

test "the bands that aren't kept share a scale that makes the determinant 1 or -1" (
  kind: Kind,
  bands: Bands<1, 8>,
  seed: u64,
) {
  (measured, kept_bands) = (measured_matrix(kind, bands, seed), any_kept_bands(bands, seed))
  scaling = Scaling.new(measured, shared_scales(bands, measured.determinant(), kept_bands))
  expect scaling.matrix.determinant() == Fraction.new(measured.determinant().numerator.sign())

  var shares = List<Fraction>(), restored = copy scaling.matrix
  for band, scale in scaling.scales {
    if kept_bands.has(band) { expect scale == Fraction.new(1) } else { shares.push(scale) }
    restored = restored.with_row_divided(band, scale)
  }

  expect restored == measured
  last = shares.pop() else panic("some band isn't kept")
  for share in shares {
    expect share == shares[0] and (last.to_float() / share.to_float() - 1.0).abs() < 5e-6 * 8.0
  }
}
