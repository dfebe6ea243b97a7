import ./helpers { Bands, all_orders, exact_draft }
import ./matrices { Kind, any_kept_bands, measured_matrix }
import ./matrix { Matrix }
import ./scaling { shared_scales }

fn expect_least_limit(measured: Matrix, kept_bands: [Int]) {
  scaling =
    Scaling.new(measured, shared_scales(measured.size(), measured.determinant(), kept_bands))
  var allowance = Allowance.new(scaling, Range.unsigned(8), max_orders: 15_000, max_error: -1.0)
  candidates = allowance.candidates(64)
  for order in all_orders(measured.size()) {
    rival = exact_draft(scaling.matrix, order, Range.unsigned(8), 64) else continue
    largest = scaling.band_errors(rival.bounds).max() else panic("there's a band")
    expect allowance.least_limit(candidates) <= largest * 1.001
  }
}

test "no order meets a lower limit than the search's, whichever bands are kept" (
  kind: Kind,
  bands: Bands<2, 3>,
  seed: u64,
) {
  expect_least_limit(measured_matrix(kind, bands, seed), any_kept_bands(bands, seed))
}

test "no order of JPEG's color transform meets a lower limit than the search's" {
  expect_least_limit(Matrix.parse(matrices.luma_chroma), [each(0..3)])
}

test "no order meets a lower limit than the search's, with scales further apart than any float" {
  expect_least_limit(Matrix.parse("0.6e-400 -0.8e-400; 0.8 0.6"), [1])
  expect_least_limit(Matrix.parse("0.6e400 -0.8e400; 0.8 0.6"), [1])
  expect_least_limit(Matrix.parse("1 0 0; 0.1e-400 0.6e-400 -0.8e-400; 0 0.8e-400 0.6e-400"), [0])
}
