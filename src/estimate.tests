import random
import ./helpers { Bands, any_costs, any_order, any_range, any_width }
import ./matrices { Kind, matrix_of }
import ./matrix { Matrix }
import ./plain_draft { costliest, draft }

fn expect_plain_estimates(matrix: Matrix, seed: u64) {
  var rng = random.new(seed)
  rows = matrix.rows.map(row => row.map(entry => entry.to_float()))
  (input, max_width) = (any_range(edit rng), any_width(edit rng))
  costs = any_costs(rows.size, edit rng)
  var estimator = Estimator.new(rows, costs, input, max_width)

  // The second batch finds the scratch space as the first left it.
  for _ in 0..2 {
    orders = List.filled_by(lanes, _ => any_order(rows.size, edit rng))
    for lane, estimate in estimator.run(orders.flatten()) {
      expect estimate == draft(rows, orders[lane], input, max_width).map(plain => Estimate {
        error: costliest(plain.bounds.errors, costs),
        width: plain.bounds.width(),
        band_width: plain.bounds.band_width,
        step_count: plain.steps.size,
      })
    }
  }
}

test "each lane gives the plain draft's floats, to the last bit" (
  kind: Kind,
  bands: Bands<1, 7>,
  seed: u64,
) {
  expect_plain_estimates(matrix_of(kind, bands, seed), seed)
}

test "each lane gives the plain draft's floats for entries that are huge, tiny or beyond a float" {
  matrix = Matrix.parse(
    each(
      "1 1e400; 0 1",
      "1e400 1e400; 0 1e-400",
      "1e200 1; 0 1e-200",
      "1 2147483647.4; 0 -1",
      "1 0 -2147483648; 0 1 1e-14; 0 0 1",
      "1e-13 1; -1 0",
    )
  )

  for seed in 0..40 { expect_plain_estimates(matrix, u64(seed)) }
}
