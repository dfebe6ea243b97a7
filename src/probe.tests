import random
import ./factor { factor }
import ./helpers { Bands, any_order }
import ./matrices { rounded_matrix, turned_matrix }

type Nonzero = i8 where it != 0

test "a probe vanishes just when its fraction is zero" (a: i8, b: Nonzero, c: Nonzero, d: Nonzero) {
  (x, y) = (Fraction.new(a, b), Fraction.new(c, d))
  (p, q) = (Probe.ratio(a, b), Probe.of(y))
  (found, exact) = each(
    (some(p.plus(q)), some(x.add(y))),
    (some(p.minus(q)), some(x.sub(y))),
    (some(p.times(q).magnitude()), some(x.mul(y).abs())),
    (p.over(q), x.div(y)),
  )

  (probe, fraction) = (found else panic("y isn't zero"), exact else panic("y isn't zero"))
  hair = Fraction.parse("1e-40") else panic("it's a number")
  expect probe.minus(Probe.of(fraction)).value.abs() < 1e-11
  expect probe.minus(Probe.of(fraction)).above == 0
  expect not probe.minus(Probe.of(fraction.add(hair))).vanishes()
  expect probe.vanishes() == fraction.is_zero()
}

expect not Probe.ratio(prime, 1).vanishes()

test "an order that probes can factor has the same shears in fractions" (
  bands: Bands<1, 6>,
  seed: u64,
) {
  var rng = random.new(seed)
  matrix = each(rounded_matrix(bands, seed), turned_matrix(bands, seed))
  probes = matrix.rows.map(row => row.map(Probe.of))
  for _ in 0..10 {
    order = any_order(bands, edit rng)
    found = factor(probes, order) else continue
    exact = factor(matrix.rows, order) else panic("fractions can factor it too")
    expect found.outputs == exact.outputs and found.shears.size == exact.shears.size
    for at, shear in exact.shears {
      expect found.shears[at].coefficients.map(x => x.above == 0)
        == shear.coefficients.map(x => x.is_zero())
    }
  }
}
