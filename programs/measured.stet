// Plans noise-weighted matrices of up to 24 bands, checks the plans on scans of 4.8 million
// samples, and prints how long planning took. test/measured.sh runs it.
import lifting { Fraction, Matrix, Options, Plan, Range }
import random
import ./support { cosine_entry, largest_error }

const sample_count = 4_800_000
const bits = 16

// A cosine transform in floats, with each input band divided by its noise.
fn weighted_matrix(bands: Size, edit rng: random.Rng) -> Matrix {
  noises = List.filled_by(bands, _ => 10.0 + 20.0 * rng.float())
  Matrix.new(List.filled_by(bands, row => List.filled_by(bands, column => {
    Fraction.of_float(cosine_entry(bands, row, column) / noises[column]) else panic("it's finite")
  })))
}

// Whether each output is within its band's error, and a saved copy of the plan restores the scan.
fn keeps_its_promises(plan: Plan, measured: Matrix, scan: [i32]) -> Bool {
  var samples = copy scan
  plan.forward(edit samples)

  bands = plan.band_count()
  rows = measured.rows.map(row => row.map(entry => entry.to_float()))
  scales = plan.scales.map(scale => scale.to_float())
  for first in 0..scan.size by bands {
    for band, row in rows {
      var exact = 0.0
      for column, entry in row { exact += entry * F64(scan[first + column]) }
      miss = (F64(samples[first + band]) / scales[band] - exact).abs()
      if miss > plan.band_errors[band] { return false }
    }
  }

  opened = Plan.from_json(plan.to_json())
  opened.inverse(edit samples)
  opened == plan and samples == scan
}

fn try_matrix(measured: Matrix, kept_bands: [Int], scan: [i32]) -> Bool {
  input = Range.unsigned(bits)
  start = Clock.monotonic()
  closest = Plan.from_measured(measured, input, kept_bands: kept_bands)

  planned = Clock.monotonic()
  max_error = 2.0 * largest_error(closest)
  narrowest = Plan.from_measured(measured, input, :least_width, Options { max_error }, kept_bands)
  Console.print(
    "{measured.size()} bands, keeping {kept_bands}: {closest.width} bits in {planned - start}, and with twice the error {narrowest.width} bits in {Clock.monotonic() - planned}"
  )

  tighter = Options { max_error, max_width: narrowest.width - 1 }
  _ = Plan.from_measured(measured, input, :least_width, tighter, kept_bands) catch _ {
    return largest_error(narrowest) <= max_error
      and keeps_its_promises(closest, measured, scan)
      and keeps_its_promises(narrowest, measured, scan)
  }

  false
}

fn main() -> u8 {
  var rng = random.new(1)
  scan = List.filled_by(sample_count, _ => i32(rng.below(1 << bits)))
  for bands in [4, 5, 8, 16, 24] {
    measured = weighted_matrix(bands, edit rng)
    if not (try_matrix(measured, [], scan) and try_matrix(measured, [0], scan)) {
      Log.line("a plan broke a promise, or wasn't as narrow as its error limit allows")
      return 1
    }
  }

  0
}
