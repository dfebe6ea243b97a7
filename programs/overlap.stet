// Times the planning of band-overlap matrices, whose far entries are hundreds of digits below 1.
// test/overlap.sh runs it on a few. With the argument `sweep`, which slow/overlap_sweep.sh gives,
// it tries many more sigmas and requests, and takes a few minutes.
import lifting { Fraction, Matrix, Options, Plan, Range, Refusal }
import ./support { overlap, overlap_matrix }

const bands = 24
const input = Range.unsigned(16)

fn decimal_matrix(sigma: F64) -> Matrix {
  rows = List.filled_by(bands, i => List.filled_by(bands, j => "{overlap(sigma, i, j)}").join(" "))
  Matrix.parse(rows.join("; "))
}

type Missed { what: Text }

Missed is Shown {
  fn text(self) -> Text { @what }
}

type Answer = planned(Plan) | refused(Refusal)

// Fails if the answer is later than the README promises.
fn timed(name: Str, measured: Matrix, options: Options, kept_bands: [Int]) -> Answer {
  start = Clock.monotonic()
  answer = Answer.planned(
    Plan.from_measured(measured, input, :least_error, options, kept_bands)
  ) catch refusal {
    Answer.refused(refusal)
  }

  taken = Clock.monotonic() - start
  Console.print("{name}: {if answer is :planned(_) { "planned" } else { "refused" }} in {taken}")
  if taken > (if options.max_error is none { 10s } else { 30s }) {
    fail Missed { what: "{name} took {taken}" }
  }

  answer
}

fn check_refusal() {
  answer = timed("sigma 0.2, in 16 bits", decimal_matrix(0.2), Options { max_width: 16 }, [])
  if answer is not :refused(:too_wide(16)) { fail Missed { what: "16 bits aren't too few" } }
}

fn check_plan(sigma: F64) {
  measured = decimal_matrix(sigma)
  answer = timed("sigma {sigma}, error limit 2", measured, Options { max_error: 2.0 }, [0])
  :planned(plan) = answer else fail Missed { what: "sigma {sigma} was refused" }
  if plan.band_errors.any(error => error > 2.0) or plan.scales[0] != Fraction.new(1) {
    fail Missed { what: "sigma {sigma} broke its limit, or scaled its kept band" }
  }

  opened = Plan.from_json(plan.to_json())
  faint = overlap(sigma, 0, 7)
  if faint == 0.0
      or opened.measured_matrix != measured
      or opened.matrix.rows[0][7].to_float() != faint {
    fail Missed { what: "sigma {sigma} lost an entry" }
  }

  pixel = List.filled_by(bands, band => i32(65535 * (band % 2)))
  var samples = copy pixel
  plan.forward(edit samples)
  opened.inverse(edit samples)
  if samples != pixel { fail Missed { what: "sigma {sigma} lost a pixel" } }
}

// Under about 0.026, every entry off the diagonal is 0. From about 3, the matrix is too wide.
const sigmas = [0.03, 0.05, 0.08, 0.12, 0.15, 0.2, 0.25, 0.3, 0.35, 0.4, 0.5, 0.7, 1.0, 2.0, 3.0]

fn sweep() {
  requests = [
    ("no limit", Options {}),
    ("17 bits", Options { max_width: 17 }),
    ("32 bits", Options { max_width: 32 }),
    ("error limit 0", Options { max_error: 0.0 }),
    ("error limit 2", Options { max_error: 2.0 }),
  ]

  for sigma in sigmas {
    for (name, options) in requests {
      _ = timed("sigma {sigma} in decimal, {name}", decimal_matrix(sigma), options, [0])
      _ = timed("sigma {sigma} in binary, {name}", overlap_matrix(bands, sigma), options, [])
    }
  }
}

fn main() {
  if Env.args().any(word => "{word}" == "sweep") { return sweep() }
  check_refusal()
  check_plan(0.2)
  check_plan(0.5)
}
