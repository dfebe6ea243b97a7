// Times the planning of band-overlap matrices, whose far entries are hundreds of digits below 1.
import lifting { Fraction, Matrix, Options, Plan, Range, Refusal }

const bands = 24
const input = Range.unsigned(16)

fn overlap(sigma: F64, row: Int, column: Int) -> F64 {
  (-F64((row - column) * (row - column)) / (2.0 * sigma * sigma)).exp()
}

fn decimal_matrix(sigma: F64) -> Matrix {
  rows = List.filled_by(bands, i => List.filled_by(bands, j => "{overlap(sigma, i, j)}").join(" "))
  Matrix.parse(rows.join("; "))
}

type Missed { what: Text }

Missed is Shown {
  fn text(self) -> Text { @what }
}

type Answer = planned(Plan) | refused(Refusal)

// Fails if the answer is later than the README promises.
fn timed(name: Str, measured: Matrix, options: Options, kept_bands: [Int]) -> Answer {
  start = Clock.monotonic()
  answer = Answer.planned(
    Plan.from_measured(measured, input, :least_error, options, kept_bands)
  ) catch refusal {
    Answer.refused(refusal)
  }

  taken = Clock.monotonic() - start
  Console.print("{name}: {if answer is :planned(_) { "planned" } else { "refused" }} in {taken}")
  if taken > (if options.max_error is none { 10s } else { 30s }) {
    fail Missed { what: "{name} took {taken}" }
  }

  answer
}

fn check_refusal() {
  answer = timed("sigma 0.2, in 16 bits", decimal_matrix(0.2), Options { max_width: 16 }, [])
  if answer is not :refused(:too_wide(16)) { fail Missed { what: "16 bits aren't too few" } }
}

fn check_plan(sigma: F64) {
  measured = decimal_matrix(sigma)
  answer = timed("sigma {sigma}, error limit 2", measured, Options { max_error: 2.0 }, [0])
  :planned(plan) = answer else fail Missed { what: "sigma {sigma} was refused" }
  if plan.band_errors.any(error => error > 2.0) or plan.scales[0] != Fraction.new(1) {
    fail Missed { what: "sigma {sigma} broke its limit, or scaled its kept band" }
  }

  opened = Plan.from_json(plan.to_json())
  faint = overlap(sigma, 0, 7)
  if faint == 0.0
      or opened.measured_matrix != measured
      or opened.matrix.rows[0][7].to_float() != faint {
    fail Missed { what: "sigma {sigma} lost an entry" }
  }

  pixel = List.filled_by(bands, band => i32(65535 * (band % 2)))
  var samples = copy pixel
  plan.forward(edit samples)
  opened.inverse(edit samples)
  if samples != pixel { fail Missed { what: "sigma {sigma} lost a pixel" } }
}

fn main() {
  check_refusal()
  check_plan(0.2)
  check_plan(0.5)
}
