// Mixes the three spectral bands of a core scan, and then restores them from a saved plan.
import lifting { Matrix, Plan, Range }

// This rotation gives a weighted brightness, and two contrasts between the bands.
const mixing = """
   2/3   2/3   1/3
  -2/3   1/3   2/3
   1/3  -2/3   2/3
  """

const pixel_count = 1_000_000

// Makes up a scan of light and dark layers, with each band a little brighter than the one before.
fn scan() -> List<i32> {
  List.filled_by(3 * pixel_count, at => i32(800 + at / 3 * 7 % 2500 + at % 3 * 250 + at % 13))
}

fn main() {
  matrix = Matrix.parse(mixing)
  twelve_bits = Range.unsigned(12)
  Console.print("Plans that are worth choosing among:")
  for plan in lifting.compare_plans(matrix, twelve_bits) {
    Console.print("  {plan.width} bits wide, error at most {plan.error_bound.to_fixed(3)}")
  }

  plan = Plan.new(matrix, twelve_bits)
  Console.print("The most accurate one's steps:")
  for at, step in plan.steps {
    Console.print("  band {step.target} += {plan.coefficients[at]}")
  }

  original = scan()
  var samples = copy original
  plan.forward(edit samples)
  Console.print("The first pixel, {original[..3]}, becomes {samples[..3]}")

  saved = plan.to_json()
  Plan.from_json(saved).inverse(edit samples)
  Console.print("All {pixel_count.with_commas()} pixels are restored: {samples == original}")

  _ = Plan.new(Matrix.parse("1 1; 1 -1"), twelve_bits) catch refusal {
    Console.print("A sum and a difference are refused: {refusal}")
  }
}
