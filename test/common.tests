// What the tests of the public calls share.
import lifting { Layout, Matrix, Options, Plan, Range }
import ../src/matrices { luma_chroma }

// JPEG's color transform of 8-bit samples, with its brightness kept.
pub fn color_plan(options: Options = Options {}) -> Plan {
  Plan.from_measured(Matrix.parse(luma_chroma), Range.unsigned(8), :least_error, options, [0])
}

// Returns the transformed samples, once the inverse has been seen to restore them.
pub fn round_trip(plan: Plan, original: [i32], layout: Layout = :interleaved) -> List<i32> {
  var samples = copy original
  plan.forward(edit samples, layout)
  mixed = copy samples
  plan.inverse(edit samples, layout)
  expect samples == original
  mixed
}
