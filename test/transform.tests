// Compares transforms in place with the plain version.
import lifting { Layout, Matrix, Options, Plan, Range }
import random
import ../src/cases { laid_out }
import ../src/helpers { Bands, any_pixels }
import ../src/matrices { any_matrix }
import ../src/model
import ./common { round_trip }

fn pixels_for(plan: Plan, count: Size, seed: u64) -> List<List<Int>> {
  var rng = random.new(seed)
  any_pixels(count, plan.band_count(), plan.input_range, edit rng, end_share: 0.5)
}

fn plain_forward(plan: Plan, pixels: [List<Int>]) -> List<List<Int>> {
  pixels.map(pixel => model.forward(plan.steps, plan.outputs, pixel).pixel)
}

fn expect_plain_outputs(plan: Plan, pixels: [List<Int>], layout: Layout) {
  expect round_trip(plan, laid_out(pixels, layout), layout)
    == laid_out(plain_forward(plan, pixels), layout)
}

type SampleBits = Int where 1 <= it <= 20
type Pixels = Int where 0 <= it <= 600

test "both directions agree with the plain version" (
  bands: Bands<1, 5>,
  seed: u64,
  bits: SampleBits,
  count: Pixels,
  layout: Layout,
) {
  plan = Plan.new(any_matrix(bands, seed), Range.signed(bits))
  expect_plain_outputs(plan, pixels_for(plan, count, seed), layout)
}

test "any number of bands works, at the edges of blocks" {
  plan = Plan.new(any_matrix(each(1..=9), 7), Range.unsigned(12))
  for count in [0, 1, 15, 127, 129, 255, 256, 257, 512] {
    for layout in Layout.all {
      expect_plain_outputs(plan, pixels_for(plan, count, 1), layout)
    }
  }
}

test "samples can fill an i32, and sums either kind of lane" {
  plan = Plan.new(Matrix.parse(matrices.rotation), Range.signed(31), options: Options {
    max_width: each(64, 40),
  })

  expect plan.band_width == 32
  expect_plain_outputs(plan, pixels_for(plan, 300, 2), :interleaved)

  narrow =
    Plan.new(Matrix.parse(matrices.rotation), Range.signed(16), options: Options { max_width: 32 })
  expect narrow.width == 32
  expect_plain_outputs(narrow, pixels_for(narrow, 300, 2), :interleaved)
}

test "a partial pixel is refused" {
  plan = Plan.new(Matrix.parse(matrices.color), Range.unsigned(8))
  var data: List<i32> = [1, 2, 3, 4]
  expect plan.forward(edit data) fails :partial_pixel
  expect plan.inverse(edit data) fails :partial_pixel
  expect data == [1, 2, 3, 4]
}

test "a sample out of range is refused, and nothing changes" (
  bands: Bands<1, 5>,
  seed: u64,
  at: Pixels,
  layout: Layout,
  stray: i32,
) {
  plan = Plan.new(any_matrix(bands, seed), Range.unsigned(10))
  var pixels = pixels_for(plan, 700, seed)
  pixels[at][at % bands] = if 0 <= stray < 1024 { 1024 } else { stray }
  pixels[699][0] = -1
  var data = laid_out(pixels, layout)
  expect plan.forward(edit data, layout) fails :out_of_range(at)
  expect data == laid_out(pixels, layout)
}

test "the inverse takes a damaged pixel only if it could have been an output" (
  bands: Bands<1, 5>,
  seed: u64,
  at: Pixels,
  layout: Layout,
  stray: i32,
) {
  plan = Plan.new(any_matrix(bands, seed), Range.unsigned(10))
  var pixels = plain_forward(plan, pixels_for(plan, 700, seed))
  pixels[at][at % bands] = stray
  restored = pixels.map(pixel => model.inverse(plan.steps, plan.outputs, pixel).pixel)
  var data = laid_out(pixels, layout)
  if restored[at].all(sample => 0 <= sample < 1024) {
    plan.inverse(edit data, layout)
    expect data == laid_out(restored, layout)
  } else {
    expect plan.inverse(edit data, layout) fails :not_an_output(at)
    expect data == laid_out(pixels, layout)
  }
}

test "a rounded reflection keeps its signs when it's rescaled as the README says" {
  rounded = Matrix.parse("0.707107 0.707107; 0.707107 -0.707107")
  plan = Plan.new(rounded.with_row_divided(0, rounded.determinant().abs()), Range.unsigned(12))
  var data: List<i32> = [2000, 1000]
  plan.forward(edit data)
  expect data == [2121, 707]
}
