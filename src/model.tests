// The plain version of a transform, for the other tests to compare with. It takes one pixel at a
// time, in numbers that are too wide to overflow, and keeps every value that it passes through.
import ./factor { Output }
import ./fraction { Fraction }
import ./range { Range }
import ./step { Step }

pub data Trace {
  pixel: List<Int>,

  // All that any band held.
  band_values: List<Int>,

  // For each step, its weights, products and running sums, and the amount that it added.
  step_values: List<List<i128>>,
}

pub fn forward(steps: [Step], outputs: [Output], pixel: [Int]) -> Trace {
  var trace = Trace { pixel: copy pixel, band_values: copy pixel, step_values: [] }
  for step in steps { trace.add(step, 1) }
  trace.pixel = outputs.map(output => trace.pixel[output.band] * sign_of(output))
  trace.band_values.extend(trace.pixel)
  trace
}

pub fn inverse(steps: [Step], outputs: [Output], pixel: [Int]) -> Trace {
  var trace = Trace { pixel: copy pixel, band_values: copy pixel, step_values: [] }
  for index, output in outputs { trace.pixel[output.band] = pixel[index] * sign_of(output) }
  trace.band_values.extend(trace.pixel)
  for step in reverse steps { trace.add(step, -1) }
  trace.step_values.reverse()
  trace
}

// Returns what either direction makes of any pixel, or none if it's refused. A gap stays as it is.
// Any other pixel needs an original that's in range, and mustn't come out as a gap.
pub fn around_gaps(
  steps: [Step],
  outputs: [Output],
  input: Range,
  no_data: Int,
  is_forward: Bool,
  pixel: [Int],
) -> List<Int>? {
  gap = List.filled(pixel.size, no_data)
  if pixel == gap { return copy pixel }
  original = if is_forward { copy pixel } else { inverse(steps, outputs, pixel).pixel }
  if not original.all(sample => input.has(sample)) { return none }
  turned = if is_forward { forward(steps, outputs, pixel).pixel } else { original }
  if turned == gap { none } else { turned }
}

fn sign_of(output: Output) -> Int {
  if output.is_negated { -1 } else { 1 }
}

fn Trace.add(edit self, step: Step, direction: Int) {
  var sum = i128(Int(2).pow(step.shift) / 2), values: List<i128> = [sum]
  for band, weight in step.weights {
    product = i128(weight) * @pixel[band]
    sum += product
    values.extend([i128(weight), product, sum])
  }

  amount = Int(sum >> step.shift)
  @pixel[step.target] += direction * amount
  @band_values.push(@pixel[step.target])
  @step_values.push(values + [i128(amount)])
}

pub fn is_held(value: i128, width: Int) -> Bool {
  limit = i128(1) << (width - 1)
  -limit <= value < limit
}

// Returns how far a result is from a row of the matrix times the pixel.
pub fn distance(row: [Fraction], pixel: [Int], take found: Fraction) -> Fraction {
  var difference = found
  for band, entry in row {
    difference = difference.sub(entry.mul(Fraction.new(pixel[band])))
  }

  difference.abs()
}

// Returns every pixel whose samples are all from the list.
pub fn all_pixels(bands: Size, samples: [Int]) -> List<List<Int>> {
  if bands == 0 { return [[]] }
  all_pixels(bands - 1, samples).flat_map(start => samples.map(sample => start + [sample]))
}
