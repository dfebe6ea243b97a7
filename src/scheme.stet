// What a plan does to a pixel, in numbers that can't overflow. Every claim about a plan's bounds,
// and about the code that runs it, is in these terms.
import ./block { Direction }
import ./factor { Output }
import ./range { Range }
import ./step { Step, step_is_undone }

// The steps are run on an in-range pixel, and then its bands are reordered and some are negated.
pub data Scheme { input: Range, steps: List<Step>, outputs: List<Output> }
  where is_well_formed(steps, outputs)

pub fn Scheme.new(input: Range, steps: [Step], outputs: [Output]) -> Scheme? {
  claim if result is some(made) {
    made.input == input and made.steps == steps and made.outputs == outputs
  }

  if is_well_formed(steps, outputs) { Scheme { input, steps, outputs } } else { none }
}

// Each band has one weight in each step, and goes to one output.
fn is_well_formed(steps: [Step], outputs: [Output]) -> Bool {
  outputs.size > 0
    and steps.all(step => step.weights.size == outputs.size)
    and outputs.all(output => output.band < outputs.size)
    and (every band in 0..outputs.size { outputs.any(output => output.band == band) })
    and every row, output in outputs { outputs[..row].all(other => other.band != output.band) }
}

pub fn Scheme.bands(self) -> Size { @outputs.size }

// A claim about every Pixel covers any number of bands, of any size.
pub spec data Pixel { bands: List<Int> }

// A scheme knows nothing of gaps, so this says less than `Transform.permits` does.
pub spec fn Scheme.is_in_range(self, pixel: Pixel) -> Bool {
  pixel.bands.size == @outputs.size
    and every sample in pixel.bands { @input.low <= sample <= @input.high }
}

// The bands after the first `count` steps.
pub spec fn Scheme.stage(self, pixel: Pixel, count: Int) -> [Int] {
  require pixel.bands.size == @outputs.size, 0 <= count <= @steps.size
  claim result.size == @outputs.size

  if count == 0 { pixel.bands } else { @steps[count - 1].done(@stage(pixel, count - 1)) }
}

// The transformed pixel.
pub spec fn Scheme.mixed(self, pixel: Pixel) -> [Int] {
  require pixel.bands.size == @outputs.size

  @outputs.map(output => signed(@stage(pixel, @steps.size)[output.band], output.is_negated))
}

// Whether `to` is the right result for `from`. Either way, one is an in-range pixel and the other
// is what the scheme makes of it.
pub spec fn Scheme.turns(self, direction: Direction, from: [Int], to: [Int]) -> Bool {
  opaque

  (original, mixed) = if direction is :forward { (from, to) } else { (to, from) }
  @is_in_range(Pixel { bands: original }) and @mixed(Pixel { bands: original }) == mixed
}

// Whether there's a right result. If not, the pixel has to be refused.
pub spec fn Scheme.accepts(self, direction: Direction, from: [Int]) -> Bool {
  opaque

  any to: Pixel { @turns(direction, from, to.bands) }
}

pub spec fn signed(value: Int, is_negated: Bool) -> Int {
  if is_negated { -value } else { value }
}

// No two pixels are transformed to the same one, whatever the weights, the shifts, the order of the
// outputs and their signs are. So there's only one pixel that the inverse can give back.
pub proof fn nothing_is_lost(scheme: Scheme, a: Pixel, b: Pixel) {
  require a.bands.size == scheme.outputs.size, b.bands.size == scheme.outputs.size
  require scheme.mixed(a) == scheme.mixed(b)
  claim a == b

  steps_lose_nothing(scheme, a, b, scheme.steps.size)
}

proof fn steps_lose_nothing(scheme: Scheme, a: Pixel, b: Pixel, count: Int) {
  require a.bands.size == scheme.outputs.size, b.bands.size == scheme.outputs.size
  require 0 <= count <= scheme.steps.size, scheme.stage(a, count) == scheme.stage(b, count)
  claim a == b

  if count > 0 {
    step_is_undone(scheme.steps[count - 1], scheme.stage(a, count - 1))
    step_is_undone(scheme.steps[count - 1], scheme.stage(b, count - 1))
    steps_lose_nothing(scheme, a, b, count - 1)
  }
}

pub proof fn forward_accepts_what_is_in_range(scheme: Scheme, from: [Int]) {
  claim scheme.accepts(:forward, from) == scheme.is_in_range(Pixel { bands: from })

  if scheme.is_in_range(Pixel { bands: from }) {
    unfold scheme.turns(:forward, from, scheme.mixed(Pixel { bands: from }))
  }
}

// The other direction accepts the result, and can only give back the pixel that it came from.
pub proof fn turning_is_undone(
  scheme: Scheme,
  direction: Direction,
  opposite: Direction,
  from: [Int],
  to: [Int],
  back: [Int],
) {
  require opposite != direction, scheme.turns(direction, from, to)
  claim scheme.accepts(opposite, to)
  claim if scheme.turns(opposite, to, back) { back == from }

  if direction is :forward and scheme.turns(opposite, to, back) {
    nothing_is_lost(scheme, Pixel { bands: from }, Pixel { bands: back })
  }
}
