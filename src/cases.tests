// Steps for testing the vector code. They're drawn at random, so they reach corners of its
// arithmetic that plans seldom do.
import random
import ./bounds { Bounds, Tracker }
import ./factor { Output }
import ./fraction { Fraction }
import ./helpers { any_order }
import ./layout { Layout }
import ./model
import ./range { Range }
import ./step { Step }
import ./whole { WholeRow }

pub data Case { input: Range, steps: List<Step>, outputs: List<Output>, bounds: Bounds }

// Returns none if a band could outgrow an i32.
pub fn Case.of(input: Range, steps: [Step], outputs: [Output]) -> Case? {
  var tracker = Tracker.new(outputs.size, input)
  for step in steps { tracker = try tracker.after(step) }
  zeros = outputs.map(_ => WholeRow.of(outputs.map(_ => Fraction.new(0))))
  Case { input, steps, outputs, bounds: try tracker.finish(zeros, outputs) }
}

// The weights have up to `weight_bits` bits. If `is_chained`, the steps' targets are in the order
// of a dense plan's.
pub fn any_case(
  bands: Size,
  input: Range,
  weight_bits: Int,
  is_chained: Bool,
  edit rng: random.Rng,
) -> Case? {
  order = any_order(bands, edit rng)
  steps = List.filled_by(if is_chained { bands + 1 } else { rng.below(bands + 3) }, at => {
    target = if is_chained { order[(at + bands - 1) % bands].column } else { rng.below(bands) }
    weights = List.filled_by(bands, band => if band == target or rng.below(8) == 0 {
      i32(0)
    } else {
      i32(rng.below(1 << weight_bits) - (1 << (weight_bits - 1)))
    })

    Step { target, weights, shift: (weight_bits + bands / 4 - rng.below(3)).clamp(0, 31) }
  })

  var outputs = List.filled(bands, Output { band: 0, is_negated: false })
  for pivot in order {
    outputs[pivot.row] = Output { band: pivot.column, is_negated: rng.below(2) == 0 }
  }

  Case.of(input, steps, outputs)
}

pub fn Case.plain_forward(self, pixels: [List<Int>]) -> List<List<Int>> {
  pixels.map(pixel => model.forward(@steps, @outputs, pixel).pixel)
}

pub fn laid_out(pixels: [List<Int>], layout: Layout) -> List<i32> {
  first = pixels.first() else return []
  ordered = match layout {
    :interleaved => pixels.flatten()
    :planar => List.filled_by(first.size, band => pixels.map(pixel => pixel[band])).flatten()
  }

  ordered.map(sample => i32(sample))
}
