// Transforms samples in place, a block at a time, in a single pass over memory.
import parallel
import ./block { Count, Direction, Upcoming, block_pixels }
import ./bounds { Bounds }
import ./factor { Output }
import ./layout { Layout, load_planes, store_planes }
import ./shuffle { gather, scatter }
import ./program { Program }
import ./range { Range }
import ./step { Step }

pub type Kernel { bands: Size, forward: Program, inverse: Program }

pub Kernel is Equal

pub fn Kernel.new(input: Range, steps: [Step], bounds: Bounds, outputs: [Output]) -> Kernel {
  Kernel {
    bands: outputs.size,
    forward: Program.new(input, steps, bounds, outputs, :forward),
    inverse: Program.new(input, steps, bounds, outputs, :inverse),
  }
}

// Transforms every pixel and returns none, or changes nothing and returns the first pixel that
// isn't permitted.
pub fn Kernel.run(self, edit samples: [i32], layout: Layout, direction: Direction) -> Size? {
  // A thread can only be given one stretch of the samples, and a planar pixel is in several.
  if layout is :interleaved and samples.size > thread_pixels * @bands {
    @run_in_parts(edit samples, direction, thread_pixels)
  } else {
    @run_in_order(edit samples, layout, direction)
  }
}

// The pixels that a thread takes at a time, which are about a tenth of a millisecond's work.
const thread_pixels = 1 << 16

fn Kernel.run_in_parts(
  self,
  edit samples: [i32],
  direction: Direction,
  part_pixels: Size,
) -> Size? {
  require part_pixels > 0

  part_size = part_pixels * @bands
  bounds =
    List.filled_by(samples.size.ceil_div(part_size) + 1, at => min(at * part_size, samples.size))
  refusals = parallel.map_parts(
    edit samples,
    bounds,
    (_, edit part) => @run_in_order(edit part, :interleaved, direction),
  )
  first = try refusals.find_where(refusal => refusal is not none)

  // A part that was refused has already been put back.
  parallel.parts(edit samples, bounds, (at, edit part) => {
    if refusals[at] is none {
      @undo_first(edit part, part.size / @bands, :interleaved, direction)
    }
  })

  refusals[first].map(pixel => first * part_pixels + pixel)
}

fn Kernel.run_in_order(self, edit samples: [i32], layout: Layout, direction: Direction) -> Size? {
  refused = try @run_first(edit samples, samples.size / @bands, layout, direction)

  // Checking all the samples first would take a second pass. Instead, the blocks that are done are
  // put back.
  @undo_first(edit samples, refused - refused % block_pixels, layout, direction)
  refused
}

fn Kernel.undo_first(self, edit samples: [i32], pixels: Size, layout: Layout, done: Direction) {
  opposite: Direction = if done is :forward { :inverse } else { :forward }
  if @run_first(edit samples, pixels, layout, opposite) is not none {
    panic("each direction accepts what the other makes")
  }
}

// Stops at the first pixel that's refused, and returns it. Nothing in that pixel's block is stored.
fn Kernel.run_first(
  self,
  edit samples: [i32],
  pixels: Size,
  layout: Layout,
  direction: Direction,
) -> Size? {
  program = if direction is :forward { @forward } else { @inverse }
  var space = program.new_block()
  plane_size = samples.size / @bands
  lead = @lead()
  for first in 0..pixels by block_pixels {
    count: Count = min(pixels - first, block_pixels)
    match layout {
      :interleaved => {
        gather(samples[first * @bands..], count, program.load_slots, edit space.rows)
        upcoming = Upcoming { samples, start: (first + lead) * @bands, stride: block_pixels }
        if program.run(edit space, count, upcoming) is some(pixel) { return first + pixel }
        scatter(
          edit samples[first * @bands..(first + count) * @bands],
          count,
          program.store_slots,
          space.rows,
        )
      }
      :planar => {
        load_planes(samples[first..], plane_size, count, program.load_slots, edit space.rows)
        ahead = first + lead
        upcoming = Upcoming {
          samples,
          start: if ahead < pixels { ahead } else { ahead - pixels + samples.size },
          stride: plane_size,
        }

        if program.run(edit space, count, upcoming) is some(pixel) { return first + pixel }
        store_planes(edit samples[first..], plane_size, count, program.store_slots, space.rows)
      }
    }
  }

  none
}

fn Kernel.lead(self) -> Size { (lead_samples / @bands).round_up(block_pixels) }
const lead_samples = 768
