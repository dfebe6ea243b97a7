// Transforms samples in place, in a single pass over memory, sharing the pixels between cores.
import parallel
import ./block { Direction, block_pixels }
import ./bounds { Bounds }
import ./layout { Layout, run_interleaved, run_planar }
import ./planes { most_planes, run_planes_in_parts }
import ./program { Program }

pub type Kernel { bands: Size, forward: Program, inverse: Program }

pub Kernel is Equal

pub fn Kernel.new(bounds: Bounds) -> Kernel {
  Kernel {
    bands: bounds.scheme.bands(),
    forward: Program.new(bounds, :forward),
    inverse: Program.new(bounds, :inverse),
  }
}

// Transforms every pixel and returns none, or changes nothing and returns the first pixel that
// isn't permitted.
pub fn Kernel.run(self, edit samples: [i32], layout: Layout, direction: Direction) -> Size? {
  is_shared = match layout {
    :interleaved => samples.size >= least_shared_samples
    :planar => samples.size >= least_shared_planar_samples and @bands <= most_planes
  }

  if not is_shared { return @run_in_order(edit samples, layout, direction) }
  part_pixels = min(max(samples.size / @bands / least_parts, 1), most_part_pixels)
  @run_in_parts(edit samples, layout, direction, part_pixels)
}

// Fewer samples than this are done before another core could join in. Planar ones need more to gain
// anything, since each core's prefetcher runs on into the next core's stretch of every plane.
const least_shared_samples = 10_000
const least_shared_planar_samples = 20_000
const least_parts = 4

// A part this long is about a tenth of a millisecond's work.
const most_part_pixels = 1 << 15

fn Kernel.programs(self, direction: Direction) -> (read Program, read Program) {
  if direction is :forward { (@forward, @inverse) } else { (@inverse, @forward) }
}

// Checking all the samples first would take a second pass. Instead, when a pixel is refused, the
// blocks that are done are put back.
fn Kernel.run_in_order(self, edit samples: [i32], layout: Layout, direction: Direction) -> Size? {
  (program, opposite) = @programs(direction)
  refused = try run_pixels(program, edit samples, layout, 0, samples.size / @bands)
  if run_pixels(opposite, edit samples, layout, 0, refused.round_down(block_pixels)) is not none {
    panic("each direction accepts what the other makes")
  }

  refused
}

fn Kernel.run_in_parts(
  self,
  edit samples: [i32],
  layout: Layout,
  direction: Direction,
  part_pixels: Size,
) -> Size? {
  require part_pixels > 0

  (program, opposite) = @programs(direction)
  pixels = samples.size / @bands
  var counts = List<Size>.filled(pixels / part_pixels, part_pixels)
  counts.push(pixels % part_pixels)
  refusals = run_parts(program, edit samples, layout, part_pixels, counts)
  first = try refusals.find_where(refusal => refusal is not none)

  for part, refusal in refusals {
    if refusal is some(pixel) { counts[part] = pixel.round_down(block_pixels) }
  }

  if run_parts(opposite, edit samples, layout, part_pixels, counts)
      .any(refusal => refusal is not none) {
    panic("each direction accepts what the other makes")
  }

  refusals[first].map(pixel => first * part_pixels + pixel)
}

// Transforms the first few pixels of each part, as `counts` says, and returns the first that each
// part refused. The last part is the short one that's left over.
fn run_parts(
  program: Program,
  edit samples: [i32],
  layout: Layout,
  part_pixels: Size,
  counts: [Size],
) -> List<Size?> {
  var refusals = List<Size?>.filled(counts.size, none)
  last = counts.size - 1
  match layout {
    :interleaved => {
      (part_size, call_size) = (part_pixels * program.bands(), samples.size)
      parallel.each_index(last, part => {
        refusals[part] =
          run_interleaved(program, edit samples.chunk(part, part_size), counts[part], call_size)
      })
    }
    :planar =>
      run_planes_in_parts(program, edit samples, part_pixels, counts, edit refusals[..last])
  }

  refusals[last] = run_pixels(program, edit samples, layout, last * part_pixels, counts[last])
  refusals
}

fn run_pixels(
  program: Program,
  edit samples: [i32],
  layout: Layout,
  first: Size,
  count: Size,
) -> Size? {
  if count == 0 { return none }
  call_size = samples.size
  match layout {
    :interleaved =>
      run_interleaved(program, edit samples[first * program.bands()..], count, call_size)
    :planar => run_planar(program, edit samples, first, count)
  }
}
