// Transforms samples in place, in a single pass over memory, sharing the pixels between cores.
part proofs/kernel

import parallel
import ./block { Direction, block_pixels }
import ./bounds { Bounds }
import ./layout {
  Layout, other_interleaved_pixels_are_kept, pixels_decide_the_samples, pixels_of, run_interleaved,
  run_planar, slice_has_its_pixels,
}
import ./pass { changed, has_passed, has_passed_parts }
import ./planes { most_planes, run_planes_in_parts }
import ./program { Program }
import ./transform { Transform, transform_is_undone, turned_is_accepted }

pub type Kernel { bands: Size, forward: Program, inverse: Program }
  claim @bands == @forward.bands(), are_opposite(@forward, @inverse), @forward.direction is :forward
  claim if @forward.is_provable() { @forward.is_exact() }
  claim if @inverse.is_provable() { @inverse.is_exact() }

pub Kernel is Equal

pub spec fn Kernel.transform(self) -> Transform { @forward.transform() }

pub spec fn Kernel.is_provable(self) -> Bool { @forward.is_provable() and @inverse.is_provable() }

pub fn Kernel.new(bounds: Bounds, no_data: i32?) -> Kernel {
  claim result.transform() == Transform { scheme: bounds.scheme, no_data }

  Kernel {
    bands: bounds.scheme.bands(),
    forward: Program.new(bounds, no_data, :forward),
    inverse: Program.new(bounds, no_data, :inverse),
  }
}

// Whether every pixel has been turned into the right one, or else the first that has no right
// result has been refused, and no sample has changed.
pub spec fn has_transformed(
  transform: Transform,
  direction: Direction,
  layout: Layout,
  before: [i32],
  after: [i32],
  refused: Size?,
) -> Bool {
  bands = transform.scheme.bands()
  (was, now) = (pixels_of(before, layout, bands), pixels_of(after, layout, bands))
  if refused is some(first) {
    after == before and is_first_refusal(transform, direction, was, first)
  } else {
    after.size == before.size
      and every at, pixel in was { transform.turns(direction, pixel, now[at]) }
  }
}

pub spec fn is_first_refusal(
  transform: Transform,
  direction: Direction,
  pixels: [List<Int>],
  first: Int,
) -> Bool {
  0 <= first < pixels.size
    and not transform.accepts(direction, pixels[first])
    and every at in 0..first { transform.accepts(direction, pixels[at]) }
}

// Transforms every pixel and returns none, or changes nothing and returns the first pixel that
// has no right result.
pub fn Kernel.run(self, edit samples: [i32], layout: Layout, direction: Direction) -> Size? {
  proved require samples.size % @transform().scheme.bands() == 0
  claim if @is_provable() {
    has_transformed(@transform(), direction, layout, old samples, samples, result)
  }

  is_shared = match layout {
    :interleaved => samples.size >= least_shared_samples
    :planar => samples.size >= least_shared_planar_samples and @bands <= most_planes
  }

  if not is_shared { return @run_in_order(edit samples, layout, direction) }
  part_pixels = min(max(samples.size / @bands / least_parts, 1), most_part_pixels)
  @run_in_parts(edit samples, layout, direction, part_pixels)
}

// Fewer samples than this are done before another core could join in. Planar ones need more to gain
// anything, since each core's prefetcher runs on into the next core's stretch of every plane.
const least_shared_samples = 10_000
const least_shared_planar_samples = 20_000
const least_parts = 4

// A part this long is about a tenth of a millisecond's work.
const most_part_pixels = 1 << 15

fn Kernel.programs(self, direction: Direction) -> (read Program, read Program) {
  if direction is :forward { (@forward, @inverse) } else { (@inverse, @forward) }
}

// Checking all the samples first would take a second pass. Instead, when a pixel is refused, the
// blocks that are done are put back.
fn Kernel.run_in_order(self, edit samples: [i32], layout: Layout, direction: Direction) -> Size? {
  proved require samples.size % @bands == 0
  claim if @is_provable() {
    has_transformed(@transform(), direction, layout, old samples, samples, result)
  }

  (program, opposite) = @programs(direction)
  spec start = pixels_of(samples, layout, @bands)
  outcome = run_pixels(program, edit samples, layout, 0, samples.size / @bands)
  spec passed = pixels_of(samples, layout, @bands)
  refused = try outcome
  missed = run_pixels(opposite, edit samples, layout, 0, refused.round_down(block_pixels))
  proof if @is_provable() {
    now = pixels_of(samples, layout, @bands)
    pass_is_undone(program, opposite, start, passed, now, start.size, refused, missed)
    pixels_decide_the_samples(old samples, samples, layout, @bands)
  }

  // This step shows that the panic can't happen.
  prove if @is_provable() { missed is none }
  if missed is not none { panic("each direction accepts what the other makes") }
  refused
}

fn Kernel.run_in_parts(
  self,
  edit samples: [i32],
  layout: Layout,
  direction: Direction,
  part_pixels: Size,
) -> Size? {
  require part_pixels > 0
  proved require samples.size % @bands == 0
  claim if @is_provable() {
    has_transformed(@transform(), direction, layout, old samples, samples, result)
  }

  (program, opposite) = @programs(direction)
  pixels = samples.size / @bands
  var counts = List<Size>.filled(pixels / part_pixels, part_pixels)
  counts.push(pixels % part_pixels)
  spec (start, sizes) = (pixels_of(samples, layout, @bands), counts)
  proof parts_are_whole(pixels, part_pixels, counts)
  refusals = run_parts(program, edit samples, layout, part_pixels, counts)
  spec passed = pixels_of(samples, layout, @bands)
  first = refusals.find_where(refusal => refusal is not none) else {
    proof if @is_provable() {
      no_part_is_refused(program, start, passed, part_pixels, sizes, refusals)
    }

    return none
  }

  proof if @is_provable() {
    first_part_has_the_first(program, start, passed, part_pixels, sizes, refusals, first)
  }

  for part, refusal in refusals {
    invariant every at, count in counts {
      count == if at < part { changed(sizes[at], refusals[at]) } else { sizes[at] }
    }

    if refusal is some(pixel) { counts[part] = pixel.round_down(block_pixels) }
  }

  missed = run_parts(opposite, edit samples, layout, part_pixels, counts)
  proof if @is_provable() {
    now = pixels_of(samples, layout, @bands)
    parts_are_undone(
      program, opposite, start, passed, now, part_pixels, sizes, refusals, counts, missed,
    )
    pixels_decide_the_samples(old samples, samples, layout, @bands)
  }

  // This step shows that the panic can't happen.
  prove if @is_provable() {
    every refusal in missed { refusal is none }
  }

  if missed.any(refusal => refusal is not none) {
    panic("each direction accepts what the other makes")
  }

  refusals[first].map(pixel => first * part_pixels + pixel)
}

// Transforms the first few pixels of each part, as `counts` says, and returns the first that each
// part refused. The last part is the short one that's left over.
fn run_parts(
  program: Program,
  edit samples: [i32],
  layout: Layout,
  part_pixels: Size,
  counts: [Size],
) -> List<Size?> {
  spec bands = program.bands()
  spec start = pixels_of(old samples, layout, bands)

  proved require samples.size % bands == 0,
    part_pixels > 0,
    counts.size == start.size / part_pixels + 1
  claim result.size == counts.size
  claim if program.is_exact() {
    has_passed_all(program, start, pixels_of(samples, layout, bands), part_pixels, counts, result)
  }

  var refusals = List<Size?>.filled(counts.size, none)
  last = counts.size - 1
  match layout {
    :interleaved =>
      run_interleaved_parts(program, edit samples, part_pixels, counts, edit refusals[..last])
    :planar =>
      run_planes_in_parts(program, edit samples, part_pixels, counts, edit refusals[..last])
  }

  refusals[last] = run_pixels(program, edit samples, layout, last * part_pixels, counts[last])
  refusals
}

fn run_interleaved_parts(
  program: Program,
  edit samples: [i32],
  part_pixels: Size,
  counts: [Size],
  edit refusals: [Size?],
) {
  spec bands = program.bands()
  spec start = pixels_of(old samples, :interleaved, bands)

  proved require part_pixels > 0, refusals.size <= counts.size
  claim if program.is_exact() {
    has_passed_parts(
      program,
      start,
      pixels_of(samples, :interleaved, bands),
      part_pixels,
      counts,
      refusals,
    )
  }

  (part_size, call_size) = (part_pixels * program.bands(), samples.size)
  parallel.each_index(refusals.size, part => {
    spec before = samples
    refusals[part] =
      run_interleaved(program, edit samples.chunk(part, part_size), counts[part], call_size)
    proof if program.is_exact() {
      chunk_is_passed(
        program,
        start,
        before,
        samples,
        part_size,
        part_pixels,
        counts,
        refusals[..part + 1],
      )
    }
  })
}

fn run_pixels(
  program: Program,
  edit samples: [i32],
  layout: Layout,
  first: Size,
  count: Size,
) -> Size? {
  spec start = pixels_of(old samples, layout, program.bands())

  proved require first <= start.size, samples.size % program.bands() == 0
  claim if program.is_exact() {
    now = pixels_of(samples, layout, program.bands())
    now[..first] == start[..first]
      and has_passed(program, start[first..], now[first..], count, result)
  }

  if count == 0 { return none }

  if layout is :planar { return run_planar(program, edit samples, first, count) }
  call_size = samples.size
  refused = run_interleaved(program, edit samples[first * program.bands()..], count, call_size)
  proof {
    slice_has_its_pixels(old samples, program.bands(), first, start.size)
    slice_has_its_pixels(samples, program.bands(), first, start.size)
    other_interleaved_pixels_are_kept(
      old samples,
      samples,
      program.bands(),
      first,
      start.size - first,
    )
  }

  refused
}
