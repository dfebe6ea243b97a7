// Runs a program over pixels, moving each block of them between the caller's samples and its rows.
// Band b of the samples goes with rows[slots[b]], so reordering the bands costs nothing.
//
// Each run stops at the first pixel that's refused, and returns it. Nothing in that pixel's block
// is stored. `call_size` is how many samples the caller gave, of which these may be a part.
import ./block { Count, Row, Upcoming, block_pixels, lanes }
import ./program { Program }
import ./shuffle { gather, scatter }

// Interleaved samples have each pixel's bands together, as in RGBRGB. Planar ones have all of one
// band before the next, as in RRGGBB.
pub type Layout = interleaved | planar

pub fn run_interleaved(
  program: Program,
  edit samples: [i32],
  pixels: Size,
  call_size: Size,
) -> Size? {
  bands = program.bands()
  var space = program.new_block()
  lookahead = Lookahead.new(bands, pixels, call_size, bands)
  for first in 0..pixels by block_pixels {
    invariant space.rows.size == bands

    count: Count = min(pixels - first, block_pixels)
    edit part = samples[first * bands..(first + count) * bands]
    gather(part, count, program.load_slots, edit space.rows)
    upcoming = Upcoming { samples: part, start: lookahead.from(first), stride: block_pixels }
    if program.run(edit space, count, upcoming) is some(pixel) { return first + pixel }
    scatter(edit part, count, program.store_slots, space.rows)
  }

  none
}

pub fn run_planar(program: Program, edit samples: [i32], pixels: Size, call_size: Size) -> Size? {
  plane_size = call_size / program.bands()
  var space = program.new_block()
  lookahead = Lookahead.new(program.bands(), pixels, call_size, 1)
  for first in 0..pixels by block_pixels {
    count: Count = min(pixels - first, block_pixels)
    edit part = samples[first..]
    load_planes(part, plane_size, count, program.load_slots, edit space.rows)
    upcoming = Upcoming { samples: part, start: lookahead.from(first), stride: plane_size }
    if program.run(edit space, count, upcoming) is some(pixel) { return first + pixel }
    store_planes(edit part, plane_size, count, program.store_slots, space.rows)
  }

  none
}

// Says which samples to fetch early. The pixels after a run's last belong to another core, or to
// another band. But a caller who goes a line at a time will probably give this core the same part
// of the next line, so that's fetched instead.
pub type Lookahead { lead: Int, turning_point: Int, lead_to_next_call: Int }

// About as many samples as are transformed while memory answers.
const lead_samples = 1024

pub fn Lookahead.new(bands: Size, pixels: Size, call_size: Size, pixel_size: Size) -> Lookahead {
  lead = (lead_samples / bands).round_up(block_pixels)
  blocks_end = pixels.round_up(block_pixels)
  Lookahead {
    lead: lead * pixel_size,
    turning_point: blocks_end - lead,
    lead_to_next_call: (lead - blocks_end) * pixel_size + call_size,
  }
}

// Returns how far ahead of this pixel the samples are.
pub fn Lookahead.from(self, pixel: Size) -> Int {
  if pixel < @turning_point { @lead } else { @lead_to_next_call }
}

simd fn load_planes(
  samples: [i32],
  plane_size: Size,
  count: Count,
  slots: [Size],
  edit rows: [Row],
) {
  for band, slot in slots {
    copy_pixels(samples[band * plane_size..], count, edit rows[slot][..])
  }
}

simd fn store_planes(
  edit samples: [i32],
  plane_size: Size,
  count: Count,
  slots: [Size],
  rows: [Row],
) {
  for band, slot in slots {
    copy_pixels(rows[slot], count, edit samples[band * plane_size..])
  }
}

// A call to copy so little would take longer than the copying.
pub inline fn copy_pixels(from: [i32], count: Count, edit to: [i32]) {
  if count == block_pixels {
    copy_array<block_pixels>(from[..block_pixels], edit to[..block_pixels])
  } else if count >= lanes {
    for next in 0..count by lanes {
      at = min(next, count - lanes)
      copy_array<lanes>(from[at..at + lanes], edit to[at..at + lanes])
    }
  } else {
    for at in 0..count { to[at] = from[at] }
  }
}

inline fn copy_array<n>(from: [i32], edit to: [i32]) {
  require from.size == n, to.size == n

  for at in 0..n by lanes {
    var vector = [i32(0); lanes]
    for k in 0..lanes { vector[k] = from[at + k] }
    for k in 0..lanes { to[at + k] = vector[k] }
  }
}
