// Runs a program over pixels, moving each block of them between the caller's samples and its rows.
// Band b of the samples goes with rows[slots[b]], so reordering the bands costs nothing.
//
// Each run stops at the first pixel that's refused, and returns it. Nothing in that pixel's block
// is stored. `call_size` is how many samples the caller gave, of which these may be a part.
part proofs/layout

import ./block { Count, Row, Upcoming, block_pixels, column, lanes, picked }
import ./course { is_an_order }
import ./pass { block_is_refused, block_is_stored, differ_only_in, has_passed, holds }
import ./program { Program }
import ./shuffle { agree, agree_on, gather, scatter }

// Interleaved samples have each pixel's bands together, as in RGBRGB. Planar ones have all of one
// band before the next, as in RRGGBB.
pub type Layout = interleaved | planar

// The pixels that some samples stand for.
pub spec fn pixels_of(samples: [i32], layout: Layout, bands: Int) -> [List<Int>] {
  opaque

  require bands > 0
  claim result.size == samples.size / bands and every pixel in result { pixel.size == bands }

  range_list(0, samples.size / bands).map(pixel => range_list(0, bands).map(band => {
    Int(samples.get(position(layout, samples.size, bands, pixel, band)) else 0)
  }))
}

pub spec fn position(layout: Layout, size: Int, bands: Int, pixel: Int, band: Int) -> Int {
  require bands > 0

  match layout {
    :interleaved => pixel * bands + band
    :planar => band * (size / bands) + pixel
  }
}

pub fn pixel_at(samples: [i32], layout: Layout, bands: Size, pixel: Size) -> List<Int> {
  require bands > 0, pixel < samples.size / bands
  claim result == pixels_of(samples, layout, bands)[pixel]

  List.filled_by(bands, band => match layout {
    :interleaved => Int(samples[pixel * bands + band])
    :planar => Int(samples[band * (samples.size / bands) + pixel])
  })
}

pub fn run_interleaved(
  program: Program,
  edit samples: [i32],
  pixels: Size,
  call_size: Size,
) -> Size? {
  spec start = pixels_of(old samples, :interleaved, program.bands())

  require pixels <= samples.size / program.bands()
  claim if program.is_exact() {
    has_passed(program, start, pixels_of(samples, :interleaved, program.bands()), pixels, result)
  }

  bands = program.bands()
  var space = program.new_block()
  lookahead = Lookahead.new(bands, pixels, call_size, bands)
  for first in 0..pixels by block_pixels {
    // The earlier blocks are turned, and nothing after them has changed.
    invariant if program.is_exact() {
      has_passed(program, start, pixels_of(samples, :interleaved, bands), min(first, pixels), none)
    }

    spec before = samples
    count: Count = min(pixels - first, block_pixels)
    edit part = samples[first * bands..(first + count) * bands]
    gather(part, count, program.load_slots, edit space.rows)
    spec loaded = space.rows
    spec was = pixels_of(before, :interleaved, bands)

    upcoming = Upcoming { samples: part, start: lookahead.from(first), stride: block_pixels }
    if program.run(edit space, count, upcoming) is some(pixel) {
      proof if program.is_exact() {
        block_is_refused(program, start, was, pixels, first, count, loaded, space.rows, pixel)
      }

      return first + pixel
    }

    scatter(edit part, count, program.store_slots, space.rows)
    proof if program.is_exact() {
      interleaved_block_is_held(samples, first, count, program.store_slots, space.rows)
      other_interleaved_pixels_are_kept(before, samples, bands, first, count)
      block_is_stored(
        program,
        start,
        was,
        pixels_of(samples, :interleaved, bands),
        first,
        count,
        loaded,
        space.rows,
      )
    }
  }

  none
}

// The run begins at pixel `skipped`, and counts from there.
pub fn run_planar(program: Program, edit samples: [i32], skipped: Size, pixels: Size) -> Size? {
  spec start = pixels_of(old samples, :planar, program.bands())

  require skipped + pixels <= samples.size / program.bands()
  claim if program.is_exact() {
    now = pixels_of(samples, :planar, program.bands())
    now[..skipped] == start[..skipped]
      and has_passed(program, start[skipped..], now[skipped..], pixels, result)
  }

  bands = program.bands()
  plane_size = samples.size / bands
  var space = program.new_block()
  lookahead = Lookahead.new(bands, pixels, samples.size, 1)
  for first in 0..pixels by block_pixels {
    spec before = samples
    (at, count) = (skipped + first, Count(min(pixels - first, block_pixels)))
    load_planes(samples, plane_size, at, count, program.load_slots, edit space.rows)
    spec loaded = space.rows
    spec was = pixels_of(before, :planar, bands)[skipped..]
    proof planar_block_is_held(before, skipped, first, count, program.load_slots, loaded)

    upcoming = Upcoming { samples, start: at + lookahead.from(first), stride: plane_size }
    if program.run(edit space, count, upcoming) is some(pixel) {
      proof if program.is_exact() {
        block_is_refused(
          program,
          start[skipped..],
          was,
          pixels,
          first,
          count,
          loaded,
          space.rows,
          pixel,
        )
      }

      return first + pixel
    }

    store_planes(edit samples, plane_size, at, count, program.store_slots, space.rows)
    proof if program.is_exact() {
      planar_block_is_held(samples, skipped, first, count, program.store_slots, space.rows)
      other_planar_pixels_are_kept(before, samples, bands, skipped, first, count)
      now = pixels_of(samples, :planar, bands)[skipped..]
      block_is_stored(program, start[skipped..], was, now, first, count, loaded, space.rows)
    }
  }

  none
}

// Says which samples to fetch early. The pixels after a run's last belong to another core, or to
// another band. But a caller who goes a line at a time will probably give this core the same part
// of the next line, so that's fetched instead.
pub type Lookahead { lead: Int, turning_point: Int, lead_to_next_call: Int }

// About as many samples as are transformed while memory answers.
const lead_samples = 1024

pub fn Lookahead.new(bands: Size, pixels: Size, call_size: Size, pixel_size: Size) -> Lookahead {
  lead = (lead_samples / bands).round_up(block_pixels)
  blocks_end = pixels.round_up(block_pixels)
  Lookahead {
    lead: lead * pixel_size,
    turning_point: blocks_end - lead,
    lead_to_next_call: (lead - blocks_end) * pixel_size + call_size,
  }
}

// Returns how far ahead of this pixel the samples are.
pub fn Lookahead.from(self, pixel: Size) -> Int {
  if pixel < @turning_point { @lead } else { @lead_to_next_call }
}

simd fn load_planes(
  samples: [i32],
  plane_size: Size,
  first: Size,
  count: Count,
  slots: [Size],
  edit rows: [Row],
) {
  proved require is_an_order(slots)
  claim planes_agree(samples, plane_size, first, count, slots.size, slots, rows)

  for band, slot in slots {
    copy_pixels(samples[band * plane_size + first..], count, edit rows[slot][..])
  }
}

simd fn store_planes(
  edit samples: [i32],
  plane_size: Size,
  first: Size,
  count: Count,
  slots: [Size],
  rows: [Row],
) {
  proved require first + count <= plane_size
  claim planes_agree(samples, plane_size, first, count, slots.size, slots, rows)
  claim planes_are_kept(old samples, samples, plane_size, first, count, slots.size)

  for band, slot in slots {
    copy_pixels(rows[slot], count, edit samples[band * plane_size + first..])
  }
}

// A call to copy so little would take longer than the copying.
pub inline fn copy_pixels(from: [i32], count: Count, edit to: [i32]) {
  claim is_copied(from, count, old to, to)

  if count == block_pixels {
    copy_array<block_pixels>(from[..block_pixels], edit to[..block_pixels])
  } else if count >= lanes {
    for next in 0..count by lanes {
      at = min(next, count - lanes)
      copy_array<lanes>(from[at..at + lanes], edit to[at..at + lanes])
    }
  } else {
    for at in 0..count { to[at] = from[at] }
  }
}

pub spec fn is_copied(from: [i32], count: Int, before: [i32], after: [i32]) -> Bool {
  count <= from.size
    and count <= after.size
    and after.size == before.size
    and every at in 0..after.size {
      after[at] == if at < count { from[at] } else { before[at] }
    }
}

inline fn copy_array<n>(from: [i32], edit to: [i32]) {
  require from.size == n, to.size == n
  claim to == from

  for at in 0..n by lanes {
    var vector = [i32(0); lanes]
    for k in 0..lanes { vector[k] = from[at + k] }
    for k in 0..lanes { to[at + k] = vector[k] }
  }
}
