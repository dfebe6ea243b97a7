part of planes

spec fn are_planes(planes: [[i32]], bands: Int, size: Int) -> Bool {
  planes.size == most_planes
    and 0 < bands <= most_planes
    and every band in 0..bands { planes[band].size == size }
}

// The pixels that the first few planes stand for.
spec fn across(planes: [[i32]], bands: Int) -> [List<Int>] {
  opaque

  require 0 < bands <= planes.size
  claim result.size == planes[0].size and every pixel in result { pixel.size == bands }

  range_list(0, planes[0].size)
    .map(pixel => planes[..bands].map(plane => Int(plane.get(pixel) else 0)))
}

// Whether two sets of planes have the same pixel, at `at` in one and at `other_at` in the other.
proof fn pixels_are_equal(planes: [[i32]], at: Int, others: [[i32]], other_at: Int, bands: Int) {
  require planes.size > 0, are_planes(planes, bands, planes[0].size), 0 <= at < planes[0].size
  require others.size > 0, are_planes(others, bands, others[0].size), 0 <= other_at < others[0].size
  require every band in 0..bands { planes[band][at] == others[band][other_at] }
  claim across(planes, bands)[at] == across(others, bands)[other_at]
}

// One part

spec fn has_passed_planes(
  program: Program,
  before: [[i32]],
  after: [[i32]],
  count: Int,
  refused: Size?,
) -> Bool {
  bands = program.bands()
  before.size == most_planes
    and are_planes(before, bands, before[0].size)
    and are_planes(after, bands, before[0].size)
    and has_passed(program, across(before, bands), across(after, bands), count, refused)
}

// Whether the first few planes have the same block of pixels as their rows.
spec fn have_block(
  planes: [[i32]],
  first: Int,
  count: Count,
  bands: Int,
  slots: [Size],
  rows: [Row],
) -> Bool {
  bands <= planes.size and bands <= slots.size and every band in 0..bands {
    slots[band] < rows.size
      and 0 <= first <= planes[band].size - count
      and every at in first..first + count { planes[band][at] == rows[slots[band]][at - first] }
  }
}

// Whether nothing outside that block has changed.
spec fn are_kept(before: [[i32]], after: [[i32]], first: Int, count: Int) -> Bool {
  after.size == before.size and every band, plane in before {
    after[band].size == plane.size
      and every at in 0..plane.size { first <= at < first + count or after[band][at] == plane[at] }
  }
}

spec fn is_stored(
  program: Program,
  before: [[i32]],
  after: [[i32]],
  first: Int,
  count: Count,
  loaded: [Row],
  rows: [Row],
) -> Bool {
  have_block(before, first, count, program.bands(), program.load_slots, loaded)
    and have_block(after, first, count, program.bands(), program.store_slots, rows)
    and are_kept(before, after, first, count)
    and (not program.is_exact() or program.has_run(loaded, rows, count, none))
}

proof fn plane_is_stored(
  start: [[i32]],
  before: [[i32]],
  after: [[i32]],
  first: Int,
  count: Count,
  band: Int,
  slots: [Size],
  rows: [Row],
) {
  require 0 <= band < slots.size <= before.size, after.size == before.size, slots[band] < rows.size
  require have_block(before, first, count, band, slots, rows), are_kept(start, before, first, count)
  require every other in 0..after.size { other == band or after[other] == before[other] }
  require 0 <= first <= before[band].size, after[band].size == before[band].size
  require after[band][..first] == before[band][..first]
  require is_copied(rows[slots[band]], count, before[band][first..], after[band][first..])
  claim have_block(after, first, count, band + 1, slots, rows), are_kept(start, after, first, count)
}

proof fn block_is_held(planes: [[i32]], first: Int, count: Count, slots: [Size], rows: [Row]) {
  require planes.size > 0,
    are_planes(planes, slots.size, planes[0].size),
    have_block(planes, first, count, slots.size, slots, rows)
  claim holds(rows, slots, across(planes, slots.size), first, count)
}

proof fn other_pixels_are_kept(
  before: [[i32]],
  after: [[i32]],
  bands: Int,
  first: Int,
  count: Int,
) {
  require before.size > 0,
    are_planes(before, bands, before[0].size),
    are_planes(after, bands, before[0].size)
  require every band in 0..bands {
    every at in 0..before[0].size {
      first <= at < first + count or after[band][at] == before[band][at]
    }
  }

  claim differ_only_in(across(before, bands), across(after, bands), first, count)
}

proof fn planes_are_refused(
  program: Program,
  start: [[i32]],
  now: [[i32]],
  total: Size,
  first: Size,
  count: Count,
  loaded: [Row],
  rows: [Row],
  refused: Size,
) {
  require has_passed_planes(program, start, now, first, none),
    program.has_run(loaded, rows, count, refused)
  require first % block_pixels == 0, refused < count, first + count <= total <= now[0].size
  require have_block(now, first, count, program.bands(), program.load_slots, loaded)
  claim has_passed_planes(program, start, now, total, first + refused)

  block_is_held(now, first, count, program.load_slots, loaded)
}

proof fn planes_are_stored(
  program: Program,
  start: [[i32]],
  before: [[i32]],
  after: [[i32]],
  first: Size,
  count: Count,
  loaded: [Row],
  rows: [Row],
) {
  require program.is_exact(), has_passed_planes(program, start, before, first, none)
  require is_stored(program, before, after, first, count, loaded, rows)
  claim has_passed_planes(program, start, after, first + count, none)

  bands = program.bands()
  block_is_held(after, first, count, program.store_slots, rows)
  other_pixels_are_kept(before, after, bands, first, count)
}

// All the parts

spec fn has_passed_plane_parts(
  program: Program,
  before: [[i32]],
  after: [[i32]],
  plane_size: Int,
  part_pixels: Int,
  counts: [Size],
  refusals: [Size?],
) -> Bool {
  bands = program.bands()
  are_planes(before, bands, plane_size)
    and are_planes(after, bands, plane_size)
    and (not program.is_exact()
      or has_passed_parts(
        program,
        across(before, bands),
        across(after, bands),
        part_pixels,
        counts,
        refusals,
      ))
}

spec fn chunk_of(planes: [[i32]], band: Int, part: Int, sizes: [Int]) -> [i32] {
  require planes.size == most_planes, sizes.size == most_planes, 0 <= band < most_planes

  (first, end) = (part * sizes[band], part * sizes[band] + sizes[band])
  if 0 <= first <= end <= planes[band].size { planes[band][first..end] } else { [] }
}

// These are spelled out, as the call that's given them is.
spec fn chunks_of(planes: [[i32]], part: Int, sizes: [Int]) -> [[i32]] {
  require planes.size == most_planes, sizes.size == most_planes

  [
    chunk_of(planes, 0, part, sizes),
    chunk_of(planes, 1, part, sizes),
    chunk_of(planes, 2, part, sizes),
    chunk_of(planes, 3, part, sizes),
    chunk_of(planes, 4, part, sizes),
    chunk_of(planes, 5, part, sizes),
    chunk_of(planes, 6, part, sizes),
    chunk_of(planes, 7, part, sizes),
    chunk_of(planes, 8, part, sizes),
    chunk_of(planes, 9, part, sizes),
    chunk_of(planes, 10, part, sizes),
    chunk_of(planes, 11, part, sizes),
    chunk_of(planes, 12, part, sizes),
    chunk_of(planes, 13, part, sizes),
    chunk_of(planes, 14, part, sizes),
    chunk_of(planes, 15, part, sizes),
  ]
}

proof fn chunks_have_their_pixels(
  planes: [[i32]],
  bands: Int,
  sizes: [Int],
  part: Int,
  part_pixels: Int,
) {
  spec first = part * part_pixels
  spec chunks = chunks_of(planes, part, sizes)

  require planes.size > 0, are_planes(planes, bands, planes[0].size), sizes.size == most_planes
  require every band in 0..bands { sizes[band] == part_pixels }
  require 0 <= first <= first + part_pixels <= planes[0].size

  claim are_planes(chunks, bands, part_pixels)
  claim across(chunks, bands) == across(planes, bands)[first..first + part_pixels]

  prove every band in 0..bands { chunks[band] == planes[band][first..first + part_pixels] }
  prove every at in 0..part_pixels {
    across(chunks, bands)[at] == across(planes, bands)[first + at]
  } by {
    pixels_are_equal(chunks, at, planes, first + at, bands)
  }
}

proof fn plane_part_is_passed(
  program: Program,
  start: [[i32]],
  before: [[i32]],
  after: [[i32]],
  sizes: [Int],
  plane_size: Int,
  part_pixels: Size,
  counts: [Size],
  refusals: [Size?],
) {
  spec part = refusals.size - 1
  spec first = part * part_pixels
  spec bands = program.bands()

  require 0 <= part < counts.size,
    0 <= first,
    first + part_pixels <= plane_size,
    sizes.size == most_planes
  require has_passed_plane_parts(
    program,
    start,
    before,
    plane_size,
    part_pixels,
    counts,
    refusals[..part],
  )
  require are_planes(after, bands, plane_size),
    every band in 0..bands { sizes[band] == part_pixels }
  require every band in 0..bands {
    after[band][..first] == before[band][..first]
      and after[band][first + part_pixels..] == before[band][first + part_pixels..]
  }

  require if program.is_exact() {
    has_passed_planes(
      program,
      chunks_of(before, part, sizes),
      chunks_of(after, part, sizes),
      counts[part],
      refusals[part],
    )
  }

  claim has_passed_plane_parts(program, start, after, plane_size, part_pixels, counts, refusals)

  if program.is_exact() {
    chunks_have_their_pixels(before, bands, sizes, part, part_pixels)
    chunks_have_their_pixels(after, bands, sizes, part, part_pixels)
    other_pixels_are_kept(before, after, bands, first, part_pixels)
    part_is_passed(
      program,
      across(start, bands),
      across(before, bands),
      across(after, bands),
      part_pixels,
      counts,
      refusals,
    )
  }
}

spec fn are_planes_of(planes: [[i32]], samples: [i32], bands: Int) -> Bool {
  require bands > 0

  size = samples.size / bands
  are_planes(planes, bands, size) and every band in 0..bands {
    0 <= band * size <= (band + 1) * size <= samples.size
      and planes[band] == samples[band * size..(band + 1) * size]
  }
}

proof fn planes_have_the_pixels(planes: [[i32]], samples: [i32], bands: Int) {
  require bands > 0, are_planes_of(planes, samples, bands)
  claim across(planes, bands) == pixels_of(samples, :planar, bands)

  (mine, theirs) = (across(planes, bands), pixels_of(samples, :planar, bands))
  prove every at in 0..mine.size { mine[at] == theirs[at] }
}

// Whether `quarters` would cut the samples into these.
spec fn are_quarters(samples: [i32], size: Int, a: [i32], b: [i32], c: [i32], d: [i32]) -> Bool {
  (one, two, three) =
    (min(size, samples.size), min(2 * size, samples.size), min(3 * size, samples.size))
  size >= 0
    and a == samples[..one]
    and b == samples[one..two]
    and c == samples[two..three]
    and d == samples[three..]
}

proof fn quarter_is_in_place(samples: [i32], size: Int, quarters: [[i32]], at: Int, length: Int) {
  require quarters.size == 4,
    are_quarters(samples, size, quarters[0], quarters[1], quarters[2], quarters[3])
  require 0 <= at < 4, 0 <= length <= size, at * size + length <= samples.size <= 4 * size
  claim 0 <= at * size and length <= quarters[at].size <= size
  claim quarters[at][..length] == samples[at * size..at * size + length]

  cases at
}

proof fn quarters_are_planes(samples: [i32], fours: [[i32]], planes: [[i32]], bands: Int) {
  spec size = samples.size / bands

  require 0 < bands <= most_planes,
    samples.size % bands == 0,
    fours.size == 4,
    planes.size == most_planes
  require are_quarters(samples, 4 * size, fours[0], fours[1], fours[2], fours[3])
  require are_quarters(fours[0], size, planes[0], planes[1], planes[2], planes[3])
  require are_quarters(fours[1], size, planes[4], planes[5], planes[6], planes[7])
  require are_quarters(fours[2], size, planes[8], planes[9], planes[10], planes[11])
  require are_quarters(fours[3], size, planes[12], planes[13], planes[14], planes[15])

  claim are_planes(planes, bands, size)
    and across(planes, bands) == pixels_of(samples, :planar, bands)

  prove samples.size == bands * size, samples.size <= 16 * size
  prove every band in 0..bands {
    0 <= band * size <= (band + 1) * size <= samples.size
      and planes[band] == samples[band * size..(band + 1) * size]
  } by {
    (outer, inner) = (band / 4, band % 4)
    own = planes[4 * outer..4 * outer + 4]
    prove are_quarters(fours[outer], size, own[0], own[1], own[2], own[3]) by { cases outer }
    prove band * size == outer * (4 * size) + inner * size,
      0 <= inner * size <= 3 * size,
      (band + 1) * size <= samples.size
    quarter_is_in_place(samples, 4 * size, fours, outer, inner * size + size)
    quarter_is_in_place(fours[outer], size, own, inner, size)
    prove planes[band] == fours[outer][..inner * size + size][inner * size..]
  }

  planes_have_the_pixels(planes, samples, bands)
}
