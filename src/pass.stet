// What it means for a program to pass over some pixels, a block at a time, whatever their layout.
import ./block { Count, Row, block_pixels, column, picked }
import ./program { Program }

// Whether the program has turned the first `count` pixels, and left the rest alone. If it refused
// one, that's the first with no right result, and only the blocks before it have changed.
pub spec fn has_passed(
  program: Program,
  before: [List<Int>],
  after: [List<Int>],
  count: Int,
  refused: Size?,
) -> Bool {
  opaque

  (transform, direction) = (program.transform(), program.direction)
  after.size == before.size
    and 0 <= count <= before.size
    and (refused is not some(first) or is_first_refused(program, before, count, first))
    and every at, pixel in before {
      if at < changed(count, refused) {
        transform.turns(direction, pixel, after[at])
      } else {
        after[at] == pixel
      }
    }
}

pub spec fn is_first_refused(
  program: Program,
  pixels: [List<Int>],
  count: Int,
  first: Int,
) -> Bool {
  0 <= first < count <= pixels.size
    and not program.transform().accepts(program.direction, pixels[first])
    and every at in 0..first { program.transform().accepts(program.direction, pixels[at]) }
}

// How many pixels a pass has changed.
pub spec fn changed(count: Int, refused: Size?) -> Int {
  if refused is some(first) { first - first % block_pixels } else { count }
}

// Whether the program has passed over the first few parts, and left the rest of the pixels alone.
pub spec fn has_passed_parts(
  program: Program,
  before: [List<Int>],
  after: [List<Int>],
  part_pixels: Int,
  counts: [Size],
  refusals: [Size?],
) -> Bool {
  opaque

  end = refusals.size * part_pixels
  part_pixels > 0
    and after.size == before.size
    and refusals.size <= counts.size
    and 0 <= end <= before.size
    and after[end..] == before[end..]
    and every part, refused in refusals {
      (first, next) = (part * part_pixels, (part + 1) * part_pixels)
      0 <= first <= next <= before.size
        and has_passed(program, before[first..next], after[first..next], counts[part], refused)
    }
}

// Whether the rows have these pixels, from `first` on.
pub spec fn holds(
  rows: [Row],
  slots: [Size],
  pixels: [List<Int>],
  first: Int,
  count: Count,
) -> Bool {
  0 <= first <= pixels.size - count
    and every at in first..first + count { pixels[at] == picked(column(rows, at - first), slots) }
}

// Whether no pixel has changed, apart from `count` of them from `first` on.
pub spec fn differ_only_in(
  before: [List<Int>],
  after: [List<Int>],
  first: Int,
  count: Int,
) -> Bool {
  after.size == before.size
    and every at, pixel in before { first <= at < first + count or after[at] == pixel }
}

pub proof fn block_is_stored(
  program: Program,
  start: [List<Int>],
  before: [List<Int>],
  after: [List<Int>],
  first: Int,
  count: Count,
  loaded: [Row],
  rows: [Row],
) {
  require has_passed(program, start, before, first, none),
    program.has_run(loaded, rows, count, none)
  require holds(loaded, program.load_slots, before, first, count),
    holds(rows, program.store_slots, after, first, count)
  require differ_only_in(before, after, first, count)
  claim has_passed(program, start, after, first + count, none)
}

pub proof fn block_is_refused(
  program: Program,
  start: [List<Int>],
  now: [List<Int>],
  total: Size,
  first: Size,
  count: Count,
  loaded: [Row],
  rows: [Row],
  refused: Size,
) {
  require first % block_pixels == 0, refused < count, first + count <= total <= now.size
  require has_passed(program, start, now, first, none),
    program.has_run(loaded, rows, count, refused)
  require holds(loaded, program.load_slots, now, first, count)
  claim has_passed(program, start, now, total, first + refused)
}

pub proof fn parts_start(program: Program, pixels: [List<Int>], part_pixels: Size, counts: [Size]) {
  require part_pixels > 0
  claim has_passed_parts(program, pixels, pixels, part_pixels, counts, [])
}

pub proof fn part_is_passed(
  program: Program,
  start: [List<Int>],
  before: [List<Int>],
  after: [List<Int>],
  part_pixels: Size,
  counts: [Size],
  refusals: [Size?],
) {
  spec part = refusals.size - 1
  spec first = part * part_pixels
  spec next = first + part_pixels

  require 0 <= part < counts.size,
    0 <= first,
    next <= before.size,
    differ_only_in(before, after, first, part_pixels)
  require has_passed_parts(program, start, before, part_pixels, counts, refusals[..part])
  require has_passed(program, before[first..next], after[first..next], counts[part], refusals[part])

  claim has_passed_parts(program, start, after, part_pixels, counts, refusals)
}
