part of kernel

spec fn are_opposite(a: Program, b: Program) -> Bool {
  a.transform() == b.transform() and a.direction != b.direction
}

// Running the other direction over what a pass changed puts it all back, and refuses nothing.
proof fn pass_is_undone(
  program: Program,
  opposite: Program,
  start: [List<Int>],
  passed: [List<Int>],
  now: [List<Int>],
  count: Int,
  refused: Size?,
  missed: Size?,
) {
  spec done = changed(count, refused)

  require are_opposite(program, opposite), has_passed(program, start, passed, count, refused)
  require has_passed(opposite, passed, now, done, missed)

  claim missed is none and now == start

  prove every at in 0..done {
    program.transform().accepts(opposite.direction, passed[at])
      and (not program.transform().turns(opposite.direction, passed[at], now[at])
        or now[at] == start[at])
  } by {
    transform_is_undone(
      program.transform(),
      program.direction,
      opposite.direction,
      start[at],
      passed[at],
      now[at],
    )
  }
}

// Parts

spec fn part_of(pixels: [List<Int>], part: Int, part_pixels: Int) -> [List<Int>] {
  (first, next) = (part * part_pixels, min((part + 1) * part_pixels, pixels.size))
  if 0 <= first <= next { pixels[first..next] } else { [] }
}

spec fn has_passed_all(
  program: Program,
  before: [List<Int>],
  after: [List<Int>],
  part_pixels: Int,
  counts: [Size],
  refusals: [Size?],
) -> Bool {
  part_pixels > 0
    and after.size == before.size
    and counts.size == before.size / part_pixels + 1
    and refusals.size == counts.size
    and every part, refused in refusals {
      has_passed(
        program,
        part_of(before, part, part_pixels),
        part_of(after, part, part_pixels),
        counts[part],
        refused,
      )
    }
}

// Whether the counts take in every pixel.
spec fn are_whole(pixels: Int, part_pixels: Int, counts: [Size]) -> Bool {
  every part, count in counts {
    count == min((part + 1) * part_pixels, pixels) - part * part_pixels
  }
}

proof fn parts_are_whole(pixels: Size, part_pixels: Size, counts: [Size]) {
  require part_pixels > 0, counts.size == pixels / part_pixels + 1
  require every part, count in counts {
    count == if part < pixels / part_pixels { part_pixels } else { pixels % part_pixels }
  }

  claim are_whole(pixels, part_pixels, counts)
}

proof fn pixel_is_in_its_part(pixels: [List<Int>], part_pixels: Int, at: Int) {
  spec part = at / part_pixels

  require part_pixels > 0, 0 <= at < pixels.size

  claim 0 <= part <= pixels.size / part_pixels and at == part * part_pixels + at % part_pixels
  claim part_of(pixels, part, part_pixels).size
    == min((part + 1) * part_pixels, pixels.size) - part * part_pixels
  claim at % part_pixels < part_of(pixels, part, part_pixels).size
  claim part_of(pixels, part, part_pixels)[at % part_pixels] == pixels[at]
}

proof fn chunk_is_passed(
  program: Program,
  start: [List<Int>],
  before: [i32],
  after: [i32],
  part_size: Int,
  part_pixels: Size,
  counts: [Size],
  refusals: [Size?],
) {
  spec bands = program.bands()
  spec part = refusals.size - 1
  spec from = part * part_size
  spec to = from + part_size

  require 0 <= part < counts.size,
    part_size == part_pixels * bands,
    0 <= from <= to <= before.size,
    after.size == before.size
  require after[..from] == before[..from], after[to..] == before[to..]
  require has_passed_parts(
    program,
    start,
    pixels_of(before, :interleaved, bands),
    part_pixels,
    counts,
    refusals[..part],
  )
  require has_passed(
    program,
    pixels_of(before[from..to], :interleaved, bands),
    pixels_of(after[from..to], :interleaved, bands),
    counts[part],
    refusals[part],
  )

  claim has_passed_parts(
    program,
    start,
    pixels_of(after, :interleaved, bands),
    part_pixels,
    counts,
    refusals,
  )

  first = part * part_pixels
  slice_has_its_pixels(before, bands, first, first + part_pixels)
  slice_has_its_pixels(after, bands, first, first + part_pixels)
  other_interleaved_pixels_are_kept(before, after, bands, first, part_pixels)
}

proof fn pixel_is_turned(
  program: Program,
  before: [List<Int>],
  after: [List<Int>],
  part_pixels: Int,
  counts: [Size],
  refusals: [Size?],
  at: Int,
) {
  spec part = at / part_pixels

  require has_passed_all(program, before, after, part_pixels, counts, refusals),
    are_whole(before.size, part_pixels, counts)
  require 0 <= at < before.size

  claim part < refusals.size
  claim if refusals[part] is none {
    program.transform().turns(program.direction, before[at], after[at])
  }

  claim if refusals[part] is some(first) and at % part_pixels <= first {
    program.transform().accepts(program.direction, before[at]) == (at % part_pixels < first)
  }
}

proof fn no_part_is_refused(
  program: Program,
  before: [List<Int>],
  after: [List<Int>],
  part_pixels: Int,
  counts: [Size],
  refusals: [Size?],
) {
  require has_passed_all(program, before, after, part_pixels, counts, refusals),
    are_whole(before.size, part_pixels, counts)
  require every refused in refusals { refused is none }
  claim every at, pixel in before {
    program.transform().turns(program.direction, pixel, after[at])
  } by {
    pixel_is_turned(program, before, after, part_pixels, counts, refusals, at)
  }
}

proof fn first_part_has_the_first(
  program: Program,
  before: [List<Int>],
  after: [List<Int>],
  part_pixels: Int,
  counts: [Size],
  refusals: [Size?],
  part: Int,
) {
  spec first = part * part_pixels + (refusals[part] else 0)

  require has_passed_all(program, before, after, part_pixels, counts, refusals),
    are_whole(before.size, part_pixels, counts)
  require 0 <= part < refusals.size,
    refusals[part] is not none,
    every earlier in 0..part { refusals[earlier] is none }

  claim is_first_refusal(program.transform(), program.direction, before, first)

  prove every at in 0..first + 1 {
    program.transform().accepts(program.direction, before[at]) == (at < first)
  } by {
    pixel_is_turned(program, before, after, part_pixels, counts, refusals, at)
    prove at / part_pixels <= part
    if at / part_pixels < part {
      prove at < part * part_pixels
      turned_is_accepted(program.transform(), program.direction, before[at], after[at])
    }
  }
}

proof fn parts_are_undone(
  program: Program,
  opposite: Program,
  start: [List<Int>],
  passed: [List<Int>],
  now: [List<Int>],
  part_pixels: Int,
  counts: [Size],
  refusals: [Size?],
  done: [Size],
  missed: [Size?],
) {
  require are_opposite(program, opposite),
    has_passed_all(program, start, passed, part_pixels, counts, refusals)
  require has_passed_all(opposite, passed, now, part_pixels, done, missed)
  require every part, count in done { count == changed(counts[part], refusals[part]) }
  claim now == start and every refused in missed { refused is none }

  prove every part, refused in missed {
    refused is none and part_of(now, part, part_pixels) == part_of(start, part, part_pixels)
  } by {
    pass_is_undone(
      program,
      opposite,
      part_of(start, part, part_pixels),
      part_of(passed, part, part_pixels),
      part_of(now, part, part_pixels),
      counts[part],
      refusals[part],
      refused,
    )
  }

  prove every at in 0..start.size { now[at] == start[at] } by {
    pixel_is_in_its_part(start, part_pixels, at)
  }
}
