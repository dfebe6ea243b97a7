part of program

// Which row has which band makes no difference to a gap.
proof fn gap_is_seen(program: Program, no_data: i32, slots: [Size], rows: [Row], pixel: Int) {
  require program.no_data == no_data,
    is_an_order(slots),
    rows.size == slots.size,
    0 <= pixel < block_pixels
  claim is_gap_at(rows, pixel, no_data)
    == program.transform().is_gap(picked(column(rows, pixel), slots))
}

proof fn gap_stays(program: Program, no_data: i32, before: [Row], rows: [Row], pixel: Int) {
  spec from = picked(column(before, pixel), program.load_slots)
  spec to = picked(column(rows, pixel), program.store_slots)

  require program.no_data == no_data, before.size == program.bands(), rows.size == before.size
  require is_gap_at(before, pixel, no_data), is_gap_at(rows, pixel, no_data)

  claim program.transform().turns(program.direction, from, to)
  claim program.transform().accepts(program.direction, from)
}

// `checked` is the pixel's original, as the check of the range saw it.
proof fn other_pixel_is_judged(
  program: Program,
  no_data: i32,
  before: [Row],
  checked: [Row],
  rows: [Row],
  pixel: Int,
) {
  spec from = picked(column(before, pixel), program.load_slots)
  spec to = picked(column(rows, pixel), program.store_slots)
  spec is_in_range = is_inside(checked, pixel, program.scheme.input)
  spec is_right = is_in_range and not is_gap_at(rows, pixel, no_data)

  require program.no_data == no_data, program.is_exact(), 0 <= pixel < block_pixels
  require before.size == program.bands(), checked.size == before.size, rows.size == before.size
  require not is_gap_at(before, pixel, no_data)
  require column(checked, pixel)
    == if program.direction is :forward {
      column(before, pixel)
    } else {
      program.computed(column(before, pixel))
    }

  require if is_in_range {
    column(rows, pixel) == program.computed(column(before, pixel))
  }

  claim program.transform().accepts(program.direction, from) == is_right
  claim if is_right { program.transform().turns(program.direction, from, to) }

  gap_is_seen(program, no_data, program.load_slots, before, pixel)
  gap_is_seen(program, no_data, program.store_slots, rows, pixel)
  if program.direction is :forward {
    inside_is_in_range(program.scheme, program.load_slots, checked, pixel)
    if is_in_range {
      pixel_is_joined(program, before, pixel, Pixel { bands: from })
    }
  } else {
    inverse_judges_one_pixel(program, before, checked, pixel)
  }

  if is_in_range {
    result_decides(program.transform(), program.direction, from, to)
  }
}

// The rows are those of `run_around_gaps`, from one stage to the next.
proof fn gaps_are_run_around(
  program: Program,
  no_data: i32,
  gaps: Marks,
  count: Count,
  before: [Row],
  unfilled: [Row],
  checked: [Row],
  computed: [Row],
  rows: [Row],
  outside: Size?,
  refused: Size?,
) {
  spec input = program.scheme.input
  spec inside = outside else count

  require program.no_data == no_data, program.is_exact()
  require before.size == program.bands(), unfilled.size == before.size, computed.size == before.size
  require every pixel in 0..count { (gaps[pixel] != 0) == is_gap_at(before, pixel, no_data) }
  require are_filled(unfilled, checked, gaps, input.low, count),
    are_filled(computed, rows, gaps, no_data, count)
  require if outside is some(pixel) { pixel < count and not is_inside(checked, pixel, input) }
  require every pixel in 0..inside { is_inside(checked, pixel, input) }
  require if program.direction is :forward {
    unfilled == before and program.has_computed(checked, computed, inside)
  } else {
    program.has_computed(before, unfilled, count) and computed == checked
  }

  require refused == outside
    or (refused is some(pixel)
      and pixel < inside
      and gaps[pixel] == 0
      and is_gap_at(rows, pixel, no_data))
  require every pixel in 0..(refused else count) {
    gaps[pixel] != 0 or not is_gap_at(rows, pixel, no_data)
  }

  claim program.has_run(before, rows, count, refused)

  end = refused else count
  prove every pixel in 0..min(end + 1, count) {
    from = picked(column(before, pixel), program.load_slots)
    to = picked(column(rows, pixel), program.store_slots)
    program.transform().accepts(program.direction, from) == (pixel < end)
      and (pixel == end or program.transform().turns(program.direction, from, to))
  } by {
    if gaps[pixel] != 0 {
      gap_stays(program, no_data, before, rows, pixel)
    } else {
      prove column(checked, pixel) == column(unfilled, pixel)
      other_pixel_is_judged(program, no_data, before, checked, rows, pixel)
    }
  }
}
