part of program

// What a program does to the rows of one pixel

spec fn Arithmetic.done(self, rows: [Int]) -> [Int] {
  claim result.size == rows.size

  match self {
    :in_limbs(chain) => if chain.has_room_for(rows.size) {
      chain.after_links(rows, rows.size + 1)
    } else {
      rows
    }
    :in_floats(steps) => if steps.has_shape(rows.size) { steps.done(rows) } else { rows }
    :in_integers(lifts) => after_lifts(lifts, rows, lifts.size)
  }
}

spec fn Arithmetic.has_shape(self, bands: Int) -> Bool {
  self is not :in_floats(steps) or steps.has_shape(bands)
}

spec fn Program.negated(self, rows: [Int]) -> [Int] {
  after_negating(rows, @negated_slots, @negated_slots.size)
}

spec fn Program.computed(self, rows: [Int]) -> [Int] {
  if @direction is :forward {
    @negated(@arithmetic.done(rows))
  } else {
    @arithmetic.done(@negated(rows))
  }
}

spec fn Program.has_computed(self, before: [Row], rows: [Row], count: Count) -> Bool {
  not @arithmetic.has_shape(before.size)
    or every pixel in 0..count { column(rows, pixel) == @computed(column(before, pixel)) }
}

// Whether the rows start as this pixel does exactly when they end as it should.
spec fn Program.joins(self, start: Start) -> Bool {
  require start.is_possible(@scheme)

  (original, mixed) = (start.pixel.bands, @scheme.mixed(start.pixel))
  (from, to) = if @direction is :forward { (original, mixed) } else { (mixed, original) }
  (picked(start.rows, @load_slots) == from) == (picked(@computed(start.rows), @store_slots) == to)
}

spec fn Program.joins_every_pixel(self) -> Bool {
  opaque

  @arithmetic.has_shape(@scheme.bands()) and every start: Start {
    if start.is_possible(@scheme) { @joins(start) }
  }
}

// Slots

spec fn are_slots(
  scheme: Scheme,
  order: [Size],
  input_slots: [Size],
  output_slots: [Size],
) -> Bool {
  bands = scheme.outputs.size
  order.size == bands
    and input_slots.size == bands
    and output_slots.size == bands
    and is_an_order(order)
    and is_an_order(input_slots)
    and is_an_order(output_slots)
    and (every band, slot in input_slots { order[slot] == band })
    and (every row, band in order { input_slots[band] == row })
    and every at, output in scheme.outputs { output_slots[at] == input_slots[output.band] }
}

spec fn Program.input_slots(self) -> [Size] {
  if @direction is :forward { @load_slots } else { @store_slots }
}

spec fn Program.output_slots(self) -> [Size] {
  if @direction is :forward { @store_slots } else { @load_slots }
}

spec fn Program.is_on(self, course: Course, order: [Size]) -> Bool {
  @scheme == course.bounds.scheme
    and @direction == course.direction
    and are_slots(@scheme, order, @input_slots(), @output_slots())
}

proof fn slots_are_orders(
  scheme: Scheme,
  order: [Size],
  input_slots: [Size],
  output_slots: [Size],
) {
  require is_an_order(order), order.size == scheme.outputs.size
  require input_slots.size == order.size, output_slots.size == order.size
  require every row, band in order { input_slots[band] == row }
  require every at, output in scheme.outputs { output_slots[at] == input_slots[output.band] }
  claim are_slots(scheme, order, input_slots, output_slots)

  prove every row in 0..order.size { input_slots.has(row) } by {
    prove input_slots[order[row]] == row
  }

  prove is_an_order(input_slots)
  prove every row in 0..order.size { output_slots.has(row) } by {
    prove scheme.outputs.any(output => output.band == order[row])
    if scheme.outputs.find_where(output => output.band == order[row]) is some(at) {
      prove output_slots[at] == row
    }
  }

  prove every at, slot in output_slots {
    slot < order.size and order[slot] == scheme.outputs[at].band
  }

  prove is_an_order(output_slots)
}

spec fn upright_bands(scheme: Scheme) -> [Bool] { scheme.outputs.map(_ => false) }

spec fn negated_of(scheme: Scheme) -> [Bool] {
  range_list(0, scheme.outputs.size)
    .map(band => scheme.outputs.any(output => output.band == band and output.is_negated))
}

proof fn input_is_seated(
  scheme: Scheme,
  order: [Size],
  input_slots: [Size],
  output_slots: [Size],
  pixel: Pixel,
  rows: [Int],
) {
  require are_slots(scheme, order, input_slots, output_slots),
    scheme.is_in_range(pixel),
    rows.size == order.size
  claim (picked(rows, input_slots) == pixel.bands)
    == (rows == seated(pixel.bands, order, upright_bands(scheme)))
}

proof fn output_is_seated(
  scheme: Scheme,
  order: [Size],
  input_slots: [Size],
  output_slots: [Size],
  pixel: Pixel,
  rows: [Int],
) {
  spec end = seated(scheme.stage(pixel, scheme.steps.size), order, negated_of(scheme))

  require are_slots(scheme, order, input_slots, output_slots),
    scheme.is_in_range(pixel),
    rows.size == order.size

  claim (picked(rows, output_slots) == scheme.mixed(pixel)) == (rows == end)

  prove every at, slot in output_slots {
    end[slot] == scheme.mixed(pixel)[at] and picked(rows, output_slots)[at] == rows[slot]
  }

  if picked(rows, output_slots) == scheme.mixed(pixel) {
    prove every row in 0..rows.size { rows[row] == end[row] } by { prove output_slots.has(row) }
  }
}

// Each kind of arithmetic

spec fn is_audited(chain: Chain, course: Course, order: [Size]) -> Bool {
  (upright, negated) = (upright_bands(course.bounds.scheme), negated_of(course.bounds.scheme))
  (first, last) = if course.direction is :forward { (upright, negated) } else { (negated, upright) }
  follows(chain, course, order, first, last, order.size + 1)
}

proof fn chain_joins_every_pixel(program: Program, course: Course, order: [Size]) {
  require program.is_on(course, order)
  require program.arithmetic is :in_limbs(own) and is_audited(own, course, order)
  require program.negated_slots.is_empty()
  claim program.is_exact()

  chain = match program.arithmetic {
    :in_limbs(own) => own
    else => never
  }

  scheme = program.scheme
  (upright, negated) = (upright_bands(scheme), negated_of(scheme))
  (first, last) = if course.direction is :forward { (upright, negated) } else { (negated, upright) }
  unfold follows(chain, course, order, first, last, order.size + 1)
  prove every start: Start {
    if start.is_possible(scheme) { program.joins(start) }
  } by {
    computed = chain.after_links(start.rows, order.size + 1)
    prove program.computed(start.rows) == computed
    (original, mixed) = if course.direction is :forward {
      (start.rows, computed)
    } else {
      (computed, start.rows)
    }

    input_is_seated(
      scheme,
      order,
      program.input_slots(),
      program.output_slots(),
      start.pixel,
      original,
    )
    output_is_seated(
      scheme,
      order,
      program.input_slots(),
      program.output_slots(),
      start.pixel,
      mixed,
    )
    cases course.direction
  }

  unfold program.joins_every_pixel()
}

spec fn are_negated_rows(rows: [Size], scheme: Scheme, count: Int) -> Bool {
  require 0 <= count <= scheme.outputs.size

  (every at, row in rows { row < count and not rows[..at].has(row) })
    and every band in 0..count { rows.has(band) == negated_of(scheme)[band] }
}

spec fn Program.is_in_band_order(self, course: Course, order: [Size]) -> Bool {
  @is_on(course, order)
    and (every row, band in order { band == row })
    and are_negated_rows(@negated_slots, @scheme, @scheme.outputs.size)
}

// Negating wraps, but no in-range pixel has an output or a band that it could wrap.
proof fn negating_is_exact(program: Program, course: Course, order: [Size], start: Start) {
  spec bands = program.scheme.stage(start.pixel, program.scheme.steps.size)
  spec end = seated(bands, order, negated_of(program.scheme))

  require program.is_in_band_order(course, order), start.is_possible(program.scheme)

  claim (start.rows == bands) == (program.negated(start.rows) == end)
  claim (start.rows == end) == (program.negated(start.rows) == bands)
  claim every row in program.negated(start.rows) { fits(row, 32) }

  (scheme, rows, slots) = (program.scheme, start.rows, program.negated_slots)
  pixel_is_in_range(course.bounds, start.pixel, scheme.steps.size)
  output_is_seated(scheme, order, program.input_slots(), program.output_slots(), start.pixel, end)
  prove every row in 0..rows.size { fits(end[row], 32) and fits(bands[row], 32) } by {
    prove program.output_slots().has(row)
  }

  block.negating_changes_each_slot_once(rows, slots, slots.size)
  prove every row in 0..rows.size {
    (rows[row] == bands[row]) == (program.negated(rows)[row] == end[row])
      and (rows[row] == end[row]) == (program.negated(rows)[row] == bands[row])
  }
}

// For arithmetic that leaves the bands in their own rows, and leaves negating to the program.
spec fn Arithmetic.runs(self, course: Course) -> Bool {
  opaque

  every start: Start {
    if start.is_possible(course.bounds.scheme) {
      (start.rows == course.held(start.pixel, 0))
          == (@done(start.rows) == course.held(start.pixel, course.moves()))
        and every row in @done(start.rows) { fits(row, 32) }
    }
  }
}

proof fn steps_join_one_pixel(program: Program, course: Course, order: [Size], start: Start) {
  require program.is_in_band_order(course, order),
    program.arithmetic.runs(course),
    start.is_possible(program.scheme)
  claim program.joins(start)

  (scheme, pixel, computed) = (program.scheme, start.pixel, program.computed(start.rows))
  unfold program.arithmetic.runs(course)
  prove seated(pixel.bands, order, upright_bands(scheme)) == pixel.bands
  if course.direction is :forward {
    input_is_seated(scheme, order, program.input_slots(), program.output_slots(), pixel, start.rows)
    negating_is_exact(program, course, order, Start {
      pixel,
      rows: program.arithmetic.done(start.rows),
    })

    output_is_seated(scheme, order, program.input_slots(), program.output_slots(), pixel, computed)
  } else {
    output_is_seated(
      scheme,
      order,
      program.input_slots(),
      program.output_slots(),
      pixel,
      start.rows,
    )
    negating_is_exact(program, course, order, start)
    prove Start { pixel, rows: program.negated(start.rows) }.is_possible(scheme)
    input_is_seated(scheme, order, program.input_slots(), program.output_slots(), pixel, computed)
  }
}

spec fn Arithmetic.is_made_for(self, course: Course) -> Bool {
  match self {
    :in_limbs(_) => false
    :in_floats(steps) => steps.has_shape(course.bands()) and float_audit.runs(steps, course)
    :in_integers(lifts) => lifts.size == course.moves()
      and every move, lift in lifts { lift.makes(course, move) }
  }
}

proof fn steps_join_every_pixel(program: Program, course: Course, order: [Size]) {
  require program.is_in_band_order(course, order),
    program.arithmetic.is_made_for(course),
    program.is_provable()
  claim program.is_exact()

  prove every start: Start {
    if start.is_possible(program.scheme) {
      done = program.arithmetic.done(start.rows)
      (start.rows == course.held(start.pixel, 0))
          == (done == course.held(start.pixel, course.moves()))
        and every row in done { fits(row, 32) }
    }
  } by {
    if program.arithmetic is :in_integers(lifts) {
      block.lifts_are_exact(lifts, course, start.pixel, start.rows, lifts.size)
    }
  }

  prove every start: Start {
    if start.is_possible(program.scheme) { program.joins(start) }
  } by {
    steps_join_one_pixel(program, course, order, start)
  }
}

// A block

proof fn inside_is_in_range(scheme: Scheme, slots: [Size], rows: [Row], pixel: Int) {
  require is_an_order(slots),
    slots.size == scheme.outputs.size,
    rows.size == slots.size,
    0 <= pixel < block_pixels
  claim is_inside(rows, pixel, scheme.input)
    == scheme.is_in_range(Pixel { bands: picked(column(rows, pixel), slots) })
}

proof fn pixel_is_joined(program: Program, rows: [Row], at: Int, pixel: Pixel) {
  spec start = Start { pixel, rows: column(rows, at) }

  require program.is_exact(),
    rows.size == program.bands(),
    0 <= at < block_pixels,
    program.scheme.is_in_range(pixel)

  claim start.is_possible(program.scheme) and program.joins(start)
}

proof fn forward_refuses(
  program: Program,
  before: [Row],
  rows: [Row],
  count: Count,
  refused: Size,
) {
  require program.no_data is none,
    program.direction is :forward,
    are_kept(before, rows, count),
    refused < count
  require not is_inside(rows, refused, program.scheme.input)
  require every pixel in 0..refused { is_inside(rows, pixel, program.scheme.input) }
  claim if program.is_exact() and rows.size == program.bands() {
    program.has_run(before, rows, count, refused)
  }

  if program.is_exact() and rows.size == program.bands() {
    prove every pixel in 0..refused + 1 {
      program.transform().accepts(:forward, picked(column(before, pixel), program.load_slots))
        == (pixel < refused)
    } by {
      forward_accepts_what_it_takes(
        program.transform(),
        picked(column(rows, pixel), program.load_slots),
      )
    }
  }
}

proof fn forward_is_right(
  program: Program,
  before: [Row],
  checked: [Row],
  rows: [Row],
  count: Count,
) {
  require program.no_data is none,
    program.direction is :forward,
    are_kept(before, checked, count),
    program.has_computed(checked, rows, count)
  require every pixel in 0..count { is_inside(checked, pixel, program.scheme.input) }
  claim if program.is_exact() and before.size == program.bands() {
    program.has_run(before, rows, count, none)
  }

  if program.is_exact() and before.size == program.bands() {
    prove every pixel in 0..count {
      program.transform().turns(
        :forward,
        picked(column(before, pixel), program.load_slots),
        picked(column(rows, pixel), program.store_slots),
      )
    } by {
      from = picked(column(checked, pixel), program.load_slots)
      pixel_is_joined(program, checked, pixel, Pixel { bands: from })
    }
  }
}

// Checking only the result is enough. If it's in range, the pixel was its output, and if the pixel
// was an output, the result is in range.
proof fn inverse_judges_one_pixel(program: Program, before: [Row], rows: [Row], pixel: Int) {
  spec from = picked(column(before, pixel), program.load_slots)
  spec to = picked(column(rows, pixel), program.store_slots)

  require program.direction is :inverse, program.is_exact(), 0 <= pixel < block_pixels
  require before.size == program.bands(), rows.size == before.size
  require column(rows, pixel) == program.computed(column(before, pixel))

  claim is_inside(rows, pixel, program.scheme.input) == program.scheme.accepts(:inverse, from)
  claim is_inside(rows, pixel, program.scheme.input) == program.scheme.turns(:inverse, from, to)

  scheme = program.scheme
  inside_is_in_range(scheme, program.store_slots, rows, pixel)
  if is_inside(rows, pixel, scheme.input) {
    pixel_is_joined(program, before, pixel, Pixel { bands: to })
  } else {
    prove every original: Pixel { not scheme.turns(:inverse, from, original.bands) } by {
      if scheme.is_in_range(original) { pixel_is_joined(program, before, pixel, original) }
    }
  }
}

proof fn inverse_is_right(
  program: Program,
  before: [Row],
  computed: [Row],
  rows: [Row],
  count: Count,
  refused: Size?,
) {
  require program.no_data is none,
    program.direction is :inverse,
    program.has_computed(before, computed, count)
  require are_kept(computed, rows, count), before.size == rows.size
  require if refused is some(pixel) {
    pixel < count and not is_inside(rows, pixel, program.scheme.input)
  }

  require every pixel in 0..(refused else count) { is_inside(rows, pixel, program.scheme.input) }
  claim if program.is_exact() and before.size == program.bands() {
    program.has_run(before, rows, count, refused)
  }

  if program.is_exact() and before.size == program.bands() {
    prove every pixel in 0..count {
      from = picked(column(before, pixel), program.load_slots)
      to = picked(column(rows, pixel), program.store_slots)
      is_inside(rows, pixel, program.scheme.input) == program.transform().accepts(:inverse, from)
        and is_inside(rows, pixel, program.scheme.input)
          == program.transform().turns(:inverse, from, to)
    } by {
      inverse_judges_one_pixel(program, before, rows, pixel)
    }
  }
}
