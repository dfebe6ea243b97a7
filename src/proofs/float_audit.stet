part of float_audit

spec fn Turn.is_sound(self) -> Bool {
  bands = @course.bands()
  @steps.has_shape(bands)
    and @steps.row_count == bands + @course.moves()
    and @move < @course.moves()
    and @course.bounds.band_width <= 30
    and @places.size == bands
    and every row in @places { row < bands + @move }
}

spec fn Turn.step(self) -> Step {
  require @is_sound()

  @course.bounds.scheme.steps[@course.step_of(@move)]
}

spec fn Turn.ranges(self) -> [Range] {
  require @is_sound()

  @course.bounds.stage_ranges[@course.stage_after(@move)]
}

spec fn Turn.width(self) -> Width {
  require @is_sound()

  @course.bounds.step_widths[@course.step_of(@move)]
}

spec fn Turn.peak(self) -> Int {
  require @is_sound()

  max(-@ranges()[@step().target].low, @ranges()[@step().target].high)
}

spec fn Turn.has_room(self) -> Bool {
  require @is_sound()

  (@peak() + 1) * (2 << @step().shift) + (1 << @width()) < 1 << 53
}

spec fn Turn.batch(self) -> Batch {
  require @is_sound()

  @steps.batches[@move / batch_steps]
}

// How many rows are known before the move's batch.
spec fn Turn.known(self) -> Int { @places.size + @move - @move % batch_steps }

spec fn Turn.reads(self) -> Int {
  require @is_sound()

  @batch().terms.size + @move % batch_steps
}

spec fn Turn.read(self, at: Int) -> (Int, F64) {
  require @is_sound(), 0 <= at < @reads()

  @batch().read(@known(), @move % batch_steps, at)
}

spec fn Turn.has_good_reads(self, count: Int) -> Bool {
  require @is_sound(), 0 <= count <= @reads()

  every at in 0..count {
    0 <= @read(at).0 < @places.size + @move and @read(at).1.is_finite()
  }
}

// All the floats of a run

spec fn all_values(steps: FloatSteps, rows: [Int]) -> [F64] {
  steps.values(rows, steps.batches.size)
}

proof fn values_only_grow(steps: FloatSteps, rows: [Int], fewer: Int, more: Int) {
  require 0 <= fewer <= more <= steps.batches.size
  claim identical(
    steps.values(rows, more)[..rows.size + fewer * batch_steps],
    steps.values(rows, fewer),
  )

  if fewer < more { values_only_grow(steps, rows, fewer, more - 1) }
}

spec fn Turn.sum(self, rows: [Int], count: Int) -> F64 {
  require @is_sound(), 0 <= count <= @reads()

  @batch().sum(@steps.values(rows, @move / batch_steps), @move % batch_steps, count)
}

proof fn row_is_made(steps: FloatSteps, rows: [Int], index: Int, step: Int) {
  require 0 <= index < steps.batches.size, 0 <= step < batch_steps
  claim identical(
    all_values(steps, rows)[rows.size + index * batch_steps + step],
    steps.batches[index].made(steps.values(rows, index), step),
  )
}

proof fn read_is_added(turn: Turn, rows: [Int], at: Int) {
  require turn.is_sound(),
    rows.size == turn.places.size,
    0 <= at < turn.reads(),
    0 <= turn.read(at).0 < rows.size + turn.move
  claim identical(
    turn.sum(rows, at + 1),
    all_values(turn.steps, rows)[turn.read(at).0].mul_add(turn.read(at).1, turn.sum(rows, at)),
  )

  (row, index) = (turn.read(at).0, turn.move / batch_steps)
  values_only_grow(turn.steps, rows, index, turn.steps.batches.size)
  if row >= turn.known() { row_is_made(turn.steps, rows, index, row - turn.known()) }
}

// The laws, one use at a time

proof fn product_obeys(product: Product) {
  require floats_obey_ieee()
  claim product.obeys_ieee()
}

proof fn rounding_obeys(rounding: Rounding) {
  require floats_obey_ieee()
  claim rounding.obeys_ieee()
}

proof fn sum_is_a_number(turn: Turn, rows: [Int], count: Int) {
  require floats_obey_ieee(),
    turn.is_sound(),
    rows.size == turn.places.size,
    0 <= count <= turn.reads()
  require turn.has_good_reads(turn.reads()),
    not turn.batch().nudges[turn.move % batch_steps].is_nan()
  require every row in 0..rows.size + turn.move { all_values(turn.steps, rows)[row].is_finite() }
  claim not turn.sum(rows, count).is_nan()

  if count > 0 {
    sum_is_a_number(turn, rows, count - 1)
    read_is_added(turn, rows, count - 1)
    (row, factor) = turn.read(count - 1)
    product_obeys(Product {
      sample: all_values(turn.steps, rows)[row],
      factor,
      sum: turn.sum(rows, count - 1),
      whole: 0,
      weight: 0,
      halves: 0,
      shift: 0,
      is_upward: true,
    })
  }
}

// The same sums in whole numbers

// The products of the bands that have been read, among the first few.
spec fn read_products(step: Step, bands: [Int], is_read: [Bool], count: Int) -> Int {
  require bands.size == step.weights.size, is_read.size == bands.size, 0 <= count <= bands.size

  if count == 0 { return 0 }
  read_products(step, bands, is_read, count - 1)
    + if is_read[count - 1] { step.weights[count - 1] * bands[count - 1] } else { 0 }
}

proof fn one_more_is_read(step: Step, bands: [Int], is_read: [Bool], band: Int, count: Int) {
  require bands.size == step.weights.size, is_read.size == bands.size, 0 <= count <= bands.size
  require 0 <= band < bands.size, not is_read[band]
  claim read_products(step, bands, is_read.with_item_at(band, true), count)
    == read_products(step, bands, is_read, count)
      + if band < count { step.weights[band] * bands[band] } else { 0 }

  if count > 0 { one_more_is_read(step, bands, is_read, band, count - 1) }
}

proof fn none_or_all_are_read(step: Step, bands: [Int], is_read: [Bool], count: Int) {
  require bands.size == step.weights.size, is_read.size == bands.size, 0 <= count <= bands.size
  claim if every flag in is_read { not flag } { read_products(step, bands, is_read, count) == 0 }
  claim if every band, weight in step.weights { weight == 0 or is_read[band] } {
    read_products(step, bands, is_read, count) == step.sum(bands, count) - step.half()
  }

  if count > 0 { none_or_all_are_read(step, bands, is_read, count - 1) }
}

// A step's width holds its products in any order.
proof fn read_products_are_bounded(
  step: Step,
  ranges: [Range],
  bands: [Int],
  is_read: [Bool],
  count: Int,
) {
  require bands.size == step.weights.size,
    is_read.size == bands.size,
    0 <= count <= bands.size,
    ranges.size == bands.size
  require every band, range in ranges {
    band == step.target or range.low <= bands[band] <= range.high
  }

  claim step.least_sum(ranges, count)
    <= read_products(step, bands, is_read, count)
    <= step.most_sum(ranges, count)

  if count > 0 {
    read_products_are_bounded(step, ranges, bands, is_read, count - 1)
  }
}

// A run in which the other bands are right when a move starts, and its target reaches `target`.
spec data Trial { rows: List<Int>, bands: List<Int>, target: Int, is_upward: Bool }

spec fn Trial.suits(self, turn: Turn) -> Bool {
  require turn.is_sound()

  (values, own) = (all_values(turn.steps, @rows), turn.step().target)
  floats_obey_ieee()
    and @rows.size == turn.places.size
    and are_within(@bands, turn.ranges())
    and @target.abs() <= turn.peak() + 1
    and reaches(values[turn.places[own]], F64(@target), @is_upward)
    and every band, row in turn.places { band == own or values[row] == F64(@bands[band]) }
}

// The move's exact sum so far, in halves of its last fraction bit.
spec fn Turn.halves(self, trial: Trial, is_read: [Bool]) -> Int {
  require @is_sound(), trial.bands.size == @places.size, is_read.size == @places.size

  step = @step()
  products = Int(step.shift > 0) + 2 * read_products(step, trial.bands, is_read, is_read.size)
  signed(products, @course.direction is :inverse)
    + if is_read[step.target] { trial.target * (2 << step.shift) } else { 0 }
}

proof fn halves_fit(turn: Turn, trial: Trial, is_read: [Bool]) {
  require turn.is_sound(), turn.has_room(), trial.suits(turn), is_read.size == turn.places.size
  claim turn.halves(trial, is_read).abs() <= 1 << 53

  (bounds, at, step) = (turn.course.bounds, turn.course.step_of(turn.move), turn.step())
  read_products_are_bounded(step, bounds.stage_ranges[at], trial.bands, is_read, is_read.size)
  prove (trial.target * (2 << step.shift)).abs() <= (turn.peak() + 1) * (2 << step.shift)
}

spec fn Turn.sum_reaches(self, trial: Trial, is_read: [Bool], count: Int) -> Bool {
  require @is_sound(),
    trial.bands.size == @places.size,
    is_read.size == @places.size,
    0 <= count <= @reads()

  halves = @halves(trial, is_read)
  halves.abs() <= 1 << 53
    and reaches(@sum(trial.rows, count), fixed_point(halves, @step().shift + 1), trial.is_upward)
}

spec fn Turn.has_summed(self, is_read: [Bool], count: Int) -> Bool {
  opaque

  @is_sound() and is_read.size == @places.size and 0 <= count <= @reads() and every trial: Trial {
    if trial.suits(self) { @sum_reaches(trial, is_read, count) }
  }
}

spec fn Turn.has_its_nudge(self) -> Bool {
  require @is_sound()

  nudge = signed(Int(@step().shift > 0), @course.direction is :inverse)
  @batch().nudges[@move % batch_steps] == fixed_point(nudge, @step().shift + 1)
}

proof fn sum_is_started(turn: Turn, is_read: [Bool]) {
  require turn.is_sound(),
    turn.has_its_nudge(),
    is_read.size == turn.places.size,
    every flag in is_read { not flag }
  claim turn.has_summed(is_read, 0)

  prove every trial: Trial {
    if trial.suits(turn) { turn.sum_reaches(trial, is_read, 0) }
  } by {
    none_or_all_are_read(turn.step(), trial.bands, is_read, is_read.size)
  }
}

proof fn read_is_skipped(turn: Turn, is_read: [Bool], at: Int) {
  require turn.is_sound(),
    is_read.size == turn.places.size,
    0 <= at < turn.reads(),
    turn.has_summed(is_read, at)
  require 0 <= turn.read(at).0 < turn.places.size + turn.move,
    turn.read(at).1 == fixed_point(0, turn.step().shift)
  claim turn.has_summed(is_read, at + 1)

  prove every trial: Trial {
    if trial.suits(turn) { turn.sum_reaches(trial, is_read, at + 1) }
  } by {
    sum_keeps_reaching(turn, trial, at, 0, 0, turn.halves(trial, is_read))
  }
}

proof fn sum_keeps_reaching(
  turn: Turn,
  trial: Trial,
  at: Int,
  whole: Int,
  weight: Int,
  halves: Int,
) {
  spec (row, factor) = (turn.read(at).0, turn.read(at).1)
  spec sample = all_values(turn.steps, trial.rows)[row]
  spec shift = turn.step().shift
  spec next = halves + 2 * whole * weight

  require floats_obey_ieee(),
    turn.is_sound(),
    trial.rows.size == turn.places.size,
    0 <= at < turn.reads()
  require 0 <= row < turn.places.size + turn.move, fits(whole, 32), weight.abs() <= 1 << 31
  require halves.abs() <= 1 << 53, next.abs() <= 1 << 53, factor == fixed_point(weight, shift)
  require weight == 0 or reaches(sample, F64(whole), trial.is_upward == (weight > 0))
  require reaches(turn.sum(trial.rows, at), fixed_point(halves, shift + 1), trial.is_upward)

  claim reaches(turn.sum(trial.rows, at + 1), fixed_point(next, shift + 1), trial.is_upward)

  read_is_added(turn, trial.rows, at)
  product = Product {
    sample,
    factor,
    sum: turn.sum(trial.rows, at),
    whole: i32(whole),
    weight,
    halves,
    shift,
    is_upward: trial.is_upward,
  }

  prove product.is_bounded()
}

spec fn Turn.weight_of(self, band: Int) -> Int {
  require @is_sound(), 0 <= band < @places.size

  if band == @step().target {
    1 << @step().shift
  } else {
    signed(@step().weights[band], @course.direction is :inverse)
  }
}

proof fn read_is_summed(turn: Turn, is_read: [Bool], at: Int, band: Int) {
  spec more = is_read.with_item_at(band, true)

  require turn.is_sound(),
    turn.has_room(),
    is_read.size == turn.places.size,
    0 <= at < turn.reads(),
    turn.has_summed(is_read, at)
  require 0 <= band < is_read.size, not is_read[band], turn.read(at).0 == turn.places[band]
  require turn.read(at).1 == fixed_point(turn.weight_of(band), turn.step().shift)

  claim turn.has_summed(more, at + 1)

  prove every trial: Trial {
    if trial.suits(turn) { turn.sum_reaches(trial, more, at + 1) }
  } by {
    prove turn.sum_reaches(trial, is_read, at)
    halves_fit(turn, trial, more)
    one_more_is_read(turn.step(), trial.bands, is_read, band, is_read.size)
    whole = if band == turn.step().target { trial.target } else { trial.bands[band] }
    prove turn.peak() <= 1 << 29
    prove turn.halves(trial, more) == turn.halves(trial, is_read) + 2 * whole * turn.weight_of(band)

    sum_keeps_reaching(turn, trial, at, whole, turn.weight_of(band), turn.halves(trial, is_read))
  }
}

// A move

spec fn Turn.made(self, rows: [Int]) -> F64 {
  require @is_sound()

  rounded(@sum(rows, @reads()))
}

spec fn Turn.result_reaches(self, trial: Trial) -> Bool {
  require @is_sound(), trial.bands.size == @places.size

  nearest = trial.target + signed(@step().lift(trial.bands), @course.direction is :inverse)
  not fits(nearest, 32) or reaches(@made(trial.rows), F64(nearest), trial.is_upward)
}

spec fn Turn.is_right(self) -> Bool {
  opaque

  @is_sound() and @has_good_reads(@reads()) and @has_its_nudge() and every trial: Trial {
    if trial.suits(self) { @result_reaches(trial) }
  }
}

proof fn sum_is_finished(turn: Turn, is_read: [Bool]) {
  require turn.is_sound(), is_read.size == turn.places.size, turn.has_summed(is_read, turn.reads())
  require turn.has_good_reads(turn.reads()), turn.has_its_nudge(), is_read[turn.step().target]
  require every band, weight in turn.step().weights { weight == 0 or is_read[band] }
  claim turn.is_right()

  prove every trial: Trial {
    if trial.suits(turn) { turn.result_reaches(trial) }
  } by {
    step = turn.step()
    nearest = trial.target + signed(step.lift(trial.bands), turn.course.direction is :inverse)
    if fits(nearest, 32) {
      prove turn.sum_reaches(trial, is_read, turn.reads())
      none_or_all_are_read(step, trial.bands, is_read, is_read.size)
      halves = turn.halves(trial, is_read)

      rounding = Rounding {
        sum: turn.sum(trial.rows, turn.reads()),
        halves,
        nearest: i32(nearest),
        shift: step.shift,
        is_upward: trial.is_upward,
      }

      prove rounding.is_bounded()
    }
  }
}

proof fn value_is_whole_or_far(steps: FloatSteps, rows: [Int], row: Int) {
  require floats_obey_ieee(), 0 <= row < all_values(steps, rows).size
  claim is_whole_or_far(all_values(steps, rows)[row])

  if row < rows.size {
    values_only_grow(steps, rows, 0, steps.batches.size)
    prove identical(all_values(steps, rows)[row], F64(i32.wrap(rows[row])))
    integer_is_itself(i32.wrap(rows[row]))
  } else {
    (index, step) = ((row - rows.size) / batch_steps, (row - rows.size) % batch_steps)
    row_is_made(steps, rows, index, step)
    sum = steps.batches[index].sum(
      steps.values(rows, index),
      step,
      steps.batches[index].terms.size + step,
    )
    rounding_obeys(Rounding { sum, halves: 0, nearest: 0, shift: 0, is_upward: true })
  }
}

proof fn integer_is_itself(n: i32) { claim to_whole(F64(n)) == Int(n).clamp(-far_out, far_out) }

// What being on one side of a whole number says about a float, once it's been clamped.
proof fn clamping_keeps_the_side(x: F64, n: Int) {
  require n.abs() < far_out
  claim if reaches(x, F64(n), true) { x.is_nan() or to_whole(x) >= n }
  claim if reaches(x, F64(n), false) { to_whole(x) <= n }
  claim if to_whole(x) >= n { reaches(x, F64(n), true) or not is_whole_or_far(x) }
  claim if to_whole(x) <= n { reaches(x, F64(n), false) or not is_whole_or_far(x) }
  claim if x.is_nan() { to_whole(x) == -far_out }
  claim if to_whole(x) == n and is_whole_or_far(x) { x == F64(n) and x.is_finite() }
}

proof fn trial_reaches(turn: Turn, trial: Trial) {
  require turn.is_sound(), turn.is_right(), trial.suits(turn)
  claim turn.result_reaches(trial)
}

// Whether the run's other bands are right for this pixel when the move starts.
spec fn Turn.has_others(self, start: Start) -> Bool {
  require @is_sound(), start.is_possible(@course.bounds.scheme)

  (values, from) = (all_values(@steps, start.rows), @course.held(start.pixel, @move))
  every band, row in @places {
    band == @step().target or to_whole(values[row]) == from[band]
  }
}

// If the target is at least or at most `offset` from what it should be, so is the result.
proof fn target_keeps_its_side(turn: Turn, start: Start, offset: Int, is_upward: Bool) {
  spec own = turn.step().target
  spec held = to_whole(all_values(turn.steps, start.rows)[turn.places[own]])
  spec from = turn.course.held(start.pixel, turn.move)[own] + offset
  spec to = turn.course.held(start.pixel, turn.move + 1)[own] + offset

  require floats_obey_ieee(),
    turn.is_sound(),
    turn.is_right(),
    start.is_possible(turn.course.bounds.scheme)
  require turn.has_others(start),
    offset.abs() <= 1,
    if is_upward { held >= from } else { held <= from }

  claim (to - offset).abs() <= 1 << 29
  claim if is_upward {
    turn.made(start.rows).is_nan() or to_whole(turn.made(start.rows)) >= to
  } else {
    to_whole(turn.made(start.rows)) <= to
  }

  (values, bands) = (all_values(turn.steps, start.rows), turn.course.held(start.pixel, turn.move))
  one_move(turn.course, start.pixel, turn.move)
  prove every sample in bands { sample.abs() <= 1 << 29 }
  prove (to - offset).abs() <= 1 << 29
  prove every band, row in turn.places { band == own or values[row] == F64(bands[band]) } by {
    value_is_whole_or_far(turn.steps, start.rows, row)
    clamping_keeps_the_side(values[row], bands[band])
  }

  value_is_whole_or_far(turn.steps, start.rows, turn.places[own])
  clamping_keeps_the_side(values[turn.places[own]], from)
  trial_reaches(turn, Trial { rows: start.rows, bands, target: from, is_upward })
  clamping_keeps_the_side(turn.made(start.rows), to)
}

// Whether a run that starts right is still right, with no infinity or NaN that a zero factor could
// spread, and one that's right now started right.
spec fn is_followed(
  steps: FloatSteps,
  course: Course,
  places: [Size],
  moves: Size,
  start: Start,
) -> Bool {
  require start.is_possible(course.bounds.scheme), moves <= course.moves()

  values = all_values(steps, start.rows)
  is_right = whole_values(values, places) == course.held(start.pixel, moves)
  start.rows.size + moves <= values.size
    and if start.rows == course.held(start.pixel, 0) {
      is_right and every row in 0..start.rows.size + moves { values[row].is_finite() }
    } else {
      not is_right
    }
}

spec fn follows(steps: FloatSteps, course: Course, places: [Size], moves: Size) -> Bool {
  opaque

  moves <= course.moves()
    and (not floats_obey_ieee() or every start: Start {
      if start.is_possible(course.bounds.scheme) {
        is_followed(steps, course, places, moves, start)
      }
    })
}

proof fn start_is_followed(steps: FloatSteps, course: Course, places: [Size]) {
  require course.bounds.band_width <= 30,
    places.size == course.bands(),
    every band, row in places { row == band }
  claim follows(steps, course, places, 0)

  prove every start: Start {
    if start.is_possible(course.bounds.scheme) { is_followed(steps, course, places, 0, start) }
  } by {
    (values, from) = (all_values(steps, start.rows), course.held(start.pixel, 0))
    values_only_grow(steps, start.rows, 0, steps.batches.size)
    pixel_is_in_range(course.bounds, start.pixel, course.stage_after(0))
    prove every band, row in start.rows {
      values[band].is_finite()
        and (whole_values(values, places)[band] == from[band]) == (row == from[band])
    } by {
      prove identical(values[band], F64(i32.wrap(row))), from[band].abs() <= 1 << 29
    }
  }
}

proof fn pixel_is_followed(turn: Turn, start: Start) {
  spec own = turn.step().target
  spec places = turn.places.with_item_at(own, turn.places.size + turn.move)

  require floats_obey_ieee(),
    turn.is_sound(),
    turn.is_right(),
    start.is_possible(turn.course.bounds.scheme)
  require is_followed(turn.steps, turn.course, turn.places, turn.move, start)

  claim is_followed(turn.steps, turn.course, places, turn.move + 1, start)

  (values, made) = (all_values(turn.steps, start.rows), turn.made(start.rows))
  (before, after) = (whole_values(values, turn.places), whole_values(values, places))
  (from, to) =
    (turn.course.held(start.pixel, turn.move), turn.course.held(start.pixel, turn.move + 1))
  one_move(turn.course, start.pixel, turn.move)
  row_is_made(turn.steps, start.rows, turn.move / batch_steps, turn.move % batch_steps)
  prove identical(values[places[own]], made), after == before.with_item_at(own, to_whole(made))
  prove every band, row in turn.places { before[band] == to_whole(values[row]) }
  if start.rows == turn.course.held(start.pixel, 0) {
    unfold turn.is_right()
    nudge_is_a_number(turn)
    sum_is_a_number(turn, start.rows, turn.reads())
    rounding_obeys(Rounding {
      sum: turn.sum(start.rows, turn.reads()),
      halves: 0,
      nearest: 0,
      shift: 0,
      is_upward: true,
    })

    target_keeps_its_side(turn, start, 0, true)
    target_keeps_its_side(turn, start, 0, false)
    clamping_keeps_the_side(made, to[own])
    prove after == to, made.is_finite()
  } else if after == to {
    prove turn.has_others(start), before[own] != from[own]
    target_keeps_its_side(
      turn,
      start,
      if before[own] > from[own] { 1 } else { -1 },
      before[own] > from[own],
    )
    clamping_keeps_the_side(made, to[own])
  }
}

proof fn nudge_is_a_number(turn: Turn) {
  require turn.is_sound(), turn.has_its_nudge()
  claim not turn.batch().nudges[turn.move % batch_steps].is_nan()
}

proof fn move_is_followed(turn: Turn) {
  spec places = turn.places.with_item_at(turn.step().target, turn.places.size + turn.move)

  require turn.is_sound(), turn.is_right(), follows(turn.steps, turn.course, turn.places, turn.move)

  claim follows(turn.steps, turn.course, places, turn.move + 1)

  if floats_obey_ieee() {
    prove every start: Start {
      if start.is_possible(turn.course.bounds.scheme) {
        is_followed(turn.steps, turn.course, places, turn.move + 1, start)
      }
    } by {
      pixel_is_followed(turn, start)
    }
  }
}
