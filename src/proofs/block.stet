part of block

proof fn terms_give_the_sum(lift: Lift, step: Step, bands: [Int], count: Int) {
  require lift.half == step.half(), lift.terms == terms_of(step, step.weights.size)
  require bands.size == step.weights.size, 0 <= count <= bands.size
  claim terms_of(step, count).is_prefix_of(lift.terms)
  claim lift.sum(bands, terms_of(step, count).size) == step.sum(bands, count)

  if count > 0 { terms_give_the_sum(lift, step, bands, count - 1) }
}

// A step's width decides whether 32-bit sums are enough, and 64-bit ones always are.
proof fn amount_is_exact(lift: Lift, step: Step, width: Width, direction: Direction, bands: [Int]) {
  require lift.is_for(step, width, direction), bands.size == step.weights.size
  require fits(step.sum(bands, bands.size), width)
  claim lift.amount(bands) == i32.wrap(step.lift(bands))

  terms_give_the_sum(lift, step, bands, bands.size)
  if not lift.is_narrow { low_bits_agree(step.sum(bands, bands.size), step.shift) }
}

proof fn low_bits_agree(sum: Int, shift: Shift) {
  require fits(sum, 64)
  claim i32.wrap(u64.wrap(sum) >> shift) == i32.wrap(sum.floor_div(1 << shift))
}

proof fn move_is_exact(lift: Lift, course: Course, move: Size, pixel: Pixel, bands: [Int]) {
  require move < course.moves(), lift.makes(course, move), course.bounds.scheme.is_in_range(pixel)
  require bands.size == course.bands(), every band in bands { fits(band, 32) }
  claim (bands == course.held(pixel, move)) == (lift.done(bands) == course.held(pixel, move + 1))

  one_move(course, pixel, move)
  step = course.bounds.scheme.steps[course.step_of(move)]
  (from, to) = (course.held(pixel, move), course.held(pixel, move + 1))
  if every band in 0..bands.size { band == step.target or bands[band] == from[band] } {
    target_is_ignored(step, bands, from, bands.size)
    amount_is_exact(
      lift,
      step,
      course.bounds.step_widths[course.step_of(move)],
      course.direction,
      bands,
    )
    prove (bands[step.target] == from[step.target])
      == (lift.done(bands)[step.target] == to[step.target])
  }
}

spec fn are_at_most(highest: [u32; lanes], span: u32) -> Bool {
  every value in highest { value <= span }
}

spec fn is_row_inside(row: Row, count: Int, range: Range) -> Bool {
  every pixel in 0..min(count, block_pixels) { range.low <= row[pixel] <= range.high }
}
