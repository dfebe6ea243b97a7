part of audit

spec fn Audit.is_sound(self) -> Bool {
  bands = @order.size
  @chain.has_room_for(bands)
    and @link <= bands
    and @negated.size == bands
    and @ranges.size == bands
    and (every band in @order { band < bands })
    and (every row, band in @order {
      every other in 0..row { @order[other] != band }
    })
    and @target == @order[target_of(@link, bands)]
}

// What the bands are when a link starts, and what the rows hold. Its target could be anything.
spec data Moment { bands: List<Int>, rows: List<Int> }

spec fn Moment.suits(self, audit: Audit) -> Bool {
  require audit.is_sound()

  are_within(@bands, audit.ranges)
    and @rows.size == @bands.size
    and every row, band in audit.order {
      band == audit.target or @rows[row] == signed(@bands[band], audit.negated[band])
    }
}

// Limbs

proof fn split_limbs(sample: Int, how: Split) {
  spec place = 16 - how.shift

  require 1 <= how.shift <= 16, how.mask == (1 << place) - 1
  require -32_768 <= sample.floor_div(1 << place) <= 32_767

  claim low_limb(split_pair(i32.wrap(sample), how)) == sample.floor_mod(1 << place)
  claim high_limb(split_pair(i32.wrap(sample), how)) == sample.floor_div(1 << place)

  cases how.shift
}

proof fn whole_limbs(low: i32, high: i32, flips: i32, offset: Int) {
  require (flips == 0 and offset == 0) or (flips == both_flipped and offset == 32_768)
  claim if fits(low - offset, 16) { low_limb(joined_pair(low, high) ^ flips) == low - offset }
  claim if fits(low - offset, 16) { low_limb(low ^ flips) == low - offset }
  claim if fits(high - offset, 16) { high_limb(joined_pair(low, high) ^ flips) == high - offset }
}

proof fn product_is_between(factor: Int, limb: Int, least: Int, most: Int) {
  require least <= limb <= most
  claim min(factor * least, factor * most) <= factor * limb <= max(factor * least, factor * most)
}

// Shares

spec fn are_factors(weight: Weight, cut: Int, has_extras: Bool, low: Factor, high: Factor) -> Bool {
  require 0 <= cut <= 16

  top = if has_extras { weight.top } else { 0 }
  low.lower == low_limb(weight.lower)
    and high.lower == high_limb(weight.lower)
    and low.whole == (low_limb(top) * 65_536 + low_limb(weight.upper)) * (1 << cut) + low.lower
    and high.whole == (high_limb(top) * 65_536 + high_limb(weight.upper)) * (1 << cut) + high.lower
}

spec fn Share.value(self, bands: [Int]) -> Int {
  require @band < bands.size

  @weight * bands[@band] + @constant
}

// Whether two shares account for what a pair adds to a link's sums.
spec fn account_for(
  first: Share,
  second: Share,
  bands: [Int],
  pair: i32,
  low: Factor,
  high: Factor,
) -> Bool {
  first.band < bands.size
    and second.band < bands.size
    and first.value(bands) + second.value(bands)
      == low.whole * low_limb(pair) + high.whole * high_limb(pair)
    and first.least <= low.lower * low_limb(pair) <= first.most
    and second.least <= high.lower * high_limb(pair) <= second.most
}

spec fn are_shares(audit: Audit, row: Int, weight: Weight, first: Share, second: Share) -> Bool {
  opaque

  audit.is_sound()
    and 0 <= row < audit.order.size
    and audit.chain.links[audit.link].cut <= 16
    and every moment: Moment {
      if moment.suits(audit) {
        pair = audit.chain.pair(moment.rows, audit.link, row)
        first.band < audit.order.size
          and second.band < audit.order.size
          and first.value(moment.bands) + second.value(moment.bands)
            == upper_part(pair, weight, audit.has_extras())
                * (1 << audit.chain.links[audit.link].cut)
              + products(pair, weight.lower)
          and first.least + second.least <= products(pair, weight.lower) <= first.most + second.most
      }
    }
}

spec fn upper_part(pair: i32, weight: Weight, has_extras: Bool) -> Int {
  (if has_extras and weight.top != 0 { products(pair, weight.top) } else { 0 }) * 65_536
    + products(pair, weight.upper)
}

proof fn factors_add_up(
  pair: i32,
  weight: Weight,
  cut: Int,
  has_extras: Bool,
  low: Factor,
  high: Factor,
) {
  require 0 <= cut <= 16, are_factors(weight, cut, has_extras, low, high)
  claim low.whole * low_limb(pair) + high.whole * high_limb(pair)
    == upper_part(pair, weight, has_extras) * (1 << cut) + products(pair, weight.lower)
}

spec fn Audit.least_in(self, row: Int) -> Int {
  require @is_sound(), 0 <= row < @order.size

  if @negated[@order[row]] { -@ranges[@order[row]].high } else { @ranges[@order[row]].low }
}

spec fn Audit.most_in(self, row: Int) -> Int {
  require @is_sound(), 0 <= row < @order.size

  if @negated[@order[row]] { -@ranges[@order[row]].low } else { @ranges[@order[row]].high }
}

spec fn covers(share: Share, factor: Int, least: Int, most: Int) -> Bool {
  share.least <= min(factor * least, factor * most)
    and max(factor * least, factor * most) <= share.most
}

spec fn are_split_shares(
  audit: Audit,
  row: Int,
  low: Factor,
  high: Factor,
  first: Share,
  second: Share,
) -> Bool {
  require audit.is_sound(), 0 <= row < audit.order.size

  (band, split) = (audit.order[row], audit.chain.splits[row])
  if band == audit.target or not (1 <= split.shift <= 16) { return false }
  unit = 1 << (16 - split.shift)
  (least, most) = (audit.least_in(row).floor_div(unit), audit.most_in(row).floor_div(unit))
  split.mask == unit - 1
    and -32_768 <= least
    and most <= 32_767
    and high.whole == low.whole * unit
    and first.band == band
    and first.weight == signed(low.whole, audit.negated[band])
    and first.constant == 0
    and second.band == 0
    and second.weight == 0
    and second.constant == 0
    and covers(first, low.lower, 0, unit - 1)
    and covers(second, high.lower, least, most)
}

spec fn is_unused(factor: Factor, share: Share) -> Bool {
  factor.whole == 0 and factor.lower == 0 and share == Share {}
}

spec fn is_whole_share(audit: Audit, row: Int, factor: Factor, offset: Int, share: Share) -> Bool {
  require audit.is_sound(), 0 <= row < audit.order.size

  band = audit.order[row]
  if band == audit.target { return is_unused(factor, share) }
  (least, most) = (audit.least_in(row) - offset, audit.most_in(row) - offset)
  -32_768 <= least
    and most <= 32_767
    and covers(share, factor.lower, least, most)
    and share.band == band
    and share.weight == signed(factor.whole, audit.negated[band])
    and share.constant == -factor.whole * offset
}

spec fn Audit.is_split(self, row: Int) -> Bool {
  (if row >= @link { @chain.form.limbs_before } else { @chain.form.limbs_after }) == 2
    or row == @order.size - 1
}

proof fn split_row_is_accounted_for(
  audit: Audit,
  moment: Moment,
  row: Int,
  low: Factor,
  high: Factor,
  first: Share,
  second: Share,
) {
  require audit.is_sound(), 0 <= row < audit.order.size, audit.is_split(row), moment.suits(audit)
  require are_split_shares(audit, row, low, high, first, second)
  claim account_for(
    first,
    second,
    moment.bands,
    audit.chain.pair(moment.rows, audit.link, row),
    low,
    high,
  )

  (sample, split) = (moment.rows[row], audit.chain.splits[row])
  unit = 1 << (16 - split.shift)
  (least, most) = (audit.least_in(row), audit.most_in(row))
  split_limbs(sample, split)
  product_is_between(low.lower, sample.floor_mod(unit), 0, unit - 1)
  product_is_between(
    high.lower,
    sample.floor_div(unit),
    least.floor_div(unit),
    most.floor_div(unit),
  )
  prove low.whole * sample
    == low.whole * sample.floor_mod(unit) + high.whole * sample.floor_div(unit)
}

proof fn split_row_has_shares(
  audit: Audit,
  row: Int,
  weight: Weight,
  low: Factor,
  high: Factor,
  first: Share,
  second: Share,
) {
  spec cut = audit.chain.links[audit.link].cut

  require audit.is_sound(), 0 <= row < audit.order.size, audit.is_split(row), cut <= 16
  require are_factors(weight, cut, audit.has_extras(), low, high)
  require are_split_shares(audit, row, low, high, first, second)

  claim are_shares(audit, row, weight, first, second)

  prove every moment: Moment {
    if moment.suits(audit) {
      account_for(
        first,
        second,
        moment.bands,
        audit.chain.pair(moment.rows, audit.link, row),
        low,
        high,
      )
    }
  } by {
    split_row_is_accounted_for(audit, moment, row, low, high, first, second)
  }

  accounts_give_shares(audit, row, weight, low, high, first, second)
}

proof fn accounts_give_shares(
  audit: Audit,
  row: Int,
  weight: Weight,
  low: Factor,
  high: Factor,
  first: Share,
  second: Share,
) {
  spec cut = audit.chain.links[audit.link].cut

  require audit.is_sound(), 0 <= row < audit.order.size, cut <= 16
  require are_factors(weight, cut, audit.has_extras(), low, high)
  require every moment: Moment {
    if moment.suits(audit) {
      account_for(
        first,
        second,
        moment.bands,
        audit.chain.pair(moment.rows, audit.link, row),
        low,
        high,
      )
    }
  }

  claim are_shares(audit, row, weight, first, second)

  prove every moment: Moment {
    if moment.suits(audit) {
      pair = audit.chain.pair(moment.rows, audit.link, row)
      low.whole * low_limb(pair) + high.whole * high_limb(pair)
        == upper_part(pair, weight, audit.has_extras()) * (1 << cut) + products(pair, weight.lower)
    }
  } by {
    factors_add_up(
      audit.chain.pair(moment.rows, audit.link, row),
      weight,
      cut,
      audit.has_extras(),
      low,
      high,
    )
  }
}

proof fn whole_limb_is_accounted_for(
  audit: Audit,
  moment: Moment,
  row: Int,
  factor: Factor,
  offset: Int,
  share: Share,
  limb: Int,
) {
  require audit.is_sound(), 0 <= row < audit.order.size, moment.suits(audit), 0 <= offset <= 32_768
  require is_whole_share(audit, row, factor, offset, share)
  require if fits(i32.wrap(moment.rows[row]) - offset, 16) {
    limb == i32.wrap(moment.rows[row]) - offset
  }

  claim share.band < moment.bands.size and share.value(moment.bands) == factor.whole * limb
  claim share.least <= factor.lower * limb <= share.most

  if audit.order[row] != audit.target { prove limb == moment.rows[row] - offset }
}

proof fn whole_rows_have_shares(
  audit: Audit,
  row: Int,
  weight: Weight,
  low: Factor,
  high: Factor,
  offset: Int,
  first: Share,
  second: Share,
) {
  spec cut = audit.chain.links[audit.link].cut
  spec flips = if audit.chain.form is :short { i32(0) } else { audit.chain.flips }

  require audit.is_sound(), 0 <= row < audit.order.size, not audit.is_split(row), cut <= 16
  require (flips == 0 and offset == 0) or (flips == both_flipped and offset == 32_768)
  require are_factors(weight, cut, audit.has_extras(), low, high)
  require is_whole_share(audit, row - row % 2, low, offset, first)
  require if row % 2 == 1 {
    is_whole_share(audit, row, high, offset, second)
  } else {
    is_unused(high, second)
  }

  claim are_shares(audit, row, weight, first, second)

  prove every moment: Moment {
    if moment.suits(audit) {
      account_for(
        first,
        second,
        moment.bands,
        audit.chain.pair(moment.rows, audit.link, row),
        low,
        high,
      )
    }
  } by {
    pair = audit.chain.pair(moment.rows, audit.link, row)
    whole_limbs(i32.wrap(moment.rows[row - row % 2]), i32.wrap(moment.rows[row]), flips, offset)
    whole_limb_is_accounted_for(audit, moment, row - row % 2, low, offset, first, low_limb(pair))
    if row % 2 == 1 {
      whole_limb_is_accounted_for(audit, moment, row, high, offset, second, high_limb(pair))
    }
  }

  accounts_give_shares(audit, row, weight, low, high, first, second)
}

// Tallies

spec fn weighted(weights: [Int], bands: [Int], count: Int) -> Int {
  require 0 <= count <= bands.size, weights.size == bands.size

  if count == 0 {
    0
  } else {
    weighted(weights, bands, count - 1) + weights[count - 1] * bands[count - 1]
  }
}

spec fn with_share(weights: [Int], share: Share) -> [Int] {
  require share.band < weights.size

  weights.with_item_at(share.band, weights[share.band] + share.weight)
}

proof fn share_is_added(weights: [Int], share: Share, bands: [Int], count: Int) {
  require 0 <= count <= bands.size, weights.size == bands.size, share.band < bands.size
  claim weighted(with_share(weights, share), bands, count)
    == weighted(weights, bands, count)
      + if share.band < count { share.weight * bands[share.band] } else { 0 }

  if count > 0 { share_is_added(weights, share, bands, count - 1) }
}

spec fn Tally.matches(self, sums: Sums, cut: Int, bands: [Int]) -> Bool {
  require 0 <= cut <= 31

  @weights.size == bands.size
    and @least <= sums.lower <= @most
    and sums.upper * (1 << cut) + sums.lower == @constant + weighted(@weights, bands, bands.size)
}

spec fn Tally.is_right(self, audit: Audit, count: Int) -> Bool {
  audit.is_sound() and @weights.size == audit.order.size and @always_matches(audit, count)
}

spec fn Tally.always_matches(self, audit: Audit, count: Int) -> Bool {
  opaque

  audit.is_sound() and 0 <= count <= audit.order.size and every moment: Moment {
    if moment.suits(audit) {
      @matches(
        audit.chain.sums(moment.rows, audit.link, count),
        audit.chain.links[audit.link].cut,
        moment.bands,
      )
    }
  }
}

proof fn tally_starts_right(audit: Audit, tally: Tally) {
  spec link = audit.chain.links[audit.link]

  require audit.is_sound(),
    tally.weights.size == audit.order.size,
    every weight in tally.weights { weight == 0 }
  require tally.constant == link.upper_start * (1 << link.cut) + link.lower_start
  require tally.least == link.lower_start, tally.most == link.lower_start

  claim tally.is_right(audit, 0)
}

spec fn Audit.reads(self, later: Int) -> Bool {
  require @is_sound(), 0 <= later < @order.size

  is_read(
    @order.size,
    @chain.form.limbs_before,
    @chain.form.limbs_after,
    @link,
    (@link + later) % @order.size,
  )
}

// A lower sum that doesn't overflow loses nothing, and nor does a carry.
proof fn sums_lose_nothing(
  sums: Sums,
  pair: i32,
  weight: Weight,
  cut: Int,
  has_extras: Bool,
  least: Int,
  most: Int,
) {
  spec lower = if has_extras and weight.carries {
    Int(sums.lower).floor_mod(1 << cut)
  } else {
    Int(sums.lower)
  }

  spec next = sums.plus(pair, weight, cut, has_extras)

  require 0 <= cut <= 16,
    fits(least, 32),
    fits(most, 32),
    least <= lower + products(pair, weight.lower) <= most

  claim least <= next.lower <= most
  claim next.upper * (1 << cut) + next.lower
    == sums.upper * (1 << cut)
      + sums.lower
      + upper_part(pair, weight, has_extras) * (1 << cut)
      + products(pair, weight.lower)

  carry_is_exact(sums.lower, cut)
}

proof fn carry_is_exact(lower: i32, cut: Int) {
  require 0 <= cut <= 16
  claim lower & i32((1 << cut) - 1) == Int(lower).floor_mod(1 << cut)
  claim (lower >> cut) * (1 << cut) + Int(lower).floor_mod(1 << cut) == lower
}

proof fn row_is_tallied(
  audit: Audit,
  before: Tally,
  tally: Tally,
  later: Int,
  first: Share,
  second: Share,
) {
  spec bands = audit.order.size
  spec row = (audit.link + later) % bands
  spec weight = audit.chain.weights[audit.link * bands + later]
  spec cut = audit.chain.links[audit.link].cut
  spec carries = audit.has_extras() and weight.carries

  require before.is_right(audit, later), 0 <= later < bands, audit.reads(later), cut <= 16
  require are_shares(audit, row, weight, first, second), first.band < bands, second.band < bands
  require tally.weights == with_share(with_share(before.weights, first), second)
  require tally.constant == before.constant + first.constant + second.constant
  require tally.least == (if carries { 0 } else { before.least }) + first.least + second.least
  require tally.most
    == (if carries { (1 << cut) - 1 } else { before.most }) + first.most + second.most
  require tally.least >= -(1 << 31), tally.most < 1 << 31

  claim tally.is_right(audit, later + 1)

  prove every moment: Moment {
    if moment.suits(audit) {
      tally.matches(audit.chain.sums(moment.rows, audit.link, later + 1), cut, moment.bands)
    }
  } by {
    (sums, pair) = (
      audit.chain.sums(moment.rows, audit.link, later),
      audit.chain.pair(moment.rows, audit.link, row),
    )
    prove before.matches(sums, cut, moment.bands)
    prove audit.chain.sums(moment.rows, audit.link, later + 1)
      == sums.plus(pair, weight, cut, audit.has_extras())
    sums_lose_nothing(sums, pair, weight, cut, audit.has_extras(), tally.least, tally.most)
    share_is_added(with_share(before.weights, first), second, moment.bands, bands)
  }
}

// Links

spec fn is_its_move(audit: Audit, tally: Tally, course: Course) -> Bool {
  require audit.is_sound(),
    audit.link < course.moves(),
    audit.order.size == course.bands(),
    tally.weights.size == audit.order.size

  (link, step) =
    (audit.chain.links[audit.link], course.bounds.scheme.steps[course.step_of(audit.link)])
  from = audit.ranges[audit.target]
  to = course.bounds.stage_ranges[course.stage_after(audit.link + 1)][audit.target]
  ends_negated = audit.negated[audit.target] != link.is_negated
  is_subtracted = ends_negated != (course.direction is :inverse)
  step.target == audit.target
    and link.cut + link.shift == step.shift
    and fits(signed(from.low, audit.negated[audit.target]), 32)
    and fits(signed(to.low, ends_negated), 32)
    and max(to.high - from.low, from.high - to.low) < 1 << (31 - link.shift)
    and is_step_sum(tally, step, is_subtracted)
}

spec fn is_step_sum(tally: Tally, step: Step, is_subtracted: Bool) -> Bool {
  tally.weights.size == step.weights.size
    and tally.constant
      == (if is_subtracted { (1 << step.shift) - 1 - step.half() } else { step.half() })
    and every band, weight in step.weights { tally.weights[band] == signed(weight, is_subtracted) }
}

proof fn tally_gives_the_sum(
  tally: Tally,
  step: Step,
  is_subtracted: Bool,
  bands: [Int],
  count: Int,
) {
  require is_step_sum(tally, step, is_subtracted),
    bands.size == step.weights.size,
    0 <= count <= bands.size
  claim weighted(tally.weights, bands, count)
    == signed(step.sum(bands, count) - step.half(), is_subtracted)

  if count > 0 {
    tally_gives_the_sum(tally, step, is_subtracted, bands, count - 1)
  }
}

// Shifting in two goes is the same as in one, and the upper sum's wrapping does no harm.
proof fn shifts_give_the_amount(sums: Sums, cut: Int, shift: Int, amount: Int) {
  spec total = sums.upper * (1 << cut) + sums.lower

  require 0 <= cut, 0 <= shift, cut + shift <= 31, amount.abs() < 1 << (31 - shift)
  require amount * (1 << (cut + shift)) <= total < (amount + 1) * (1 << (cut + shift))

  claim i32.wrap(sums.upper + (sums.lower >> cut)) >> shift == amount

  above = sums.upper + (sums.lower >> cut)
  shift_of_sum(cut, shift)
  shift_of_sum(31 - shift, shift)
  prove amount * (1 << shift) <= above < (amount + 1) * (1 << shift)
}

proof fn amount_is_exact(
  audit: Audit,
  tally: Tally,
  step: Step,
  is_subtracted: Bool,
  moment: Moment,
) {
  spec link = audit.chain.links[audit.link]

  require tally.is_right(audit, audit.order.size),
    moment.suits(audit),
    is_step_sum(tally, step, is_subtracted)
  require link.cut + link.shift == step.shift,
    step.lift(moment.bands).abs() < 1 << (31 - link.shift)

  claim audit.chain.amount(moment.rows, audit.link)
    == signed(step.lift(moment.bands), is_subtracted)

  bands = moment.bands
  sums = audit.chain.sums(moment.rows, audit.link, bands.size)
  prove tally.matches(sums, link.cut, bands)
  tally_gives_the_sum(tally, step, is_subtracted, bands, bands.size)
  shifts_give_the_amount(sums, link.cut, link.shift, signed(step.lift(bands), is_subtracted))
}

spec fn Audit.is_on(self, course: Course) -> Bool {
  @is_sound()
    and @order.size == course.bands()
    and course.moves() == @order.size + 1
    and @ranges == course.bounds.stage_ranges[course.stage_after(@link)]
}

spec fn Audit.negated_after(self) -> [Bool] {
  require @is_sound()

  @negated.with_item_at(@target, @negated[@target] != @chain.links[@link].is_negated)
}

proof fn link_is_exact(audit: Audit, tally: Tally, course: Course, pixel: Pixel, rows: [Int]) {
  require audit.is_on(course),
    tally.is_right(audit, audit.order.size),
    is_its_move(audit, tally, course)
  require Start { pixel, rows }.is_possible(course.bounds.scheme)
  claim (rows == seated(course.held(pixel, audit.link), audit.order, audit.negated))
    == (audit.chain.linked(rows, audit.link)
      == seated(course.held(pixel, audit.link + 1), audit.order, audit.negated_after()))

  one_move(course, pixel, audit.link)
  step = course.bounds.scheme.steps[course.step_of(audit.link)]
  (from, to) = (course.held(pixel, audit.link), course.held(pixel, audit.link + 1))
  (start, end) =
    (seated(from, audit.order, audit.negated), seated(to, audit.order, audit.negated_after()))
  (target, linked) = (target_of(audit.link, rows.size), audit.chain.linked(rows, audit.link))
  prove every row in 0..rows.size {
    row == target
      or (audit.order[row] != audit.target and start[row] == end[row] and linked[row] == rows[row])
  }

  if every row in 0..rows.size { row == target or rows[row] == start[row] } {
    ends_negated = audit.negated_after()[audit.target]
    is_subtracted = ends_negated != (course.direction is :inverse)
    amount_is_exact(audit, tally, step, is_subtracted, Moment { bands: from, rows })
    prove end[target]
      == audit.chain.amount(rows, audit.link)
        + signed(start[target], audit.chain.links[audit.link].is_negated)
    prove (rows[target] == start[target]) == (linked[target] == end[target])
  }
}

proof fn rows_stay_in_32_bits(chain: Chain, rows: [Int], count: Int) {
  require chain.has_room_for(rows.size),
    0 <= count <= rows.size + 1,
    every row in rows { fits(row, 32) }
  claim every row in chain.after_links(rows, count) { fits(row, 32) }

  if count > 0 { rows_stay_in_32_bits(chain, rows, count - 1) }
}

proof fn link_is_followed(audit: Audit, tally: Tally, course: Course, first: [Bool]) {
  spec (chain, order, link) = (audit.chain, audit.order, audit.link)

  require audit.is_on(course), tally.is_right(audit, order.size), is_its_move(audit, tally, course)
  require first.size == order.size, follows(chain, course, order, first, audit.negated, link)

  claim follows(chain, course, order, first, audit.negated_after(), link + 1)

  prove every start: Start {
    if start.is_possible(course.bounds.scheme) {
      (start.rows == seated(course.held(start.pixel, 0), order, first))
        == (chain.after_links(start.rows, link + 1)
          == seated(course.held(start.pixel, link + 1), order, audit.negated_after()))
    }
  } by {
    rows_stay_in_32_bits(chain, start.rows, link)
    link_is_exact(audit, tally, course, start.pixel, chain.after_links(start.rows, link))
  }
}
