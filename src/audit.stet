// Checks that a chain runs a course exactly: that each band fits its limbs, that no sum overflows,
// and that the parts of each weight add up to the step's. src/limbs.stet only proposes a chain, and
// it's this check that's proved.
part proofs/audit

import ./chain {
  Chain, Split, Sums, Weight, high_limb, is_long, is_read, joined_pair, low_limb, products,
  split_pair, target_of,
}
import ./course { Course, Start, is_an_order, one_move, seated }
import ./range { Range, are_within, fits }
import ./scheme { Pixel, signed }
import ./step { Step }

// Row r of a block holds band order[r]. `first` and `last` say which bands are held negated before
// the chain and after it.
pub fn is_exact(chain: Chain, course: Course, order: [Size], first: [Bool], last: [Bool]) -> Bool {
  claim if result {
    is_an_order(order)
      and chain.has_room_for(order.size)
      and follows(chain, course, order, first, last, order.size + 1)
  }

  bands = course.bands()
  if not (order.size == bands and first.size == bands and course.moves() == bands + 1) {
    return false
  }

  if not chain.is_sized_for(bands) or not is_an_order(order) { return false }

  var negated = copy first
  for link in 0..bands + 1 {
    // The links so far are exact, and have left these bands negated.
    invariant negated.size == bands, follows(chain, course, order, first, negated, link)

    target = order[if link == 0 { bands - 1 } else { link - 1 }]
    ranges = course.bounds.stage_ranges[course.stage_after(link)][..]
    audit = Audit { chain, link, order, negated, ranges, target }
    tally = audit.tally() else return false
    if not audit.makes_its_move(tally, course) { return false }

    proof link_is_followed(audit, tally, course, first)
    negated[target] = negated[target] != chain.links[link].is_negated
  }

  negated == last
}

// Whether the chain's first links take each in-range pixel that far along its course, and take
// nothing else there.
pub spec fn follows(
  chain: Chain,
  course: Course,
  order: [Size],
  first: [Bool],
  last: [Bool],
  links: Int,
) -> Bool {
  opaque

  bands = course.bands()
  chain.has_room_for(bands)
    and 0 <= links <= bands + 1
    and course.moves() == bands + 1
    and order.size == bands
    and first.size == bands
    and last.size == bands
    and (every band in order { band < bands })
    and every start: Start {
      if start.is_possible(course.bounds.scheme) {
        (start.rows == seated(course.held(start.pixel, 0), order, first))
          == (chain.after_links(start.rows, links)
            == seated(course.held(start.pixel, links), order, last))
      }
    }
}

// One link, and what the rows hold when it starts. `negated`, `ranges` and `target` go by band.
data Audit {
  chain: read Chain,
  link: Size,
  order: [Size],
  negated: [Bool],
  ranges: [Range],
  target: Size,
}

// What a link's two sums come to: a multiple of each band, and a constant. The lower sum is from
// `least` to `most`.
data Tally { weights: List<Int>, constant: i128, least: Int, most: Int }

// What one limb adds to a tally.
data Share { band: Size = 0, weight: Int = 0, constant: Int = 0, least: Int = 0, most: Int = 0 }

// A limb's whole weight, and the part of it that goes to the lower sum.
data Factor { whole: Int, lower: Int }

// Returns none if a band doesn't fit its limbs, or if the lower sum could overflow.
fn Audit.tally(self) -> Tally? {
  proved require @is_sound()
  claim if result is some(tally) { tally.is_right(self, @order.size) }

  (bands, link) = (@order.size, @chain.links[@link])
  if link.cut > 16 { return none }
  var tally = Tally {
    weights: List.filled(bands, 0),
    constant: (i128(link.upper_start) << link.cut) + link.lower_start,
    least: link.lower_start,
    most: link.lower_start,
  }

  proof tally_starts_right(self, tally)
  for later in 0..bands {
    // The tally says what the sums are so far, for any bands that are in range.
    invariant tally.weights.size == bands, tally.is_right(self, later)

    row = (@link + later) % bands
    if not is_read(bands, @chain.form.limbs_before, @chain.form.limbs_after, @link, row) {
      continue
    }

    weight = @chain.weights[@link * bands + later]
    (low, high) = try @shares(row, weight)
    spec before = tally
    if @has_extras() and weight.carries { (tally.least, tally.most) = (0, (1 << link.cut) - 1) }
    tally.add(low)
    tally.add(high)
    if tally.least < i32.min_value() or tally.most > i32.max_value() { return none }
    proof row_is_tallied(self, before, tally, later, low, high)
  }

  tally
}

fn Tally.add(edit self, share: Share) {
  @weights[share.band] += share.weight
  @constant += share.constant
  @least += share.least
  @most += share.most
}

fn Audit.has_extras(self) -> Bool {
  is_long(@order.size, @chain.form.limbs_before, @chain.form.limbs_after)
}

// Returns the shares of the low limb and the high one, in a row of pairs.
fn Audit.shares(self, row: Size, weight: Weight) -> (Share, Share)? {
  proved require @is_sound(), row < @order.size, @chain.links[@link].cut <= 16
  claim if result is some((low, high)) { are_shares(self, row, weight, low, high) }

  (low, high) = factors_of(weight, @chain.links[@link].cut, @has_extras())
  limbs = if row >= @link { @chain.form.limbs_before } else { @chain.form.limbs_after }
  if limbs == 2 or row == @order.size - 1 {
    shares = try @split_shares(row, low, high)
    proof split_row_has_shares(self, row, weight, low, high, shares.0, shares.1)
    return shares
  }

  offset = try @offset()
  first = try @whole_share(row - row % 2, low, offset)
  second = try if row % 2 == 1 { @whole_share(row, high, offset) } else { unused_share(high) }
  proof whole_rows_have_shares(self, row, weight, low, high, offset, first, second)
  (first, second)
}

fn factors_of(weight: Weight, cut: Int, has_extras: Bool) -> (Factor, Factor) {
  require 0 <= cut <= 16
  claim are_factors(weight, cut, has_extras, result.0, result.1)

  top = if has_extras { weight.top } else { 0 }
  (
    factor_of(i16.wrap(top), i16.wrap(weight.upper), i16.wrap(weight.lower), cut),
    factor_of(i16(top >> 16), i16(weight.upper >> 16), i16(weight.lower >> 16), cut),
  )
}

fn factor_of(top: i16, upper: i16, lower: i16, cut: Int) -> Factor {
  require 0 <= cut <= 16

  Factor { whole: (Int(top) * 65_536 + upper) * (1 << cut) + lower, lower }
}

// Returns what has been taken from each band that has one limb.
fn Audit.offset(self) -> Int? {
  if @chain.form is :short or @chain.flips == 0 { return 0 }
  if @chain.flips == both_flipped { 32_768 } else { none }
}

const both_flipped = i32.wrap(0x8000_8000)

// Returns the least and the most that a row holds.
fn Audit.reach(self, row: Size) -> (Int, Int) {
  range = @ranges[@order[row]]
  (low, high) = (Int(range.low), Int(range.high))
  if @negated[@order[row]] { (-high, -low) } else { (low, high) }
}

// For a band that has both limbs of a pair.
fn Audit.split_shares(self, row: Size, low: Factor, high: Factor) -> (Share, Share)? {
  proved require @is_sound(), row < @order.size
  claim if result is some((first, second)) { are_split_shares(self, row, low, high, first, second) }

  (band, split) = (@order[row], @chain.splits[row])
  if band == @target or not (1 <= split.shift <= 16) { return none }
  place = 16 - split.shift
  (least, most) = @reach(row)
  if split.mask != (1 << place) - 1 or least >> place < -32_768 or most >> place > 32_767 {
    return none
  }

  if high.whole != low.whole * (1 << place) { return none }

  weight = if @negated[band] { -low.whole } else { low.whole }
  (
    Share {
      band,
      weight,
      least: min(low.lower * split.mask, 0),
      most: max(low.lower * split.mask, 0),
    },
    Share {
      least: min(high.lower * (least >> place), high.lower * (most >> place)),
      most: max(high.lower * (least >> place), high.lower * (most >> place)),
    },
  )
}

// For a band that has one limb.
fn Audit.whole_share(self, row: Size, factor: Factor, offset: Int) -> Share? {
  proved require @is_sound(), row < @order.size
  claim if result is some(share) { is_whole_share(self, row, factor, offset, share) }

  band = @order[row]
  if band == @target { return unused_share(factor) }
  (low, high) = @reach(row)
  (least, most) = (low - offset, high - offset)
  if least < -32_768 or most > 32_767 { return none }
  Share {
    band,
    weight: if @negated[band] { -factor.whole } else { factor.whole },
    constant: -factor.whole * offset,
    least: min(factor.lower * least, factor.lower * most),
    most: max(factor.lower * least, factor.lower * most),
  }
}

// For a limb that could hold anything.
fn unused_share(factor: Factor) -> Share? {
  if factor.whole == 0 and factor.lower == 0 { Share {} } else { none }
}

// Whether a link with this tally adds just what its step does, or takes that away.
fn Audit.makes_its_move(self, tally: Tally, course: Course) -> Bool {
  proved require @is_sound(),
    @link < course.moves(),
    @order.size == course.bands(),
    tally.weights.size == @order.size
  claim if result { is_its_move(self, tally, course) }

  (link, step) = (@chain.links[@link], course.bounds.scheme.steps[course.step_of(@link)])
  if step.target != @target or link.cut + link.shift != step.shift { return false }

  // A band that's held negated has to fit an i32 that way too.
  (from, to) =
    (@ranges[@target], course.bounds.stage_ranges[course.stage_after(@link + 1)][@target])
  ends_negated = @negated[@target] != link.is_negated
  if (@negated[@target] and from.low == i32.min_value())
      or (ends_negated and to.low == i32.min_value()) {
    return false
  }

  // The upper sum may wrap on the way, but has to end up holding all of the sum above the cut.
  most_change = max(Int(to.high) - from.low, Int(from.high) - to.low)
  if most_change >= 1 << (31 - link.shift) { return false }

  // Minus floor(x / unit) is floor((unit - 1 - x) / unit).
  is_subtracted = ends_negated != (course.direction is :inverse)
  start = if is_subtracted { (1 << step.shift) - 1 - step.half() } else { step.half() }
  tally.constant == start and every band, weight in step.weights {
    tally.weights[band] == if is_subtracted { -Int(weight) } else { Int(weight) }
  }
}
