// Works out the numbers with which src/chain.stet runs a plan's steps exactly, if there are any.
// Nothing here is proved, so src/audit.stet checks them before they're used.
import ./block { Direction }
import ./chain { Chain, Form, Link, Split, Weight, is_long, is_read, most_bands }
import ./factor { Output }
import ./range { Range, width_of }
import ./step { Shift, Step }

// Returns the band that each row of a block holds, or none unless the steps make a chain.
pub fn chain_order(steps: [Step], bands: Size, direction: Direction) -> List<Size>? {
  if not (2 <= bands <= most_bands) or steps.size != bands + 1 { return none }
  var order = steps[1..].map(step => step.target)
  if order.last() != steps[0].target or Set.of(order).size != bands { return none }
  if direction is :inverse { order[..bands - 1].reverse() }
  order
}

// A step as it's run. Its row becomes (start + each weight * its row) >> shift, plus or minus what
// the row was.
data Turn { weights: List<Int>, start: Int, shift: Shift, is_negated: Bool }

// Returns none if some band, weight or sum is too long. `step_ranges` has the range that each step
// leaves its target in.
pub fn chain_of(
  input: Range,
  steps: [Step],
  step_ranges: [Range],
  outputs: [Output],
  order: [Size],
  direction: Direction,
) -> Chain? {
  bands = order.size
  var signs = List.filled(bands, 1), output_ranges = List.filled(bands, input)
  for output in outputs {
    signs[output.band] = if output.is_negated { -1 } else { 1 }
  }

  for at, step in steps {
    output_ranges[step.target] = if at > 0 and signs[step.target] < 0 {
      try step_ranges[at].negated()
    } else {
      step_ranges[at]
    }
  }

  var turns = List.filled_by(steps.size, at => turn_of(steps, at, signs, order, direction))
  (inputs, outputs_by_row) = (List.filled(bands, input), order.map(band => output_ranges[band]))
  if direction is :inverse { turns.reverse() }
  rows = match direction {
    :forward => Rows { before: inputs, spare: step_ranges[0], after: outputs_by_row }
    :inverse => Rows { before: outputs_by_row, spare: step_ranges[0], after: inputs }
  }

  form: Form = if rows.fit(:short, 0) {
    :short
  } else if direction is :forward {
    :widening
  } else {
    :narrowing
  }

  offset = if form is :short or fits_limb(input, 0) { 0 } else { 32_768 }
  if not rows.fit(form, offset) { return none }

  var chain = Chain { form, links: [], weights: [], splits: [], flips: pair_of(offset, offset) }
  for row in 0..bands {
    place = try split_place(rows.split_range(form, row))
    chain.splits.push(Split { mask: i32((1 << place) - 1), shift: 16 - place })
  }

  may_have_extras = is_long(bands, form.limbs_before, form.limbs_after)
  for at, turn in turns {
    limbs = List.filled_by(bands, later => rows.limbs_in(form, offset, at, (at + later) % bands))
    (link, weights) =
      try link_of(turn, limbs, rows.most_change(at, turn.is_negated), may_have_extras)
    chain.links.push(link)
    chain.weights.extend(weights)
  }

  chain
}

// A negated output is held negated from the step that makes it, so negating takes no pass of its
// own.
fn turn_of(steps: [Step], at: Size, signs: [Int], order: [Size], direction: Direction) -> Turn {
  step = steps[at]
  target_sign = if at > 0 { signs[step.target] } else { 1 }
  sign = if direction is :forward { target_sign } else { -1 }
  Turn {
    weights: order.map(band => {
      is_output = steps[1..max(at, 1)].any(earlier => earlier.target == band)
      sign * step.weights[band] * if is_output { signs[band] } else { 1 }
    }),

    // Minus floor(x / unit) is floor((unit - 1 - x) / unit).
    start: if sign > 0 { step.half() } else { (1 << step.shift) - 1 - step.half() },
    shift: step.shift,
    is_negated: target_sign < 0,
  }
}

// Each row's range at the start and at the end, and the last row's between its two steps.
data Rows { before: List<Range>, spare: Range, after: List<Range> }

// Whether each band that this form gives one limb fits in it.
fn Rows.fit(self, form: Form, offset: Int) -> Bool {
  last = @before.size - 1
  (form.limbs_before == 2 or @before[..last].all(range => fits_limb(range, offset)))
    and (form.limbs_after == 2 or @after[..last].all(range => fits_limb(range, offset)))
}

fn fits_limb(range: Range, offset: Int) -> Bool {
  -32_768 <= range.low - offset and range.high - offset <= 32_767
}

fn Rows.split_range(self, form: Form, row: Size) -> Range {
  if row == @before.size - 1 {
    @spare
  } else if form.limbs_before == 2 {
    @before[row]
  } else {
    @after[row]
  }
}

// Returns how many bits go in the low limb, which has room for 15.
fn split_place(range: Range) -> Int? {
  if range.width() < 32 { max(range.width() - 16, 0) } else { none }
}

// Returns the most that a link can add to its row, or take from it.
fn Rows.most_change(self, link: Size, is_negated: Bool) -> Int {
  last = @before.size - 1
  held = if link == 0 { @before[last] } else if link > last { @spare } else { @before[link - 1] }
  made = if link == 0 { @spare } else { @after[link - 1] }
  (low, high) = if is_negated {
    (-Int(held.high), -Int(held.low))
  } else {
    (Int(held.low), Int(held.high))
  }

  max(made.high - low, high - made.low)
}

// A row is the sum of (limb + offset) << place, over its one or two limbs.
data Limb { row: Size, is_high: Bool, place: Int, offset: Int, low: Int, high: Int }

// Returns the limbs that a link finds in a row of pairs.
fn Rows.limbs_in(self, form: Form, offset: Int, link: Size, row: Size) -> List<Limb> {
  bands = @before.size
  if not is_read(bands, form.limbs_before, form.limbs_after, link, row) { return [] }
  (count, ranges) = if row >= link {
    (form.limbs_before, @before)
  } else {
    (form.limbs_after, @after)
  }

  if count == 2 or row == bands - 1 {
    range = @split_range(form, row)
    place = split_place(range) else panic("each band has been split")
    return [
      Limb { row, is_high: false, place: 0, offset: 0, low: 0, high: (1 << place) - 1 },
      Limb {
        row,
        is_high: true,
        place,
        offset: 0,
        low: range.low >> place,
        high: range.high >> place,
      },
    ]
  }

  List.filled_by(row % 2 + 1, half => {
    band = row - row % 2 + half
    (low, high) = (ranges[band].low - offset, ranges[band].high - offset)
    Limb { row: band, is_high: half == 1, place: 0, offset, low, high }
  })
}

// `limbs` has those of each row of pairs, in the order that the link reads them. So do the weights.
fn link_of(
  turn: Turn,
  limbs: [List<Limb>],
  most_change: Int,
  may_have_extras: Bool,
) -> (Link, List<Weight>)? {
  // The upper sum may wrap on the way, but has to end up holding all of the sum above the cut.
  least_cut = max(width_of(-most_change, most_change) + turn.shift - 32, 0)
  var best: (Int, List<Weight>)? = none, fewest = if may_have_extras { Int.max_value() } else { 1 }
  for cut in least_cut..=min(turn.shift, 16) {
    weights = cut_weights(turn, limbs, cut) else continue
    extras = weights.sum(weight => Int(weight.top != 0) + Int(weight.carries))
    if extras < fewest { (best, fewest) = ((cut, weights), extras) }
    if extras == 0 { break }
  }

  (cut, weights) = try best
  var start = i128(turn.start)
  for limb in limbs.flatten() { start += i128(turn.weights[limb.row]) * limb.offset }
  link = Link {
    upper_start: i32.wrap(start >> cut),
    lower_start: i32(start & ((1 << cut) - 1)),
    cut,
    shift: turn.shift - cut,
    is_negated: turn.is_negated,
  }

  (link, weights)
}

// Returns none if one pair alone could overflow the lower sum.
fn cut_weights(turn: Turn, limbs: [List<Limb>], cut: Int) -> List<Weight>? {
  require 0 <= cut <= 16

  // The lower sum's range starts as this, and goes back to it at each carry.
  carried = Range { low: 0, high: i32((1 << cut) - 1) }
  var weights = List<Weight>(), sum = carried
  for pair in limbs {
    var top = [0; 2], upper = [0; 2], lower = [0; 2], least = 0, most = 0
    for limb in pair {
      (half, weight) = (Int(limb.is_high), turn.weights[limb.row] * (1 << limb.place))
      above = (weight + (1 << cut) / 2) >> cut
      upper[half] = i16.wrap(above)
      top[half] = (above - upper[half]) >> 16
      lower[half] = weight - above * (1 << cut)
      least += min(lower[half] * limb.low, lower[half] * limb.high)
      most += max(lower[half] * limb.low, lower[half] * limb.high)
    }

    uncarried = Range.between(sum.low + least, sum.high + most)
    sum = uncarried else try Range.between(carried.low + least, carried.high + most)
    weights.push(Weight {
      upper: pair_of(upper[0], upper[1]),
      lower: pair_of(lower[0], lower[1]),
      top: pair_of(top[0], top[1]),
      carries: uncarried is none,
    })
  }

  weights
}

fn pair_of(low: Int, high: Int) -> i32 { i32.wrap(high * 65_536 + (low & 0xffff)) }
