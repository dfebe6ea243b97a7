// Turns a plan's steps into operations on a block, choosing the quickest arithmetic that's exact.
import arrays
import ./block { Direction, Lift, Operation, Pack, PairedLift, PairedTerm, Term }
import ./factor { Output }
import ./range { Range, Width, width_of }
import ./step { Step }

// A block has a row for each band, and after those, one of limbs for each band.
pub data Program {
  row_count: Size,

  // The row that each band of the samples is loaded into, and stored from.
  load_slots: List<Size>,
  operations: List<Operation>,
  store_slots: List<Size>,
}

// A step, with each band's range before it, and its target's range after it.
data RangedStep { step: Step, before: List<Range>, after: Range }

pub fn Program.new(
  input: Range,
  steps: [Step],
  step_ranges: [Range],
  outputs: [Output],
  direction: Direction,
) -> Program {
  require steps.size == step_ranges.size

  bands = outputs.size
  var ranged = List<RangedStep>(), ranges = List.filled(bands, input)
  for at, step in steps {
    ranged.push(RangedStep { step, before: ranges, after: step_ranges[at] })
    ranges[step.target] = step_ranges[at]
  }

  if direction is :inverse { ranged.reverse() }
  var lifts = List<Operation>(), packer = Packer.new(bands, steps)
  for step in ranged { add_lift(edit lifts, edit packer, step, direction) }

  check: List<Operation> = [:check(bands, input)]
  negations =
    outputs.filter(output => output.is_negated).map(output => Operation.negate(output.band))
  input_slots = List<Size>.filled_by(bands, band => band)
  output_slots = outputs.map(output => output.band)
  row_count = if lifts.any(lift => lift is :pack(_)) { 2 * bands } else { bands }
  match direction {
    :forward => Program {
      row_count,
      load_slots: input_slots,
      operations: check + lifts + negations,
      store_slots: output_slots,
    }
    :inverse => Program {
      row_count,
      load_slots: output_slots,
      operations: negations + lifts + check,
      store_slots: input_slots,
    }
  }
}

// With more terms than this, packing limbs pays even for a sum that fits in 32 bits.
const most_narrow_terms = 3

fn add_lift(
  edit operations: List<Operation>,
  edit packer: Packer,
  ranged: RangedStep,
  direction: Direction,
) {
  step = ranged.step
  width = step.width(ranged.before) else panic("a plan's sums fit in 64 bits")
  is_cheap = width <= 32 and step.weights.count(weight => weight != 0) <= most_narrow_terms
  var tried = copy packer
  packs = tried.pack_sources(step, ranged.before)
  if not is_cheap and paired_lift(ranged, tried, direction) is some(paired) {
    operations.extend(packs.map(pack => Operation.pack(pack)))
    operations.push(:paired_lift(paired))
    packer = tried
  } else {
    operations.push(lift_of(step, width, direction))
  }

  packer.forget(step.target)
}

pub fn lift_of(step: Step, width: Width, direction: Direction) -> Operation {
  var terms = List<Term>()
  for row, weight in step.weights {
    if weight != 0 { terms.push(Term { row, weight }) }
  }

  lift = Lift { target: step.target, terms, half: i32(step.half()), shift: step.shift, direction }
  if width <= 32 { :narrow_lift(lift) } else { :wide_lift(lift) }
}

// Sixteen bits of a band, which is the sum of (limb + offset) << place over its one or two limbs.
data Limb { band: Size, place: Int, offset: Int, low: Int, high: Int }

// Returns none if the values fit in neither an i16 nor a u16.
fn Limb.new(band: Size, place: Int, low: Int, high: Int) -> Limb? {
  for offset in [0, 32_768] {
    if i16.of(low - offset) is not none and i16.of(high - offset) is not none {
      return Limb { band, place, offset, low: low - offset, high: high - offset }
    }
  }

  none
}

// Returns the limb that has all but as few of the band's low bits as it can.
fn top_limb(band: Size, range: Range) -> Limb {
  for place in 0..=16 {
    if Limb.new(band, place, range.low >> place, range.high >> place) is some(limb) { return limb }
  }

  panic("the top half of an i32 fits in an i16")
}

// Knows what's in each row of limbs. A band that fits in one limb shares a row with its partner, if
// that fits too, which halves their cost. Partners are changed by neighboring steps, so they
// usually grow too large at about the same time.
type Packer {
  // A band with no partner is its own. A band's limbs are in its own row, or its partner's.
  partners: List<Size>,

  // The low limb and the high one. A limb is none once its band has changed.
  rows: List<[Limb?; 2]>,
}

fn Packer.new(bands: Size, steps: [Step]) -> Packer {
  var partners = List<Size>.filled_by(bands, band => band)
  order = partners.sorted_by(band => steps.find_last_where(step => step.target == band) else -1)
  for at in 1..bands by 2 {
    (partners[order[at - 1]], partners[order[at]]) = (order[at], order[at - 1])
  }

  Packer { partners, rows: List<[Limb?; 2]>.filled(bands, [none, none]) }
}

fn Packer.has(self, band: Size) -> Bool {
  [band, @partners[band]].any(row => @rows[row].any(limb => limb?.band == band))
}

fn Packer.forget(edit self, band: Size) {
  for row in [band, @partners[band]] {
    for edit limb in @rows[row] {
      if limb?.band == band { limb = none }
    }
  }
}

// Returns what it takes for each band that the step reads to have its limbs.
fn Packer.pack_sources(edit self, step: Step, ranges: [Range]) -> List<Pack> {
  var packs = List<Pack>()
  for band, weight in step.weights {
    if weight == 0 or @has(band) { continue }
    partner = @partners[band]
    (top, beside) = (top_limb(band, ranges[band]), top_limb(partner, ranges[partner]))
    is_shared =
      partner != band and step.weights[partner] != 0 and top.place == 0 and beside.place == 0
    if is_shared { @forget(partner) }

    low_mask = (1 << if is_shared { 16 } else { top.place }) - 1
    low = if is_shared {
      beside
    } else {
      Limb.new(band, 0, 0, low_mask) else panic("it's 16 bits at most")
    }

    row = if @rows[band].all(limb => limb is none) { band } else { partner }
    @rows[row] = [low, top]
    packs.push(Pack {
      row: @rows.size + row,
      low: low.band,
      low_mask: i32(low_mask),
      high: band,
      high_shift: 16 - top.place,
      flips: pair_of(low.offset, top.offset),
    })
  }

  packs
}

fn pair_of(low: Int, high: Int) -> i32 { i32.wrap(high * 65_536 + (low & 0xffff)) }

// Returns none if the step's weights or its sum are too long for two parts of 16 bits.
fn paired_lift(ranged: RangedStep, packer: Packer, direction: Direction) -> PairedLift? {
  step = ranged.step

  // Subtracting floor(x / unit) is adding floor((unit - 1 - x) / unit).
  (sign, half) = if direction is :forward {
    (1, step.half())
  } else {
    (-1, (1 << step.shift) - 1 - step.half())
  }

  var start = i128(half), weighted = List<WeightedRow>()
  for row, limbs in packer.rows {
    weights = arrays.map(
      limbs,
      limb => limb.map(it => sign * step.weights[it.band] * (1 << it.place)) else 0,
    )
    if weights == [0, 0] { continue }
    weighted.push(WeightedRow { row: packer.rows.size + row, limbs, weights })
    for at, limb in limbs { start += i128(weights[at]) * (limb?.offset else 0) }
  }

  // The upper sum may wrap on the way, but has to end up holding all of the sum above the cut.
  before = ranged.before[step.target]
  most_change = max(Int(ranged.after.high) - before.low, Int(before.high) - ranged.after.low)
  least_cut = max(width_of(-most_change, most_change) + step.shift - 32, 0)
  for cut in least_cut..=min(step.shift, 16) {
    terms = cut_terms(weighted, cut) else continue
    return PairedLift {
      target: step.target,
      terms,
      upper_start: i32.wrap(start >> cut),
      lower_start: i32(start & ((1 << cut) - 1)),
      cut,
      shift: step.shift - cut,
    }
  }

  none
}

data WeightedRow { row: Size, limbs: [Limb?; 2], weights: [Int; 2] }

// Returns none if an upper part doesn't fit in an i16, or one term could overflow the lower sum.
fn cut_terms(weighted: [WeightedRow], cut: Int) -> List<PairedTerm>? {
  require 0 <= cut <= 16

  // The lower sum's range starts as this, and goes back to it at each carry.
  carried = Range { low: 0, high: i32((1 << cut) - 1) }
  var terms = List<PairedTerm>(), sum = carried
  for row in weighted {
    var upper = [0; 2], lower = [0; 2], least = 0, most = 0
    for at, weight in row.weights {
      upper[at] = try i16.of((weight + (1 << cut) / 2) >> cut)
      lower[at] = weight - upper[at] * (1 << cut)
      limb = row.limbs[at] else continue
      least += min(lower[at] * limb.low, lower[at] * limb.high)
      most += max(lower[at] * limb.low, lower[at] * limb.high)
    }

    uncarried = Range.between(sum.low + least, sum.high + most)
    sum = uncarried else try Range.between(carried.low + least, carried.high + most)
    terms.push(PairedTerm {
      row: row.row,
      upper: pair_of(upper[0], upper[1]),
      lower: pair_of(lower[0], lower[1]),
      carries_first: uncarried is none,
    })
  }

  terms
}
