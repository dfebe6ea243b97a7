// Runs all the steps of a dense plan together, in registers, on pairs of 16-bit limbs. A processor
// multiplies those four times as fast as it does floats.
//
// Such a plan changes the last row, then each of the others in order, and then the last again. With
// its other rows reversed, so does its inverse. So one function, unrolled for the number of bands,
// runs either. src/limbs.stet works out its numbers, and src/audit.stet checks that nothing that
// matters wraps.
part lane, proofs/chain

import ./block { Count, Row, Upcoming, block_pixels, column, lanes }
import ./scheme { signed }
import ./step { Shift }

pub const most_bands = 16

// The pixels that are worked on together.
const group = 4 * lanes

type Group = [i32; group]

// How many limbs each band but the last needs, before its step and after it. Two bands of one limb
// share a pair, and the last band always has a pair to itself.
pub table Form | limbs_before: Int | limbs_after: Int {
  short        | 1                 | 1
  widening     | 1                 | 2
  narrowing    | 2                 | 1
}

pub data Chain {
  form: Form,
  links: List<Link>,

  // For each link, and each row of pairs, starting from the one after its target.
  weights: List<Weight>,

  // For each band, how it's split while it has two limbs.
  splits: List<Split>,

  // Flipping a limb's top bit takes 32,768 from it. Those of the :short form are never flipped.
  flips: i32,
}

pub fn Chain.is_sized_for(self, bands: Size) -> Bool {
  claim result == @has_room_for(bands)

  2 <= bands <= most_bands
    and @splits.size == bands
    and @links.size == bands + 1
    and @weights.size == (bands + 1) * bands
}

// A step. Each weight is cut in two at bit `cut`, and the parts are summed separately. The target
// becomes (upper + (lower >> cut)) >> shift, plus or minus what it was.
pub data Link { upper_start: i32, lower_start: i32, cut: Shift, shift: Shift, is_negated: Bool }

// Each part is a pair, like the row that it multiplies. The last two fields are for long chains.
pub data Weight {
  upper: i32,
  lower: i32,

  // What the upper part has beyond 16 bits.
  top: i32,

  // The lower sum is about to overflow, so its bits above the cut first move to the upper one.
  carries: Bool,
}

// With this many bands of two limbs, weights often need their `top` and sums often have to carry.
pub inline fn is_long(bands: Size, limbs_before: Int, limbs_after: Int) -> Bool {
  bands >= 10 and limbs_before + limbs_after > 2
}

// The low limb is the band's masked bits, and the high one is what the shift brings to the top
// half.
pub data Split { mask: i32, shift: Shift }

// Whether a link reads the pairs that are kept in this row. A band of one limb is the low one of
// the next row's pairs if its number is even, or of its own if the next isn't beside it.
pub inline fn is_read(
  bands: Size,
  limbs_before: Int,
  limbs_after: Int,
  link: Size,
  row: Size,
) -> Bool {
  if row == bands - 1 { return 0 < link < bands }
  if row >= link { return limbs_before == 2 or row % 2 == 1 or row == bands - 2 }
  row < link - 1 and (limbs_after == 2 or row % 2 == 1 or row == link - 2)
}

// Whether all the links have been done to the first `count` pixels.
pub spec fn Chain.has_run(self, count: Int, before: [Row], rows: [Row]) -> Bool {
  opaque

  @has_room_for(before.size) and 0 <= count <= block_pixels and every pixel in 0..count {
    column(rows, pixel) == @after_links(column(before, pixel), before.size + 1)
  }
}

// This works on whole vectors, so it may also change pixels past `count`.
pub fn Chain.run(self, edit rows: [Row], count: Count, upcoming: Upcoming) {
  claim @has_run(count, old rows, rows)

  match rows.size {
    2 => run_form<2>(self, edit rows, count, upcoming)
    3 => run_form<3>(self, edit rows, count, upcoming)
    4 => run_form<4>(self, edit rows, count, upcoming)
    5 => run_form<5>(self, edit rows, count, upcoming)
    6 => run_form<6>(self, edit rows, count, upcoming)
    7 => run_form<7>(self, edit rows, count, upcoming)
    8 => run_form<8>(self, edit rows, count, upcoming)
    9 => run_form<9>(self, edit rows, count, upcoming)
    10 => run_form<10>(self, edit rows, count, upcoming)
    11 => run_form<11>(self, edit rows, count, upcoming)
    12 => run_form<12>(self, edit rows, count, upcoming)
    13 => run_form<13>(self, edit rows, count, upcoming)
    14 => run_form<14>(self, edit rows, count, upcoming)
    15 => run_form<15>(self, edit rows, count, upcoming)
    16 => run_form<16>(self, edit rows, count, upcoming)
    else => panic("a chain has 2 to 16 bands")
  }
}

inline fn run_form<bands>(chain: Chain, edit rows: [Row], count: Count, upcoming: Upcoming) {
  claim chain.has_run(count, old rows, rows)

  match chain.form {
    :short => run_links<bands, 1, 1>(chain, edit rows, count, upcoming)
    :widening => run_links<bands, 1, 2>(chain, edit rows, count, upcoming)
    :narrowing => run_links<bands, 2, 1>(chain, edit rows, count, upcoming)
  }
}

simd fn run_links<bands, limbs_before, limbs_after>(
  chain: Chain,
  edit rows: [Row],
  count: Count,
  upcoming: Upcoming,
) {
  require rows.size == bands, chain.splits.size == bands
  require chain.links.size == bands + 1, chain.weights.size == (bands + 1) * bands
  proved require chain.form.limbs_before == limbs_before, chain.form.limbs_after == limbs_after
  claim chain.has_run(count, old rows, rows)

  flips: i32 = if limbs_before + limbs_after == 2 { 0 } else { chain.flips }
  proof nothing_is_reached(chain, count, rows)
  for at in 0..count by group {
    invariant at % group == 0, chain.has_reached(at, 0, old rows, rows)
    invariant at < count or chain.has_run(count, old rows, rows)

    var pairs = [[i32(0); group]; bands]
    for row in 0..bands - 1 {
      invariant every done in 0..row { chain.has_pair(rows, at, 0, pairs[done], done) }

      samples = read_group(rows[row], at)
      if limbs_before == 2 {
        pairs[row] = split(samples, chain.splits[row])
      } else if row % 2 == 1 {
        pairs[row] = flipped(paired(read_group(rows[row - 1], at), samples), flips)
      } else if row == bands - 2 {
        pairs[row] = flipped(samples, flips)
      }

      proof row_is_loaded(chain, rows, at, row, pairs[row])
    }

    proof rows_are_loaded(chain, rows, at, pairs)
    for step in 0..bands + 1 {
      invariant chain.has_reached(at, step, old rows, rows)
      invariant step > bands or chain.has_pairs(rows, at, step, pairs)

      spec before = rows
      spec pairs_before = pairs
      target = (step + bands - 1) % bands
      link = chain.links[step]

      // Asking for several lines at once would stall the arithmetic, so they're spread through it.
      if step < bands { upcoming.fetch<lanes>(step, at) }

      // The newest pairs are read last, so that the rest needn't wait for them.
      var upper = [link.upper_start; group], lower = [link.lower_start; group]
      proof sums_are_started(chain, rows, at, step, upper, lower)
      for later in 0..bands {
        invariant chain.has_sums(rows, at, step, later, upper, lower)

        row = (step + later) % bands
        if is_read(bands, limbs_before, limbs_after, step, row) {
          weight = chain.weights[step * bands + later]
          has_extras = is_long(bands, limbs_before, limbs_after)
          spec (upper_before, lower_before) = (upper, lower)
          add_products(edit upper, edit lower, pairs[row], weight, link.cut, has_extras)
          proof row_is_added(
            chain, rows, at, step, later, pairs, upper_before, lower_before, upper, lower,
          )
        } else {
          proof row_is_skipped(chain, rows, at, step, later, upper, lower)
        }
      }

      if step < bands { upcoming.fetch<lanes>(step, at + lanes) }
      var samples = read_group(rows[target], at)
      amounts = amounts_of(upper, lower, link)
      if step < bands { upcoming.fetch<lanes>(step, at + 2 * lanes) }
      add_amounts(edit samples, amounts, link.is_negated)
      write_group(edit rows[target], at, samples)
      proof link_is_done(chain, at, step, old rows, before, rows, upper, lower)
      if step < bands { upcoming.fetch<lanes>(step, at + 3 * lanes) }
      if step == 0 or limbs_after == 2 {
        pairs[target] = split(samples, chain.splits[target])
      } else if target % 2 == 1 {
        pairs[target] = flipped(paired(pairs[target - 1], samples), flips & -65_536)
      } else {
        pairs[target] = flipped(samples, flips)
      }

      proof if step < bands {
        pairs_are_kept(chain, at, step, before, rows, pairs_before, pairs)
      }
    }

    proof group_is_done(chain, at, count, old rows, rows)
  }
}

inline fn add_products(
  edit upper: Group,
  edit lower: Group,
  pairs: Group,
  weight: Weight,
  cut: Shift,
  has_extras: Bool,
) {
  claim every k in 0..group {
    sums =
      Sums { upper: (old upper)[k], lower: (old lower)[k] }.plus(pairs[k], weight, cut, has_extras)
    upper[k] == i32.wrap(sums.upper) and lower[k] == sums.lower
  }

  if has_extras {
    if weight.carries { carry(edit upper, edit lower, cut) }
    if weight.top != 0 { add_top(edit upper, pairs, weight.top) }
  }

  for k in 0..group {
    upper[k] = upper[k] +% dot(pairs[k], weight.upper)
    lower[k] = lower[k] +% dot(pairs[k], weight.lower)
  }
}

inline fn add_top(edit upper: Group, pairs: Group, top: i32) {
  claim every k in 0..group {
    upper[k] == i32.wrap((old upper)[k] + products(pairs[k], top) * 65_536)
  }

  for k in 0..group { upper[k] = upper[k] +% (dot(pairs[k], top) <<% 16) }
}

inline fn amounts_of(upper: Group, lower: Group, link: Link) -> Group {
  claim every k in 0..group {
    result[k] == (upper[k] +% (lower[k] >> link.cut)) >> link.shift
  }

  var amounts = [i32(0); group]
  for k in 0..group {
    amounts[k] = (upper[k] +% (lower[k] >> link.cut)) >> link.shift
  }

  amounts
}

inline fn add_amounts(edit samples: Group, amounts: Group, is_negated: Bool) {
  claim every k in 0..group {
    samples[k] == i32.wrap(amounts[k] + signed((old samples)[k], is_negated))
  }

  if is_negated {
    for k in 0..group { samples[k] = amounts[k] -% samples[k] }
  } else {
    for k in 0..group { samples[k] = amounts[k] +% samples[k] }
  }
}

// In a vector loop, this is one instruction.
inline fn dot(a: i32, b: i32) -> i32 {
  claim result == i32.wrap(products(a, b))

  i32(i16.wrap(a)) * i32(i16.wrap(b)) +% (a >> 16) * (b >> 16)
}

inline fn carry(edit upper: Group, edit lower: Group, cut: Shift) {
  claim every k in 0..group {
    upper[k] == (old upper)[k] +% ((old lower)[k] >> cut)
      and lower[k] == (old lower)[k] & i32((1 << cut) - 1)
  }

  mask = i32((1 << cut) - 1)
  for k in 0..group { upper[k] = upper[k] +% (lower[k] >> cut) }
  for k in 0..group { lower[k] &= mask }
}

inline fn read_group(row: Row, at: Size) -> Group {
  claim at + group <= block_pixels and every k in 0..group { result[k] == row[at + k] }

  part = row[at..at + group]
  var samples = [i32(0); group]
  for k in 0..group { samples[k] = part[k] }
  samples
}

inline fn write_group(edit row: Row, at: Size, samples: Group) {
  claim every k in 0..group { at + k < block_pixels and row[at + k] == samples[k] }
  claim every pixel in 0..block_pixels {
    at <= pixel < at + group or row[pixel] == (old row)[pixel]
  }

  edit part = row[at..at + group]
  for k in 0..group { part[k] = samples[k] }
}

inline fn split(samples: Group, how: Split) -> Group {
  claim every k in 0..group { result[k] == split_pair(samples[k], how) }

  var pairs = [i32(0); group]
  for k in 0..group {
    pairs[k] = (samples[k] & how.mask) | ((samples[k] <<% how.shift) & -65_536)
  }

  pairs
}

inline fn paired(low: Group, high: Group) -> Group {
  claim every k in 0..group { result[k] == joined_pair(low[k], high[k]) }

  var pairs = [i32(0); group]
  for k in 0..group { pairs[k] = (low[k] & 0xffff) | (high[k] <<% 16) }
  pairs
}

inline fn flipped(pairs: Group, flips: i32) -> Group {
  claim every k in 0..group { result[k] == pairs[k] ^ flips }

  var changed = [i32(0); group]
  for k in 0..group { changed[k] = pairs[k] ^ flips }
  changed
}
