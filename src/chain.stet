// Runs all the steps of a dense plan together, in registers, on pairs of 16-bit limbs. A processor
// multiplies those four times as fast as it does floats.
//
// Such a plan changes the last row, then each of the others in order, and then the last again. With
// its other rows reversed, so does its inverse. So one function, unrolled for the number of bands,
// runs either. src/limbs.stet works out its numbers, and sees that nothing that matters wraps.
import ./block { Count, Row, Upcoming, lanes }
import ./step { Shift }

pub const most_bands = 16

// The pixels that are worked on together.
const group = 4 * lanes

type Group = [i32; group]

// How many limbs each band but the last needs, before its step and after it. Two bands of one limb
// share a pair, and the last band always has a pair to itself.
pub table Form | limbs_before: Int | limbs_after: Int {
  short        | 1                 | 1
  widening     | 1                 | 2
  narrowing    | 2                 | 1
}

pub data Chain {
  form: Form,
  links: List<Link>,

  // For each link, and each row of pairs, starting from the one after its target.
  weights: List<Weight>,

  // For each band, how it's split while it has two limbs.
  splits: List<Split>,

  // Flipping a limb's top bit takes 32,768 from it. Those of the :short form are never flipped.
  flips: i32,
}

// A step. Each weight is cut in two at bit `cut`, and the parts are summed separately. The target
// becomes (upper + (lower >> cut)) >> shift, plus or minus what it was.
pub data Link { upper_start: i32, lower_start: i32, cut: Shift, shift: Shift, is_negated: Bool }

// Each part is a pair, like the row that it multiplies. The last two fields are for long chains.
pub data Weight {
  upper: i32,
  lower: i32,

  // What the upper part has beyond 16 bits.
  top: i32,

  // The lower sum is about to overflow, so its bits above the cut first move to the upper one.
  carries: Bool,
}

// With this many bands of two limbs, weights often need their `top` and sums often have to carry.
pub inline fn is_long(bands: Size, limbs_before: Int, limbs_after: Int) -> Bool {
  bands >= 10 and limbs_before + limbs_after > 2
}

// The low limb is the band's masked bits, and the high one is what the shift brings to the top
// half.
pub data Split { mask: i32, shift: Shift }

// Whether a link reads the pairs that are kept in this row. A band of one limb is the low one of
// the next row's pairs if its number is even, or of its own if the next isn't beside it.
pub inline fn is_read(
  bands: Size,
  limbs_before: Int,
  limbs_after: Int,
  link: Size,
  row: Size,
) -> Bool {
  if row == bands - 1 { return 0 < link < bands }
  if row >= link { return limbs_before == 2 or row % 2 == 1 or row == bands - 2 }
  row < link - 1 and (limbs_after == 2 or row % 2 == 1 or row == link - 2)
}

// This works on whole vectors, so it may also change pixels past `count`.
pub fn Chain.run(self, edit rows: [Row], count: Count, upcoming: Upcoming) {
  match rows.size {
    2 => run_form<2>(self, edit rows, count, upcoming)
    3 => run_form<3>(self, edit rows, count, upcoming)
    4 => run_form<4>(self, edit rows, count, upcoming)
    5 => run_form<5>(self, edit rows, count, upcoming)
    6 => run_form<6>(self, edit rows, count, upcoming)
    7 => run_form<7>(self, edit rows, count, upcoming)
    8 => run_form<8>(self, edit rows, count, upcoming)
    9 => run_form<9>(self, edit rows, count, upcoming)
    10 => run_form<10>(self, edit rows, count, upcoming)
    11 => run_form<11>(self, edit rows, count, upcoming)
    12 => run_form<12>(self, edit rows, count, upcoming)
    13 => run_form<13>(self, edit rows, count, upcoming)
    14 => run_form<14>(self, edit rows, count, upcoming)
    15 => run_form<15>(self, edit rows, count, upcoming)
    16 => run_form<16>(self, edit rows, count, upcoming)
    else => panic("a chain has 2 to 16 bands")
  }
}

inline fn run_form<bands>(chain: Chain, edit rows: [Row], count: Count, upcoming: Upcoming) {
  match chain.form {
    :short => run_links<bands, 1, 1>(chain, edit rows, count, upcoming)
    :widening => run_links<bands, 1, 2>(chain, edit rows, count, upcoming)
    :narrowing => run_links<bands, 2, 1>(chain, edit rows, count, upcoming)
  }
}

simd fn run_links<bands, limbs_before, limbs_after>(
  chain: Chain,
  edit rows: [Row],
  count: Count,
  upcoming: Upcoming,
) {
  require rows.size == bands, chain.splits.size == bands
  require chain.links.size == bands + 1, chain.weights.size == (bands + 1) * bands

  flips: i32 = if limbs_before + limbs_after == 2 { 0 } else { chain.flips }
  for at in 0..count by group {
    var pairs = [[i32(0); group]; bands]
    for row in 0..bands - 1 {
      samples = read_group(rows[row], at)
      if limbs_before == 2 {
        pairs[row] = split(samples, chain.splits[row])
      } else if row % 2 == 1 {
        pairs[row] = flipped(paired(read_group(rows[row - 1], at), samples), flips)
      } else if row == bands - 2 {
        pairs[row] = flipped(samples, flips)
      }
    }

    for step in 0..bands + 1 {
      target = (step + bands - 1) % bands
      link = chain.links[step]

      // Asking for several lines at once would stall the arithmetic, so they're spread through it.
      if step < bands { upcoming.fetch<lanes>(step, at) }

      // The newest pairs are read last, so that the rest needn't wait for them.
      var upper = [link.upper_start; group], lower = [link.lower_start; group]
      for later in 0..bands {
        row = (step + later) % bands
        if is_read(bands, limbs_before, limbs_after, step, row) {
          weight = chain.weights[step * bands + later]
          if is_long(bands, limbs_before, limbs_after) {
            if weight.carries { carry(edit upper, edit lower, link.cut) }
            if weight.top != 0 {
              for k in 0..group {
                upper[k] = upper[k] +% (dot(pairs[row][k], weight.top) <<% 16)
              }
            }
          }

          for k in 0..group {
            upper[k] = upper[k] +% dot(pairs[row][k], weight.upper)
            lower[k] = lower[k] +% dot(pairs[row][k], weight.lower)
          }
        }
      }

      if step < bands { upcoming.fetch<lanes>(step, at + lanes) }
      var samples = read_group(rows[target], at)
      for k in 0..group {
        upper[k] = (upper[k] +% (lower[k] >> link.cut)) >> link.shift
      }

      if step < bands { upcoming.fetch<lanes>(step, at + 2 * lanes) }
      if link.is_negated {
        for k in 0..group { samples[k] = upper[k] -% samples[k] }
      } else {
        for k in 0..group { samples[k] = upper[k] +% samples[k] }
      }

      edit stored = rows[target][at..at + group]
      for k in 0..group { stored[k] = samples[k] }
      if step < bands { upcoming.fetch<lanes>(step, at + 3 * lanes) }
      if step == 0 or limbs_after == 2 {
        pairs[target] = split(samples, chain.splits[target])
      } else if target % 2 == 1 {
        pairs[target] = flipped(paired(pairs[target - 1], samples), flips & -65_536)
      } else {
        pairs[target] = flipped(samples, flips)
      }
    }
  }
}

// In a vector loop, this is one instruction.
inline fn dot(a: i32, b: i32) -> i32 {
  i32(i16.wrap(a)) * i32(i16.wrap(b)) +% (a >> 16) * (b >> 16)
}

inline fn carry(edit upper: Group, edit lower: Group, cut: Shift) {
  mask = i32((1 << cut) - 1)
  for k in 0..group { upper[k] = upper[k] +% (lower[k] >> cut) }
  for k in 0..group { lower[k] &= mask }
}

inline fn read_group(row: Row, at: Size) -> Group {
  part = row[at..at + group]
  var samples = [i32(0); group]
  for k in 0..group { samples[k] = part[k] }
  samples
}

inline fn split(samples: Group, how: Split) -> Group {
  var pairs = [i32(0); group]
  for k in 0..group {
    pairs[k] = (samples[k] & how.mask) | ((samples[k] <<% how.shift) & -65_536)
  }

  pairs
}

inline fn paired(low: Group, high: Group) -> Group {
  var pairs = [i32(0); group]
  for k in 0..group { pairs[k] = (low[k] & 0xffff) | (high[k] <<% 16) }
  pairs
}

inline fn flipped(pairs: Group, flips: i32) -> Group {
  var result = [i32(0); group]
  for k in 0..group { result[k] = pairs[k] ^ flips }
  result
}
