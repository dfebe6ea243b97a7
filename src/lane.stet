// What the vector code in src/chain.stet does to one pixel, wrapping and all. `rows` is what a
// block's rows hold for that pixel.
part of chain

pub spec fn Chain.has_room_for(self, bands: Int) -> Bool {
  2 <= bands <= 16
    and @splits.size == bands
    and @links.size == bands + 1
    and @weights.size == (bands + 1) * bands
}

pub spec fn low_limb(pair: i32) -> Int { Int(i16.wrap(pair)) }

pub spec fn high_limb(pair: i32) -> Int { Int(pair >> 16) }

pub spec fn products(pair: i32, weights: i32) -> Int {
  low_limb(pair) * low_limb(weights) + high_limb(pair) * high_limb(weights)
}

pub spec fn split_pair(sample: i32, how: Split) -> i32 {
  (sample & how.mask) | ((sample <<% how.shift) & -65_536)
}

pub spec fn joined_pair(low: i32, high: i32) -> i32 { (low & 0xffff) | (high <<% 16) }

// The pair that a link finds in a row that it reads.
pub spec fn Chain.pair(self, rows: [Int], link: Int, row: Int) -> i32 {
  require @has_room_for(rows.size), 0 <= row < rows.size

  limbs = if row >= link { @form.limbs_before } else { @form.limbs_after }
  flips: i32 = if @form is :short { 0 } else { @flips }
  sample = i32.wrap(rows[row])
  if limbs == 2 or row == rows.size - 1 {
    split_pair(sample, @splits[row])
  } else if row % 2 == 1 {
    joined_pair(i32.wrap(rows[row - 1]), sample) ^ flips
  } else {
    sample ^ flips
  }
}

// The code keeps only the low 32 bits of the upper sum.
pub spec data Sums { upper: Int, lower: i32 }

pub spec fn Sums.plus(self, pair: i32, weight: Weight, cut: Int, has_extras: Bool) -> Sums {
  require 0 <= cut <= 31

  carries = has_extras and weight.carries
  upper = if carries { @upper + (@lower >> cut) } else { @upper }
  lower = if carries { @lower & i32((1 << cut) - 1) } else { @lower }
  top = if has_extras and weight.top != 0 { products(pair, weight.top) } else { 0 }
  Sums {
    upper: upper + top * 65_536 + products(pair, weight.upper),
    lower: i32.wrap(lower + products(pair, weight.lower)),
  }
}

// A link's sums, once it has come to this many rows.
pub spec fn Chain.sums(self, rows: [Int], link: Int, count: Int) -> Sums {
  require @has_room_for(rows.size), 0 <= link <= rows.size, 0 <= count <= rows.size

  if count == 0 {
    return Sums { upper: @links[link].upper_start, lower: @links[link].lower_start }
  }

  (bands, row) = (rows.size, (link + count - 1) % rows.size)
  before = @sums(rows, link, count - 1)
  if not is_read(bands, @form.limbs_before, @form.limbs_after, link, row) { return before }
  before.plus(
    @pair(rows, link, row),
    @weights[link * bands + count - 1],
    @links[link].cut,
    is_long(bands, @form.limbs_before, @form.limbs_after),
  )
}

pub spec fn Chain.amount(self, rows: [Int], link: Int) -> i32 {
  require @has_room_for(rows.size), 0 <= link <= rows.size

  sums = @sums(rows, link, rows.size)
  i32.wrap(sums.upper + (sums.lower >> @links[link].cut)) >> @links[link].shift
}

pub spec fn target_of(link: Int, bands: Int) -> Int {
  if link == 0 { bands - 1 } else { link - 1 }
}

pub spec fn Chain.linked(self, rows: [Int], link: Int) -> [Int] {
  require @has_room_for(rows.size), 0 <= link <= rows.size

  target = target_of(link, rows.size)
  held = signed(rows[target], @links[link].is_negated)
  rows.with_item_at(target, Int(i32.wrap(@amount(rows, link) + held)))
}

pub spec fn Chain.after_links(self, rows: [Int], count: Int) -> [Int] {
  require @has_room_for(rows.size), 0 <= count <= rows.size + 1
  claim result.size == rows.size

  if count == 0 { rows } else { @linked(@after_links(rows, count - 1), count - 1) }
}
