// Ranges of samples, and the bits that they need. A width always counts a sign bit.

import json { Json }

// Both ends are included.
pub data Range { low: i32, high: i32 } where low <= high

pub fn Range.unsigned(bits: Int) -> Range {
  require 0 <= bits <= 31

  Range { low: 0, high: i32((1 << bits) - 1) }
}

pub fn Range.signed(bits: Int) -> Range {
  require 1 <= bits <= 32

  Range { low: i32(-(1 << (bits - 1))), high: i32((1 << (bits - 1)) - 1) }
}

// Returns none if either end doesn't fit in an i32, or if the range would be empty.
pub fn Range.between(low: Int, high: Int) -> Range? {
  if low > high { return none }
  Range { low: try i32.of(low), high: try i32.of(high) }
}

pub fn Range.has(self, sample: Int) -> Bool { @low <= sample <= @high }

internal fn Range.negated(self) -> Range? { Range.between(-Int(@high), -Int(@low)) }

// Returns the largest absolute value in the range.
pub fn Range.peak(self) -> Int { max(-Int(@low), Int(@high)) }

pub fn Range.width(self) -> Width {
  claim fits(@low, result) and fits(@high, result)

  width_of(@low, @high)
}

pub Range is Json

pub Range is Shown {
  fn text(self) -> Text { "{@low} to {@high}" }
}

pub type Width = Int where 1 <= it <= 64

// Returns the fewest bits that hold every number from low to high.
pub fn width_of(low: Int, high: Int) -> Width {
  require low <= high
  claim fits(low, result) and fits(high, result)
  claim result == 1 or not (fits(low, result - 1) and fits(high, result - 1))

  u64(max(-1 - low, high)).bit_width() + 1
}

// Whether a two's complement integer of this many bits can hold the value.
pub spec fn fits(value: Int, width: Width) -> Bool {
  -(1 << (width - 1)) <= value < 1 << (width - 1)
}

pub spec fn Range.fits_in(self, width: Width) -> Bool { fits(@low, width) and fits(@high, width) }

pub spec fn are_within(bands: [Int], ranges: [Range]) -> Bool {
  bands.size == ranges.size
    and every band, range in ranges { range.low <= bands[band] <= range.high }
}
