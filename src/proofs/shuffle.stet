part of shuffle

proof fn vectors_are_scattered(
  before: [i32],
  samples: [i32],
  at: Int,
  apart: [[i32; lanes]],
  mixed: [[i32; lanes]],
  slots: [Size],
  rows: [Row],
) {
  spec bands = slots.size

  require 0 <= at <= block_pixels - lanes, apart.size == bands, mixed.size == bands
  require (at + lanes) * bands <= samples.size, before.size == samples.size
  require agree(before, at, slots, rows), every i in 0..at * bands { samples[i] == before[i] }
  require every i in 0..bands * lanes { samples[at * bands + i] == mixed[i / lanes][i % lanes] }
  require every band in 0..bands {
    slots[band] < rows.size and every k in 0..lanes {
      apart[band][k] == rows[slots[band]][at + k]
        and apart[band][k] == mixed[(k * bands + band) / lanes][(k * bands + band) % lanes]
    }
  }

  claim agree(samples, at + lanes, slots, rows)
}

// A vector only spills forward, and only if a pixel is shorter than it.
proof fn vector_is_scattered(
  before: [i32],
  samples: [i32],
  at: Int,
  k: Int,
  group: Int,
  slots: [Size],
  rows: [Row],
) {
  spec bands = slots.size
  spec first = min(group, max(bands - tile, 0))
  spec start = (at + k) * bands + first

  require 0 <= at <= block_pixels - tile, 0 <= k < tile, 0 <= group < bands, group % tile == 0
  require samples.size == before.size, start + tile <= samples.size
  require agree(before, at, slots, rows)
  require every pixel in at..at + tile {
    agree_on(before, pixel, if pixel < at + k { group + tile } else { group }, slots, rows)
  }

  require every i in 0..samples.size { start <= i < start + tile or samples[i] == before[i] }
  require every band in first..min(first + tile, bands) {
    slots[band] < rows.size and samples[start + (band - first)] == rows[slots[band]][at + k]
  }

  claim agree(samples, at, slots, rows)
  claim every pixel in at..at + tile {
    agree_on(samples, pixel, if pixel <= at + k { group + tile } else { group }, slots, rows)
  }
}
