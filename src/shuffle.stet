// Separates interleaved pixels into a block's rows, and interleaves them again, by vector shuffles.
// Band b of the samples goes with rows[slots[b]].
import ./block { Count, Row, block_pixels }

const lanes = 8

type Vector = [i32; lanes]

// Reads the first `count` pixels. It also starts to fetch the next block's, since the processor's
// own prefetcher stops while a block is being worked on. That about halves the time for 2 or 3
// bands.
pub fn gather(samples: [i32], count: Count, slots: [Size], edit rows: [Row]) {
  bands = slots.size
  shuffled = shuffled_pixels(bands, count)
  match bands {
    1 => rows[slots[0]][..shuffled].copy_from(samples[..shuffled])
    2 => gather_few<2>(samples, shuffled, slots, edit rows)
    3 => gather_few<3>(samples, shuffled, slots, edit rows)
    4 => gather_few<4>(samples, shuffled, slots, edit rows)
    else => gather_many(samples, shuffled, slots, edit rows)
  }

  for pixel in shuffled..count {
    for band, slot in slots { rows[slot][pixel] = samples[pixel * bands + band] }
  }
}

pub fn scatter(edit samples: [i32], count: Count, slots: [Size], rows: [Row]) {
  bands = slots.size
  shuffled = shuffled_pixels(bands, count)
  match bands {
    1 => samples[..shuffled].copy_from(rows[slots[0]][..shuffled])
    2 => scatter_few<2>(edit samples, shuffled, slots, rows)
    3 => scatter_few<3>(edit samples, shuffled, slots, rows)
    4 => scatter_few<4>(edit samples, shuffled, slots, rows)
    else => scatter_many(edit samples, shuffled, slots, rows)
  }

  for pixel in shuffled..count {
    for band, slot in slots { samples[pixel * bands + band] = rows[slot][pixel] }
  }
}

// Shuffles take 8 pixels at a time. With 5 to 7 bands, a pixel's vector spills into the next pixel,
// so the last one is always left to be moved by itself.
fn shuffled_pixels(bands: Size, count: Count) -> Count {
  usable = if 4 < bands < lanes and count > 0 { count - 1 } else { count }
  usable - usable % lanes
}

// With up to 4 bands, 8 pixels fill as many vectors as there are bands.
simd fn gather_few<bands>(samples: [i32], count: Count, slots: [Size], edit rows: [Row]) {
  require slots.size == bands

  for at in 0..count by lanes {
    samples.prefetch((at + block_pixels) * bands)
    samples.prefetch((at + block_pixels + lanes / 2) * bands)
    pixels = samples[at * bands..(at + lanes) * bands]
    var mixed = [[i32(0); lanes]; bands]
    for v in 0..bands { mixed[v] = read_vector(pixels, v * lanes) }
    apart = separated(mixed)
    for band in 0..bands { write_vector(edit rows[slots[band]], at, apart[band]) }
  }
}

simd fn scatter_few<bands>(edit samples: [i32], count: Count, slots: [Size], rows: [Row]) {
  require slots.size == bands

  for at in 0..count by lanes {
    var apart = [[i32(0); lanes]; bands]
    for band in 0..bands { apart[band] = read_vector(rows[slots[band]], at) }
    mixed = interleaved(apart)
    edit pixels = samples[at * bands..(at + lanes) * bands]
    for v in 0..bands { write_vector(edit pixels, v * lanes, mixed[v]) }
  }
}

// With more bands, each pixel gets a vector, and 8 bands are transposed at a time. The last 8 may
// overlap the ones before.
simd fn gather_many(samples: [i32], count: Count, slots: [Size], edit rows: [Row]) {
  bands = slots.size
  for at in 0..count by lanes {
    for group in 0..bands by lanes {
      first = min(group, max(bands - lanes, 0))
      var mixed = [[i32(0); lanes]; lanes]
      for k in 0..lanes {
        samples.prefetch((at + k + block_pixels) * bands + first)
        mixed[k] = read_vector(samples, (at + k) * bands + first)
      }

      apart = separated(mixed)
      for band in 0..lanes {
        if band < bands {
          write_vector(edit rows[slots[first + band]], at, apart[band])
        }
      }
    }
  }
}

// Pixels are written in order, so whatever spills from one is overwritten by the next.
simd fn scatter_many(edit samples: [i32], count: Count, slots: [Size], rows: [Row]) {
  bands = slots.size
  for at in 0..count by lanes {
    for group in 0..bands by lanes {
      first = min(group, max(bands - lanes, 0))
      var apart = [[i32(0); lanes]; lanes]
      for band in 0..lanes {
        apart[band] = read_vector(rows[slots[min(first + band, bands - 1)]], at)
      }

      mixed = interleaved(apart)
      for k in 0..lanes {
        write_vector(edit samples, (at + k) * bands + first, mixed[k])
      }
    }
  }
}

inline fn separated<n>(mixed: [Vector; n]) -> [Vector; n] {
  var apart = [[i32(0); lanes]; n]
  for band in 0..n {
    for k in 0..lanes {
      apart[band][k] = mixed[(k * n + band) / lanes][(k * n + band) % lanes]
    }
  }

  apart
}

inline fn interleaved<n>(apart: [Vector; n]) -> [Vector; n] {
  var mixed = [[i32(0); lanes]; n]
  for v in 0..n {
    for k in 0..lanes {
      mixed[v][k] = apart[(v * lanes + k) % n][(v * lanes + k) / n]
    }
  }

  mixed
}

inline fn read_vector(samples: [i32], at: Int) -> Vector {
  part = samples[at..at + lanes]
  var vector = [i32(0); lanes]
  for k in 0..lanes { vector[k] = part[k] }
  vector
}

inline fn write_vector(edit samples: [i32], at: Int, vector: Vector) {
  edit part = samples[at..at + lanes]
  for k in 0..lanes { part[k] = vector[k] }
}
