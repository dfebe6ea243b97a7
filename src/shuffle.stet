// Separates interleaved pixels into a block's rows, and interleaves them again, by vector shuffles.
// Band b of the samples goes with rows[slots[b]].
part proofs/shuffle

import ./block { Count, Row, block_pixels }
import ./course { is_an_order }

const lanes = 16
const tile = 8

// Whether the samples and the rows have the same first `count` pixels.
pub spec fn agree(samples: [i32], count: Int, slots: [Size], rows: [Row]) -> Bool {
  every pixel in 0..count { agree_on(samples, pixel, slots.size, slots, rows) }
}

// The same for the first few bands of one pixel.
pub spec fn agree_on(samples: [i32], pixel: Int, bands: Int, slots: [Size], rows: [Row]) -> Bool {
  every band in 0..min(bands, slots.size) {
    at = pixel * slots.size + band
    0 <= pixel < block_pixels
      and slots[band] < rows.size
      and at < samples.size
      and samples[at] == rows[slots[band]][pixel]
  }
}

// Reads the first `count` pixels.
pub fn gather(samples: [i32], count: Count, slots: [Size], edit rows: [Row]) {
  proved require is_an_order(slots), rows.size == slots.size
  claim agree(samples, count, slots, rows)

  bands = slots.size
  shuffled = shuffled_pixels(bands, count)
  match bands {
    1 => rows[slots[0]][..shuffled].copy_from(samples[..shuffled])
    2 => gather_even<2>(samples, shuffled, slots, edit rows)
    3 => gather_even<3>(samples, shuffled, slots, edit rows)
    4 => gather_even<4>(samples, shuffled, slots, edit rows)
    6 => gather_even<6>(samples, shuffled, slots, edit rows)
    8 => gather_even<8>(samples, shuffled, slots, edit rows)
    12 => gather_even<12>(samples, shuffled, slots, edit rows)
    16 => gather_even<16>(samples, shuffled, slots, edit rows)
    else => gather_many(samples, shuffled, slots, edit rows)
  }

  for pixel in shuffled..count {
    for band, slot in slots {
      invariant agree(samples, pixel, slots, rows), agree_on(samples, pixel, band, slots, rows)

      rows[slot][pixel] = samples[pixel * bands + band]
    }
  }
}

pub fn scatter(edit samples: [i32], count: Count, slots: [Size], rows: [Row]) {
  claim agree(samples, count, slots, rows)

  bands = slots.size
  shuffled = shuffled_pixels(bands, count)
  match bands {
    1 => samples[..shuffled].copy_from(rows[slots[0]][..shuffled])
    2 => scatter_even<2>(edit samples, shuffled, slots, rows)
    3 => scatter_even<3>(edit samples, shuffled, slots, rows)
    4 => scatter_even<4>(edit samples, shuffled, slots, rows)
    6 => scatter_even<6>(edit samples, shuffled, slots, rows)
    8 => scatter_even<8>(edit samples, shuffled, slots, rows)
    12 => scatter_even<12>(edit samples, shuffled, slots, rows)
    16 => scatter_even<16>(edit samples, shuffled, slots, rows)
    else => scatter_many(edit samples, shuffled, slots, rows)
  }

  for pixel in shuffled..count {
    for band, slot in slots {
      invariant agree(samples, pixel, slots, rows), agree_on(samples, pixel, band, slots, rows)

      samples[pixel * bands + band] = rows[slot][pixel]
    }
  }
}

// Shuffles take up to 16 pixels at a time. With 5 or 7 bands, a pixel's vector spills into the next
// pixel, so the last one is always left to be moved by itself.
fn shuffled_pixels(bands: Size, count: Count) -> Count {
  if bands is not (5 | 7) { return count - count % lanes }
  usable = max(count - 1, 0)
  usable - usable % tile
}

// Sixteen pixels fill as many vectors as there are bands.
simd fn gather_even<bands>(samples: [i32], count: Count, slots: [Size], edit rows: [Row]) {
  require slots.size == bands
  proved require is_an_order(slots), rows.size == slots.size
  claim agree(samples, count, slots, rows)

  for at in 0..count by lanes {
    invariant agree(samples, at, slots, rows)

    pixels = samples[at * bands..(at + lanes) * bands]
    var vectors = [[i32(0); lanes]; bands]
    for v in 0..bands {
      invariant every i in 0..v * lanes { vectors[i / lanes][i % lanes] == pixels[i] }

      vectors[v] = read_vector<lanes>(pixels, v * lanes)
    }

    apart = if bands % 3 == 0 { separated_by_threes(vectors) } else { separated(vectors) }
    prove every band in 0..bands {
      every k in 0..lanes { apart[band][k] == samples[(at + k) * bands + band] }
    }

    for band in 0..bands {
      invariant agree(samples, at, slots, rows)
      invariant every pixel in at..at + lanes { agree_on(samples, pixel, band, slots, rows) }

      write_vector(edit rows[slots[band]], at, apart[band])
    }
  }
}

simd fn scatter_even<bands>(edit samples: [i32], count: Count, slots: [Size], rows: [Row]) {
  require slots.size == bands
  claim agree(samples, count, slots, rows)

  for at in 0..count by lanes {
    invariant agree(samples, at, slots, rows)

    var apart = [[i32(0); lanes]; bands]
    for band in 0..bands {
      invariant every done in 0..band {
        slots[done] < rows.size
          and every k in 0..lanes { apart[done][k] == rows[slots[done]][at + k] }
      }

      apart[band] = read_vector<lanes>(rows[slots[band]], at)
    }

    mixed = if bands % 3 == 0 { interleaved_by_threes(apart) } else { interleaved(apart) }
    spec before = samples
    edit pixels = samples[at * bands..(at + lanes) * bands]
    for v in 0..bands { write_vector(edit pixels, v * lanes, mixed[v]) }

    proof vectors_are_scattered(before, samples, at, apart, mixed, slots, rows)
  }
}

// With any other number of bands, each pixel gets a vector, and 8 bands are transposed at a time.
// The last 8 may overlap the ones before.
simd fn gather_many(samples: [i32], count: Count, slots: [Size], edit rows: [Row]) {
  proved require is_an_order(slots), rows.size == slots.size
  claim agree(samples, count, slots, rows)

  bands = slots.size
  for at in 0..count by tile {
    invariant agree(samples, at, slots, rows)

    for group in 0..bands by tile {
      invariant agree(samples, at, slots, rows)
      invariant every pixel in at..at + tile { agree_on(samples, pixel, group, slots, rows) }

      first = min(group, max(bands - tile, 0))
      var mixed = [[i32(0); tile]; tile]
      for k in 0..tile {
        invariant every pixel in at..at + k {
          is_read_from(mixed[pixel - at], samples, pixel * bands + first)
        }

        mixed[k] = read_vector<tile>(samples, (at + k) * bands + first)
      }

      apart = separated(mixed)
      prove every pixel in at..at + tile {
        every band in 0..tile {
          apart[band][pixel - at] == samples[pixel * bands + first + band]
        }
      }

      for band in 0..tile {
        invariant agree(samples, at, slots, rows)
        invariant every pixel in at..at + tile {
          agree_on(samples, pixel, max(group, first + band), slots, rows)
        }

        if band < bands {
          write_vector(edit rows[slots[first + band]], at, apart[band])
        }
      }
    }
  }
}

// Pixels are written in order, so whatever spills from one is overwritten by the next.
simd fn scatter_many(edit samples: [i32], count: Count, slots: [Size], rows: [Row]) {
  claim agree(samples, count, slots, rows)

  bands = slots.size
  for at in 0..count by tile {
    for group in 0..bands by tile {
      invariant agree(samples, at, slots, rows)

      first = min(group, max(bands - tile, 0))
      var apart = [[i32(0); tile]; tile]
      for band in 0..tile {
        invariant every done in 0..band {
          slot = slots[min(first + done, bands - 1)]
          slot < rows.size and is_read_from(apart[done], rows[slot], at)
        }

        apart[band] = read_vector<tile>(rows[slots[min(first + band, bands - 1)]], at)
      }

      mixed = interleaved(apart)
      prove every k in 0..tile {
        every band in 0..tile { mixed[k][band] == apart[band][k] }
      }

      for k in 0..tile {
        invariant every pixel in at..at + tile {
          agree_on(samples, pixel, if pixel < at + k { group + tile } else { group }, slots, rows)
        }

        spec before = samples
        write_vector(edit samples, (at + k) * bands + first, mixed[k])
        proof vector_is_scattered(before, samples, at, k, group, slots, rows)
      }
    }
  }
}

// Whether `mixed`, read as one long vector, has the first sample of each band, then the second, and
// so on.
spec fn are_interleaved<width, n>(mixed: [[i32; width]; n], apart: [[i32; width]; n]) -> Bool {
  every band in 0..n {
    every k in 0..width {
      apart[band][k] == mixed[(k * n + band) / width][(k * n + band) % width]
    }
  }
}

spec fn is_read_from(vector: [i32], samples: [i32], at: Int) -> Bool {
  0 <= at <= samples.size - vector.size
    and every k in 0..vector.size { vector[k] == samples[at + k] }
}

inline fn separated<width, n>(mixed: [[i32; width]; n]) -> [[i32; width]; n] {
  claim are_interleaved(mixed, result)

  var apart = [[i32(0); width]; n]
  for band in 0..n {
    for k in 0..width {
      apart[band][k] = mixed[(k * n + band) / width][(k * n + band) % width]
    }
  }

  apart
}

inline fn interleaved<width, n>(apart: [[i32; width]; n]) -> [[i32; width]; n] {
  claim are_interleaved(result, apart)

  var mixed = [[i32(0); width]; n]
  for v in 0..n {
    for k in 0..width {
      mixed[v][k] = apart[(v * width + k) % n][(v * width + k) / n]
    }
  }

  mixed
}

inline fn separated_by_threes<n>(mixed: [[i32; lanes]; n]) -> [[i32; lanes]; n] {
  claim if n % 3 == 0 { are_interleaved(mixed, result) }

  var thirds = [[i32(0); lanes]; n], apart = [[i32(0); lanes]; n]
  for v in 0..n {
    for k in 0..lanes {
      from = (v - v % 3) * lanes + k * 3 + v % 3
      thirds[v][k] = mixed[from / lanes][from % lanes]
    }
  }

  for band in 0..n {
    for k in 0..lanes {
      from = k * (n / 3) + band / 3
      apart[band][k] = thirds[from / lanes * 3 + band % 3][from % lanes]
    }
  }

  apart
}

inline fn interleaved_by_threes<n>(apart: [[i32; lanes]; n]) -> [[i32; lanes]; n] {
  claim if n % 3 == 0 { are_interleaved(result, apart) }

  var thirds = [[i32(0); lanes]; n], mixed = [[i32(0); lanes]; n]
  for v in 0..n {
    for k in 0..lanes {
      to = v / 3 * lanes + k
      thirds[v][k] = apart[to % max(n / 3, 1) * 3 + v % 3][to / max(n / 3, 1)]
    }
  }

  for v in 0..n {
    for k in 0..lanes {
      to = v % 3 * lanes + k
      mixed[v][k] = thirds[v - v % 3 + to % 3][to / 3]
    }
  }

  mixed
}

inline fn read_vector<width>(samples: [i32], at: Int) -> [i32; width] {
  claim is_read_from(result, samples, at)

  part = samples[at..at + width]
  var vector = [i32(0); width]
  for k in 0..width { vector[k] = part[k] }
  vector
}

inline fn write_vector<width>(edit samples: [i32], at: Int, vector: [i32; width]) {
  claim 0 <= at <= samples.size - width
  claim every i in 0..samples.size {
    samples[i] == if at <= i < at + width { vector[i - at] } else { (old samples)[i] }
  }

  edit part = samples[at..at + width]
  for k in 0..width { part[k] = vector[k] }
}
