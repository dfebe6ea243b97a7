// Moves pixels between the caller's samples and a block's rows. In each function, band b of the
// samples goes with rows[slots[b]], so reordering the bands costs nothing.
import ./block { Count, Row, block_pixels }

// Interleaved samples have each pixel's bands together, as in RGBRGB. Planar ones have all of one
// band before the next, as in RRGGBB.
pub type Layout = interleaved | planar

pub simd fn load_planes(
  samples: [i32],
  plane_size: Size,
  count: Count,
  slots: [Size],
  edit rows: [Row],
) {
  for band, slot in slots {
    copy_pixels(samples[band * plane_size..], count, edit rows[slot][..])
  }
}

pub simd fn store_planes(
  edit samples: [i32],
  plane_size: Size,
  count: Count,
  slots: [Size],
  rows: [Row],
) {
  for band, slot in slots {
    copy_pixels(rows[slot], count, edit samples[band * plane_size..])
  }
}

const lanes = 16

// A call to copy so little would take longer than the copying.
pub inline fn copy_pixels(from: [i32], count: Count, edit to: [i32]) {
  if count == block_pixels {
    copy_array<block_pixels>(from[..block_pixels], edit to[..block_pixels])
  } else if count >= lanes {
    for next in 0..count by lanes {
      at = min(next, count - lanes)
      copy_array<lanes>(from[at..at + lanes], edit to[at..at + lanes])
    }
  } else {
    for at in 0..count { to[at] = from[at] }
  }
}

inline fn copy_array<n>(from: [i32], edit to: [i32]) {
  require from.size == n, to.size == n

  for at in 0..n by lanes {
    var vector = [i32(0); lanes]
    for k in 0..lanes { vector[k] = from[at + k] }
    for k in 0..lanes { to[at + k] = vector[k] }
  }
}
