// Moves pixels between the caller's samples and a block's rows. In each function, band b of the
// samples goes with rows[slots[b]], so reordering the bands costs nothing.
import ./block { Count, Row }
import ./shuffle { gather, scatter }

// Interleaved samples have each pixel's bands together, as in RGBRGB. Planar ones have all of one
// band before the next, as in RRGGBB.
pub type Layout = interleaved | planar

pub fn load(
  layout: Layout,
  samples: [i32],
  first: Size,
  count: Count,
  slots: [Size],
  edit rows: [Row],
) {
  bands = slots.size
  match layout {
    :interleaved => gather(samples[first * bands..], count, slots, edit rows)
    :planar => for band, slot in slots {
      start = band * (samples.size / bands) + first
      rows[slot][..count].copy_from(samples[start..start + count])
    }
  }
}

pub fn store(
  layout: Layout,
  edit samples: [i32],
  first: Size,
  count: Count,
  slots: [Size],
  rows: [Row],
) {
  bands = slots.size
  match layout {
    :interleaved =>
      scatter(edit samples[first * bands..(first + count) * bands], count, slots, rows)
    :planar => for band, slot in slots {
      start = band * (samples.size / bands) + first
      samples[start..start + count].copy_from(rows[slot][..count])
    }
  }
}
