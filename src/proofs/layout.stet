part of layout

pub proof fn sample_has_a_pixel(samples: [i32], layout: Layout, bands: Int, at: Int) {
  spec count = samples.size / bands
  spec pixel = if layout is :interleaved { at / bands } else { at % count }
  spec band = if layout is :interleaved { at % bands } else { at / count }

  require bands > 0, samples.size % bands == 0, 0 <= at < samples.size

  claim 0 <= pixel < count
    and 0 <= band < bands
    and pixels_of(samples, layout, bands)[pixel][band] == samples[at]
}

pub proof fn pixels_decide_the_samples(a: [i32], b: [i32], layout: Layout, bands: Int) {
  require bands > 0, a.size % bands == 0, b.size == a.size
  require pixels_of(a, layout, bands) == pixels_of(b, layout, bands)
  claim a == b

  prove every at in 0..a.size { a[at] == b[at] } by { sample_has_a_pixel(a, layout, bands, at) }
}

// Interleaved samples

pub proof fn slice_has_its_pixels(samples: [i32], bands: Int, first: Int, end: Int) {
  require bands > 0, 0 <= first <= end, end * bands <= samples.size
  claim end <= samples.size / bands and 0 <= first * bands <= end * bands
  claim pixels_of(samples[first * bands..end * bands], :interleaved, bands)
    == pixels_of(samples, :interleaved, bands)[first..end]

  part = samples[first * bands..end * bands]
  prove part.size == (end - first) * bands, part.size / bands == end - first
}

proof fn interleaved_block_is_held(
  samples: [i32],
  first: Int,
  count: Count,
  slots: [Size],
  rows: [Row],
) {
  spec bands = slots.size

  require bands > 0, 0 <= first * bands <= (first + count) * bands <= samples.size
  require agree(samples[first * bands..(first + count) * bands], count, slots, rows)

  claim holds(rows, slots, pixels_of(samples, :interleaved, bands), first, count)

  (part, pixels) =
    (samples[first * bands..(first + count) * bands], pixels_of(samples, :interleaved, bands))
  prove every at in first..first + count {
    pixels[at] == picked(column(rows, at - first), slots)
  } by {
    prove agree_on(part, at - first, bands, slots, rows)
  }
}

pub proof fn other_interleaved_pixels_are_kept(
  before: [i32],
  after: [i32],
  bands: Int,
  first: Int,
  count: Int,
) {
  require bands > 0, after.size == before.size
  require every at in 0..after.size {
    first * bands <= at < (first + count) * bands or after[at] == before[at]
  }

  claim differ_only_in(
    pixels_of(before, :interleaved, bands),
    pixels_of(after, :interleaved, bands),
    first,
    count,
  )

  (was, now) = (pixels_of(before, :interleaved, bands), pixels_of(after, :interleaved, bands))
  prove every at in 0..was.size {
    if at < first or at >= first + count { now[at] == was[at] }
  }
}

// Planar samples

// Whether each of the first few planes has the same pixels as its row, from `first` on.
spec fn planes_agree(
  samples: [i32],
  plane_size: Int,
  first: Int,
  count: Count,
  bands: Int,
  slots: [Size],
  rows: [Row],
) -> Bool {
  every band in 0..min(bands, slots.size) {
    start = band * plane_size + first
    slots[band] < rows.size
      and 0 <= start <= samples.size - count
      and every k in 0..count { samples[start + k] == rows[slots[band]][k] }
  }
}

// Whether no sample has changed, apart from those pixels of the first few planes.
spec fn planes_are_kept(
  before: [i32],
  after: [i32],
  plane_size: Int,
  first: Int,
  count: Int,
  bands: Int,
) -> Bool {
  after.size == before.size and every band in 0..bands {
    every pixel in 0..plane_size {
      at = band * plane_size + pixel
      first <= pixel < first + count or not (0 <= at < after.size) or after[at] == before[at]
    }
  }
}

proof fn planar_block_is_held(
  samples: [i32],
  start: Int,
  first: Int,
  count: Count,
  slots: [Size],
  rows: [Row],
) {
  spec bands = slots.size

  require bands > 0, 0 <= start, 0 <= first, start + first + count <= samples.size / bands
  require planes_agree(samples, samples.size / bands, start + first, count, bands, slots, rows)

  claim holds(rows, slots, pixels_of(samples, :planar, bands)[start..], first, count)

  pixels = pixels_of(samples, :planar, bands)
  prove every at in first..first + count {
    pixels[start + at] == picked(column(rows, at - first), slots)
  }
}

proof fn other_planar_pixels_are_kept(
  before: [i32],
  after: [i32],
  bands: Int,
  start: Int,
  first: Int,
  count: Int,
) {
  spec was = pixels_of(before, :planar, bands)
  spec now = pixels_of(after, :planar, bands)

  require bands > 0, 0 <= start <= before.size / bands, 0 <= first
  require planes_are_kept(before, after, before.size / bands, start + first, count, bands)

  claim differ_only_in(was[start..], now[start..], first, count) and now[..start] == was[..start]
}
