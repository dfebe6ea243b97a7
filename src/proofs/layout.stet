part of layout

proof fn position_is_inside(layout: Layout, size: Int, bands: Int, pixel: Int, band: Int) {
  require 0 <= band < bands, 0 <= pixel < size / bands
  claim 0 <= position(layout, size, bands, pixel, band) < size

  prove (pixel + 1) * bands <= size / bands * bands,
    (band + 1) * (size / bands) <= bands * (size / bands)
}

pub proof fn sample_has_a_pixel(samples: [i32], layout: Layout, bands: Int, at: Int) {
  spec count = samples.size / bands
  spec pixel = if layout is :interleaved { at / bands } else { at % count }
  spec band = if layout is :interleaved { at % bands } else { at / count }

  require bands > 0, samples.size % bands == 0, 0 <= at < samples.size

  claim 0 <= pixel < count
    and 0 <= band < bands
    and pixels_of(samples, layout, bands)[pixel][band] == samples[at]

  prove 0 <= pixel < count,
    0 <= band < bands,
    position(layout, samples.size, bands, pixel, band) == at
  sample_is_at(samples, layout, bands, pixel, band)
}

pub proof fn pixels_decide_the_samples(a: [i32], b: [i32], layout: Layout, bands: Int) {
  require bands > 0, a.size % bands == 0, b.size == a.size
  require pixels_of(a, layout, bands) == pixels_of(b, layout, bands)
  claim a == b

  prove every at in 0..a.size { a[at] == b[at] } by {
    sample_has_a_pixel(a, layout, bands, at)
    sample_has_a_pixel(b, layout, bands, at)
  }
}

pub proof fn sample_is_at(samples: [i32], layout: Layout, bands: Int, pixel: Int, band: Int) {
  spec at = position(layout, samples.size, bands, pixel, band)

  require 0 <= band < bands, 0 <= pixel < samples.size / bands

  claim 0 <= at < samples.size and pixels_of(samples, layout, bands)[pixel][band] == samples[at]

  position_is_inside(layout, samples.size, bands, pixel, band)
  unfold pixels_of(samples, layout, bands)
}

// Interleaved samples

pub proof fn slice_has_its_pixels(samples: [i32], bands: Int, first: Int, end: Int) {
  require bands > 0, 0 <= first <= end, end * bands <= samples.size
  claim end <= samples.size / bands and 0 <= first * bands <= end * bands
  claim pixels_of(samples[first * bands..end * bands], :interleaved, bands)
    == pixels_of(samples, :interleaved, bands)[first..end]

  part = samples[first * bands..end * bands]
  prove part.size == (end - first) * bands, part.size / bands == end - first
  (inner, outer) = (pixels_of(part, :interleaved, bands), pixels_of(samples, :interleaved, bands))
  prove every pixel in 0..end - first { inner[pixel] == outer[first + pixel] } by {
    prove every band in 0..bands { inner[pixel][band] == outer[first + pixel][band] } by {
      sample_is_at(part, :interleaved, bands, pixel, band)
      sample_is_at(samples, :interleaved, bands, first + pixel, band)
    }
  }
}

proof fn interleaved_block_is_held(
  samples: [i32],
  first: Int,
  count: Count,
  slots: [Size],
  rows: [Row],
) {
  spec bands = slots.size

  require bands > 0, 0 <= first * bands <= (first + count) * bands <= samples.size
  require agree(samples[first * bands..(first + count) * bands], count, slots, rows)

  claim holds(rows, slots, pixels_of(samples, :interleaved, bands), first, count)

  (part, pixels) =
    (samples[first * bands..(first + count) * bands], pixels_of(samples, :interleaved, bands))
  prove 0 <= first, first + count <= samples.size / bands
  prove every at in first..first + count {
    pixels[at] == picked(column(rows, at - first), slots)
  } by {
    prove agree_on(part, at - first, bands, slots, rows)
    prove every band in 0..bands {
      pixels[at][band] == picked(column(rows, at - first), slots)[band]
    } by {
      sample_is_at(samples, :interleaved, bands, at, band)
      prove part[(at - first) * bands + band] == rows[slots[band]][at - first]
    }
  }
}

pub proof fn other_interleaved_pixels_are_kept(
  before: [i32],
  after: [i32],
  bands: Int,
  first: Int,
  count: Int,
) {
  require bands > 0, after.size == before.size
  require every at in 0..after.size {
    first * bands <= at < (first + count) * bands or after[at] == before[at]
  }

  claim differ_only_in(
    pixels_of(before, :interleaved, bands),
    pixels_of(after, :interleaved, bands),
    first,
    count,
  )

  (was, now) = (pixels_of(before, :interleaved, bands), pixels_of(after, :interleaved, bands))
  prove every at in 0..was.size {
    if at < first or at >= first + count { now[at] == was[at] }
  } by {
    prove (at + 1) * bands <= first * bands or at * bands >= (first + count) * bands
    prove every band in 0..bands { now[at][band] == was[at][band] } by {
      sample_is_at(before, :interleaved, bands, at, band)
      sample_is_at(after, :interleaved, bands, at, band)
    }
  }
}

// Planar samples

// Whether each of the first few planes has the same pixels as its row, from `first` on.
spec fn planes_agree(
  samples: [i32],
  plane_size: Int,
  first: Int,
  count: Count,
  bands: Int,
  slots: [Size],
  rows: [Row],
) -> Bool {
  every band in 0..min(bands, slots.size) {
    start = band * plane_size + first
    slots[band] < rows.size
      and 0 <= start <= samples.size - count
      and every k in 0..count { samples[start + k] == rows[slots[band]][k] }
  }
}

// Whether no sample has changed, apart from those pixels of the first few planes.
spec fn planes_are_kept(
  before: [i32],
  after: [i32],
  plane_size: Int,
  first: Int,
  count: Int,
  bands: Int,
) -> Bool {
  after.size == before.size and every band in 0..bands {
    every pixel in 0..plane_size {
      at = band * plane_size + pixel
      first <= pixel < first + count or not (0 <= at < after.size) or after[at] == before[at]
    }
  }
}

proof fn plane_is_stored(
  start: [i32],
  before: [i32],
  after: [i32],
  plane_size: Int,
  first: Int,
  count: Count,
  band: Int,
  slots: [Size],
  rows: [Row],
) {
  spec from = band * plane_size + first

  require 0 <= band < slots.size, 0 <= first <= plane_size - count, slots[band] < rows.size
  require after.size == before.size, 0 <= from <= after.size - count
  require planes_agree(before, plane_size, first, count, band, slots, rows)
  require planes_are_kept(start, before, plane_size, first, count, slots.size)
  require every at in 0..after.size {
    after[at] == if from <= at < from + count { rows[slots[band]][at - from] } else { before[at] }
  }

  claim planes_agree(after, plane_size, first, count, band + 1, slots, rows)
  claim planes_are_kept(start, after, plane_size, first, count, slots.size)

  prove every other in 0..slots.size {
    other == band
      or (other + 1) * plane_size <= band * plane_size
      or (band + 1) * plane_size <= other * plane_size
  }
}

proof fn planar_block_is_held(
  samples: [i32],
  start: Int,
  first: Int,
  count: Count,
  slots: [Size],
  rows: [Row],
) {
  spec bands = slots.size

  require bands > 0, 0 <= start, 0 <= first, start + first + count <= samples.size / bands
  require planes_agree(samples, samples.size / bands, start + first, count, bands, slots, rows)

  claim holds(rows, slots, pixels_of(samples, :planar, bands)[start..], first, count)

  pixels = pixels_of(samples, :planar, bands)
  prove every at in first..first + count {
    pixels[start + at] == picked(column(rows, at - first), slots)
  } by {
    prove every band in 0..bands {
      pixels[start + at][band] == picked(column(rows, at - first), slots)[band]
    } by {
      sample_is_at(samples, :planar, bands, start + at, band)
      prove samples[band * (samples.size / bands) + (start + first) + (at - first)]
        == rows[slots[band]][at - first]
    }
  }
}

proof fn other_planar_pixels_are_kept(
  before: [i32],
  after: [i32],
  bands: Int,
  start: Int,
  first: Int,
  count: Int,
) {
  spec was = pixels_of(before, :planar, bands)
  spec now = pixels_of(after, :planar, bands)

  require bands > 0, 0 <= start <= before.size / bands, 0 <= first
  require planes_are_kept(before, after, before.size / bands, start + first, count, bands)

  claim differ_only_in(was[start..], now[start..], first, count) and now[..start] == was[..start]

  prove every at in 0..was.size {
    if at < start + first or at >= start + first + count { now[at] == was[at] }
  } by {
    prove every band in 0..bands { now[at][band] == was[at][band] } by {
      sample_is_at(before, :planar, bands, at, band)
      sample_is_at(after, :planar, bands, at, band)
    }
  }
}
