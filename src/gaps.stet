// Finds the gaps in a block, and writes over them. A gap has the no-data value in every band.
import ./block { Count, Row, block_pixels, lanes }

// Has -1 for each pixel that's marked, and 0 for the others, which is how vectors compare.
pub type Marks = [i32; block_pixels]

pub spec fn is_gap_at(rows: [Row], pixel: Int, no_data: i32) -> Bool {
  0 <= pixel < block_pixels and every row in rows { row[pixel] == no_data }
}

// This works on whole vectors, so it also marks pixels that aren't in use.
pub simd fn marked_gaps(rows: [Row], no_data: i32) -> Marks {
  claim every pixel in 0..block_pixels { (result[pixel] != 0) == is_gap_at(rows, pixel, no_data) }

  var marks = [i32(-1); block_pixels]
  for row in rows {
    for pixel in 0..block_pixels {
      marks[pixel] = if row[pixel] == no_data { marks[pixel] } else { 0 }
    }
  }

  marks
}

// Whether, of the first `count` pixels, the marked ones have the value and the rest are as they
// were.
pub spec fn are_filled(before: [Row], rows: [Row], marks: Marks, value: i32, count: Count) -> Bool {
  rows.size == before.size and every at, row in rows {
    every pixel in 0..count {
      row[pixel] == if marks[pixel] != 0 { value } else { before[at][pixel] }
    }
  }
}

// Gives each marked pixel this value in every band.
pub simd fn fill_marked(edit rows: [Row], marks: Marks, value: i32) {
  claim are_filled(old rows, rows, marks, value, block_pixels)

  for edit row in rows {
    for pixel in 0..block_pixels {
      row[pixel] = if marks[pixel] != 0 { value } else { row[pixel] }
    }
  }
}

// Returns the first pixel that's a gap, but isn't marked as one.
pub simd fn first_new_gap(rows: [Row], count: Count, marks: Marks, no_data: i32) -> Size? {
  claim if result is some(pixel) {
    pixel < count and marks[pixel] == 0 and is_gap_at(rows, pixel, no_data)
  }

  claim every pixel in 0..(result else count) {
    marks[pixel] != 0 or not is_gap_at(rows, pixel, no_data)
  }

  gaps = marked_gaps(rows, no_data)
  for pixel in 0..count {
    if gaps[pixel] != 0 and marks[pixel] == 0 { return pixel }
  }

  none
}
