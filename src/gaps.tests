// Pixels 3 and 127 are gaps, and pixels 5 and 6 have the value in only one band.
fn rows_with_gaps() -> [Row; 2] {
  var rows = [[i32(5); block_pixels]; 2]
  for pixel in [3, 5, 127] { rows[0][pixel] = -9 }
  for pixel in [3, 6, 127] { rows[1][pixel] = -9 }
  rows
}

test "only a pixel with the value in every band is filled" {
  var rows = rows_with_gaps(), expected = rows_with_gaps()
  for edit row in expected {
    for pixel in [3, 127] { row[pixel] = 7 }
  }

  fill_marked(edit rows, marked_gaps(rows_with_gaps(), -9), 7)
  expect rows == expected
}

test "a gap is new if it isn't marked, and is in use" {
  var rows = rows_with_gaps()
  marks = marked_gaps(rows, -9)
  expect first_new_gap(rows, block_pixels, marks, -9) is none

  rows[1][5] = -9
  rows[0][6] = -9
  expect first_new_gap(rows, block_pixels, marks, -9) == 5
  expect first_new_gap(rows, 6, marks, -9) == 5
  expect first_new_gap(rows, 5, marks, -9) is none
}
