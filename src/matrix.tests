import ./helpers { Bands }
import ./matrices { Kind, matrix_of }

fn determinant_text(text: Str) -> Text { "{Matrix.parse(text).determinant()}" }

test determinant_text {
  "-3/4"                                  => "-3/4"
  "0 1; 1 0"                              => "-1"
  "0.6 -0.8; 0.8 0.6"                     => "1"
  "1 2; 2 4"                              => "0"
  "1/4 1/2 1/4; 0 -1 1; 1 -1 0"           => "1"
  "0.707107 -0.707107; 0.707107 0.707107" => "500000309449/500000000000"
}

test "a matrix can be written in several ways" {
  matrix = Matrix.parse("1 0.5; -2 3")
  expect "{matrix}" == "1 1/2; -2 3"
  expect Matrix.parse("\n 1,\t1/2 \r\n-2, 3\r\n\r\n") == matrix
}

test "text that isn't a square matrix is refused" {
  expect Matrix.parse(" \n") fails :empty
  expect Matrix.parse("1 2; 3") fails :not_square(1)
  expect Matrix.parse("1 2 3; 4 5 6") fails :not_square(0)
  expect Matrix.parse("1 2; x 4") fails :bad_entry(1, 0)
  expect Matrix.parse("1,,2; 3 4") fails :bad_entry(0, 1)
}

// Expands along the first row, which shares nothing with elimination.
fn by_cofactors(rows: [List<Int>]) -> Int {
  first = rows.first() else return 1
  var total = 0
  for column, entry in first {
    minor = rows[1..].map(row => row[..column] + row[column + 1..])
    total += (if column % 2 == 0 { entry } else { -entry }) * by_cofactors(minor)
  }

  total
}

type Entry = Int where -3 <= it <= 3

test "the determinant agrees with cofactor expansion" (entries: [Entry; 25], bands: Bands<1, 5>) {
  rows = List.filled_by(bands, i => List.filled_by(bands, j => Int(entries[i * 5 + j])))
  thirds = Matrix.new(rows.map(row => row.map(entry => Fraction.new(entry, 3))))
  expect thirds.determinant() == Fraction.new(by_cofactors(rows), Int(3).pow(bands))
}

test "dividing a row by the determinant changes only that row" {
  matrix = Matrix.parse("1 1; 1 -1")
  expect "{matrix.with_row_divided(0, matrix.determinant())}" == "-1/2 -1/2; 1 -1"
}

fn plain_determinant(matrix: Matrix) -> Fraction {
  var rows = copy matrix.rows, product = Fraction.new(1)
  for column in 0..rows.size {
    below = rows[column..].find_where(row => not row[column].is_zero()) else return Fraction.new(0)
    if below > 0 {
      rows.swap(column, column + below)
      product = product.neg()
    }

    pivot = rows[column]
    product = product.mul(pivot[column])
    for edit row in rows[column + 1..] {
      multiple = row[column].div(pivot[column]) else panic("the pivot isn't zero")
      for at in column + 1..row.size { row[at] = row[at].sub(multiple.mul(pivot[at])) }
    }
  }

  product
}

test "the determinant agrees with elimination in fractions" (
  kind: Kind,
  bands: Bands<1, 5>,
  seed: u64,
  other_seed: u64,
) {
  other = matrix_of(kind, bands, other_seed)
  matrix = Matrix.new([other.rows[0]] + matrix_of(kind, bands, seed).rows[1..])
  expect matrix.determinant() == plain_determinant(matrix)
}
