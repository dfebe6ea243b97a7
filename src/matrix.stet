// A square matrix of exact fractions. Row i says how much of each input band goes into output band
// i.
import ./determinant { determinant_of, is_determinant_of }
import ./fraction { Fraction }
import ./whole { WholeRow }

pub type Matrix { pub readonly rows: List<List<Fraction>> }
  where rows.size > 0 and every row in rows { row.size == rows.size }

pub Matrix is Equal

// Rows and columns are counted from 0.
pub type BadMatrix = empty | not_square(row: Size) | bad_entry(row: Size, column: Size)

BadMatrix is Shown {
  fn text(self) -> Text {
    match self {
      :empty => "the matrix has no rows"
      :not_square(row) => "the matrix isn't square: row {row} has too few or too many entries"
      :bad_entry(row, column) => "the entry in row {row}, column {column} isn't a number"
    }
  }
}

pub fn Matrix.new(take rows: List<List<Fraction>>) -> Matrix fails BadMatrix {
  claim succeeds == ((old rows).size > 0 and every row in old rows { row.size == (old rows).size })
  claim if succeeds { result.rows == old rows }

  if rows.is_empty() { fail :empty }
  if rows.find_where(row => row.size != rows.size) is some(row) { fail :not_square(row) }
  Matrix { rows }
}

// Reads entries such as "-0.299" or "2/3". Spaces or commas separate them, and a newline or a
// semicolon ends a row.
pub fn Matrix.parse(text: Str) -> Matrix fails BadMatrix {
  var rows = List<List<Fraction>>()
  for line in text.split_in(row_ends) {
    if line.is_blank() { continue }
    var row = List<Fraction>()
    for field in line.split(',') {
      if field.is_blank() { fail :bad_entry(rows.size, row.size) }
      for word in field.words() {
        row.push(Fraction.parse(word) else fail :bad_entry(rows.size, row.size))
      }
    }

    rows.push(row)
  }

  Matrix.new(rows)
}

const row_ends = ascii_set("\n;")

pub fn Matrix.size(self) -> Size { @rows.size }

pub fn Matrix.determinant(self) -> Fraction {
  claim is_determinant_of(result, @whole_rows())

  determinant_of(@whole_rows())
}

internal fn Matrix.whole_rows(self) -> List<WholeRow> {
  claim result.size == @rows.size and every at, row in result { row.stands_for(@rows[at]) }

  @rows.map(WholeRow.of)
}

// Dividing any one row by the determinant's absolute value makes the determinant 1 or -1. That
// changes the scale of the row's output band, so it's left for the caller to ask for.
pub fn Matrix.with_row_divided(self, row: Size, divisor: Fraction) -> Matrix {
  require row < @rows.size, not divisor.is_zero()

  var rows = copy @rows
  for edit entry in rows[row] {
    entry = entry.div(divisor) else panic("the divisor isn't zero")
  }

  Matrix { rows }
}

pub Matrix is Shown {
  fn text(self) -> Text {
    @rows.map(row => row.map(entry => "{entry}").join(" ")).join("; ")
  }
}
