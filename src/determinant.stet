// Works out a determinant in whole numbers, by Bareiss's elimination.
part proofs/determinant

import big { Integer, power }
import ./fraction { Fraction, without_factor }
import ./scheme { signed }
import ./sum { Sum }
import ./whole { WholeRow, multiple_at }

// Whether this is the product of the rows' scales, times the determinant of their entries.
pub spec fn is_determinant_of(found: Fraction, square: [WholeRow]) -> Bool {
  whole = by_cofactors(square.map(row => row.entries), 0)
  found.is_ratio(numerators(square, square.size) * whole, denominators(square, square.size))
}

// The textbook's determinant, of the columns from this one on, expanded down the first of those.
pub spec fn by_cofactors(rows: [List<Integer>], column: Int) -> Int {
  expansion(rows, column, rows.size)
}

// The first `count` terms of that.
spec fn expansion(rows: [List<Integer>], column: Int, count: Int) -> Int {
  require 0 <= count <= rows.size
  decreases (rows.size, count)

  if count == 0 { return Int(rows.size == 0) }
  at = count - 1
  term = multiple_at(rows[at], column) * expansion(rows.without(at), column + 1, rows.size - 1)
  expansion(rows, column, at) + signed(term, at % 2 == 1)
}

spec fn numerators(square: [WholeRow], count: Int) -> Int {
  require 0 <= count <= square.size

  if count == 0 {
    1
  } else {
    numerators(square, count - 1) * square[count - 1].scale.numerator.value()
  }
}

spec fn denominators(square: [WholeRow], count: Int) -> Int {
  require 0 <= count <= square.size
  claim result > 0

  if count == 0 {
    1
  } else {
    denominators(square, count - 1) * square[count - 1].scale.denominator.value()
  }
}

pub fn determinant_of(square: [WholeRow]) -> Fraction {
  proved require every row in square { row.entries.size == square.size }
  claim is_determinant_of(result, square)

  whole = whole_determinant(square.map(row => row.entries))
  var scale = Fraction.new(1)
  for at, row in square {
    invariant scale.is_ratio(numerators(square, at), denominators(square, at))

    spec before = scale
    scale = scale.mul(row.scale)
    proof ratios_multiply(
      before,
      numerators(square, at),
      denominators(square, at),
      row.scale.numerator.value(),
      row.scale.denominator.value(),
      scale,
    )
  }

  found = scale.times_whole(whole)
  proof ratios_multiply(
    scale,
    numerators(square, square.size),
    denominators(square, square.size),
    whole.value(),
    1,
    found,
  )
  found
}

fn whole_determinant(take square: List<List<Integer>>) -> Integer {
  spec expected = by_cofactors(old square, 0)

  proved require every row in square { row.size == square.size }
  claim result.value() == expected

  var rows = square, pivot = Integer.from_int(1), is_negated = false
  for column in 0..rows.size {
    invariant is_reduced(rows[column..], column, pivot.value(), signed(expected, is_negated))

    spec before = rows[column..]
    below = rows[column..].find_where(row => not row[column].is_zero()) else {
      proof zeros_give_zero(before, column, pivot.value(), signed(expected, is_negated))
      return Integer.from_int(0)
    }

    if below > 0 {
      rows.swap(column, column + below)
      is_negated = not is_negated
      proof swapping_negates(before, column, 0, below)
    }

    spec ordered = rows[column..]
    next = column + 1
    clear_column(rows[next - 1], edit rows[next..], column, pivot)
    proof column_is_cleared(
      ordered,
      rows[next..],
      column,
      pivot.value(),
      signed(expected, is_negated),
    )
    pivot = rows[column][column]
  }

  if is_negated { pivot.neg() } else { pivot }
}

// Dividing by the previous pivot leaves each entry a minor of the matrix, and so a whole number.
// That isn't proved, so the division checks it.
fn clear_column(pivot_row: [Integer], edit rows: [List<Integer>], column: Size, previous: Integer) {
  proved require column < pivot_row.size, every row in rows { row.size == pivot_row.size }
  claim every at, row in rows {
    is_cleared(row, (old rows)[at], pivot_row, column, previous.value(), row.size)
  }

  var sum = Sum.new()
  for at in 0..rows.size {
    clear_row(edit rows[at], pivot_row, column, previous, edit sum)
  }
}

fn clear_row(
  edit row: List<Integer>,
  pivot_row: [Integer],
  column: Size,
  previous: Integer,
  edit sum: Sum,
) {
  proved require column < row.size, row.size == pivot_row.size, sum.value() == 0
  claim is_cleared(row, old row, pivot_row, column, previous.value(), row.size), sum.value() == 0

  multiple = replace(edit row[column], Integer.from_int(0))
  for at in column + 1..row.size {
    invariant sum.value() == 0, is_cleared(row, old row, pivot_row, column, previous.value(), at)

    sum.add_product(row[at], pivot_row[column])
    sum.subtract_product(multiple, pivot_row[at])
    row[at] = without_factor(sum.take_total(), previous)
  }
}
