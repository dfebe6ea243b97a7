part of determinant

// The definition gives the formula that everyone knows.
pub proof fn two_by_two(a: Integer, b: Integer, c: Integer, d: Integer) {
  claim by_cofactors([[a, b], [c, d]], 0) == a.value() * d.value() - c.value() * b.value()
}

proof fn ratios_multiply(
  fraction: Fraction,
  above: Int,
  below: Int,
  times: Int,
  over: Int,
  product: Fraction,
) {
  require fraction.is_ratio(above, below)
  require product.is_ratio(fraction.numerator.value() * times, fraction.denominator.value() * over)
  claim product.is_ratio(above * times, below * over)
}

// Swapping rows

spec fn swapped(rows: [List<Integer>], a: Int, b: Int) -> [List<Integer>] {
  require 0 <= a < rows.size, 0 <= b < rows.size

  rows.with_item_at(a, rows[b]).with_item_at(b, rows[a])
}

spec fn term_of(rows: [List<Integer>], column: Int, at: Int) -> Int {
  require 0 <= at < rows.size

  signed(multiple_at(rows[at], column) * by_cofactors(rows.without(at), column + 1), at % 2 == 1)
}

proof fn one_more_term(rows: [List<Integer>], column: Int, at: Int) {
  require 0 <= at < rows.size
  claim expansion(rows, column, at + 1) == expansion(rows, column, at) + term_of(rows, column, at)
}

// Between the two rows' terms, the sums differ by more than a sign.
proof fn swapping_neighbors_negates(rows: [List<Integer>], column: Int, upper: Int, count: Int) {
  spec other = swapped(rows, upper, upper + 1)

  require 0 <= upper < rows.size - 1, 0 <= count <= rows.size, count != upper + 1

  claim expansion(other, column, count) == -expansion(rows, column, count)

  decreases (rows.size, count)

  if count > 0 {
    at = count - 1
    one_more_term(other, column, at)
    if at == upper + 1 {
      swapping_neighbors_negates(rows, column, upper, upper)
      one_more_term(rows, column, upper)
      one_more_term(other, column, upper)
      prove other.without(upper) == rows.without(at), other.without(at) == rows.without(upper)
    } else {
      swapping_neighbors_negates(rows, column, upper, at)
      moved = if at < upper { upper - 1 } else { upper }
      prove other.without(at) == swapped(rows.without(at), moved, moved + 1)
      swapping_neighbors_negates(rows.without(at), column + 1, moved, rows.size - 1)
    }
  }
}

proof fn swapping_negates(rows: [List<Integer>], column: Int, upper: Int, lower: Int) {
  require 0 <= upper < lower < rows.size
  claim by_cofactors(swapped(rows, upper, lower), column) == -by_cofactors(rows, column)
  decreases lower

  swapping_neighbors_negates(rows, column, lower - 1, rows.size)
  if lower > upper + 1 {
    first = swapped(rows, lower - 1, lower)
    second = swapped(first, upper, lower - 1)
    swapping_negates(first, column, upper, lower - 1)
    swapping_neighbors_negates(second, column, lower - 1, rows.size)
    prove swapped(second, lower - 1, lower) == swapped(rows, upper, lower)
  }
}

// Combining rows

// Whether previous * made == pivot * row - multiple * other, from this column on.
spec fn is_combined(
  made: [Integer],
  row: [Integer],
  other: [Integer],
  column: Int,
  previous: Int,
  pivot: Int,
  multiple: Int,
) -> Bool {
  made.size == row.size and other.size == row.size and every at in max(column, 0)..row.size {
    made[at].value() * previous == row[at].value() * pivot - multiple * other[at].value()
  }
}

proof fn it_is_linear_in_a_row(
  rows: [List<Integer>],
  at: Int,
  made: List<Integer>,
  other: List<Integer>,
  column: Int,
  previous: Int,
  pivot: Int,
  multiple: Int,
  count: Int,
) {
  spec with_made = rows.with_item_at(at, made)
  spec with_other = rows.with_item_at(at, other)

  require 0 <= at < rows.size, 0 <= count <= rows.size
  require is_combined(made, rows[at], other, column, previous, pivot, multiple)

  claim expansion(with_made, column, count) * previous
    == expansion(rows, column, count) * pivot - multiple * expansion(with_other, column, count)

  decreases (rows.size, count)

  if count > 0 {
    last = count - 1
    it_is_linear_in_a_row(rows, at, made, other, column, previous, pivot, multiple, last)
    one_more_term(rows, column, last)
    one_more_term(with_made, column, last)
    one_more_term(with_other, column, last)
    minor = rows.without(last)
    if last == at {
      prove with_made.without(last) == minor, with_other.without(last) == minor
      prove multiple_at(made, column) * previous
        == multiple_at(rows[at], column) * pivot - multiple * multiple_at(other, column)
    } else {
      moved = if last < at { at - 1 } else { at }
      prove with_made.without(last) == minor.with_item_at(moved, made)
      prove with_other.without(last) == minor.with_item_at(moved, other)
      it_is_linear_in_a_row(
        minor,
        moved,
        made,
        other,
        column + 1,
        previous,
        pivot,
        multiple,
        minor.size,
      )
    }

    prove term_of(with_made, column, last) * previous
        == term_of(rows, column, last) * pivot - multiple * term_of(with_other, column, last) by {
      cases last % 2 == 1
    }
  }
}

// Elimination

// Whether the row has had a multiple of the pivot's row taken from it, as far as `end`.
spec fn is_cleared(
  made: [Integer],
  row: [Integer],
  pivot_row: [Integer],
  column: Size,
  previous: Int,
  end: Int,
) -> Bool {
  made.size == row.size
    and pivot_row.size == row.size
    and column < end <= row.size
    and made[column].value() == 0
    and every at in column + 1..end {
      made[at].value() * previous
        == row[at].value() * pivot_row[column].value() - row[column].value() * pivot_row[at].value()
    }
}

// Each row that's left has been multiplied by the last pivot, but for one.
spec fn is_reduced(rows: [List<Integer>], column: Int, pivot: Int, expected: Int) -> Bool {
  pivot != 0 and by_cofactors(rows, column) * pivot == expected * power(pivot, rows.size)
}

proof fn only_the_first_term_counts(rows: [List<Integer>], column: Int, count: Int) {
  require 1 <= count <= rows.size, every at in 1..rows.size { multiple_at(rows[at], column) == 0 }
  claim expansion(rows, column, count)
    == multiple_at(rows[0], column) * by_cofactors(rows[1..], column + 1)

  if count > 1 { only_the_first_term_counts(rows, column, count - 1) }
}

proof fn powers_are_not_zero(base: Int, exponent: Int) {
  require base != 0
  claim power(base, exponent) != 0

  if exponent > 0 { powers_are_not_zero(base, exponent - 1) }
}

proof fn zeros_give_zero(rows: [List<Integer>], column: Int, pivot: Int, expected: Int) {
  require rows.size > 0,
    is_reduced(rows, column, pivot, expected),
    every row in rows { multiple_at(row, column) == 0 }
  claim expected == 0

  only_the_first_term_counts(rows, column, rows.size)
  powers_are_not_zero(pivot, rows.size)
}

spec fn are_cleared(
  before: [List<Integer>],
  after: [List<Integer>],
  column: Size,
  previous: Int,
) -> Bool {
  after.size == before.size - 1 and column < before[0].size and every at, row in after {
    is_cleared(row, before[at + 1], before[0], column, previous, row.size)
  }
}

// The matrix once the first `count` rows under the pivot's have been cleared.
spec fn partly_cleared(
  before: [List<Integer>],
  after: [List<Integer>],
  count: Int,
) -> [List<Integer>] {
  require after.size == before.size - 1, 0 <= count <= after.size

  before[..1] + after[..count] + before[count + 1..]
}

proof fn each_row_scales_it(
  before: [List<Integer>],
  after: [List<Integer>],
  column: Size,
  previous: Int,
  count: Int,
) {
  require are_cleared(before, after, column, previous), 0 <= count <= after.size
  claim by_cofactors(partly_cleared(before, after, count), column) * power(previous, count)
    == by_cofactors(before, column) * power(before[0][column].value(), count)

  if count == 0 {} else {
    each_row_scales_it(before, after, column, previous, count - 1)
    (rows, pivot) = (partly_cleared(before, after, count - 1), before[0][column].value())
    it_is_linear_in_a_row(
      rows,
      count,
      after[count - 1],
      before[0],
      column,
      previous,
      pivot,
      before[count][column].value(),
      rows.size,
    )

    // A matrix with the same row twice is its own negative.
    twice = rows.with_item_at(count, before[0])
    swapping_negates(twice, column, 0, count)
    prove swapped(twice, 0, count) == twice
  }
}

proof fn column_is_cleared(
  before: [List<Integer>],
  after: [List<Integer>],
  column: Size,
  previous: Int,
  expected: Int,
) {
  require are_cleared(before, after, column, previous), before[0][column].value() != 0
  require is_reduced(before, column, previous, expected)
  claim is_reduced(after, column + 1, before[0][column].value(), expected)

  (rows, pivot) = (partly_cleared(before, after, after.size), before[0][column].value())
  each_row_scales_it(before, after, column, previous, after.size)

  only_the_first_term_counts(rows, column, rows.size)
  powers_are_not_zero(previous, after.size)
  prove by_cofactors(before, column) == expected * power(previous, after.size)
}
