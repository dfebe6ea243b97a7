// Rows of fractions as whole numbers, whose arithmetic needs no greatest common divisors.
import big { Integer }
import ./fraction { Fraction, gcd, quotient, without_factor }
import ./sum { Divisor, Sum }

// Each fraction is the scale times an entry.
pub data WholeRow { scale: Fraction, entries: List<Integer> }

pub spec fn WholeRow.stands_for(self, row: [Fraction]) -> Bool {
  @entries.size == row.size and every at, fraction in row {
    fraction.is_ratio(@scale.numerator.value() * @entries[at].value(), @scale.denominator.value())
  }
}

// Whether the value is no further than `error` from the row times the samples. Both sides have been
// multiplied by the denominators.
pub spec fn WholeRow.is_near(self, value: Int, samples: [Int], error: Fraction) -> Bool {
  exact = @scale.numerator.value() * total(@entries, samples, samples.size)
  (value * @scale.denominator.value() - exact).abs() * error.denominator.value()
    <= error.numerator.value() * @scale.denominator.value()
}

// The sum of the first `count` values, each times its multiple.
pub spec fn total(multiples: [Integer], values: [Int], count: Int) -> Int {
  require 0 <= count <= values.size

  if count == 0 { return 0 }
  total(multiples, values, count - 1) + multiple_at(multiples, count - 1) * values[count - 1]
}

pub spec fn multiple_at(multiples: [Integer], at: Int) -> Int {
  if 0 <= at < multiples.size { multiples[at].value() } else { 0 }
}

// Makes the entries as small as they can be, so a row that was divided by a long determinant has
// the same ones as before. The scale is positive.
pub fn WholeRow.of(row: [Fraction]) -> WholeRow {
  claim result.stands_for(row)

  var common = Integer.from_int(0)
  for fraction in row { common = gcd(common, fraction.numerator) }
  if common.is_zero() { common = Integer.from_int(1) }

  denominator = common_denominator(row)
  scale = Fraction.whole(common).over_whole(denominator)
  var entries = List<Integer>()
  entries.reserve(row.size)
  for at, x in row {
    invariant WholeRow { scale, entries }.stands_for(row[..at])

    entry = without_factor(x.numerator, common).mul(without_factor(denominator, x.denominator))
    prove x.is_ratio(scale.numerator.value() * entry.value(), scale.denominator.value())
    entries.push(entry)
  }

  WholeRow { scale, entries }
}

pub fn WholeRow.fractions(self) -> List<Fraction> {
  @entries.map(entry => @scale.times_whole(entry))
}

// Returns the least one.
pub fn common_denominator(fractions: [Fraction]) -> Integer {
  longest = fractions.max_by(x => x.denominator.magnitude.bit_length())
  var multiple = longest?.denominator else Integer.from_int(1)
  for fraction in fractions {
    missing = quotient(fraction.denominator, gcd(multiple, fraction.denominator))
    if missing.to_int() != 1 { multiple = multiple.mul(missing) }
  }

  multiple
}

// A step of Bareiss's elimination, which keeps each entry a whole number by making it a minor of
// the matrix. The multiple is what the row had in the pivot's column.
pub fn eliminate(
  edit row: [Integer],
  multiple: Integer,
  pivot_row: [Integer],
  pivot: Integer,
  previous_pivot: Divisor,
  edit sum: Sum,
) {
  require row.size == pivot_row.size

  for at, edit entry in row {
    sum.add_product(entry, pivot)
    sum.subtract_product(multiple, pivot_row[at])
    entry = sum.take_quotient(previous_pivot)
  }
}
