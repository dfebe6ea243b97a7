// Checks exactly that shears multiply out to a matrix.
//
// The last shear to change a band has to leave a row of the matrix there. So each of those can be
// checked by itself, taking it that the ones before it are right, and a row of the matrix is far
// shorter to work with than a running product.
import big { Integer }
import parallel
import ./factor { Factors, Shear }
import ./fraction { Fraction, quotient }
import ./sum { Sum }
import ./whole { WholeRow, common_denominator }

// A band's multiple of each input, as of some shear.
type Held = unfinished(List<Fraction>) | finished(WholeRow)

// Says where in the history to find each band before a shear, and what it must make of its target.
data Check { shear: Size, before: List<Size>, after: Size }

// Also returns false if two outputs share a band, since such a matrix has no inverse.
pub fn multiplies_out(factors: Factors<Fraction>, rows: [WholeRow]) -> Bool {
  require factors.outputs.size == rows.size

  size = rows.size
  var finals = List<WholeRow?>.filled(size, none), last_shears = List<Size?>.filled(size, none)
  for at, shear in factors.shears { last_shears[shear.target] = at }
  for index, output in factors.outputs {
    row = rows[index]
    finals[output.band] = if output.is_negated {
      WholeRow { ..row, scale: row.scale.neg() }
    } else {
      row
    }
  }

  var history = List<Held>(), checks = List<Check>()
  for band, final in finals {
    row = final else return false
    unit = List.filled_by(size, input => Fraction.new(Int(input == band)))
    if last_shears[band] is none and row.fractions() != unit { return false }
    history.push(:unfinished(unit))
  }

  var current = List<Size>.filled_by(size, band => band)
  for at, shear in factors.shears {
    if last_shears[shear.target] == at {
      checks.push(Check { shear: at, before: current, after: history.size })
      history.push(:finished(finals[shear.target].take() else panic("each band has an output")))
    } else {
      history.push(:unfinished(sheared(shear, current, history)))
    }

    current[shear.target] = history.size - 1
  }

  parallel.find_where(checks, check => not holds(check, factors.shears[check.shear], history))
    is none
}

// Returns what a shear makes of its target.
fn sheared(shear: Shear<Fraction>, before: [Size], history: [Held]) -> List<Fraction> {
  var sum = history[before[shear.target]].fractions()
  for band, coefficient in shear.coefficients {
    if coefficient.is_zero() { continue }
    for input, multiple in history[before[band]].fractions() {
      if not multiple.is_zero() { sum[input] = sum[input].add(coefficient.mul(multiple)) }
    }
  }

  sum
}

fn Held.fractions(self) -> List<Fraction> {
  match self {
    :unfinished(fractions) => fractions
    :finished(row) => row.fractions()
  }
}

// Whether the target, plus the shear's sum, less what the target must become, is all zeros.
fn holds(check: Check, shear: Shear<Fraction>, history: [Held]) -> Bool {
  var terms = Terms {}
  (one, minus_one) = (Fraction.new(1), Fraction.new(-1))
  terms.add(minus_one, history[check.after])
  terms.add(one, history[check.before[shear.target]])
  for band, coefficient in shear.coefficients {
    terms.add(coefficient, history[check.before[band]])
  }

  denominator = common_denominator(terms.scales)
  factors = terms.scales.map(scale => scale.numerator.mul(quotient(denominator, scale.denominator)))
  var sum = Sum.new()
  for input in 0..check.before.size {
    for at, factor in factors { sum.add_product(factor, terms.whole_rows[at][input]) }
    var others = List<(Integer, Integer)>()
    for (coefficient, fractions) in terms.unfinished {
      entry = fractions[input]
      if entry.is_zero() { continue }
      others.push(
        (coefficient.numerator.mul(entry.numerator), coefficient.denominator.mul(entry.denominator))
      )
    }

    if not is_canceled(sum.take_total(), denominator, others) { return false }
  }

  true
}

type Terms {
  scales: List<Fraction> = [],
  whole_rows: List<[Integer]> = [],
  unfinished: List<(read Fraction, [Fraction])> = [],
}

fn Terms.add(edit self, coefficient: Fraction, held: Held) {
  from coefficient, held

  if coefficient.is_zero() { return }
  match held {
    :unfinished(fractions) => @unfinished.push((coefficient, fractions))
    :finished(row) => {
      @scales.push(coefficient.mul(row.scale))
      @whole_rows.push(row.entries)
    }
  }
}

// Whether the sum over its denominator, and the other numerators over theirs, add up to zero. Both
// sides of these products can be very long, and then the library's are far quicker than a `Sum`'s.
fn is_canceled(take sum: Integer, denominator: Integer, others: [(Integer, Integer)]) -> Bool {
  var total = sum, shared = copy denominator
  for at, (above, below) in others {
    total = total.mul(below).add(above.mul(shared))
    if at < others.size - 1 { shared = shared.mul(below) }
  }

  total.is_zero()
}
