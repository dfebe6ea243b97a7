// Finds the same shears as src/factor.stet, exactly, without eliminating in fractions.
//
// The shears' coefficients grow to thousands of bits, but the matrix's minors stay much shorter. So
// the n^3 work is done on those, by an elimination that takes the spare column first, and each
// coefficient then follows from the one above or below it.
//
// Number the pivots from 0, and let pivot k have the whole row B[k], the scale r[k] and the sign
// s[k]. Elimination gives the minor M[k], with M[-1] = 1, and the row W[k], which is M[k - 1] times
// what's left of B[k]. If c[k][j] is the coefficient of pivot j's band in pivot k's shear, then
//
//   below the diagonal:  c[k][j] = -s[k] r[k] (s[j] L[k][j] / r[j] + M[k] c[k - 1][j]) / M[k - 1]
//   above it:        c[k - 1][j] = (W[k][j] - s[k] M[k - 1] c[k][j] / r[k]) / M[k]
//   for the spare band:  c[k][j] = -s[k] r[k] M[k] c[k - 1][j] / M[k - 1]
//
// where L[k][j] is the multiple of B[j] in W[k], and shear -1 is the opening one. Those start from
// c[j][j] = -1, c[j][j] = 1 and c[-1][j] = -1 in turn.
import big { Integer }
import parallel
import ./factor { Factors, Output, Pivot, Shear, factor, sign_limit }
import ./fraction { Fraction }
import ./sum { Divisor, Sum }
import ./whole { WholeRow, eliminate }

// The determinant must be 1 or -1. Returns none if the order can't be used.
pub fn exact_factors(rows: [WholeRow], order: [Pivot]) -> Factors<Fraction>? {
  require order.size == rows.size

  stages = stages_of(rows, order) else return factor(rows.map(row => row.fractions()), order)
  size = order.size
  var shears = List.filled_by(size + 1, at => Shear {
    target: order[if at == 0 { size - 1 } else { at - 1 }].column,
    coefficients: List.filled(size, Fraction.new(0)),
  })

  var columns = parallel.filled_by(size, j => column_of(stages, j))
  for j, edit column in columns {
    for at, edit coefficient in column {
      swap(edit shears[at].coefficients[order[j].column], edit coefficient)
    }
  }

  shears.retain(shear => not shear.coefficients.all(coefficient => coefficient.is_zero()))
  var outputs = List.filled(size, Output { band: 0, is_negated: false })
  for k, pivot in order {
    outputs[pivot.row] = Output { band: pivot.column, is_negated: stages[k].sign < 0 }
  }

  Factors { shears, outputs }
}

// What elimination leaves of pivot k's row.
data Stage {
  // L[k] for each earlier pivot, then M[k], and then W[k][j] at j + 1.
  entries: List<Integer>,
  scale: Fraction,
  minor: Integer,
  previous_minor: Integer,
  sign: Int,
}

// Returns none if a minor is zero, as in many sparse matrices.
fn stages_of(rows: [WholeRow], order: [Pivot]) -> List<Stage>? {
  size = order.size
  var pending = order.map(pivot => List.filled_by(size, at => {
    rows[pivot.row].entries[order[(at + size - 1) % size].column]
  }))

  var stages = List<Stage>(), previous_minor = Integer.from_int(1), sum = Sum.new()
  for k, pivot in order {
    entries = replace(edit pending[k], [])
    minor = entries[k]
    if minor.is_zero() { return none }

    divisor = Divisor.new(previous_minor)
    for edit row in pending[k + 1..] {
      multiple = row[k]
      eliminate(edit row[..k], multiple, entries[..k], minor, divisor, edit sum)
      eliminate(edit row[k + 1..], multiple, entries[k + 1..], minor, divisor, edit sum)
      row[k] = multiple.neg()
    }

    stages.push(Stage { entries, scale: rows[pivot.row].scale, minor, previous_minor, sign: 1 })
    previous_minor = minor
  }

  choose_signs(edit stages)
  stages
}

// A pivot's sign is that of its entry before the opening shear has changed it, so this follows the
// entries to the right of the diagonal. They share a denominator, and are never reduced.
fn choose_signs(edit stages: [Stage]) {
  var numerators = List.filled(stages.size, Integer.from_int(0)), denominator = Integer.from_int(1)
  var previous_sign = 1, spare_sign = 1, sum = Sum.new()
  limit = sign_limit<Fraction>()
  for k, edit stage in stages {
    own_factor = denominator.mul(stage.scale.numerator)
    carried_factor = stage.minor.mul(stage.scale.numerator).mul_int(-previous_sign)
    for at in k + 1..numerators.size {
      sum.add_product(stage.entries[at], own_factor)
      sum.add_product(numerators[at], carried_factor)
      numerators[at] = sum.take_total()
    }

    denominator = denominator.mul(stage.scale.denominator.mul(stage.previous_minor))
    entry_sign = if numerators.get(k + 1) is some(numerator) {
      above_limit = numerator.mul(limit.denominator).sub(denominator.mul(limit.numerator))
      above_limit.sign() * denominator.sign()
    } else {
      spare_sign * stage.minor.sign()
    }

    stage.sign = if entry_sign < 0 { -1 } else { 1 }
    (previous_sign, spare_sign) = (stage.sign, -stage.sign * spare_sign)
  }
}

// Returns the coefficient of pivot j's band in each shear, starting with the opening one.
fn column_of(stages: [Stage], j: Size) -> List<Fraction> {
  var column = List.filled(stages.size + 1, Fraction.new(0))
  if j == stages.size - 1 {
    var spare = Fraction.new(-1)
    for k, stage in stages[..j] {
      spare = spare.times_whole(stage.minor.mul_int(-stage.sign))
        .over_whole(stage.previous_minor)
        .mul(stage.scale)
      column[k + 1] = spare
    }

    return column
  }

  (own, one) = (stages[j], Fraction.new(1))
  for k in j + 1..stages.size {
    stage = stages[k]
    outer = stage.scale.numerator.mul_int(-stage.sign)
    column[k + 1] = next_coefficient(
      if k == j + 1 { one.neg() } else { column[k] },
      times: outer.mul(own.scale.numerator).mul(stage.minor),
      plus: outer.mul(own.scale.denominator.mul_int(own.sign)).mul(stage.entries[j]),
      over: stage.scale.denominator.mul(own.scale.numerator).mul(stage.previous_minor),
    )
  }

  for k in reverse 0..=j {
    stage = stages[k]
    column[k] = next_coefficient(
      if k == j { one } else { column[k + 1] },
      times: stage.scale.denominator.mul_int(-stage.sign).mul(stage.previous_minor),
      plus: stage.scale.numerator.mul(stage.entries[j + 1]),
      over: stage.scale.numerator.mul(stage.minor),
    )
  }

  column
}

fn next_coefficient(x: Fraction, times: Integer, plus: Integer, over: Integer) -> Fraction {
  x.times_whole(times).plus_whole(plus).over_whole(over)
}
