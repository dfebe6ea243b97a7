// Finds the same shears as src/factor.stet, exactly, without eliminating in fractions.
//
// The shears' coefficients grow to thousands of bits, but the matrix's minors stay much shorter. So
// the n^3 work is done on those, by an elimination that takes the spare column first, and each
// coefficient then follows from the one above or below it.
//
// Number the pivots from 0, and let pivot k have the whole row B[k], the scale r[k] and the sign
// s[k]. Elimination gives the minor M[k], with M[-1] = 1, and the row W[k], which is M[k - 1] times
// what's left of B[k]. If c[k][j] is the coefficient of pivot j's band in pivot k's shear, then
//
//   below the diagonal:  c[k][j] = -s[k] r[k] (s[j] L[k][j] / r[j] + M[k] c[k - 1][j]) / M[k - 1]
//   above it:        c[k - 1][j] = (W[k][j] - s[k] M[k - 1] c[k][j] / r[k]) / M[k]
//   for the spare band:  c[k][j] = -s[k] r[k] M[k] c[k - 1][j] / M[k - 1]
//
// where L[k][j] is the multiple of B[j] in W[k], and shear -1 is the opening one. Those start from
// c[j][j] = -1, c[j][j] = 1 and c[-1][j] = -1 in turn.
//
// In a sparse matrix, M[k] may be zero, since what's left of the row has none of the spare band.
// Such a pivot is *direct*: it has to be 1 or -1 already, and elimination takes its own column
// first. Its shear is just what's left of its row, and the shears on either side of it follow from
// each other instead, once its band has been substituted:
//
//   c[k + 1][j] follows from c[k - 1][j] - c[k - 1][k] c[k][j], or from c[k - 1][k] if j is k
import big { Integer }
import parallel
import ./factor { Factors, Output, Pivot, Shear, sign_limit }
import ./fraction { Fraction }
import ./sum { Divisor, Sum }
import ./whole { WholeRow, eliminate }

// The determinant must be 1 or -1. Returns none if the order can't be used.
pub fn exact_factors(rows: [WholeRow], order: [Pivot]) -> Factors<Fraction>? {
  require order.size == rows.size

  stages = try stages_of(rows, order)
  size = order.size
  var shears = List.filled_by(size + 1, at => Shear {
    target: order[if at == 0 { size - 1 } else { at - 1 }].column,
    coefficients: List.filled(size, Fraction.new(0)),
  })

  var columns = parallel.filled_by(size, j => column_of(stages, j))
  for j, edit column in columns {
    for at, edit coefficient in column {
      swap(edit shears[at].coefficients[order[j].column], edit coefficient)
    }
  }

  shears.retain(shear => not shear.coefficients.all(coefficient => coefficient.is_zero()))
  var outputs = List.filled(size, Output { band: 0, is_negated: false })
  for k, pivot in order {
    outputs[pivot.row] = Output { band: pivot.column, is_negated: stages[k].sign < 0 }
  }

  Factors { shears, outputs }
}

// What elimination leaves of pivot k's row.
data Stage {
  // L[k] for each earlier pivot, then M[k], and then W[k][j] at j + 1. For a direct pivot, W[k][k]
  // changes places with the zero, and serves as M[k].
  entries: List<Integer>,
  scale: Fraction,
  minor: Integer,
  previous_minor: Integer,
  is_direct: Bool,
  sign: Int = 1,

  // For a direct pivot, its band's coefficient in the shear that's carried past it.
  substituted: Fraction = Fraction.new(0),
}

// Returns none if a direct pivot isn't 1 or -1.
fn stages_of(rows: [WholeRow], order: [Pivot]) -> List<Stage>? {
  size = order.size
  var pending = order.map(pivot => List.filled_by(size, at => {
    rows[pivot.row].entries[order[(at + size - 1) % size].column]
  }))

  var stages = List<Stage>(), previous_minor = Integer.from_int(1)
  for k, pivot in order {
    is_direct = pending[k][k].is_zero()
    if is_direct {
      for edit row in pending[k..] { row.swap(k, k + 1) }
    }

    entries = replace(edit pending[k], [])
    (minor, scale) = (entries[k], rows[pivot.row].scale)
    if is_direct
        and minor.mul(scale.numerator).abs() != previous_minor.mul(scale.denominator).abs() {
      return none
    }

    divisor = Divisor.new(previous_minor)
    edit later = pending[k + 1..]
    parallel.each_index(later.size, at => {
      edit row = later[at]
      var sum = Sum.new()
      multiple = row[k]
      eliminate(edit row[..k], multiple, entries[..k], minor, divisor, edit sum)
      eliminate(edit row[k + 1..], multiple, entries[k + 1..], minor, divisor, edit sum)
      row[k] = multiple.neg()
    })

    stages.push(Stage { entries, scale, minor, previous_minor, is_direct })
    previous_minor = minor
  }

  choose_signs(edit stages)
  for k in 0..size {
    if stages[k].is_direct {
      var earlier = List.filled(k, Fraction.new(0))
      stages[k].substituted = fill_down(stages, 0, k, Fraction.new(0), edit earlier)
    }
  }

  stages
}

// A pivot's sign is that of its entry before the opening shear has changed it, so this follows the
// entries to the right of the diagonal. They share a denominator, and are never reduced.
fn choose_signs(edit stages: [Stage]) {
  var numerators = List.filled(stages.size, Integer.from_int(0)), denominator = Integer.from_int(1)
  var previous_sign = 1, spare_sign = 1, sum = Sum.new()
  limit = sign_limit<Fraction>()
  for k, edit stage in stages {
    if stage.is_direct {
      for at in k + 2..numerators.size {
        sum.add_product(numerators[at], stage.minor)
        sum.subtract_product(numerators[k + 1], stage.entries[at])
        numerators[at] = sum.take_total()
      }

      denominator = denominator.mul(stage.minor)
      stage.sign = stage.minor.sign() * stage.previous_minor.sign()
      spare_sign *= stage.sign
      continue
    }

    own_factor = denominator.mul(stage.scale.numerator)
    carried_factor = stage.minor.mul(stage.scale.numerator).mul_int(-previous_sign)
    for at in k + 1..numerators.size {
      sum.add_product(stage.entries[at], own_factor)
      sum.add_product(numerators[at], carried_factor)
      numerators[at] = sum.take_total()
    }

    denominator = denominator.mul(stage.scale.denominator.mul(stage.previous_minor))
    entry_sign = if numerators.get(k + 1) is some(numerator) {
      above_limit = numerator.mul(limit.denominator).sub(denominator.mul(limit.numerator))
      above_limit.sign() * denominator.sign()
    } else {
      spare_sign * stage.minor.sign()
    }

    stage.sign = if entry_sign < 0 { -1 } else { 1 }
    (previous_sign, spare_sign) = (stage.sign, -stage.sign * spare_sign)
  }
}

// Returns the coefficient of pivot j's band in each shear, starting with the opening one.
fn column_of(stages: [Stage], j: Size) -> List<Fraction> {
  var column = List.filled(stages.size + 1, Fraction.new(0))
  if j == stages.size - 1 {
    _ = fill_down(stages, 0, j, Fraction.new(-1), edit column[1..])
  } else if stages[j].is_direct {
    _ = fill_down(stages, 0, j, Fraction.new(0), edit column[1..])
  } else {
    _ = fill_down(stages, j + 1, j, Fraction.new(-1), edit column[1..])
    column[0] = fill_up(stages, j, edit column[1..])
  }

  column[j + 1] = Fraction.new(0)
  column
}

// Fills in pivot j's coefficients from shear `first` on, given the one that's carried into that.
// Returns the one that's carried out of the last.
fn fill_down(
  stages: [Stage],
  first: Size,
  j: Size,
  take start: Fraction,
  edit column: [Fraction],
) -> Fraction {
  var carried = start
  for k in first..column.size {
    stage = stages[k]
    (above, below) = entry_of(stages, k, j)
    if stage.is_direct {
      if k == j { continue }
      column[k] = stage.direct_coefficient(above, below)
      carried = carried.sub(stage.substituted.mul(column[k]))
    } else {
      outer = stage.scale.numerator.mul_int(-stage.sign)
      carried = next_coefficient(
        carried,
        times: outer.mul(below).mul(stage.minor),
        plus: outer.mul(above.neg()),
        over: stage.scale.denominator.mul(below).mul(stage.previous_minor),
      )
      column[k] = carried
    }
  }

  carried
}

// Fills in pivot j's coefficients from its own shear back, and returns the opening shear's.
fn fill_up(stages: [Stage], j: Size, edit column: [Fraction]) -> Fraction {
  var carried = Fraction.new(1)
  for k in reverse 0..=j {
    stage = stages[k]
    if stage.is_direct {
      column[k] = stage.direct_coefficient(stage.entries[j + 1], Integer.from_int(1))
      carried = carried.add(stage.substituted.mul(column[k]))
    } else {
      column[k] = carried
      carried = next_coefficient(
        carried,
        times: stage.scale.denominator.mul_int(-stage.sign).mul(stage.previous_minor),
        plus: stage.scale.numerator.mul(stage.entries[j + 1]),
        over: stage.scale.numerator.mul(stage.minor),
      )
    }
  }

  carried
}

// Returns the multiple of pivot j's band in W[k], as a numerator and a denominator.
fn entry_of(stages: [Stage], k: Size, j: Size) -> (Integer, Integer) {
  (entries, own, one) = (stages[k].entries, stages[j], Integer.from_int(1))
  if j == stages.size - 1 { return (Integer.from_int(0), one) }
  if j >= k { return (entries[j + 1], one) }
  (entries[j].mul(own.scale.denominator).mul_int(-own.sign), own.scale.numerator)
}

// A direct pivot's own coefficient is 1, so the others are in proportion to that.
fn Stage.direct_coefficient(self, above: Integer, below: Integer) -> Fraction {
  Fraction.whole(above).over_whole(below.mul(@minor))
}

fn next_coefficient(x: Fraction, times: Integer, plus: Integer, over: Integer) -> Fraction {
  x.times_whole(times).plus_whole(plus).over_whole(over)
}
