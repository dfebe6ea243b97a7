// Factors a matrix whose determinant is 1 or -1 into at most n + 1 shears, by the method of Hao and
// Shi, "Matrix factorizations for reversible integer mapping" (2001).
//
// A shear adds a combination of the other bands to one band, so it can only turn a band into an
// output that has exactly 1 or -1 of that band in it. To arrange that, an opening shear mixes a
// little of every other band into the *spare* band, which is the last pivot's column. Then one
// shear for each pivot turns the band of its column into the output of its row. The determinant
// makes the last pivot 1 or -1 by itself.
import ./scalar { Scalar, whole }

pub data Pivot { row: Size, column: Size }

// Adds the sum of coefficients[j] * band j to the target band, whose own coefficient is zero.
pub data Shear<N: Scalar> { target: Size, coefficients: List<N> }

// Says which band holds an output after the last shear.
pub data Output { band: Size, is_negated: Bool }

pub data Factors<N: Scalar> { shears: List<Shear<N>>, outputs: List<Output> }

// The order must name each row and each column once. Returns none if it comes to a pivot that the
// spare band can't make 1 or -1.
pub fn factor<N: Scalar>(rows: [List<N>], order: [Pivot]) -> Factors<N>? {
  require order.size == rows.size

  var elimination = Elimination.new(rows, (try order.last()).column)
  for pivot in order {
    if not elimination.eliminate(pivot) { return none }
  }

  var shears: List<Shear<N>> = [
    Shear { target: elimination.spare, coefficients: elimination.opening },
  ]
  for pivot in order {
    var coefficients = replace(edit elimination.rows[pivot.row], [])
    coefficients[pivot.column] = whole(0)
    shears.push(Shear { target: pivot.column, coefficients })
  }

  shears.retain(shear => not shear.coefficients.all(coefficient => coefficient.vanishes()))
  Factors { shears, outputs: elimination.outputs }
}

// Picks the pivot that needs the least of the spare band each time. With exact numbers this always
// finds an order, since some row of a nonsingular matrix has some of the spare band in it.
pub fn greedy_order<N: Scalar>(rows: [List<N>], spare: Size) -> List<Pivot>? {
  require spare < rows.size

  var elimination = Elimination.new(rows, spare), order = List<Pivot>()
  var columns = List<Size>.filled_by(rows.size, column => column)
  columns.remove(spare)
  for _ in 1..rows.size {
    pivot = try elimination.cheapest_pivot(columns)
    if not elimination.eliminate(pivot) { return none }
    columns.retain(column => column != pivot.column)
    order.push(pivot)
  }

  order + [Pivot { row: elimination.pending[0], column: spare }]
}

// Returns an order in which each pivot is 1 or -1, and no later row has any of its band. Each shear
// is then just its row of the matrix, and a band goes straight from its input to its output.
pub fn triangular_order<N: Scalar>(rows: [List<N>]) -> List<Pivot>? {
  var pending = List<Size>.filled_by(rows.size, row => row), order = List<Pivot>()
  var columns = List<Size>.filled_by(rows.size, column => column)
  for _ in 0..rows.size {
    column = columns.remove(try columns.find_where(column => {
      pending.count(row => not rows[row][column].vanishes()) == 1
    }))

    row = pending.remove(try pending.find_where(row => {
      rows[row][column].magnitude().minus(whole(1)).vanishes()
    }))

    order.push(Pivot { row, column })
  }

  order
}

// A pending row gives its output in terms of what the bands hold after the shears so far. Once a
// row has been a pivot's, it holds the coefficients of that pivot's shear.
type Elimination<N: Scalar> {
  rows: List<List<N>>,
  pending: List<Size>,
  spare: Size,
  opening: List<N>,
  outputs: List<Output>,
}

fn Elimination.new(rows: [List<N>], spare: Size) -> Elimination<N> {
  Elimination {
    rows: copy rows,
    pending: List<Size>.filled_by(rows.size, row => row),
    spare,
    opening: List.filled(rows.size, whole<N>(0)),
    outputs: List.filled(rows.size, Output { band: spare, is_negated: false }),
  }
}

// Returns the opening shear's coefficient that takes this pivot to the nearer of 1 and -1.
fn Elimination.opening_for(self, pivot: Pivot) -> N? {
  entry = @rows[pivot.row][pivot.column]
  excess = entry.minus(whole(if is_negative(entry) { -1 } else { 1 }))
  if pivot.column == @spare or excess.vanishes() { return whole<N>(0) }
  excess.over(@rows[pivot.row][@spare])
}

fn Elimination.cheapest_pivot(self, columns: [Size]) -> Pivot? {
  var best: Pivot? = none, least = whole<N>(0)
  for row in @pending {
    for column in columns {
      pivot = Pivot { row, column }
      opening = @opening_for(pivot) else continue
      if best is none or opening.magnitude().is_less(least) {
        best = pivot
        least = opening.magnitude()
      }
    }
  }

  best
}

// Returns false, and changes nothing, if the pivot can't be made 1 or -1, or it's in doubt which.
fn Elimination.eliminate(edit self, pivot: Pivot) -> Bool {
  opening = @opening_for(pivot) else return false
  column = pivot.column
  if not @rows[pivot.row][column].is_comparable(sign_limit<N>()) { return false }
  is_negated = is_negative(@rows[pivot.row][column])

  // The opening shear runs before all the others, so finished rows have to allow for it too.
  for edit row in @rows { row[column] = row[column].minus(opening.times(row[@spare])) }
  @opening[column] = opening

  if is_negated {
    for edit entry in @rows[pivot.row] { entry = entry.negated() }
  }

  @outputs[pivot.row] = Output { band: column, is_negated }
  @pending.retain(row => row != pivot.row)
  shear = @rows[pivot.row]
  for index in @pending {
    edit row = @rows[index]
    for at in 0..row.size {
      if at != column { row[at] = row[at].minus(row[column].times(shear[at])) }
    }
  }

  true
}

// A pivot below this is taken to -1, and any other to 1. Near zero either will do, but floats and
// fractions have to choose alike. So this is clear of a float's noise, and isn't a round number.
pub fn sign_limit<N: Scalar>() -> N { N.ratio(-1, 1_000_000_007) }

fn is_negative<N: Scalar>(x: N) -> Bool { x.is_less(sign_limit<N>()) }
