// What the other tests share, apart from matrices and plain versions.
import random
import ./draft { Draft, draft }
import ./factor { Pivot }
import ./matrix { Matrix }
import ./model { all_pixels }
import ./range { Range, Width }
import ./sketch { Sketch }

// How many bands a test draws. Both ends are included.
pub type Bands<least, most> = Int where least <= it <= most

pub fn any_order(bands: Size, edit rng: random.Rng) -> List<Pivot> {
  var rows = List.filled_by(bands, i => i), columns = List.filled_by(bands, i => i)
  rng.shuffle(edit rows)
  rng.shuffle(edit columns)
  List.filled_by(bands, at => Pivot { row: rows[at], column: columns[at] })
}

pub fn all_orders(bands: Size) -> List<List<Pivot>> {
  each_once = all_pixels(bands, List.filled_by(bands, band => band))
    .filter(order => Set.of(order).size == bands)
  each_once.flat_map(rows => each_once.map(columns => {
    List.filled_by(bands, at => Pivot { row: rows[at], column: columns[at] })
  }))
}

pub fn exact_draft(matrix: Matrix, order: [Pivot], input: Range, max_width: Width) -> Draft? {
  rows = matrix.whole_rows()
  draft(rows, try Sketch.exact(rows, order), input, max_width)
}

// Returns a range of any width, which often has zero in it or at one end.
pub fn any_range(edit rng: random.Rng) -> Range {
  bits = rng.below(32)
  match rng.below(3) {
    0 => Range.unsigned(bits)
    1 => Range.signed(bits + 1)
    else => {
      (a, b) = (rng.below(2 << bits) - (1 << bits), rng.below(2 << bits) - (1 << bits))
      Range { low: i32(min(a, b)), high: i32(max(a, b)) }
    }
  }
}

// This share of the samples is at an end of the range, where a sum is likeliest to overflow.
pub fn any_sample(range: Range, end_share: F64, edit rng: random.Rng) -> i32 {
  if rng.float() < end_share {
    return if rng.below(2) == 0 { range.low } else { range.high }
  }

  i32(range.low + rng.below(Int(range.high) - range.low + 1))
}

pub fn any_pixels(
  count: Size,
  bands: Size,
  range: Range,
  edit rng: random.Rng,
  end_share: F64 = 8.0 / 9.0,
) -> List<List<Int>> {
  List.filled_by(
    count,
    _ => List.filled_by(bands, _ => Int(any_sample(range, end_share, edit rng))),
  )
}

// Half of the time, every band's error costs the same.
pub fn any_costs(bands: Size, edit rng: random.Rng) -> List<F64> {
  spread = F64(9 * rng.below(2))
  List.filled_by(bands, _ => 1.0 + spread * rng.float())
}

pub fn any_width(edit rng: random.Rng) -> Width {
  if rng.below(2) == 0 { 64 } else { rng.below(64) + 1 }
}
