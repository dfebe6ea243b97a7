part of floats

spec fn float_column(floats: [FloatRow], pixel: Int) -> [F64] {
  require 0 <= pixel < group

  floats.map(row => row[pixel])
}

// Whether the pixels before `end` are finished, and the rest haven't changed.
spec fn FloatSteps.has_reached(self, end: Int, before: [Row], rows: [Row]) -> Bool {
  every pixel in 0..block_pixels {
    column(rows, pixel)
      == if pixel < end { @done(column(before, pixel)) } else { column(before, pixel) }
  }
}

// Whether the floats hold what the first few batches make of the group at `at`.
spec fn FloatSteps.has_made(self, rows: [Row], at: Int, count: Int, floats: [FloatRow]) -> Bool {
  opaque

  0 <= at <= block_pixels - group
    and 0 <= count <= @batches.size
    and every row in 0..min(rows.size + count * batch_steps, floats.size) {
      every k in 0..group {
        identical(floats[row][k], @values(column(rows, at + k), count)[row])
      }
    }
}

spec fn Batch.has_run(self, known: [FloatRow], made: [FloatRow], steps: Int, end: Int) -> Bool {
  steps <= made.size and steps <= batch_steps and every step in 0..steps {
    every pixel in 0..min(end, group) {
      identical(made[step][pixel], @made(float_column(known, pixel), step))
    }
  }
}

proof fn batch_is_made(
  steps: FloatSteps,
  rows: [Row],
  at: Int,
  index: Int,
  before: [FloatRow],
  floats: [FloatRow],
) {
  spec known = rows.size + index * batch_steps

  require steps.has_made(rows, at, index, before), 0 <= index < steps.batches.size
  require floats.size == before.size,
    known <= floats.size,
    identical(floats[..known], before[..known])
  require steps.batches[index].has_run(
    before[..known],
    floats[known..],
    min(floats.size - known, batch_steps),
    group,
  )

  claim steps.has_made(rows, at, index + 1, floats)
}

// Whether the first few bands of the group at `at` have been turned back into integers.
spec fn FloatSteps.has_stored(
  self,
  before: [Row],
  rows: [Row],
  at: Int,
  bands: Int,
  floats: [FloatRow],
) -> Bool {
  rows.size == before.size and rows.size == @final_rows.size and every band, row in rows {
    (band >= bands or @final_rows[band] < floats.size) and every pixel in 0..block_pixels {
      is_stored = band < bands and at <= pixel < at + group
      row[pixel]
        == if is_stored {
          to_whole(floats[@final_rows[band]][pixel - at])
        } else {
          before[band][pixel]
        }
    }
  }
}

// Whether these are a batch's sums for the pixels from `at` on, after the first few terms.
spec fn Batch.has_totals<steps>(
  self,
  known: [FloatRow],
  at: Int,
  count: Int,
  totals: [[F64; fold_pixels]; steps],
) -> Bool {
  steps <= batch_steps
    and 0 <= at <= group - fold_pixels
    and 0 <= count <= @terms.size
    and every step in 0..steps {
      every k in 0..fold_pixels {
        identical(totals[step][k], @sum(float_column(known, at + k), step, count))
      }
    }
}

// Whether the steps before `step` are rounded, and that one has taken in the first few of them.
spec fn Batch.is_finishing<steps>(
  self,
  known: [FloatRow],
  at: Int,
  step: Int,
  count: Int,
  sums: [[F64; fold_pixels]; steps],
) -> Bool {
  steps <= batch_steps
    and 0 <= at <= group - fold_pixels
    and 0 <= count <= step
    and every other in 0..steps {
      every k in 0..fold_pixels {
        values = float_column(known, at + k)
        reads = @terms.size + if other == step { count } else { 0 }
        identical(
          sums[other][k],
          if other < step { @made(values, other) } else { @sum(values, other, reads) },
        )
      }
    }
}
