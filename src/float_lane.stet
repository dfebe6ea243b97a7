// What the vector code in src/floats.stet does to one pixel, rounding and all. `known` is what the
// rows of floats hold for that pixel before a batch.
part of floats

pub spec fn FloatSteps.has_shape(self, bands: Int) -> Bool {
  @final_rows.size == bands
    and @row_count >= bands
    and @batches.size == (@row_count - bands + batch_steps - 1) / batch_steps
}

// A step reads each of its batch's terms, and then what each earlier step of the batch made.
pub spec fn Batch.read(self, known: Int, step: Int, at: Int) -> (Int, F64) {
  require 0 <= step < batch_steps, 0 <= at < @terms.size + step

  earlier = at - @terms.size
  if earlier < 0 {
    (@terms[at].row, @terms[at].weights[step])
  } else {
    (known + earlier, @carried[step][earlier])
  }
}

// A step's sum, after its first `count` reads.
pub spec fn Batch.sum(self, known: [F64], step: Int, count: Int) -> F64 {
  require 0 <= step < batch_steps, 0 <= count <= @terms.size + step
  decreases (step, count)

  if count == 0 { return @nudges[step] }
  (row, factor) = @read(known.size, step, count - 1)
  earlier = row - known.size
  sample = if 0 <= earlier < step {
    rounded(@sum(known, earlier, @terms.size + earlier))
  } else {
    known.get(row) else 0.0
  }

  sample.mul_add(factor, @sum(known, step, count - 1))
}

pub spec fn Batch.made(self, known: [F64], step: Int) -> F64 {
  require 0 <= step < batch_steps

  rounded(@sum(known, step, @terms.size + step))
}

// What the rows of floats hold after the first few batches.
pub spec fn FloatSteps.values(self, rows: [Int], count: Int) -> [F64] {
  require 0 <= count <= @batches.size
  claim result.size == rows.size + count * batch_steps

  if count == 0 { return rows.map(row => F64(i32.wrap(row))) }
  (batch, known) = (@batches[count - 1], @values(rows, count - 1))
  known + [batch.made(known, 0), batch.made(known, 1), batch.made(known, 2)]
}

// The whole numbers in some rows of floats.
pub spec fn whole_values(values: [F64], places: [Size]) -> [Int] {
  places.map(row => to_whole(values.get(row) else 0.0))
}

pub spec fn FloatSteps.done(self, rows: [Int]) -> [Int] {
  whole_values(@values(rows, @batches.size), @final_rows)
}
