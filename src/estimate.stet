// Drafts eight pivot orders at once, in floats, one in each vector lane.
//
// Each lane does the operations of the plain draft in src/plain_draft.tests, in the same order, so
// the two rank orders alike. That's why bands stay where they are, and aren't sorted into each
// lane's pivot order. A lane whose order can't be used carries on, and is ignored.
import ./draft { drift_limit }
import ./factor { Pivot, sign_limit }
import ./range { Range, Width }
import ./scalar { float_noise }
import ./step { max_shift }

pub const lanes = 8

type Floats = [F64; lanes]
type Ints = [Int; lanes]

pub data Estimate { error: F64, width: Width, band_width: Width, step_count: Size }

// What's known of one band, or of one unknown.
data Interval { low: Floats, high: Floats }

// Everything but the first four fields is scratch space. Tables are stored a row at a time.
pub type Estimator {
  matrix: List<List<F64>>,

  // An estimate's error is the largest of its outputs' errors, each times its cost.
  error_costs: List<F64>,
  input: Range,

  // The most that a value, or -1 minus a negative one, can be within the width limit.
  max_reach: Int,

  // The opening shear's coefficients, and then each pivot's.
  shears: List<Floats>,
  signs: List<Floats>,
  column: List<Floats>,

  // Each band's multiple of each unknown, and the same with zeros in place of what vanishes.
  multiples: List<Floats>,
  clean_multiples: List<Floats>,
  is_mixed: List<Bool>,
  unknowns: List<Interval>,
  ranges: List<Interval>,
  peaks: List<Floats>,
  weights: List<Floats>,
  sum: List<Floats>,
  clean_sum: List<Floats>,
}

pub fn Estimator.new(
  matrix: [List<F64>],
  error_costs: [F64],
  input: Range,
  max_width: Width,
) -> Estimator {
  size = matrix.size
  unknown_count = 2 * size + 1
  zero = [0.0; lanes]
  whole_input = Interval { low: [F64(input.low); lanes], high: [F64(input.high); lanes] }
  Estimator {
    matrix,
    error_costs,
    input,
    max_reach: Int.max_value() >> (64 - max_width),
    shears: List.filled((size + 1) * size, zero),
    signs: List.filled(size, zero),
    column: List.filled(size, zero),
    multiples: List.filled(size * unknown_count, zero),
    clean_multiples: List.filled(size * unknown_count, zero),
    is_mixed: List.filled(size, false),
    unknowns: List.filled(unknown_count, whole_input),
    ranges: List.filled(size, whole_input),
    peaks: List.filled(size, zero),
    weights: List.filled(size, zero),
    sum: List.filled(unknown_count, zero),
    clean_sum: List.filled(unknown_count, zero),
  }
}

// A row or a column for each lane. Orders that are tried together mostly make the same choices, so
// it's quickest to visit each different one with whole vectors.
type Choice { indexes: Ints, different: Ints, count: Size }

inline fn Choice.new(index_of: fn(Int) -> Int) -> Choice {
  var choice = Choice { indexes: [0; lanes], different: [0; lanes], count: 0 }
  for k in 0..lanes {
    index = index_of(k)
    choice.indexes[k] = index
    if not choice.different[..choice.count].has(index) {
      choice.different[choice.count] = index
      choice.count += 1
    }
  }

  choice
}

// Returns what `at` gives for each lane's own index.
inline fn Choice.read(self, at: fn(Int) -> Floats) -> Floats {
  var chosen = [0.0; lanes]
  for index in @different[..@count] { @write(index, at(index), edit chosen) }
  chosen
}

// Changes only the lanes that chose this index.
inline fn Choice.write(self, index: Int, values: Floats, edit to: Floats) {
  to = floats(k => if @indexes[k] == index { values[k] } else { to[k] })
}

inline fn floats(lane: fn(Int) -> F64) -> Floats {
  var row = [0.0; lanes]
  for k in 0..lanes { row[k] = lane(k) }
  row
}

inline fn lesser(a: F64, b: F64) -> F64 {
  if a < b { a } else { b }
}

inline fn greater(a: F64, b: F64) -> F64 {
  if a > b { a } else { b }
}

inline fn cleaned(x: F64) -> F64 {
  if x.abs() < float_noise { 0.0 } else { x }
}

// What each lane has found so far. `is_usable` is 1 or 0.
data Tally { is_usable: Floats, step_count: Floats, step_reach: Ints, band_reach: Floats }

// `orders` has one order for each lane, end to end. An order that can't be used, or that needs more
// than the width limit, has no estimate.
pub simd fn Estimator.run(edit self, orders: [Pivot]) -> [Estimate?; lanes] {
  size = @matrix.size
  var tally = Tally {
    is_usable: [1.0; lanes],
    step_count: [0.0; lanes],
    step_reach: [0; lanes],
    band_reach: [F64(max(-1 - Int(@input.low), @input.high)); lanes],
  }

  columns = List.filled_by(size, at => Choice.new(k => orders[k * size + at].column))
  rows = List.filled_by(size, at => Choice.new(k => orders[k * size + at].row))
  @factor(rows, columns, edit tally)
  @start_tracking()
  for at in 0..=size {
    scale = @round_shear(at, edit tally)
    @track_step(at, columns[if at == 0 { size - 1 } else { at - 1 }], scale, edit tally)
  }

  errors = @finish(rows, columns, edit tally)
  var estimates: [Estimate?; lanes] = [none; lanes]
  for k in 0..lanes {
    if tally.is_usable[k] == 0.0 { continue }
    band_reach = tally.band_reach[k].to_int(0, i32.max_value()) else continue
    if band_reach > @max_reach { continue }
    estimates[k] = Estimate {
      error: errors[k],
      width: u64(max(band_reach, tally.step_reach[k])).bit_width() + 1,
      band_width: u64(band_reach).bit_width() + 1,
      step_count: tally.step_count[k].to_int() else panic("it's a count"),
    }
  }

  estimates
}

// Fills in `shears` and `signs`, by the elimination in src/factor.stet.
simd fn Estimator.factor(edit self, rows: [Choice], columns: [Choice], edit tally: Tally) {
  size = @matrix.size
  spare = columns[size - 1]
  @shears[..size].fill([0.0; lanes])
  for at, row in rows {
    edit entries = @shears.chunk(at + 1, size)
    for index in row.different[..row.count] {
      for j, entry in @matrix[index] { row.write(index, [entry; lanes], edit entries[j]) }
    }
  }

  for at, column in columns {
    first = (at + 1) * size
    entry = column.read(j => @shears[first + j])
    in_spare = spare.read(j => @shears[first + j])
    sign = floats(k => if entry[k] < sign_limit<F64>() { -1.0 } else { 1.0 })
    excess = if at == size - 1 { [0.0; lanes] } else { floats(k => cleaned(entry[k] - sign[k])) }
    opening = floats(k => if excess[k] == 0.0 { 0.0 } else { excess[k] / in_spare[k] })
    tally.is_usable = floats(k => if (excess[k] != 0.0) & (in_spare[k].abs() < float_noise) {
      0.0
    } else {
      tally.is_usable[k]
    })

    @signs[at] = sign
    for row, edit opened in @column {
      before = column.read(j => @shears[(row + 1) * size + j])
      added = spare.read(j => @shears[(row + 1) * size + j])
      opened = floats(k => before[k] - opening[k] * added[k])
    }

    for edit x in @shears.chunk(at + 1, size) { x = floats(k => x[k] * sign[k]) }
    for row in at + 1..size {
      later = (row + 1) * size
      subtract_row(edit @shears[later..][..size], @column[row], @shears[..later][first..][..size])
    }

    @column[at] = [0.0; lanes]
    for j in column.different[..column.count] {
      column.write(j, opening, edit @shears[j])
      for row, opened in @column { column.write(j, opened, edit @shears[(row + 1) * size + j]) }
    }
  }
}

inline fn subtract_row(edit row: [Floats], multiple: Floats, other: [Floats]) {
  require other.size == row.size

  times = floats(k => multiple[k])
  for j, edit x in row { x = floats(k => x[k] - times[k] * other[j][k]) }
}

fn Estimator.start_tracking(edit self) {
  size = @matrix.size
  @multiples.fill([0.0; lanes])
  @clean_multiples.fill([0.0; lanes])
  for band in 0..size {
    @multiples[band * @unknowns.size + band] = [1.0; lanes]
    @clean_multiples[band * @unknowns.size + band] = [1.0; lanes]
  }

  @is_mixed.fill(false)
  @ranges.fill(@unknowns[0])
  @peaks.fill([F64(@input.peak()); lanes])
}

// Fills in `weights` for one shear, and returns 2 to the power of its shift.
//
// More fraction bits never raise a step's drift, or lower its width, so bisection finds the shift
// that trying each in turn would.
simd fn Estimator.round_shear(edit self, at: Size, edit tally: Tally) -> Floats {
  edit shear = @shears.chunk(at, @matrix.size)

  // A shear of nothing but noise is left out of a plan. One of zeros has the same effect.
  var is_kept = [0.0; lanes]
  for x in shear {
    is_kept = floats(k => if x[k].abs() < float_noise { is_kept[k] } else { 1.0 })
  }

  for edit x in shear { x = floats(k => x[k] * is_kept[k]) }
  tally.step_count = floats(k => tally.step_count[k] + is_kept[k])

  enough = [drift_limit<F64>(); lanes]
  var scale = least_scale_within(shear, @peaks, enough)
  var reach = round_weights(shear, scale, @ranges, edit @weights)

  // If no shift that fits is enough, the best is the first that does as well as the last.
  if reach.any(x => x > u64(@max_reach)) or scale.has(F64(1 << max_shift)) {
    finest = bisect(tried => {
      doubled = round_weights(shear, floats(k => 2.0 * tried[k]), @ranges, edit @weights)
      floats(k => if doubled[k] > u64(@max_reach) { 0.0 } else { 1.0 })
    })

    drift = scaled_drift(shear, finest, @peaks)
    least = least_scale_within(shear, @peaks, floats(k => greater(drift[k] / finest[k], enough[k])))
    scale = floats(k => lesser(finest[k], least[k]))
    reach = round_weights(shear, scale, @ranges, edit @weights)
  }

  for k in 0..lanes {
    if reach[k] > u64(@max_reach) {
      tally.is_usable[k] = 0.0
    } else {
      tally.step_reach[k] = max(tally.step_reach[k], Int(reach[k]))
    }
  }

  scale
}

// Returns the least power of two at which `needs_more` gives 0, or else 2 to the `max_shift`.
inline fn bisect(needs_more: fn(Floats) -> Floats) -> Floats {
  var scale = [1.0; lanes]
  for stride in strides {
    tried = floats(k => scale[k] * (0.5 * stride))
    more = needs_more(tried)
    scale = floats(k => if more[k] == 0.0 { scale[k] } else { scale[k] * stride })
  }

  scale
}

const strides = [65_536.0, 256.0, 16.0, 4.0, 2.0]

expect strides.sum(stride => stride.log2()) == F64(max_shift)

inline fn least_scale_within(shear: [Floats], peaks: [Floats], limit: Floats) -> Floats {
  bisect(scale => {
    drift = scaled_drift(shear, scale, peaks)
    floats(k => if drift[k] > limit[k] * scale[k] { 1.0 } else { 0.0 })
  })
}

// Scaling by a power of two is exact, so fusing it with an addition changes nothing.
inline fn weight_of(coefficient: F64, scale: F64) -> F64 { coefficient.mul_add(scale, 0.5).floor() }

// Returns the drift times the scale.
inline fn scaled_drift(shear: [Floats], scale: Floats, peaks: [Floats]) -> Floats {
  require peaks.size == shear.size

  var drift = [0.0; lanes]
  for band, x in shear {
    miss = floats(k => x[k].mul_add(scale[k], -weight_of(x[k], scale[k])).abs())
    drift = floats(k => drift[k] + miss[k] * peaks[band][k])
  }

  drift
}

// Fills in the weights, and returns how far the step's values reach, as `Step.width` works it out.
// That's beyond any Int if a weight doesn't fit in an i32, or a sum in an Int.
simd fn round_weights(
  shear: [Floats],
  scale: Floats,
  ranges: [Interval],
  edit weights: [Floats],
) -> [u64; lanes] {
  require ranges.size == shear.size, weights.size == shear.size

  var least = [0.0; lanes], most = floats(k => (0.5 * scale[k]).floor()), heaviest = [0.0; lanes]
  for band, x in shear {
    weight = floats(k => weight_of(x[k], scale[k]))
    weights[band] = weight
    at_low = floats(k => weight[k] * ranges[band].low[k])
    at_high = floats(k => weight[k] * ranges[band].high[k])
    least = floats(k => least[k] + lesser(lesser(at_low[k], at_high[k]), 0.0))
    most = floats(k => most[k] + greater(greater(at_low[k], at_high[k]), 0.0))
    heaviest = floats(k => greater(heaviest[k], greater(weight[k], -1.0 - weight[k])))
  }

  in_floats = floats(k => greater(greater(-1.0 - least[k], most[k]), heaviest[k]))
  var reach = [u64(0); lanes], is_exact = true
  for k in 0..lanes {
    reach[k] = u64(in_floats[k].to_int_clamped(0, max_exact_sum))
    is_exact &= (heaviest[k] <= F64(i32.max_value())) & (in_floats[k] <= F64(max_exact_sum))
  }

  if is_exact { return reach }
  for k in 0..lanes {
    if not (heaviest[k] <= F64(i32.max_value())) {
      reach[k] = u64.max_value()
    } else if not (in_floats[k] <= F64(max_exact_sum)) {
      reach[k] = exact_reach(weights, scale[k], ranges, k) else u64.max_value()
    }
  }

  reach
}

// Floats add whole numbers exactly while their sums stay within this.
const max_exact_sum = 1 << 52

fn exact_reach(weights: [Floats], scale: F64, ranges: [Interval], lane: Size) -> u64? {
  var least = 0, most = try (0.5 * scale).floor().to_int()
  for band, weight in weights {
    factor = try weight[lane].to_int()
    at_low = try factor.checked_mul(try ranges[band].low[lane].to_int())
    at_high = try factor.checked_mul(try ranges[band].high[lane].to_int())
    least = try least.checked_add(min(min(at_low, at_high), 0))
    most = try most.checked_add(max(max(at_low, at_high), 0))
  }

  u64(max(-1 - least, most))
}

// Follows the step whose weights were just filled in, as the plain draft's tracker does.
simd fn Estimator.track_step(
  edit self,
  at: Size,
  target: Choice,
  scale: Floats,
  edit tally: Tally,
) {
  (size, stride) = (@matrix.size, @unknowns.size)
  known = size + at
  for band in target.different[..target.count] {
    for j, x in @multiples[band * stride..][..known] { target.write(band, x, edit @sum[j]) }
  }

  unit = floats(k => 1.0 / scale[k])
  for band, weight in @weights {
    coefficient = floats(k => -weight[k] * unit[k])
    if @is_mixed[band] {
      subtract_row(edit @sum[..known], coefficient, @clean_multiples[band * stride..][..known])
    } else {
      @sum[band] = floats(k => @sum[band][k] - coefficient[k])
    }
  }

  half = floats(k => (0.5 * scale[k]).floor())
  @unknowns[known] = Interval {
    low: floats(k => (half[k] - (scale[k] - 1.0)) * unit[k]),
    high: floats(k => half[k] * unit[k]),
  }

  @sum[known] = [1.0; lanes]
  interval = interval_of(@sum[..=known], @unknowns[..=known], edit @clean_sum[..=known])
  low = floats(k => interval.low[k].ceil())
  high = floats(k => interval.high[k].floor())
  tally.is_usable = floats(k => if low[k] <= high[k] { tally.is_usable[k] } else { 0.0 })
  tally.band_reach = floats(k => greater(tally.band_reach[k], greater(-1.0 - low[k], high[k])))
  for band in target.different[..target.count] {
    @is_mixed[band] = true
    target.write(band, low, edit @ranges[band].low)
    target.write(band, high, edit @ranges[band].high)
    target.write(band, floats(k => greater(-low[k], high[k])), edit @peaks[band])
    for j in 0..=known {
      target.write(band, @sum[j], edit @multiples[band * stride + j])
      target.write(band, @clean_sum[j], edit @clean_multiples[band * stride + j])
    }
  }
}

// Also fills in `clean`, with the multiples that it used.
inline fn interval_of(multiples: [Floats], unknowns: [Interval], edit clean: [Floats]) -> Interval {
  require unknowns.size == multiples.size, clean.size == multiples.size

  var low = [0.0; lanes], high = [0.0; lanes]
  for j, x in multiples {
    multiple = floats(k => cleaned(x[k]))
    clean[j] = multiple
    at_low = floats(k => multiple[k] * unknowns[j].low[k])
    at_high = floats(k => multiple[k] * unknowns[j].high[k])
    low = floats(k => low[k] + lesser(at_low[k], at_high[k]))
    high = floats(k => high[k] + greater(at_low[k], at_high[k]))
  }

  Interval { low, high }
}

// Compares the outputs with the matrix's rows, and returns the worst error.
simd fn Estimator.finish(
  edit self,
  rows: [Choice],
  columns: [Choice],
  edit tally: Tally,
) -> Floats {
  var worst = [0.0; lanes]
  for at, column in columns {
    sign = @signs[at]
    low = column.read(band => @ranges[band].low)
    high = column.read(band => @ranges[band].high)
    reach = floats(k => if sign[k] < 0.0 { greater(high[k] - 1.0, -low[k]) } else { 0.0 })
    tally.band_reach = floats(k => greater(tally.band_reach[k], reach[k]))

    for band in column.different[..column.count] {
      for j, x in @multiples.chunk(band, @sum.size) {
        column.write(band, floats(k => x[k] * sign[k]), edit @sum[j])
      }
    }

    row = rows[at]
    for index in row.different[..row.count] {
      for j, entry in @matrix[index] {
        row.write(index, floats(k => @sum[j][k] - entry), edit @sum[j])
      }
    }

    error = interval_of(@sum, @unknowns, edit @clean_sum)
    cost = row.read(index => [@error_costs[index]; lanes])
    worst = floats(k => greater(cost[k] * greater(-error.low[k], error.high[k]), worst[k]))
  }

  worst
}
