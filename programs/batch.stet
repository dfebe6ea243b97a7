// Times a batch of core scans, as a library would work through them. Each gets a plan from its own
// matrix, is transformed, has its plan saved and read back, and is restored. No script runs it,
// since it's for comparing builds by hand.
import crc
import lifting { Fraction, Layout, Matrix, Plan, Range }
import random
import ./support { noise }

const sample_count = 48_000_000
const line_pixels = 2000
const band_counts = [3, 4, 6, 8, 12, 16]

data Scan { bands: Size, bits: Int, layout: Layout, has_long_entries: Bool, is_by_lines: Bool }

// One scan in four has long entries, and one in four goes a line at a time.
fn batch(bands: Size) -> List<Scan> {
  List.filled_by(16, at => Scan {
    bands,
    bits: if at % 2 == 0 { 12 } else { 16 },
    layout: if at / 2 % 2 == 0 { :interleaved } else { :planar },
    has_long_entries: (at + at / 4) % 4 == 0,
    is_by_lines: at / 4 == 3,
  })
}

// Makes random rows orthogonal, by Gram and Schmidt's method.
fn orthogonal_rows(bands: Size, edit rng: random.Rng) -> List<List<F64>> {
  var rows = List<List<F64>>()
  for _ in 0..bands {
    var row = List.filled_by(bands, _ => rng.float() - 0.5)
    for earlier in rows {
      var overlap = 0.0
      for at, entry in earlier { overlap += entry * row[at] }
      for at, entry in earlier { row[at] -= overlap * entry }
    }

    length = row.sum(entry => entry * entry).sqrt()
    rows.push(row.map(entry => entry / length))
  }

  rows
}

fn matrix_for(scan: Scan, edit rng: random.Rng) -> Matrix {
  rows = orthogonal_rows(scan.bands, edit rng)
  measured = if scan.has_long_entries {
    Matrix.new(rows.map(row => row.map(x => Fraction.of_float(x) else panic("it's finite"))))
  } else {
    Matrix.parse(rows.map(row => row.map(x => x.to_fixed(6)).join(" ")).join("\n"))
  }

  measured.with_row_divided(rng.below(scan.bands), measured.determinant())
}

type Part = planning | saving | reading | interleaved | planar | lines

type Timer { spent: List<Duration>, since: MonotonicTime }

fn Timer.new() -> Timer {
  Timer { spent: List.filled(Part.all.size, 0s), since: Clock.monotonic() }
}

fn Timer.charge(edit self, part: Part) {
  now = Clock.monotonic()
  @spent[Int(part)] += now - @since
  @since = now
}

// Returns a checksum of the saved plan and of some transformed samples, to compare builds by.
fn run(scan: Scan, edit samples: [i32], edit rng: random.Rng, edit timer: Timer) -> u32 {
  call_size = if scan.is_by_lines { line_pixels * scan.bands } else { samples.size }
  transforming: Part = match scan.layout {
    _ if scan.is_by_lines => :lines
    :interleaved => :interleaved
    :planar => :planar
  }

  plan = Plan.new(matrix_for(scan, edit rng), Range.unsigned(scan.bits))
  timer.charge(:planning)
  for call in 0..samples.size / call_size {
    plan.forward(edit samples.chunk(call, call_size), scan.layout)
  }

  timer.charge(transforming)
  var checksum = u32.wrap(plan.error_bound.bits())
  for at in 0..samples.size by 100_003 { checksum = checksum *% 31 +% u32.wrap(samples[at]) }
  saved = plan.to_json()
  timer.charge(:saving)
  restorer = Plan.from_json(saved)
  timer.charge(:reading)
  for call in 0..samples.size / call_size {
    restorer.inverse(edit samples.chunk(call, call_size), scan.layout)
  }

  timer.charge(transforming)
  crc.crc32(checksum, saved)
}

fn print_row(label: Str, cells: [Text]) {
  Console.print(label.pad_start(5) + cells.map(cell => cell.pad_start(12)).join(""))
}

fn print_times(label: Str, spent: [Duration]) {
  ms = spent.map(duration => duration.float_seconds() * 1000.0)
  print_row(label, (ms + [ms.sum()]).map(time => time.to_fixed(1)))
}

fn main() -> u8 {
  var samples = List.filled(sample_count, i32(0)), rng = random.new(1), checksum: u32 = 0
  var timers = band_counts.map(_ => Timer.new())

  // Each scan leaves the samples as it found them, so they're only made once for each depth.
  for bits in [12, 16] {
    for at, edit sample in samples { sample = noise(at, bits) }
    for row, edit timer in timers {
      timer.since = Clock.monotonic()
      for scan in batch(band_counts[row]) {
        if scan.bits == bits { checksum ^= run(scan, edit samples, edit rng, edit timer) }
      }
    }

    for at, sample in samples {
      if sample != noise(at, bits) {
        Log.line("sample {at} wasn't restored")
        return 1
      }
    }
  }

  print_row("bands", Part.all.map(part => "{part.name}") + ["ms in all"])
  for row, timer in timers { print_times("{band_counts[row]}", timer.spent) }
  print_times("all", List.filled_by(Part.all.size, at => timers.sum(timer => timer.spent[at])))
  Console.print("checksum {checksum}")
  0
}
