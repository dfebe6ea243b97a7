// Shares a planar scan between cores.
//
// A pass of a parallel loop may edit only one stretch of each slice that it names, and a planar
// pixel has a sample in every plane. So each plane is given a name of its own, from `a` to `p`, and
// those that the scan doesn't have are empty.
part proofs/planes

import parallel
import ./block { Count, Row, Upcoming, block_pixels }
import ./layout { Lookahead, copy_pixels, is_copied, pixels_of }
import ./pass { differ_only_in, has_passed, has_passed_parts, holds, part_is_passed, parts_start }
import ./program { Program }

pub const most_planes = 16

// Transforms the first few pixels of each part, as `counts` says, and notes the first that each
// part refused.
pub fn run_planes_in_parts(
  program: Program,
  edit samples: [i32],
  part_pixels: Size,
  counts: [Size],
  edit refusals: [Size?],
) {
  require program.bands() <= most_planes
  proved require part_pixels > 0, refusals.size <= counts.size
  proved require samples.size % program.bands() == 0
  proved require refusals.size * part_pixels <= samples.size / program.bands()
  claim if program.is_exact() {
    (before, after) = (
      pixels_of(old samples, :planar, program.bands()),
      pixels_of(samples, :planar, program.bands()),
    )
    has_passed_parts(program, before, after, part_pixels, counts, refusals)
  }

  (call_size, plane_size) = (samples.size, samples.size / program.bands())
  spec var before: [[i32]] = []
  spec var after: [[i32]] = []
  spec var fours: [[i32]] = []
  spec whole = samples
  quarters(edit samples, 4 * plane_size, (edit a_to_d, edit e_to_h, edit i_to_l, edit m_to_p) => {
    spec fours = [a_to_d, e_to_h, i_to_l, m_to_p]
    quarters(edit a_to_d, plane_size, (edit a, edit b, edit c, edit d) => {
      quarters(edit e_to_h, plane_size, (edit e, edit f, edit g, edit h) => {
        quarters(edit i_to_l, plane_size, (edit i, edit j, edit k, edit l) => {
          quarters(edit m_to_p, plane_size, (edit m, edit n, edit o, edit p) => {
            spec before = [a, b, c, d, e, f, g, h, i, j, k, l, m, n, o, p]
            proof quarters_are_planes(whole, fours, before, program.bands())
            share_parts(
              program,
              part_pixels,
              counts,
              call_size,
              edit refusals,
              edit a,
              edit b,
              edit c,
              edit d,
              edit e,
              edit f,
              edit g,
              edit h,
              edit i,
              edit j,
              edit k,
              edit l,
              edit m,
              edit n,
              edit o,
              edit p,
            )
            spec after = [a, b, c, d, e, f, g, h, i, j, k, l, m, n, o, p]
          })
        })
      })
    })

    spec fours = [a_to_d, e_to_h, i_to_l, m_to_p]
  })

  proof quarters_are_planes(samples, fours, after, program.bands())
}

inline fn share_parts(
  program: Program,
  part_pixels: Size,
  counts: [Size],
  call_size: Size,
  edit refusals: [Size?],
  edit a: [i32],
  edit b: [i32],
  edit c: [i32],
  edit d: [i32],
  edit e: [i32],
  edit f: [i32],
  edit g: [i32],
  edit h: [i32],
  edit i: [i32],
  edit j: [i32],
  edit k: [i32],
  edit l: [i32],
  edit m: [i32],
  edit n: [i32],
  edit o: [i32],
  edit p: [i32],
) {
  spec before = old [a, b, c, d, e, f, g, h, i, j, k, l, m, n, o, p]

  proved require part_pixels > 0,
    refusals.size <= counts.size,
    refusals.size * part_pixels <= a.size
  proved require are_planes(before, program.bands(), a.size)
  claim has_passed_plane_parts(
    program,
    before,
    [a, b, c, d, e, f, g, h, i, j, k, l, m, n, o, p],
    a.size,
    part_pixels,
    counts,
    refusals,
  )

  spec plane_size = a.size
  sizes = List.filled_by(most_planes, band => if band < program.bands() { part_pixels } else { 0 })
  [in_a, in_b, in_c, in_d, in_e, in_f, in_g, in_h, in_i, in_j, in_k, in_l, in_m, in_n, in_o, in_p] =
    sizes else panic("there are sixteen")
  proof parts_start(program, across(before, program.bands()), part_pixels, counts)
  parallel.each_index(refusals.size, part => {
    invariant has_passed_plane_parts(
      program,
      before,
      [a, b, c, d, e, f, g, h, i, j, k, l, m, n, o, p],
      plane_size,
      part_pixels,
      counts,
      refusals[..part],
    )

    spec was = [a, b, c, d, e, f, g, h, i, j, k, l, m, n, o, p]
    refusals[part] = run_planes(
      program,
      counts[part],
      call_size,
      edit a.chunk(part, in_a),
      edit b.chunk(part, in_b),
      edit c.chunk(part, in_c),
      edit d.chunk(part, in_d),
      edit e.chunk(part, in_e),
      edit f.chunk(part, in_f),
      edit g.chunk(part, in_g),
      edit h.chunk(part, in_h),
      edit i.chunk(part, in_i),
      edit j.chunk(part, in_j),
      edit k.chunk(part, in_k),
      edit l.chunk(part, in_l),
      edit m.chunk(part, in_m),
      edit n.chunk(part, in_n),
      edit o.chunk(part, in_o),
      edit p.chunk(part, in_p),
    )

    proof plane_part_is_passed(
      program,
      before,
      was,
      [a, b, c, d, e, f, g, h, i, j, k, l, m, n, o, p],
      sizes,
      plane_size,
      part_pixels,
      counts,
      refusals[..part + 1],
    )
  })
}

// Any quarter that the samples don't reach is empty.
inline fn quarters(
  edit samples: [i32],
  size: Size,
  use: fn(edit [i32], edit [i32], edit [i32], edit [i32]),
) {
  (one, two, three) =
    (min(size, samples.size), min(2 * size, samples.size), min(3 * size, samples.size))
  use(edit samples[..one], edit samples[one..two], edit samples[two..three], edit samples[three..])
}

// This is `run_planar` of src/layout.stet, for planes that are apart.
//
// Finding a band's plane takes a match over all sixteen names, and a helper would have to be given
// them all. So that the match is only written once, each block goes through one loop twice: first
// to be loaded, and then to be transformed and stored.
simd fn run_planes(
  program: Program,
  pixels: Size,
  call_size: Size,
  edit a: [i32],
  edit b: [i32],
  edit c: [i32],
  edit d: [i32],
  edit e: [i32],
  edit f: [i32],
  edit g: [i32],
  edit h: [i32],
  edit i: [i32],
  edit j: [i32],
  edit k: [i32],
  edit l: [i32],
  edit m: [i32],
  edit n: [i32],
  edit o: [i32],
  edit p: [i32],
) -> Size? {
  spec start = old [a, b, c, d, e, f, g, h, i, j, k, l, m, n, o, p]

  require pixels <= a.size
  proved require program.bands() <= most_planes, are_planes(start, program.bands(), a.size)
  claim if program.is_exact() {
    has_passed_planes(
      program,
      start,
      [a, b, c, d, e, f, g, h, i, j, k, l, m, n, o, p],
      pixels,
      result,
    )
  }

  bands = program.bands()
  var space = program.new_block()
  lookahead = Lookahead.new(bands, pixels, call_size, 1)
  for first in 0..pixels by block_pixels {
    spec planes = [a, b, c, d, e, f, g, h, i, j, k, l, m, n, o, p]

    invariant if program.is_exact() {
      has_passed_planes(program, start, planes, min(first, pixels), none)
    }

    count: Count = min(pixels - first, block_pixels)
    spec was = [a, b, c, d, e, f, g, h, i, j, k, l, m, n, o, p]
    spec var loaded = space.rows
    for half, is_storing in [false, true] {
      spec now = [a, b, c, d, e, f, g, h, i, j, k, l, m, n, o, p]

      invariant space.rows.size == bands, half == 2 or now == was
      invariant half != 1 or have_block(was, first, count, bands, program.load_slots, space.rows)
      invariant half != 2 or is_stored(program, was, now, first, count, loaded, space.rows)

      if is_storing {
        spec loaded = space.rows
        upcoming = Upcoming {
          samples: a,
          start: first + lookahead.from(first),
          stride: call_size / bands,
        }

        if program.run(edit space, count, upcoming) is some(pixel) {
          proof if program.is_exact() {
            planes_are_refused(program, start, was, pixels, first, count, loaded, space.rows, pixel)
          }

          return first + pixel
        }
      }

      spec computed = space.rows
      spec slots = if is_storing { program.store_slots } else { program.load_slots }
      for band in 0..bands {
        spec before = [a, b, c, d, e, f, g, h, i, j, k, l, m, n, o, p]

        invariant space.rows.size == bands,
          have_block(before, first, count, band, slots, space.rows)
        invariant if is_storing {
          space.rows == computed and are_kept(was, before, first, count)
        } else {
          before == was
        }

        edit plane = match band {
          0 => a
          1 => b
          2 => c
          3 => d
          4 => e
          5 => f
          6 => g
          7 => h
          8 => i
          9 => j
          10 => k
          11 => l
          12 => m
          13 => n
          14 => o
          else => p
        }

        if is_storing {
          copy_pixels(space.rows[program.store_slots[band]], count, edit plane[first..])
        } else {
          copy_pixels(plane[first..], count, edit space.rows[program.load_slots[band]][..])
        }

        spec after = [a, b, c, d, e, f, g, h, i, j, k, l, m, n, o, p]
        proof if is_storing {
          plane_is_stored(was, before, after, first, count, band, slots, space.rows)
        }
      }
    }

    spec stored = [a, b, c, d, e, f, g, h, i, j, k, l, m, n, o, p]
    proof if program.is_exact() {
      planes_are_stored(program, start, was, stored, first, count, loaded, space.rows)
    }
  }

  none
}
