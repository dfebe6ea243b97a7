// What a plan does to any pixel, gap or not. The claims about both directions are in these terms.
import ./block { Direction }
import ./scheme { Pixel, Scheme, forward_accepts_what_is_in_range, turning_is_undone }

pub spec data Transform { scheme: Scheme, no_data: i32? }

pub spec fn Transform.is_gap(self, pixel: [Int]) -> Bool {
  @no_data is some(value) and every sample in pixel { sample == value }
}

// Whether `to` is the right result for `from`. A gap stays as it is. Any other pixel goes where the
// scheme takes it, unless that's a gap, which the other direction would then leave alone.
pub spec fn Transform.turns(self, direction: Direction, from: [Int], to: [Int]) -> Bool {
  opaque

  if @is_gap(from) { to == from } else { @scheme.turns(direction, from, to) and not @is_gap(to) }
}

// Whether there's a right result. If not, the pixel has to be refused.
pub spec fn Transform.accepts(self, direction: Direction, from: [Int]) -> Bool {
  opaque

  any to: Pixel { @turns(direction, from, to.bands) }
}

pub proof fn turned_is_accepted(
  transform: Transform,
  direction: Direction,
  from: [Int],
  to: [Int],
) {
  require transform.turns(direction, from, to)
  claim transform.accepts(direction, from)
}

// A gap is accepted. Any other pixel needs the scheme to accept it, which with no no-data value is
// all that it needs.
pub proof fn accepting_follows_the_scheme(transform: Transform, direction: Direction, from: [Int]) {
  claim if transform.is_gap(from) { transform.accepts(direction, from) }
  claim if transform.accepts(direction, from) {
    transform.is_gap(from) or transform.scheme.accepts(direction, from)
  }

  claim if transform.no_data is none {
    transform.accepts(direction, from) == transform.scheme.accepts(direction, from)
  }
}

// The scheme has only one result for a pixel, so if that's a gap, the pixel has no right result.
pub proof fn result_decides(transform: Transform, direction: Direction, from: [Int], to: [Int]) {
  require not transform.is_gap(from), transform.scheme.turns(direction, from, to)
  claim transform.turns(direction, from, to) == not transform.is_gap(to)
  claim transform.accepts(direction, from) == not transform.is_gap(to)

  prove every other: Pixel {
    if transform.turns(direction, from, other.bands) { other.bands == to }
  } by {
    if direction is :inverse {
      turning_is_undone(transform.scheme, :forward, :inverse, to, from, other.bands)
    }
  }
}

// A permitted pixel is in the input range, isn't a gap, and wouldn't be mixed into one.
pub spec fn Transform.permits(self, pixel: [Int]) -> Bool {
  @scheme.is_in_range(Pixel { bands: pixel })
    and not @is_gap(pixel)
    and not @is_gap(@scheme.mixed(Pixel { bands: pixel }))
}

// The pixels that `forward` takes.
pub spec fn Transform.takes(self, pixel: [Int]) -> Bool { @is_gap(pixel) or @permits(pixel) }

pub proof fn forward_accepts_what_it_takes(transform: Transform, from: [Int]) {
  claim transform.accepts(:forward, from) == transform.takes(from)

  // Gaps apart, it comes down to the input range.
  forward_accepts_what_is_in_range(transform.scheme, from)
}

// The other direction accepts the result, and can only give back the pixel that it came from.
pub proof fn transform_is_undone(
  transform: Transform,
  direction: Direction,
  opposite: Direction,
  from: [Int],
  to: [Int],
  back: [Int],
) {
  require opposite != direction, transform.turns(direction, from, to)
  claim transform.accepts(opposite, to)
  claim if transform.turns(opposite, to, back) { back == from }

  if not transform.is_gap(from) {
    turning_is_undone(transform.scheme, direction, opposite, from, to, back)
  }
}
