// What a plan does to any pixel, gap or not. The claims about both directions are in these terms.
import ./block { Direction }
import ./scheme { Pixel, Scheme, turning_is_undone }

pub spec data Transform { scheme: Scheme, no_data: i32? }

pub spec fn Transform.is_gap(self, pixel: [Int]) -> Bool {
  @no_data is some(value) and every sample in pixel { sample == value }
}

// Whether `to` is the right result for `from`. A gap stays as it is. Any other pixel goes where the
// scheme takes it, unless that's a gap, which the other direction would then leave alone.
pub spec fn Transform.turns(self, direction: Direction, from: [Int], to: [Int]) -> Bool {
  opaque

  if @is_gap(from) { to == from } else { @scheme.turns(direction, from, to) and not @is_gap(to) }
}

// Whether there's a right result. If not, the pixel has to be refused.
pub spec fn Transform.accepts(self, direction: Direction, from: [Int]) -> Bool {
  opaque

  any to: Pixel { @turns(direction, from, to.bands) }
}

pub proof fn turned_is_accepted(
  transform: Transform,
  direction: Direction,
  from: [Int],
  to: [Int],
) {
  require transform.turns(direction, from, to)
  claim transform.accepts(direction, from)
}

// The other direction accepts the result, and can only give back the pixel that it came from.
pub proof fn transform_is_undone(
  transform: Transform,
  direction: Direction,
  opposite: Direction,
  from: [Int],
  to: [Int],
  back: [Int],
) {
  require opposite != direction, transform.turns(direction, from, to)
  claim transform.accepts(opposite, to)
  claim if transform.turns(opposite, to, back) { back == from }

  if not transform.is_gap(from) {
    turning_is_undone(transform.scheme, direction, opposite, from, to, back)
  }
}
