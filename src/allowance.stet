// Chooses among drafts by an error limit, which is in the measured matrix's units.
import ./draft { Draft }
import ./fraction { Fraction }
import ./range { Range, Width }
import ./scaling { Scaling, divided }
import ./survey { Survey }
import ./unbeaten { are_among, is_matched, unbeaten_drafts }

pub type Allowance {
  scaling: read Scaling,
  input: Range,
  max_error: F64,

  // This is the survey that's made with no error limit, so that a limit loses none of its plans.
  pub readonly even: Survey,

  // That one can miss an order that spares a band with a small scale.
  weighted: Survey?,
}
  claim @even.is_of(@input, @scaling.matrix)
  claim if @weighted is some(survey) { survey.is_of(@input, @scaling.matrix) }

pub fn Allowance.new(
  scaling: Scaling,
  input: Range,
  max_orders: Size,
  max_error: F64,
) -> Allowance {
  costs = error_costs(scaling)
  Allowance {
    scaling,
    input,
    max_error,
    even: Survey.even(scaling.matrix, input, max_orders),
    weighted: if costs.all(cost => cost < least_uneven_cost) {
      none
    } else {
      Survey.new(scaling.matrix, costs, input, max_orders)
    },
  }
}

// Returns drafts that fit the width, whatever their errors.
//
// Weights with fewer fraction bits can happen to give less error. So if the width limit gives no
// draft that's admitted, this tries lower ones too.
pub fn Allowance.candidates(edit self, max_width: Width) -> List<Draft> {
  claim every found in result { @fits(found, max_width) }
  claim are_among((old self).even.promised_drafts(max_width), result)

  drafts = @searched(max_width)
  if drafts.is_empty() or @admits_any(drafts) { return drafts }
  narrower = @searched_below(max_width, drafts)
  drafts + narrower
}

// Searches under lower and lower width limits until a draft is admitted, for as long as they come
// close. Which ones it tries doesn't depend on the error limit, so asking again with their
// `least_limit` finds the same draft.
fn Allowance.searched_below(edit self, max_width: Width, first: [Draft]) -> List<Draft> {
  proved require every found in first { @fits(found, max_width) }
  claim every found in result { @fits(found, max_width) }

  var drafts = List<Draft>(), least = @least_limit(first), next = @width_after(max_width, first)
  while next is some(width) {
    invariant if next is some(lower) { lower <= max_width }

    latest = @searched(width)
    if latest.is_empty() { break }

    limit = @least_limit(latest)
    is_worth_going_on = not @admits_any(latest) and limit < close_ratio * least
    next = if is_worth_going_on { @width_after(width, latest) } else { none }
    least = min(least, limit)
    drafts += latest
  }

  drafts
}

// A search comes close if its error is under this many times the least so far.
const close_ratio = 2.0

// Returns the width limit to try after the one that gave these drafts, or none if it would be 0.
fn Allowance.width_after(self, max_width: Width, drafts: [Draft]) -> Width? {
  proved require every found in drafts { @fits(found, max_width) }
  claim if result is some(width) { width < max_width }

  if @scaling.matrix.size() <= most_thorough_bands { return Width.of(max_width - 1) }
  widest = drafts.map(found => found.bounds.width()).max() else panic("there's a draft")
  Width.of(widest - 1)
}

// A limit that's above all of a search's drafts can still give others, by narrowing an order that
// lost to them. With more bands than this, it would take too long to search under each such limit.
const most_thorough_bands = 5

fn Allowance.searched(edit self, max_width: Width) -> List<Draft> {
  claim every found in result { @fits(found, max_width) }
  claim identical(@even.unlimited_drafts, (old self).even.unlimited_drafts)
  claim are_among(@even.promised_drafts(max_width), result)

  var drafts = @even.drafts_within(max_width)
  if not drafts.is_empty() and edit @weighted is some(survey) {
    drafts += survey.drafts_within(max_width)
  }

  drafts
}

// Returns what an error in each output comes to in the caller's units, as a multiple of the least.
fn error_costs(scaling: Scaling) -> List<F64> {
  var largest = Fraction.new(0)
  for scale in scaling.scales {
    if largest.is_below(scale) { largest = scale }
  }

  scaling.scales.map(scale => min(divided(largest, scale).to_float(), greatest_cost))
}

// Shared scales differ in their last digits, which isn't worth a second search.
const least_uneven_cost = 1.001

// This keeps estimates finite. An error that costs so much outweighs any other band's anyway.
const greatest_cost = 1e30

pub spec fn Allowance.fits(self, found: Draft, max_width: Width) -> Bool {
  found.bounds.width() <= max_width and found.bounds.are_for(@input, @scaling.matrix)
}

spec fn are_at_most(errors: [F64], limit: F64) -> Bool {
  every error in errors { error <= limit }
}

// No error is at or under a limit that's negative, or not a number.
pub fn Allowance.admits(self, found: Draft) -> Bool {
  @scaling.band_errors(found.bounds).all(error => error <= @max_error)
}

fn Allowance.admits_any(self, drafts: [Draft]) -> Bool { drafts.any(found => @admits(found)) }

// Returns the least limit that would admit one of the drafts.
pub fn Allowance.least_limit(self, drafts: [Draft]) -> F64 {
  require not drafts.is_empty()

  largest =
    drafts.map(found => @scaling.band_errors(found.bounds).max() else panic("there's a band"))
  largest.min() else panic("there's a draft")
}

// Returns the admitted drafts that are worth choosing among, from the narrowest to the most
// accurate. The first may be a new one, that spends what's left of the allowance on width.
pub fn Allowance.best_of(edit self, drafts: [Draft], max_width: Width) -> List<Draft> {
  proved require every found in drafts { @fits(found, max_width) }
  claim every found in result { @fits(found, max_width) and @admits(found) }
  claim every given in drafts {
    if are_at_most((old self).scaling.band_errors(given.bounds), (old self).max_error) {
      is_matched(given, result)
    }
  }

  admitted = @admitted(drafts)
  narrowest = @narrowed(admitted.first() else return [], max_width)
  unbeaten_drafts([narrowest] + admitted)
}

fn Allowance.admitted(self, drafts: [Draft]) -> List<Draft> {
  claim every found in result {
    @admits(found) and any given in drafts { identical(found, given) }
  }

  claim every given in drafts {
    if are_at_most(@scaling.band_errors(given.bounds), @max_error) { is_matched(given, result) }
  }

  unbeaten_drafts(drafts.filter(found => @admits(found)))
}

// Lowers the width limit, which leaves fewer fraction bits, until one bit less would be refused.
// Each try is a whole search, so this halves the gap each time.
fn Allowance.narrowed(edit self, take start: Draft, max_width: Width) -> Draft {
  proved require @fits(start, max_width) and @admits(start)
  claim @fits(result, max_width) and @admits(result)

  var best = start, refused = 0
  while refused < best.bounds.width() - 1 {
    tried = (refused + best.bounds.width()) / 2
    candidates = @candidates(tried)
    if @admitted(candidates).first() is some(found) { best = found } else { refused = tried }

    // A search can find a draft that one under a lower limit missed.
    if best.bounds.width() <= refused { refused = 0 }
  }

  best
}
