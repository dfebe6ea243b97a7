// Chooses what's worth offering: whatever nothing else beats on both width and error.
import ./draft { Draft }
import ./fraction { Fraction, order_is_transitive }

pub spec fn are_among(drafts: [Draft], others: [Draft]) -> Bool {
  every found in drafts {
    any other in others { identical(found, other) }
  }
}

// Whether the last of the drafts, which is their most accurate, has no more error than the rival.
pub spec fn is_matched(rival: Draft, drafts: [Draft]) -> Bool {
  drafts.size > 0 and drafts[drafts.size - 1].error.is_at_most(rival.error)
}

// Returns them from the narrowest to the most accurate.
pub fn unbeaten_drafts(take drafts: List<Draft>) -> List<Draft> {
  claim are_among(result, old drafts)
  claim every given in old drafts { is_matched(given, result) }

  unbeaten(drafts, found => found.bounds.width(), found => found.error)
}

// Keeps the items that have less error than all that are narrower, and the best of each width.
pub fn unbeaten<T: Owned + Copy>(
  take items: List<T>,
  width: fn(T) -> Int,
  error: fn(T) -> Fraction,
) -> List<T> {
  claim every item in result {
    any given in old items { identical(item, given) }
  }

  claim every given in old items {
    result.size > 0 and error(result[result.size - 1]).is_at_most(error(given))
  }

  var sorted = items, kept = List<T>()
  sorted.sort_by(width)
  spec all = sorted
  for at, item in take sorted {
    invariant every given in all[..at] {
      kept.size > 0 and error(kept[kept.size - 1]).is_at_most(error(given))
    }

    if kept.last() is some(previous) {
      if not error(item).is_below(error(previous)) { continue }

      // It beats the best so far, and so all that came before.
      prove every given in all[..at] { error(item).is_at_most(error(given)) } by {
        order_is_transitive(error(item), error(previous), error(given))
      }

      if width(item) == width(previous) { _ = kept.pop() }
    }

    kept.push(item)
  }

  kept
}
