// The rule that picks a window: the intersection of confidence intervals.
//
// A larger window has less noise, and so a narrower interval, but it may reach a feature that the
// polynomial can't follow. That shows when its interval leaves those of the smaller windows.
import ./window { Window }

// An estimate and its confidence interval.
pub data Estimate { value: F64, low: F64, high: F64 }

// What one window gives, for the value and for each derivative.
pub data Trial { window: Window, estimates: List<Estimate> }

// Returns the sizes to try, which grow by about half each time. Both limits have to be odd.
pub fn sizes(smallest: Size, largest: Size) -> List<Size> {
  var ladder = List<Size>(), size = smallest
  while size < largest {
    ladder.push(size)
    size = min(size + 2 * max(size / 4, 1), largest)
  }

  ladder.push(largest)
  ladder
}

// Tries the steps `0..count` in turn, and returns the trials from before the first that disagrees
// with an earlier one. A step whose window has too few samples gives none, and is passed over.
pub fn grow<E>(count: Size, trial_at: fn(Size) -> Trial? fails E) -> List<Trial> fails E {
  var accepted = List<Trial>()
  for step in 0..count {
    trial = trial_at(step) else continue

    // Intervals that overlap in pairs all have a point in common.
    if not accepted.all(smaller => smaller.agrees_with(trial)) { break }
    accepted.push(trial)
  }

  accepted
}

fn Trial.agrees_with(self, other: Trial) -> Bool {
  require @estimates.size == other.estimates.size

  for index, ours in @estimates {
    theirs = other.estimates[index]
    if not (ours.low <= theirs.high and theirs.low <= ours.high) { return false }
  }

  true
}
