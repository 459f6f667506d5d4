// The rule that picks a window: the intersection of confidence intervals.
//
// A larger window has less noise, and so a narrower interval, but it may reach a feature that the
// polynomial can't follow. That shows when its interval leaves those of the smaller windows.
import ./rounding { Allowance }
import ./window { Window }

// An estimate and its confidence interval, which includes the allowance for rounding.
pub data Estimate { value: F64, low: F64, high: F64, standard_error: F64, allowance: Allowance }

// What one window gives, for the value and for each derivative.
pub data Trial { window: Window, estimates: List<Estimate> }

// Returns the sizes to try. Both limits have to be odd.
pub fn sizes(smallest: Size, largest: Size, series_size: Size) -> List<Size> {
  claim result.is_sorted()
  claim if smallest % 2 == 1 and largest % 2 == 1 and smallest <= largest {
    is_ladder(result, smallest, largest, series_size)
  }

  var ladder: List<Size> = [smallest], size = smallest
  while size < min(largest, series_size) {
    invariant ladder.is_sorted() and ladder.last() == size

    size = min(size + 2 * max(size / 4, 1), largest)
    ladder.push(size)
  }

  ladder
}

// Whether these are odd sizes that rise from `smallest` to `largest`. They end sooner at one that
// covers the series, since every larger size would give the same window.
pub spec fn is_ladder(ladder: [Size], smallest: Int, largest: Int, series_size: Int) -> Bool {
  ladder.size > 0
    and ladder[0] == smallest
    and ladder[ladder.size - 1] >= min(largest, series_size)
    and (every size in ladder { size % 2 == 1 and size <= largest })
    and every step in 1..ladder.size {
      ladder[step - 1] < series_size and is_next_size(ladder[step - 1], ladder[step], largest)
    }
}

// A size grows as far as it can without passing half as much again, or by 2 if that's more.
spec fn is_next_size(size: Int, next: Int, largest: Int) -> Bool {
  limit = max(3 * size / 2, size + 2)
  size < next <= limit and (next == largest or next + 2 > limit)
}

// Tries the steps `0..count` in turn, and returns the trials from before the first that disagrees
// with an earlier one, or with the position's own sample.
pub fn grow(sample: Estimate?, count: Size, trial_at: fn(Size) -> Trial) -> List<Trial> {
  claim result.size <= count
  claim every trial in result { keeps(sample, trial.estimates) }
  claim every step, trial in result { identical(trial, trial_at(step)) }
  claim every step, trial in result {
    every earlier in 0..step { overlaps(result[earlier].estimates, trial.estimates) }
  }

  // A window never grows to a size that overflows.
  claim every step in 1..result.size {
    every estimate in result[step].estimates { estimate.value.is_finite() }
  }

  claim if result.size < count {
    not keeps(sample, trial_at(result.size).estimates) or any earlier in result {
      not overlaps(earlier.estimates, trial_at(result.size).estimates)
    }
  }

  var accepted = List<Trial>()
  for step in 0..count {
    trial = trial_at(step)
    if sample is some(own) and not own.agrees_with(trial.estimates[0]) { break }

    // Intervals that overlap in pairs all have a point in common.
    if not accepted.all(smaller => smaller.agrees_with(trial)) { break }
    accepted.push(trial)
  }

  accepted
}

// Whether the interval for the value shares a point with the sample's, if there is one.
pub spec fn keeps(sample: Estimate?, estimates: [Estimate]) -> Bool {
  if sample is some(own) { estimates.size > 0 and overlaps([own], [estimates[0]]) }
}

// Whether each interval of one trial shares a point with a larger one's for the same derivative.
// An estimate that has overflowed has no interval.
pub spec fn overlaps(smaller: [Estimate], larger: [Estimate]) -> Bool {
  smaller.size == larger.size and every i in 0..smaller.size {
    larger[i].value.is_finite()
      and smaller[i].low <= larger[i].high
      and larger[i].low <= smaller[i].high
  }
}

fn Trial.agrees_with(self, larger: Trial) -> Bool {
  require @estimates.size == larger.estimates.size

  claim result == overlaps(@estimates, larger.estimates)

  for index, ours in @estimates {
    if not ours.agrees_with(larger.estimates[index]) { return false }
  }

  true
}

fn Estimate.agrees_with(self, larger: Estimate) -> Bool {
  larger.value.is_finite() and @low <= larger.high and larger.low <= @high
}
