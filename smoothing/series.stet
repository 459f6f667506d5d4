// A series with its absent samples squeezed out, so that any window of it is one slice.
import ../problem { Problem }
import ./window as windows { Window }

pub type Series {
  // The present samples, and the position of each.
  pub readonly values: List<F64>,
  pub readonly positions: List<Size>,

  // How many present samples come before each position, and before the end.
  ranks: List<Size>,
}

pub fn Series.new(samples: [F64?]) -> Series fails Problem {
  claim fails == samples.any(sample => sample is some(value) and not value.is_finite())
  claim if succeeds { result.holds(samples) }

  var values = List<F64>(), positions = List<Size>(), ranks: List<Size> = [0]
  for position, sample in samples {
    invariant values.size == positions.size

    if sample is some(value) {
      if not value.is_finite() { fail :not_finite(position) }
      values.push(value)
      positions.push(position)
    }

    ranks.push(values.size)
  }

  Series { values, positions, ranks }
}

pub spec fn all_finite(samples: [F64?]) -> Bool {
  every sample in samples {
    if sample is some(value) { value.is_finite() }
  }
}

// The rule for which positions are reported, in terms of the caller's samples. A position needs
// more than `degree` present samples in its neighborhood, and has to be present itself or lie in a
// short gap between two that are.
pub spec fn is_reportable(samples: [F64?], position: Int, neighborhood: Int, degree: Int) -> Bool {
  start = max(min(position - neighborhood / 2, samples.size - neighborhood), 0)
  end = min(start + neighborhood, samples.size)
  0 <= position < samples.size
    and neighborhood >= 1
    and present_count(samples[start..end]) > degree
    and any before in 0..=position {
      samples[before] is not none and any after in position..samples.size {
        samples[after] is not none and after - before - 1 <= neighborhood / 2
      }
    }
}

pub spec fn present_count(samples: [F64?]) -> Int { samples.count(sample => sample is not none) }

// Whether this is the series that's made from `samples`.
pub spec fn Series.holds(self, samples: [F64?]) -> Bool { is_index(@positions, @ranks, samples) }

// Whether `ranks` counts the present samples before each position, and `positions` is its inverse.
spec fn is_index(positions: [Size], ranks: [Size], samples: [F64?]) -> Bool {
  ranks.size == samples.size + 1
    and ranks[0] == 0
    and positions.size == ranks[samples.size]
    and (every i in 0..samples.size {
      ranks[i + 1] == ranks[i] + if samples[i] is none { 0 } else { 1 }
    })
    and every rank, position in positions {
      position < samples.size and samples[position] is not none and ranks[position] == rank
    }
}

// The number of positions, whether or not their samples are present.
pub fn Series.size(self) -> Size { @ranks.size - 1 }

pub fn Series.values_in(self, window: Window) -> [F64] {
  @values[@ranks[window.start]..@ranks[window.end]]
}

// Returns how far each of the window's present samples is from `position`.
pub fn Series.offsets_in(self, window: Window, position: Size) -> List<Int> {
  @positions[@ranks[window.start]..@ranks[window.end]].map(present => present - position)
}

// Returns the first present sample at or after `position`. There has to be one.
pub fn Series.next_value(self, position: Size) -> F64 { @values[@ranks[position]] }

// Whether the window's present samples determine a polynomial that can be read at `position`
// without extrapolating.
pub fn Series.supports(self, window: Window, position: Size, degree: Size) -> Bool {
  @count(window.start, window.end) > degree
    and @count(window.start, position + 1) > 0
    and @count(position, window.end) > 0
}

// Whether a position has enough present neighbors to be reported. Without the limit on its gap, the
// middle of a long gap could be filled while the edges weren't.
pub fn Series.has_enough_neighbors(self, position: Size, neighborhood: Size, degree: Size) -> Bool {
  @supports(windows.around(position, neighborhood, @size()), position, degree)
    and @gap_size(position) <= neighborhood / 2
}

// Returns the length of the run of absent samples that `position` is in, which is 0 if its sample
// is present. There has to be a present sample at or before it, and one at or after it.
fn Series.gap_size(self, position: Size) -> Int {
  previous = @positions[@ranks[position + 1] - 1]
  next = @positions[@ranks[position]]
  max(next - previous - 1, 0)
}

fn Series.count(self, start: Size, end: Size) -> Int { @ranks[end] - @ranks[start] }

proof fn ranks_count(series: Series, samples: [F64?], start: Int, end: Int) {
  require series.holds(samples), 0 <= start <= end <= samples.size
  claim series.ranks[end] - series.ranks[start] == present_count(samples[start..end])
  decreases end

  if start < end { ranks_count(series, samples, start, end - 1) }
}

proof fn ranks_rise(series: Series, samples: [F64?]) {
  require series.holds(samples)
  claim every a in 0..=samples.size {
    every b in a..=samples.size { series.ranks[a] <= series.ranks[b] }
  }
}

pub proof fn follows_the_rule(
  series: Series,
  samples: [F64?],
  position: Size,
  neighborhood: Size,
  degree: Size,
) {
  require series.holds(samples), position < samples.size, neighborhood % 2 == 1
  claim series.has_enough_neighbors(position, neighborhood, degree)
    == is_reportable(samples, position, neighborhood, degree)

  start = max(min(position - neighborhood / 2, samples.size - neighborhood), 0)
  end = min(start + neighborhood, samples.size)
  ranks_count(series, samples, start, end)
  ranks_rise(series, samples)
}
