// A series with its absent samples squeezed out, so that any window of it is one slice.
import ../problem { Problem }
import ./presence {
  can_fit, is_present, is_reportable, present_count, present_offsets, present_values,
}
import ./window as windows { Window }

pub type Series {
  // The present samples, and the position of each.
  pub readonly values: List<F64>,
  pub readonly positions: List<Size>,

  // How many present samples come before each position, and before the end.
  ranks: List<Size>,

  // What it was made from.
  pub readonly samples: ProofOnly<List<F64?>>,
}
  claim is_index(@positions, @ranks, @samples)
  claim @values.size == @positions.size
  claim every rank, position in @positions { identical(@samples[position], some(@values[rank])) }

pub fn Series.new(samples: [F64?]) -> Series fails Problem {
  claim fails == samples.any(sample => sample is some(value) and not value.is_finite())
  claim if succeeds { identical(result.samples, samples) }
  claim if succeeds { result.values.size == present_count(samples) }

  var values = List<F64>(), positions = List<Size>(), ranks: List<Size> = [0]
  for position, sample in samples {
    invariant values.size == positions.size

    if sample is some(value) {
      if not value.is_finite() { fail :not_finite(position) }
      values.push(value)
      positions.push(position)
    }

    ranks.push(values.size)
  }

  Series { values, positions, ranks, samples: proof_only(samples) }
}

// Whether `ranks` counts the present samples before each position, and `positions` is its inverse.
spec fn is_index(positions: [Size], ranks: [Size], samples: [F64?]) -> Bool {
  ranks.size == samples.size + 1
    and ranks[0] == 0
    and positions.size == ranks[samples.size]
    and (every i in 0..samples.size {
      ranks[i + 1] == ranks[i] + if samples[i] is none { 0 } else { 1 }
    })
    and every rank, position in positions {
      position < samples.size and samples[position] is not none and ranks[position] == rank
    }
}

// The number of positions, whether or not their samples are present.
pub fn Series.size(self) -> Size { @ranks.size - 1 }

pub fn Series.has_sample(self, position: Size) -> Bool {
  require position < @size()

  claim result == is_present(@samples, position)

  @count(position, position + 1) > 0
}

pub fn Series.values_in(self, window: Window) -> [F64] {
  require window.end <= @size()

  claim identical(result, present_values(@samples, window.start, window.end))

  proof values_by_rank(self, window.start, window.end)
  @values[@ranks[window.start]..@ranks[window.end]]
}

// Returns how far each of the window's present samples is from `position`.
pub fn Series.offsets_in(self, window: Window, position: Size) -> List<Int> {
  require window.end <= @size()

  claim result == present_offsets(@samples, window.start, window.end, position)

  proof offsets_by_rank(self, window.start, window.end, position)
  @positions[@ranks[window.start]..@ranks[window.end]].map(present => present - position)
}

// Returns the first present sample at or after `position`. There has to be one.
pub fn Series.next_value(self, position: Size) -> F64 {
  require position < @size()

  claim identical(some(result), present_values(@samples, position, @samples.size).first())

  proof values_by_rank(self, position, @samples.size)
  @values[@ranks[position]]
}

// Whether the present samples in the window of this size determine a polynomial that can be read at
// `position` without extrapolating.
pub fn Series.supports(self, position: Size, size: Size, degree: Size) -> Bool {
  claim result == can_fit(@samples, position, size, degree)

  window = windows.around(position, size, @size())
  proof ranks_count(self, window.start, window.end)
  proof ranks_find(self, window.start, position + 1)
  proof ranks_find(self, position, window.end)
  @count(window.start, window.end) > degree
    and @count(window.start, position + 1) > 0
    and @count(position, window.end) > 0
}

// Whether a position has enough present neighbors to be reported. Without the limit on its gap, the
// middle of a long gap could be filled while the edges weren't.
pub fn Series.has_enough_neighbors(self, position: Size, neighborhood: Size, degree: Size) -> Bool {
  require position < @size(), neighborhood % 2 == 1

  claim result == is_reportable(@samples, position, neighborhood, degree)

  proof ranks_rise(self)
  @supports(position, neighborhood, degree) and @gap_size(position) <= neighborhood / 2
}

// Returns the length of the run of absent samples that `position` is in, which is 0 if its sample
// is present. There has to be a present sample at or before it, and one at or after it.
fn Series.gap_size(self, position: Size) -> Int {
  previous = @positions[@ranks[position + 1] - 1]
  next = @positions[@ranks[position]]
  max(next - previous - 1, 0)
}

fn Series.count(self, start: Size, end: Size) -> Int { @ranks[end] - @ranks[start] }

proof fn ranks_count(series: Series, start: Int, end: Int) {
  require 0 <= start <= end <= series.samples.size
  claim series.ranks[end] - series.ranks[start] == present_count(series.samples[start..end])
  decreases end

  if start < end { ranks_count(series, start, end - 1) }
}

proof fn ranks_find(series: Series, start: Int, end: Int) {
  require 0 <= start <= end <= series.samples.size
  claim series.ranks[start] <= series.ranks[end]
  claim (series.ranks[start] < series.ranks[end])
    == any position in start..end { is_present(series.samples, position) }
  decreases end

  if start < end { ranks_find(series, start, end - 1) }
}

proof fn ranks_rise(series: Series) {
  claim every a in 0..=series.samples.size {
    every b in a..=series.samples.size { series.ranks[a] <= series.ranks[b] }
  }
}

proof fn values_by_rank(series: Series, start: Int, end: Int) {
  require 0 <= start <= end <= series.samples.size
  claim series.ranks[start] <= series.ranks[end] <= series.values.size
  claim identical(
    series.values[series.ranks[start]..series.ranks[end]],
    present_values(series.samples, start, end),
  )
  decreases end

  ranks_rise(series)
  if start < end { values_by_rank(series, start, end - 1) }
}

proof fn offsets_by_rank(series: Series, start: Int, end: Int, position: Int) {
  require 0 <= start <= end <= series.samples.size
  claim series.ranks[start] <= series.ranks[end] <= series.positions.size
  claim series.positions[series.ranks[start]..series.ranks[end]].map(present => present - position)
    == present_offsets(series.samples, start, end, position)
  decreases end

  ranks_rise(series)
  if start < end { offsets_by_rank(series, start, end - 1, position) }
}
