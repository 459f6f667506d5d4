// The words that claims use for a caller's samples. None of it is compiled.

pub spec fn all_finite(samples: [F64?]) -> Bool {
  every sample in samples {
    if sample is some(value) { value.is_finite() }
  }
}

// A window is centered on its position, unless that would put part of it outside the series.
pub spec fn window_start(samples: [F64?], position: Int, size: Int) -> Int {
  max(min(position - size / 2, samples.size - size), 0)
}

pub spec fn window_end(samples: [F64?], position: Int, size: Int) -> Int {
  min(window_start(samples, position, size) + size, samples.size)
}

pub spec fn is_present(samples: [F64?], position: Int) -> Bool {
  0 <= position < samples.size and samples[position] is not none
}

pub spec fn present_count(samples: [F64?]) -> Int { samples.count(sample => sample is not none) }

// The present samples among `start..end`.
pub spec fn present_values(samples: [F64?], start: Int, end: Int) -> [F64] {
  claim result.size <= max(min(end, samples.size), 0)
  decreases end

  if not (0 <= start < end <= samples.size) { return [] }
  before = present_values(samples, start, end - 1)
  if samples[end - 1] is some(value) { before + [value] } else { before }
}

// How far each of those is from `position`.
pub spec fn present_offsets(samples: [F64?], start: Int, end: Int, position: Int) -> [Int] {
  claim result.size == present_values(samples, start, end).size
  claim every offset in result { 0 <= position + offset < samples.size }
  decreases end

  if not (0 <= start < end <= samples.size) { return [] }
  before = present_offsets(samples, start, end - 1, position)
  if samples[end - 1] is not none { before + [end - 1 - position] } else { before }
}

// Whether the window of this size has more than `degree` present samples, which aren't all on one
// side of the position.
pub spec fn can_fit(samples: [F64?], position: Int, size: Int, degree: Int) -> Bool {
  (start, end) = (window_start(samples, position, size), window_end(samples, position, size))
  size >= 1
    and present_count(samples[start..end]) > degree
    and (any before in start..=position { is_present(samples, before) })
    and (any after in position..end { is_present(samples, after) })
}

// The rule for which positions are reported. A position needs more than `degree` present samples in
// its neighborhood, and has to be present itself or lie in a short gap between two that are.
pub spec fn is_reportable(samples: [F64?], position: Int, neighborhood: Int, degree: Int) -> Bool {
  start = window_start(samples, position, neighborhood)
  end = window_end(samples, position, neighborhood)
  0 <= position < samples.size
    and neighborhood >= 1
    and present_count(samples[start..end]) > degree
    and any before in 0..=position {
      samples[before] is not none and any after in position..samples.size {
        samples[after] is not none and after - before - 1 <= neighborhood / 2
      }
    }
}

pub proof fn full_window_has_every_offset(samples: [F64?], start: Int, end: Int, position: Int) {
  require start <= end

  spec offsets = present_offsets(samples, start, end, position)
  claim offsets.size <= end - start
  claim if offsets.size == end - start {
    every i, offset in offsets { offset == start + i - position }
  }

  decreases end - start

  if start < end {
    full_window_has_every_offset(samples, start, end - 1, position)
  }
}
