// The numbers that peaks are measured from.

// A series, and its smoothed values.
pub data Profile { samples: [F64?], values: [F64?] }

pub fn Profile.value(self, position: Size) -> F64 {
  @values[position] else panic("a stretch has no missing position")
}

// Returns the sample, or the smoothed value if that's absent.
pub fn Profile.reading(self, position: Size) -> F64 { @samples[position] else @value(position) }
