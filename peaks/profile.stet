// The numbers that peaks are found and measured from.
import ../smoothing/smoother { Point }

// A series, its smoothed points, and how far each one's band has to reach for rounding.
pub data Profile { samples: [F64?], points: [Point?], band_allowances: [F64] }

// Returns the smoothed value.
pub fn Profile.value(self, position: Size) -> F64 {
  @points[position]?.value else panic("a stretch has no missing position")
}

// Returns the sample, or the smoothed value if that's absent.
pub fn Profile.reading(self, position: Size) -> F64 { @samples[position] else @value(position) }
