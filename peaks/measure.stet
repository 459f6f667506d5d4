// Measures a peak above its baseline.
import ../problem { Problem }
import ./baseline { Baseline }
import ./feet { Extent }
import ./profile { Profile }

pub data Peak {
  // These are positions, whatever the spacing.
  top: Size,
  left_foot: Size,
  right_foot: Size,

  // The baseline at the top, and how far the top's smoothed value is above that.
  baseline: F64,
  height: F64,

  // That of the readings less the baseline, from foot to foot, in the spacing's units. It may be
  // negative.
  area: F64,

  // Whether the series' end or a missing position shortened a flank of this peak's group, so that
  // its baseline rests on fewer readings.
  is_cut: Bool,
}

pub fn peak(profile: Profile, extent: Extent, baseline: Baseline, spacing: F64) -> Peak
    fails Problem {
  found = Peak {
    top: extent.top,
    left_foot: extent.left_foot,
    right_foot: extent.right_foot,
    baseline: baseline.at(extent.top),
    height: profile.value(extent.top) - baseline.at(extent.top),
    area: area(profile, extent, baseline) * spacing.abs(),
    is_cut: baseline.is_cut(),
  }

  if not found.is_finite() { fail :overflow(extent.top) }
  found
}

fn Peak.is_finite(self) -> Bool {
  @baseline.is_finite() and @height.is_finite() and @area.is_finite()
}

// This is the trapezoid rule, in which each foot counts half.
fn area(profile: Profile, extent: Extent, baseline: Baseline) -> F64 {
  var total = 0.0
  for position in extent.left_foot..=extent.right_foot {
    weight = if extent.left_foot < position < extent.right_foot { 1.0 } else { 0.5 }
    total += weight * (profile.reading(position) - baseline.at(position))
  }

  total
}
