// Measures a peak above its baseline.
import ../problem { Problem }
import ./baseline { Baseline }
import ./feet { Extent }
import ./profile { Profile }
import ./side { Side }

pub data Peak {
  // These are positions, whatever the spacing.
  top: Size,
  left_foot: Size,
  right_foot: Size,

  // The baseline at the top, and how far the top's smoothed value is above that.
  baseline: F64,
  height: F64,

  // That of the readings less the baseline, from foot to foot, in the spacing's units. It may be
  // negative.
  area: F64,

  // The distance between the crossings of half the height, and their middle, in the spacing's
  // units. Both are none if the height isn't positive, or a side doesn't fall that far by its foot.
  width: F64?,
  center: F64?,

  // Whether the series' end, a missing position or a value above the flank's own top shortened a
  // flank of this peak's group, so that its baseline rests on fewer readings.
  is_cut: Bool,
}

pub fn peak(profile: Profile, extent: Extent, baseline: Baseline, spacing: F64) -> Peak
    fails Problem {
  claim succeeds or fails :overflow(_)
  claim if succeeds {
    result.is_finite()
      and result.left_foot == extent.left_foot
      and result.top == extent.top
      and result.right_foot == extent.right_foot
  }

  height = excess(profile, baseline, extent.top)
  left = crossing(profile, baseline, extent, :left)
  right = crossing(profile, baseline, extent, :right)

  var width: F64? = none, center: F64? = none
  if left is some(before) and right is some(after) {
    width = (before + after) * spacing.abs()
    center = (F64(extent.top) + (after - before) / 2.0) * spacing
  }

  found = Peak {
    top: extent.top,
    left_foot: extent.left_foot,
    right_foot: extent.right_foot,
    baseline: baseline.at(extent.top),
    height,
    area: area(profile, extent, baseline) * spacing.abs(),
    width,
    center,
    is_cut: baseline.is_cut(),
  }

  if not found.is_finite() { fail :overflow(extent.top) }
  found
}

fn Peak.is_finite(self) -> Bool {
  @baseline.is_finite()
    and @height.is_finite()
    and @area.is_finite()
    and (@width is none or @width is some(width) and width.is_finite())
    and (@center is none or @center is some(center) and center.is_finite())
}

// How far the smoothed value is above the baseline.
fn excess(profile: Profile, baseline: Baseline, position: Size) -> F64 {
  profile.value(position) - baseline.at(position)
}

// Returns how far from the top the smoothed values cross half the height, on this side.
fn crossing(profile: Profile, baseline: Baseline, extent: Extent, side: Side) -> F64?
    fails Problem {
  top = extent.top
  height = excess(profile, baseline, top)
  if height <= 0.0 { return none }

  half = height / 2.0
  var inner = height
  for steps in 1..=side.distance(top, extent.foot(side)) {
    outer = excess(profile, baseline, side.step(top, steps))
    if outer <= half {
      // An infinite drop would give a finite crossing, in the wrong place.
      drop = inner - outer
      if not drop.is_finite() { fail :overflow(top) }
      return F64(steps - 1) + (inner - half) / drop
    }

    inner = outer
  }

  none
}

// This is the trapezoid rule, in which each foot counts half.
fn area(profile: Profile, extent: Extent, baseline: Baseline) -> F64 {
  var total = 0.0
  for position in extent.left_foot..=extent.right_foot {
    weight = if extent.left_foot < position < extent.right_foot { 1.0 } else { 0.5 }
    total += weight * (profile.reading(position) - baseline.at(position))
  }

  total
}
