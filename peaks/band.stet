// How sure each smoothed value is.
import ./profile { Profile }
import ./ties { Draft, Ties }

// The values that noise and rounding leave possible at a position. Its edges may be infinite.
pub data Band { low: F64, high: F64 } where low <= high

// Touching isn't enough.
pub fn Band.is_clearly_above(self, other: Band) -> Bool { @low > other.high }

// Returns a band for each point.
pub fn around_each(profile: Profile, significance: F64) -> List<Band?> {
  claim result.size == profile.points.size
  claim every position, band in result { (band is none) == (profile.points[position] is none) }

  var bands = List<Band?>(), stretch = Ties.new()
  bands.reserve(profile.points.size)
  for position, entry in profile.points {
    invariant bands.size + stretch.indexes.size == position
    invariant every i, band in bands { (band is none) == (profile.points[i] is none) }
    invariant every i in bands.size..position { profile.points[i] is not none }

    if entry is some(point) {
      noise_reach = significance * point.standard_error
      own = Draft { value: point.value, noise_reach, allowance: profile.band_allowances[position] }
      stretch.add(own, ties.nearby_count(profile.samples, position, point.window))
    } else {
      stretch.end_stretch(edit bands)
      bands.push(none)
    }
  }

  stretch.end_stretch(edit bands)
  bands
}
