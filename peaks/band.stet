// How sure each smoothed value is.
import ../smoothing/smoother { Point }
import ./ties { Draft, Ties }

// The values that noise and rounding leave possible at a position. Its edges may be infinite.
pub data Band { low: F64, high: F64 } where low <= high

// Touching isn't enough.
pub fn Band.is_clearly_above(self, other: Band) -> Bool { @low > other.high }

// Returns a band for each point, given how far each has to reach for rounding.
pub fn around_each(
  samples: [F64?],
  points: [Point?],
  allowances: [F64],
  significance: F64,
) -> List<Band?> {
  claim result.size == points.size
  claim every position, band in result { (band is none) == (points[position] is none) }

  var bands = List<Band?>(), stretch = Ties.new()
  bands.reserve(points.size)
  for position, entry in points {
    invariant bands.size + stretch.indexes.size == position
    invariant every i, band in bands { (band is none) == (points[i] is none) }
    invariant every i in bands.size..position { points[i] is not none }

    if entry is some(point) {
      noise_reach = significance * point.standard_error
      own = Draft { value: point.value, noise_reach, allowance: allowances[position] }
      stretch.add(own, ties.nearby_count(samples, position, point.window))
    } else {
      stretch.end_stretch(edit bands)
      bands.push(none)
    }
  }

  stretch.end_stretch(edit bands)
  bands
}
