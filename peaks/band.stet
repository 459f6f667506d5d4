// How sure each smoothed value is.
import ../smoothing/smoother { Point }

// The values that noise and rounding leave possible at a position. Its edges may be infinite.
pub data Band { low: F64, high: F64 } where low <= high

// Touching isn't enough.
pub fn Band.is_clearly_above(self, other: Band) -> Bool { @low > other.high }

// A smoothed value, and how far its band reaches for noise and for rounding.
type Level { value: F64, spread: F64, allowance: F64 }

// Returns a band for each point, given how far each has to reach for rounding.
pub fn around_each(
  samples: [F64?],
  points: [Point?],
  allowances: [F64],
  significance: F64,
) -> List<Band?> {
  claim result.size == points.size
  claim every position, band in result { (band is none) == (points[position] is none) }

  // Positions that tie share a level, or their last bits would choose between them.
  var levels = List<Level>(), indexes = List<Size?>()
  var stretch_indexes = List<Size>()  // A tie never crosses a missing position.
  var last_sample = 0
  for position, entry in points {
    invariant indexes.size == position
    invariant every i, index in indexes { (index is none) == (points[i] is none) }

    point = entry else {
      indexes.push(none)
      stretch_indexes.clear()
      continue
    }

    spread = significance * point.standard_error
    own = Level { value: point.value, spread, allowance: allowances[position] }

    // The search passes over gaps, so the sample before this one is its neighbor there.
    nearby = stretch_indexes.last_items(position - min(point.window.start, last_sample))
    index = nearby.first_where(other => own.ties_with(levels[other])) else levels.size
    if index == levels.size { levels.push(own) }

    // A level keeps its smallest allowance, so that a huge one doesn't spread along the series.
    levels[index].allowance = min(levels[index].allowance, own.allowance)
    indexes.push(index)
    stretch_indexes.push(index)
    if samples[position] is not none { last_sample = position }
  }

  indexes.map(entry => entry.map(index => levels[index].band()))
}

// The smaller allowance decides, or a huge one would tie with anything.
fn Level.ties_with(self, other: Level) -> Bool {
  @value.is_near(other.value, min(@allowance, other.allowance))
    and @spread.is_near(other.spread, 4.0 * F64.epsilon() * @spread)
}

fn Level.band(self) -> Band {
  reach = @spread + @allowance
  Band { low: @value - reach, high: @value + reach }
}
