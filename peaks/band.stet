// How sure each smoothed value is.
import ../smoothing/smoother { Point }

// The values that noise and rounding leave possible at a position. Its edges may be infinite.
pub data Band { low: F64, high: F64 } where low <= high

// Touching isn't enough.
pub fn Band.is_clearly_above(self, other: Band) -> Bool { @low > other.high }

// A smoothed value, and how far its band reaches for noise and for rounding.
type Level { value: F64, spread: F64, rounding: F64 }

// Returns a band for each point, given how far off rounding may have left its value.
pub fn around_each(points: [Point?], roundings: [F64], significance: F64) -> List<Band?> {
  claim result.size == points.size
  claim every position, band in result { (band is none) == (points[position] is none) }

  var levels = List<Level?>()
  for position, entry in points {
    levels.push(entry.map(point => {
      spread = significance * point.standard_error
      own = Level { value: point.value, spread, rounding: roundings[position] }

      // Positions that tie get the same band, or their last bits would choose between them.
      nearby = levels[max(min(point.window.start, position - 1), 0)..]
      own.first_tie(nearby) else own
    }))
  }

  levels.map(entry => entry.map(level => level.band()))
}

fn Level.first_tie(self, others: [Level?]) -> Level? {
  for entry in others {
    if entry is some(other) and @ties_with(other) { return other }
  }

  none
}

// The smaller allowance decides, so that a huge one doesn't spread along the series.
fn Level.ties_with(self, other: Level) -> Bool {
  @value.is_near(other.value, min(@rounding, other.rounding))
    and @spread.is_near(other.spread, 4.0 * F64.epsilon() * @spread)
}

fn Level.band(self) -> Band {
  reach = @spread + @rounding
  Band { low: @value - reach, high: @value + reach }
}
