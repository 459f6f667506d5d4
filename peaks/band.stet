// How sure a smoothed value is.

// The values that noise and rounding leave possible at a position. Its edges may be infinite.
pub data Band { low: F64, high: F64 } where low <= high

pub fn Band.new(value: F64, standard_error: F64, significance: F64, rounding: F64) -> Band {
  reach = significance * standard_error + rounding
  Band { low: value - reach, high: value + reach }
}

// Touching isn't enough.
pub fn Band.is_clearly_above(self, other: Band) -> Bool { @low > other.high }
