// A series with its absent samples squeezed out, so that any stretch of it is one slice.
import ../problem { Problem }

pub type Series {
  // The present samples, and the position of each.
  pub readonly values: List<F64>,
  pub readonly positions: List<Size>,
}

pub fn Series.new(samples: [F64?]) -> Series fails Problem {
  var values = List<F64>(), positions = List<Size>()
  for position, sample in samples {
    if sample is some(value) {
      if not value.is_finite() { fail :not_finite(position) }
      values.push(value)
      positions.push(position)
    }
  }

  Series { values, positions }
}
