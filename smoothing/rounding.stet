// How much of a series with no noise has to be put down to rounding.
//
// A sample is usually rounded in proportion to its own size. But a polynomial's terms cancel near
// its roots, so that `0.1 * i - 15.0` is as far off beside zero as it is at its ends. Allowing that
// much in every series would let one huge sample flatten all the small peaks.
import ./kernel { Kernel, Tolerance }
import ./series { Series }

// Returns the size of the largest sample if the series follows a polynomial of this degree at every
// position, to within that sample's rounding. Otherwise it returns zero.
pub fn scale(series: Series, degree: Size) -> F64 {
  var largest = 0.0
  for value in series.values { largest = max(largest, value.abs()) }
  tolerance = Tolerance { sample_margin: 0.0, rounding_scale: largest }
  if is_polynomial(series, degree, tolerance) { largest } else { 0.0 }
}

// Whether the derivative above `degree` could be zero in every run of `degree + 2` samples.
fn is_polynomial(series: Series, degree: Size, tolerance: Tolerance) -> Bool {
  order = degree + 1
  var pattern = List<Int>(), kernels = List<Kernel>()
  for last in order..series.values.size {
    first = last - order
    offsets = series.positions[first..=last].map(position => position - series.positions[first])
    if offsets != pattern {
      kernels = kernel.derive(offsets, order, [order])
      pattern = offsets
    }

    derivative = kernels[0].apply(series.values[first..=last], series.values[first], tolerance)
    if not (derivative.low <= 0.0 <= derivative.high) { return false }
  }

  true
}
