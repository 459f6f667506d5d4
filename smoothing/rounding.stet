// How much of a series with no noise has to be put down to rounding.
//
// A sample is usually rounded in proportion to its own size. But a polynomial's terms cancel near
// its roots, so that `0.1 * i - 15.0` is as far off beside zero as it is at its ends. Allowing that
// much in every series would let one huge sample flatten all the small peaks.
import ./kernel { Kernel, Tolerance }
import ./series { Series }

// Returns the size of the largest sample if the whole series follows one polynomial of this degree,
// to within that sample's rounding. Otherwise it returns zero.
pub fn scale(series: Series, degree: Size) -> F64 {
  var largest = 0.0
  for value in series.values { largest = max(largest, value.abs()) }

  // Any smooth curve is a polynomial from close up, so it has to be one at every stride.
  order = degree + 1
  var stride = 1
  while stride * order < series.values.size {
    if not derivative_vanishes(series, order, stride, largest) { return 0.0 }
    stride *= 2
  }

  largest
}

// Takes one present sample in each `stride`, and returns whether the derivative of this order could
// be zero in every run of `order + 1` of those.
fn derivative_vanishes(series: Series, order: Size, stride: Size, largest: F64) -> Bool {
  count = series.values.size.ceil_div(stride)
  positions = List.filled_by(count, index => series.positions[index * stride])

  // Everything is halved, so that the distance between two samples can't overflow.
  values = List.filled_by(count, index => series.values[index * stride] / 2.0)
  tolerance = Tolerance { noise: 0.0, sample_margin: 0.0, rounding_scale: largest / 2.0 }

  var pattern = List<Int>(), kernels = List<Kernel>()
  for last in order..count {
    first = last - order
    offsets = positions[first..=last].map(position => position - positions[first])
    if offsets != pattern {
      kernels = kernel.derive(offsets, order, [order])
      pattern = offsets
    }

    derivative = kernels[0].apply(values[first..=last], values[first], tolerance)
    if not (derivative.low <= 0.0 <= derivative.high) { return false }
  }

  true
}
