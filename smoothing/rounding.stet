// How much of a series with no noise has to be put down to rounding.
//
// A sample is usually rounded in proportion to its own size. But a polynomial's terms cancel near
// its roots, so that `0.1 * i - 15.0` is as far off beside zero as it is at its ends. Allowing that
// much in every series would let one huge sample flatten all the small peaks.
import ./kernel { Kernel, Tolerance }
import ./series { Series }

// Returns the size of the largest sample if the whole series follows one polynomial of this degree,
// to within that sample's rounding. Otherwise it returns zero.
pub fn scale(series: Series, degree: Size) -> F64 {
  largest_index = series.values.find_max_by(value => value.abs()) else return 0.0
  largest = series.values[largest_index].abs()

  // Any smooth curve is a polynomial from close up, so it has to be one at every stride.
  (order, size) = (degree + 1, series.values.size)
  var stride = 1
  while stride * order < size {
    if not derivative_vanishes(series, order, 0, size, stride, largest) { return 0.0 }

    // Beyond a long gap, a lone huge sample only shows at a long stride, which has to land on it.
    start = max(largest_index - order * stride, largest_index % stride)
    end = min(largest_index + order * stride + 1, size)
    if not derivative_vanishes(series, order, start, end, stride, largest) { return 0.0 }
    stride *= 2
  }

  largest
}

// Takes one in each `stride` of the present samples `start..end`, and returns whether the
// derivative of this order could be zero in every run of `order + 1` of those.
fn derivative_vanishes(
  series: Series,
  order: Size,
  start: Size,
  end: Size,
  stride: Size,
  largest: F64,
) -> Bool {
  count = (end - start).ceil_div(stride)
  positions = List.filled_by(count, index => series.positions[start + index * stride])

  // Everything is halved, so that the distance between two samples can't overflow.
  values = List.filled_by(count, index => series.values[start + index * stride] / 2.0)
  tolerance = Tolerance { noise: 0.0, sample_reach: 0.0, rounding_scale: largest / 2.0 }

  var pattern = List<Int>(), kernels = List<Kernel>()
  for last in order..count {
    first = last - order
    offsets = positions[first..=last].map(position => position - positions[first])
    if offsets != pattern {
      kernels = kernel.derive(offsets, order, [order])
      pattern = offsets
    }

    derivative = kernels[0].apply(values[first..=last], values[first], tolerance)
    if not (derivative.low <= 0.0 <= derivative.high) { return false }
  }

  true
}
