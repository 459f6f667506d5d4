// Checks whether a whole series is one polynomial, to within the rounding of its largest sample.
//
// It is if the next derivative above its degree vanishes. This is a spot check, since it only looks
// at some runs of samples, so a series that's very nearly a polynomial may pass it.
import ./kernel { Kernel, Tolerance }
import ./rounding { Precision }
import ./series { Series }

// Some of the present samples, by their indexes: `count` of them from `first` on, a stride apart.
data Selection { first: Size, stride: Size, count: Size }

// Returns how finely the series' samples are taken to be rounded.
pub fn precision(series: Series, degree: Size) -> Precision {
  largest_index = series.values.find_max_by(value => value.abs()) else return :own_size
  largest = series.values[largest_index].abs()

  // Any smooth curve is a polynomial from close up, so it has to be one at every stride.
  (order, size) = (degree + 1, series.values.size)
  var stride = 1
  while stride * order < size {
    // Beyond a long gap, a lone huge sample only shows at a long stride, which has to land on it.
    selections = [throughout(stride, size), around(largest_index, order, stride, size)]
    if not selections.all(selection => derivative_vanishes(series, selection, order, largest)) {
      return :own_size
    }

    stride *= 2
  }

  :as_coarse_as(largest)
}

// Selects from all of `size` samples, starting with the first.
fn throughout(stride: Size, size: Size) -> Selection {
  Selection { first: 0, stride, count: size.ceil_div(stride) }
}

// Selects `center` and up to `steps` more on each side, as far as `size` samples have room.
fn around(center: Size, steps: Size, stride: Size, size: Size) -> Selection {
  before = min(steps, center / stride)
  after = min(steps, (size - 1 - center) / stride)
  Selection { first: center - before * stride, stride, count: before + 1 + after }
}

fn Selection.index(self, step: Size) -> Size { @first + step * @stride }

// Whether the derivative of this order could be zero in every run of `order + 1` selected samples,
// if each is rounded as coarsely as `largest`.
fn derivative_vanishes(series: Series, selection: Selection, order: Size, largest: F64) -> Bool {
  positions = List.filled_by(selection.count, step => series.positions[selection.index(step)])

  // Everything is halved, so that the distance between two samples can't overflow.
  values = List.filled_by(selection.count, step => series.values[selection.index(step)] / 2.0)
  tolerance = Tolerance { noise: 0.0, sample_reach: 0.0, precision: :as_coarse_as(largest / 2.0) }

  var pattern = List<Int>(), kernels = List<Kernel>()
  for last in order..selection.count {
    first = last - order
    offsets = positions[first..=last].map(position => position - positions[first])
    if offsets != pattern {
      kernels = kernel.derive(offsets, order, [order])
      pattern = offsets
    }

    derivative = kernels[0].apply(values[first..=last], values[first], tolerance)
    if not (derivative.low <= 0.0 <= derivative.high) { return false }
  }

  true
}
