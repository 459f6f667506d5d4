// Works out the result at one position of a series.
import ../problem { Problem }
import ./kernel { Kernel }
import ./options { Options }
import ./series { Series }
import ./window as windows { Window }

// The result at one position. The derivatives are in the order in which they were requested.
pub data Point { value: F64, derivatives: List<F64>, window: Window }

pub type Smoother {
  series: Series,
  options: Options,

  // The value's order, which is 0, and then those of the derivatives.
  orders: List<Size>,
  stencil: Stencil,
}

// A size of window, with the kernels that most positions share: those for a centered window without
// gaps. It has none if there can't be such a fit.
type Stencil { size: Size, centered: List<Kernel>? }

// The options have to be valid.
pub fn Smoother.new(take series: Series, take options: Options) -> Smoother {
  orders: List<Size> = [0] + options.derivatives
  stencil = Stencil.new(options.max_window, series.size(), options.degree, orders)
  Smoother { series, options, orders, stencil }
}

fn Stencil.new(size: Size, series_size: Size, degree: Size, orders: [Size]) -> Stencil {
  if size <= degree or size > series_size { return Stencil { size, centered: none } }
  offsets = List.filled_by(size, index => index - size / 2)
  Stencil { size, centered: kernel.derive(offsets, degree, orders) }
}

// Returns none if the position has too few present neighbors.
pub fn Smoother.point(self, position: Size) -> Point? fails Problem {
  neighborhood = @options.neighborhood_size()
  if not @series.has_enough_neighbors(position, neighborhood, @options.degree) { return none }

  window = windows.around(position, @stencil.size, @series.size())
  estimates = @estimate(@stencil, window, position)
  derivatives = List.filled_by(@options.derivatives.size, index => {
    per_unit(estimates[index + 1], @options.derivatives[index], @options.spacing)
  })

  if not derivatives.all(derivative => derivative.is_finite()) { fail :overflow(position) }
  Point { value: estimates[0], derivatives, window }
}

// Returns an estimate for each order, for a spacing of 1.
fn Smoother.estimate(self, stencil: Stencil, window: Window, position: Size) -> List<F64> {
  values = @series.values_in(window)
  is_centered_and_full = window.start == position - stencil.size / 2 and values.size == stencil.size
  if is_centered_and_full and stencil.centered is some(kernels) {
    return @apply(kernels, values, position)
  }

  offsets = @series.offsets_in(window, position)
  kernels = kernel.derive(offsets, @options.degree, @orders) else fail Problem.overflow(position)
  @apply(kernels, values, position)
}

fn Smoother.apply(self, kernels: [Kernel], values: [F64], position: Size) -> List<F64> {
  baseline = @series.next_value(position)
  estimates = kernels.map(each_kernel => each_kernel.apply(values, baseline))
  if not estimates.all(estimate => estimate.is_finite()) { fail Problem.overflow(position) }
  estimates
}

// Divides once for each order, since a power of the spacing may be out of range when the result
// isn't.
fn per_unit(derivative: F64, order: Size, spacing: F64) -> F64 {
  var scaled = derivative
  for _ in 0..order { scaled /= spacing }
  scaled
}
