// Works out the result at one position of a series.
import ../problem { Problem }
import ./growth { Trial }
import ./kernel { Kernel }
import ./options { Options }
import ./series { Series }
import ./window as windows { Window }

// The result at one position. The derivatives are in the order in which they were requested.
pub data Point { value: F64, derivatives: List<F64>, window: Window }

pub type Smoother {
  series: Series,
  options: Options,

  // The value's order, which is 0, and then those of the derivatives.
  orders: List<Size>,
  stencils: List<Stencil>,

  // Half the width of one sample's confidence interval.
  sample_margin: F64,
}

// A size of window, with the kernels that most positions share: those for a centered window without
// gaps. It has none if there can't be such a fit.
type Stencil { size: Size, centered: List<Kernel>? }

// The options have to be valid.
pub fn Smoother.new(take series: Series, take options: Options, noise: F64) -> Smoother {
  orders: List<Size> = [0] + options.derivatives
  var stencils = List<Stencil>()
  for size in growth.sizes(options.min_window, options.max_window) {
    stencils.push(Stencil.new(size, series.size(), options.degree, orders))
    if size >= series.size() { break }  // Every larger size would give the same window.
  }

  sample_margin = options.threshold * noise
  Smoother { series, options, orders, stencils, sample_margin }
}

fn Stencil.new(size: Size, series_size: Size, degree: Size, orders: [Size]) -> Stencil {
  if size <= degree or size > series_size { return Stencil { size, centered: none } }
  offsets = List.filled_by(size, index => index - size / 2)
  Stencil { size, centered: kernel.derive(offsets, degree, orders) }
}

// Returns none if the position has too few present neighbors.
pub fn Smoother.point(self, position: Size) -> Point? fails Problem {
  neighborhood = @options.neighborhood_size()
  if not @series.has_enough_neighbors(position, neighborhood, @options.degree) { return none }

  accepted = growth.grow(@stencils.size, step => @trial(@stencils[step], position))
  chosen = accepted.last() else panic("the largest window holds the neighborhood")
  derivatives = List.filled_by(@options.derivatives.size, index => {
    per_unit(chosen.estimates[index + 1].value, @options.derivatives[index], @options.spacing)
  })

  if not derivatives.all(derivative => derivative.is_finite()) { fail :overflow(position) }
  Point { value: chosen.estimates[0].value, derivatives, window: chosen.window }
}

// Fits one size of window, for a spacing of 1. Returns none if the window has too few samples.
fn Smoother.trial(self, stencil: Stencil, position: Size) -> Trial? fails Problem {
  window = windows.around(position, stencil.size, @series.size())
  if not @series.supports(window, position, @options.degree) { return none }

  is_centered = window.start == position - stencil.size / 2
  is_full = @series.values_in(window).size == stencil.size
  if is_centered and is_full and stencil.centered is some(kernels) {
    return @apply(kernels, window, position)
  }

  offsets = @series.offsets_in(window, position)
  kernels = kernel.derive(offsets, @options.degree, @orders) else fail :overflow(position)
  @apply(kernels, window, position)
}

fn Smoother.apply(self, kernels: [Kernel], window: Window, position: Size) -> Trial fails Problem {
  values = @series.values_in(window)
  baseline = @series.next_value(position)
  estimates = kernels.map(each_kernel => each_kernel.apply(values, baseline, @sample_margin))
  if not estimates.all(estimate => estimate.value.is_finite()) { fail :overflow(position) }
  Trial { window, estimates }
}

// Divides once for each order, since a power of the spacing may be out of range when the result
// isn't.
fn per_unit(derivative: F64, order: Size, spacing: F64) -> F64 {
  var scaled = derivative
  for _ in 0..order { scaled /= spacing }
  scaled
}
