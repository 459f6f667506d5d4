// Works out the result at one position of a series.
import ./growth { Estimate, Trial }
import ./kernel { Kernel, Tolerance }
import ./options { Options }
import ./polynomial
import ./presence { full_window_has_every_offset, is_reportable, window_end, window_start }
import ./rounding { Allowance }
import ./rule { Site, divided, growth_stops_at }
import ./series { Series }
import ./window as windows { Window }

// The result at one position. The derivatives are in the order in which they were requested. The
// standard error is the value's, and leaves out the bias of smoothing.
pub data Point { value: F64, derivatives: List<F64>, window: Window, standard_error: F64 }

pub fn Point.is_finite(self) -> Bool {
  @value.is_finite() and @standard_error.is_finite() and @derivatives.all(x => x.is_finite())
}

// A point, and how far its band has to reach for rounding.
pub data Outcome { point: Point, band_allowance: F64 }

pub type Smoother {
  pub readonly series: Series,
  pub readonly options: Options,
  pub readonly tolerance: Tolerance,
  orders: List<Size>,
  stencils: List<Stencil>,
}
  claim @sizes().is_sorted()
  claim @orders == [0] + @options.derivatives
  claim every stencil in @stencils {
    if stencil.centered is some(kernels) {
      stencil.size <= @series.samples.size
        and identical(
          kernels,
          kernel.derive(centered_offsets(stencil.size), @options.degree, @orders),
        )
    }
  }

// A size of window, with the kernels that most positions share: those for a centered window without
// gaps. It has none if there can't be such a fit.
type Stencil { size: Size, centered: List<Kernel>? }

// The options have to be valid.
pub fn Smoother.new(take series: Series, take options: Options, noise: F64) -> Smoother {
  claim identical(result.series, old series) and identical(result.options, old options)

  orders: List<Size> = [0] + options.derivatives
  sizes = growth.sizes(options.min_window, options.max_window, series.size())
  stencils = sizes.map(size => Stencil.new(size, series.size(), options.degree, orders))
  tolerance = Tolerance {
    noise,
    sample_reach: options.threshold * noise,
    precision: polynomial.precision(series, options.degree),
  }

  Smoother { series, options, orders, stencils, tolerance }
}

fn Stencil.new(size: Size, series_size: Size, degree: Size, orders: [Size]) -> Stencil {
  if size <= degree or size > series_size { return Stencil { size, centered: none } }
  offsets = List.filled_by(size, index => index - size / 2)
  Stencil { size, centered: kernel.derive(offsets, degree, orders) }
}

spec fn centered_offsets(size: Size) -> [Int] { range_list(-(size / 2), size - size / 2) }

pub spec fn Smoother.sizes(self) -> [Size] { @stencils.map(stencil => stencil.size) }

pub spec fn Smoother.site(self, position: Size) -> Site {
  Site { samples: @series.samples, options: @options, tolerance: @tolerance, position }
}

// Returns none if the position has too few present neighbors. Its numbers may have overflowed.
pub fn Smoother.point(self, position: Size) -> Outcome? {
  claim (result is not none)
    == is_reportable(@series.samples, position, @options.neighborhood_size(), @options.degree)
  claim if result is some(outcome) { @site(position).gives(outcome.point, @sizes()) }

  neighborhood = @options.neighborhood_size()
  if not @series.has_enough_neighbors(position, neighborhood, @options.degree) { return none }

  first = @first_supported(position) else panic("the largest window holds the neighborhood")
  sample = @own_sample(position)
  accepted = growth.grow(sample, @stencils.size - first, step => @trial(first + step, position))
  if accepted.is_empty() {
    // The window stays at one sample. That has no slope, so the smallest fit has to supply it.
    value = @series.next_value(position)
    prove identical(some(value), @series.samples[position])
    derivatives = @derivatives(value, @trial(first, position))
    window = Window { start: position, end: position + 1 }
    point = Point { value, derivatives, window, standard_error: @tolerance.noise }
    prove @site(position).stops_at_sample(@sizes(), first)
    prove @site(position).is_the_sample(point, @sizes()[first])
    return @outcome(point, Allowance {}, position)
  }

  proof growth_stops_at(@site(position), @sizes(), first, accepted)
  chosen = accepted[accepted.size - 1]
  fit = chosen.estimates[0]
  point = Point {
    value: fit.value,
    derivatives: @derivatives(fit.value, chosen),
    window: chosen.window,
    standard_error: fit.standard_error,
  }

  prove @site(position).is_read_from(point, @sizes()[first + accepted.size - 1])
  @outcome(point, fit.allowance, position)
}

// `fit` is the allowance of the estimate that gave the value. It's zero if no fit did. Where the
// sample is absent, the next one stands in for it.
fn Smoother.outcome(self, take point: Point, fit: Allowance, position: Size) -> Outcome {
  sample = kernel.of_sample(@series.next_value(position), @tolerance)
  Outcome { point, band_allowance: rounding.of_band(fit, sample.allowance) }
}

// Returns what the window of size 1 gives, if that size is allowed and the sample is present. The
// smallest fit can't stand in for it: beside a gap or at an odd degree, that already blunts a peak.
fn Smoother.own_sample(self, position: Size) -> Estimate? {
  claim identical(result, @site(position).own_sample())

  if @options.min_window > 1 or not @series.has_sample(position) { return none }
  kernel.of_sample(@series.next_value(position), @tolerance)
}

// Returns the requested derivatives, in the caller's units. The one of order 0 is the value.
fn Smoother.derivatives(self, value: F64, fit: Trial) -> List<F64> {
  List.filled_by(@options.derivatives.size, index => {
    order = @options.derivatives[index]
    if order == 0 {
      value
    } else {
      per_unit(fit.estimates[index + 1].value, order, @options.spacing)
    }
  })
}

// Returns the first step whose window has enough samples. Each later window holds that one.
fn Smoother.first_supported(self, position: Size) -> Size? {
  @stencils.find_where(stencil => @series.supports(position, stencil.size, @options.degree))
}

// Fits one size of window, for a spacing of 1. The window has to have enough samples.
fn Smoother.trial(self, step: Size, position: Size) -> Trial {
  spec size = @stencils[step].size

  claim result.window.start <= position < result.window.end <= @series.size()
  claim result.window.start == window_start(@series.samples, position, size)
  claim result.window.end == window_end(@series.samples, position, size)

  // The shared kernels give just what new ones would.
  claim identical(result.estimates, @site(position).estimates(size))

  stencil = @stencils[step]
  window = windows.around(position, stencil.size, @series.size())
  is_centered = window.start == position - stencil.size / 2
  is_full = @series.values_in(window).size == stencil.size
  if is_centered and is_full and stencil.centered is some(kernels) {
    proof full_window_has_every_offset(@series.samples, window.start, window.end, position)
    return @apply(kernels, window, position)
  }

  offsets = @series.offsets_in(window, position)
  @apply(kernel.derive(offsets, @options.degree, @orders), window, position)
}

fn Smoother.apply(self, kernels: [Kernel], window: Window, position: Size) -> Trial {
  values = @series.values_in(window)
  origin = @series.next_value(position)
  Trial { window, estimates: kernel.apply_all(kernels, values, origin, @tolerance) }
}

// Divides once for each order, since a power of the spacing may be out of range when the result
// isn't.
fn per_unit(derivative: F64, order: Size, spacing: F64) -> F64 {
  claim identical(result, divided(derivative, spacing, order))

  var scaled = derivative
  for _ in 0..order { scaled /= spacing }
  scaled
}
