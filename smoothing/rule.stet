// What `smooth` should give at one position, in terms of the caller's samples and options. Only
// claims use it.
import ./growth { Estimate, Trial, keeps, overlaps }
import ./kernel { Tolerance }
import ./options { Options }
import ./presence { can_fit, present_offsets, present_values, window_end, window_start }
import ./smoother { Point }

// A position, and all that its result depends on.
pub data Site { samples: [F64?], options: Options, tolerance: Tolerance, position: Size }

// Whether the point comes from the size at which the window has to stop growing.
pub spec fn Site.gives(self, point: Point, sizes: [Size]) -> Bool {
  (any last in 0..sizes.size { @stops_at(sizes, last) and @is_read_from(point, sizes[last]) })
    or any first in 0..sizes.size {
      @stops_at_sample(sizes, first) and @is_the_sample(point, sizes[first])
    }
}

// The first size that can be fitted already disagrees with the position's own sample.
pub spec fn Site.stops_at_sample(self, sizes: [Size], first: Int) -> Bool {
  0 <= first < sizes.size
    and (every step in 0..=first {
      can_fit(@samples, @position, sizes[step], @options.degree) == (step == first)
    })
    and not keeps(@own_sample(), @estimates(sizes[first]))
}

// Each size up to the last agrees with the smaller ones, and the next, if there is one, doesn't.
pub spec fn Site.stops_at(self, sizes: [Size], last: Int) -> Bool {
  0 <= last < sizes.size
    and can_fit(@samples, @position, sizes[last], @options.degree)
    and (every step in 0..=last { @agrees_with_smaller(sizes, step) })
    and (last + 1 == sizes.size or not @agrees_with_smaller(sizes, last + 1))
}

// A size that has too few samples has no say, apart from the position's own sample.
pub spec fn Site.agrees_with_smaller(self, sizes: [Size], step: Int) -> Bool {
  0 <= step < sizes.size
    and (if can_fit(@samples, @position, sizes[step], @options.degree) {
      keeps(@own_sample(), @estimates(sizes[step]))
    })
    and every smaller in 0..step {
      if can_fit(@samples, @position, sizes[smaller], @options.degree) {
        overlaps(@estimates(sizes[smaller]), @estimates(sizes[step]))
      }
    }
}

// The window of size 1, unless the caller has ruled it out or its sample is absent.
pub spec fn Site.own_sample(self) -> Estimate? {
  if @options.min_window > 1 or @position >= @samples.size { return none }
  sample = @samples[@position] else return none
  kernel.of_sample(sample, @tolerance)
}

// Whether the point has the window of this size, and all of its numbers are that window's.
pub spec fn Site.is_read_from(self, point: Point, size: Int) -> Bool {
  estimates = @estimates(size)
  point.window.start == window_start(@samples, @position, size)
    and point.window.end == window_end(@samples, @position, size)
    and @has_derivatives(point, estimates)
    and identical(point.value, estimates[0].value)
    and identical(point.standard_error, estimates[0].standard_error)
}

// Whether the point is its own sample, with the derivatives from the window of this size.
pub spec fn Site.is_the_sample(self, point: Point, size: Int) -> Bool {
  point.window.start == @position
    and point.window.end == @position + 1
    and @position < @samples.size
    and identical(some(point.value), @samples[@position])
    and identical(point.standard_error, @tolerance.noise)
    and @has_derivatives(point, @estimates(size))
}

spec fn Site.has_derivatives(self, point: Point, estimates: [Estimate]) -> Bool {
  point.derivatives.size == @options.derivatives.size
    and estimates.size == 1 + @options.derivatives.size
    and every i, order in @options.derivatives {
      identical(
        point.derivatives[i],
        if order == 0 {
          point.value
        } else {
          divided(estimates[i + 1].value, @options.spacing, order)
        },
      )
    }
}

pub spec fn divided(x: F64, divisor: F64, times: Int) -> F64 {
  if times <= 0 { x } else { divided(x, divisor, times - 1) / divisor }
}

// What the window of this size gives, for the value and then for each requested derivative. Its
// weights are derived afresh for its own present samples.
pub spec fn Site.estimates(self, size: Int) -> [Estimate] {
  opaque
  start = window_start(@samples, @position, size)
  end = window_end(@samples, @position, size)
  offsets = present_offsets(@samples, start, end, @position)
  origin = present_values(@samples, @position, @samples.size).first() else return []
  orders = [0] + @options.derivatives
  if orders.size > Size.max_items() { return [] }
  kernels = kernel.derive(offsets, @options.degree, orders)
  kernel.apply_all(kernels, present_values(@samples, start, end), origin, @tolerance)
}

// What `grow` accepts, starting from the first size that can be fitted, ends where the rule says.
pub proof fn growth_stops_at(site: Site, sizes: [Size], first: Size, accepted: [Trial]) {
  spec end = first + accepted.size

  require sizes.is_sorted(), first < end <= sizes.size
  require every step in 0..=first {
    can_fit(site.samples, site.position, sizes[step], site.options.degree) == (step == first)
  }

  require every i, trial in accepted {
    identical(trial.estimates, site.estimates(sizes[first + i]))
  }

  require every i, trial in accepted {
    every earlier in 0..i { overlaps(accepted[earlier].estimates, trial.estimates) }
  }

  require every trial in accepted { keeps(site.own_sample(), trial.estimates) }
  require end == sizes.size
    or not keeps(site.own_sample(), site.estimates(sizes[end]))
    or any trial in accepted { not overlaps(trial.estimates, site.estimates(sizes[end])) }

  claim site.stops_at(sizes, end - 1)

  // A larger window holds the first one, so it can be fitted too.
  prove every step in first..sizes.size {
    can_fit(site.samples, site.position, sizes[step], site.options.degree)
  }

  prove every step in 0..end { site.agrees_with_smaller(sizes, step) }
}
