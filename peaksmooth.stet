// Smooths and differentiates a noisy, evenly spaced series without flattening its peaks, and finds
// and measures those.

pub module

part margin_proofs

import ./exact/fit { derivative_at_zero, response }
import ./exact/weights
import ./peaks/band
import ./peaks/baseline
import ./peaks/feet
import ./peaks/measure
import ./peaks/profile { Profile }
import ./peaks/promises { all_stand_out, are_finite, are_in_order, are_unbroken, are_widened_from }
import ./peaks/rule as peak_rule { miss_nothing }
import ./problem
import ./smoothing/growth { is_ladder }
import ./smoothing/kernel { Tolerance }
import ./smoothing/noise
import ./smoothing/options as settings
import ./smoothing/polynomial
import ./smoothing/presence { all_finite, is_reportable, present_count }
import ./smoothing/rule { Site }
import ./smoothing/series { Series }
import ./smoothing/smoother { Smoother }
import ./smoothing/window

pub type Options = settings.Options
pub type Peak = measure.Peak
pub type Point = smoother.Point
pub type Problem = problem.Problem
pub type Weights = weights.Weights
pub type Window = window.Window

pub type Smoothed {
  // A point for each sample, or none where there were too few present neighbors.
  pub readonly points: List<Point?>,

  // The noise's standard deviation, as it was given or estimated. If there were too few samples to
  // estimate it, it's none, and the series was treated as having no noise.
  pub readonly noise: F64?,
  orders: List<Size>,

  // How far each position's band reaches for rounding, or zero where it's missing.
  band_allowances: List<F64>,
}

// Smooths a series, in which none stands for an absent sample.
pub fn smooth(samples: [F64?], options: Options = Options {}) -> Smoothed fails Problem {
  // Bad input is refused, and good input is accepted unless its arithmetic overflows.
  claim (succeeds or fails :overflow(_)) == (options.is_valid() and all_finite(samples))
  claim if succeeds { result.points.size == samples.size }

  // A position is missing exactly when it has too few present neighbors.
  spec neighborhood = min(options.neighborhood else (2 * options.degree + 3), options.max_window)
  claim if succeeds {
    every position, point in result.points {
      (point is not none) == is_reportable(samples, position, neighborhood, options.degree)
    }
  }

  // A window holds its position and lies inside the series, and every number is finite.
  claim if succeeds {
    every position, point in result.points {
      if point is some(found) {
        found.window.start <= position < found.window.end <= samples.size
          and found.value.is_finite()
          and found.standard_error.is_finite()
          and found.derivatives.all(x => x.is_finite())
          and found.derivatives.size == options.derivatives.size
      }
    }
  }

  // The sizes rise from min_window to max_window. Each window stops growing at the first size that
  // disagrees with the smaller ones, and the value, its standard error and the derivatives are read
  // from that window. A window of one sample has the noise as its standard error, and the
  // derivatives of the smallest that can be fitted.
  spec sizes = growth.sizes(options.min_window, options.max_window, samples.size)
  spec used_noise = options.noise else estimate_noise(samples)
  spec tolerance = Tolerance {
    noise: used_noise else 0.0,
    sample_reach: options.threshold * (used_noise else 0.0),
    precision: polynomial.precision(Series.new(samples), options.degree),
  }

  claim if succeeds {
    is_ladder(sizes, options.min_window, options.max_window, samples.size)
  }

  claim if succeeds { identical(result.noise, used_noise) }
  claim if succeeds {
    every position, point in result.points {
      if point is some(found) {
        Site { samples, options, tolerance, position }.gives(found, sizes)
      }
    }
  }

  // An overflow is only reported if the noise estimate has one, or a point that's due has one.
  claim if fails :overflow(position) {
    (options.noise is none and estimate_noise(samples) fails :overflow(_))
      or (is_reportable(samples, position, neighborhood, options.degree) and any due: Point {
        Site { samples, options, tolerance, position }.gives(due, sizes)
          and (not due.value.is_finite()
            or not due.standard_error.is_finite()
            or due.derivatives.any(x => not x.is_finite()))
      })
  }

  options.validate()
  series = Series.new(samples)
  deviation = options.noise else noise.estimate(series)
  fitter = Smoother.new(series, options, deviation else 0.0)
  var points = List<Point?>(), band_allowances = List.filled(samples.size, 0.0)
  points.reserve(samples.size)
  prove fitter.sizes() == sizes
  prove identical(fitter.tolerance, tolerance)
  for position in 0..samples.size {
    outcome = fitter.point(position) else {
      points.push(none)
      continue
    }

    if not outcome.point.is_finite() { fail :overflow(position) }
    band_allowances[position] = outcome.band_allowance
    points.push(outcome.point)
  }

  Smoothed { points, noise: deviation, orders: options.derivatives, band_allowances }
}

// Returns the smoothed series.
pub fn Smoothed.values(self) -> List<F64?> { @points.map(point => point?.value) }

// Returns the standard error of each smoothed value.
pub fn Smoothed.standard_errors(self) -> List<F64?> { @points.map(point => point?.standard_error) }

// Returns the window that was used at each position.
pub fn Smoothed.windows(self) -> List<Window?> { @points.map(point => point?.window) }

// Returns a derivative at each position. Its order has to be one that was requested.
pub fn Smoothed.derivative(self, order: Size) -> List<F64?> {
  index = @orders.find(order) else panic("this derivative wasn't in Options.derivatives")
  @points.map(point => point.map(present => present.derivatives[index]))
}

// `samples` has to be the series that was smoothed.
fn Smoothed.profile(self, samples: [F64?]) -> Profile {
  Profile { samples, points: @points, band_allowances: @band_allowances }
}

// Smooths a series, and returns its peaks in order of position. A peak has to stand out on both
// sides by `significance` standard errors of its top, plus as many of its valley. To take in a
// tail, each foot then moves outward by `margin` positions, but not past a missing position, the
// series' end or another peak's foot.
pub fn find_peaks(
  samples: [F64?],
  options: Options = Options {},
  significance: F64 = 5.0,
  margin: Size = 0,
) -> List<Peak> fails Problem {
  // What smoothing refuses is refused alike. Otherwise only the significance or an overflow can be.
  claim if smooth(samples, options) fails problem { fails problem }
  claim if smooth(samples, options) succeeds {
    if significance.is_finite() and significance >= 0.0 {
      succeeds or fails :overflow(_)
    } else {
      fails :bad_significance
    }
  }

  // No area counts twice, and every measure is finite.
  spec smoothed = smooth(samples, options)
  claim if succeeds {
    are_unbroken(result, smoothed.points) and are_in_order(result)
  }

  claim if succeeds { are_finite(result) }

  // Every peak stands out, and not by filled values alone. No peak is missed.
  spec bands = band.around_each(smoothed.profile(samples), significance)
  claim if succeeds { all_stand_out(result, bands, samples, margin) }
  claim if succeeds {
    miss_nothing(result.map(peak => peak.top), bands, samples, 0, samples.size)
  }

  // The margin has no say in where the tops and feet are found. It only moves the feet afterward.
  spec found = feet.find(smoothed.profile(samples), significance)
  claim if succeeds { are_widened_from(result, found, margin) }

  profile = smooth(samples, options).profile(samples)
  if not settings.is_magnitude(significance) { fail :bad_significance }

  extents = feet.widened(feet.find(profile, significance), margin)
  baselines = baseline.under_each(profile, extents)
  List.filled_by(
    extents.size,
    i => measure.peak(profile, extents[i], baselines[i], options.spacing),
  )
}

// Estimates the standard deviation of the noise, which is taken to be independent from sample to
// sample, and alike all along the series. Returns none if fewer than twenty samples are present.
pub fn estimate_noise(samples: [F64?]) -> F64? fails Problem {
  claim (succeeds or fails :overflow(_)) == all_finite(samples)
  claim if succeeds { (result is none) == (present_count(samples) < 20) }
  claim if fails :overflow(_) { present_count(samples) >= 20 }

  noise.estimate(Series.new(samples))
}

// Returns the exact Savitzky-Golay weights for samples at `offsets` from a position. Multiplying
// each sample by its weight and adding them up gives the value of the best-fitting polynomial at
// that position, or one of its derivatives, for a spacing of 1. The offsets may be lopsided, have
// gaps and come in any order.
pub fn exact_weights(offsets: [Int], degree: Size, derivative: Size = 0) -> Weights fails Problem {
  claim fails == (derivative > degree or Set.of(offsets).size <= degree)
  claim if succeeds {
    result.numerators.size == offsets.size and result.denominator.value() > 0
  }

  // Smoothing weights sum to one, and a derivative's sum to zero.
  claim if succeeds {
    result.numerators.sum(n => n.value())
      == if derivative == 0 { result.denominator.value() } else { 0 }
  }

  // They give the right answer for each power up to the degree, and so for any such polynomial.
  claim if succeeds {
    every power in 0..=degree {
      response(result.numerators.map(n => n.value()), offsets, power)
        == derivative_at_zero(power, derivative) * result.denominator.value()
    }
  }

  // They're the least-squares weights: no others that do so have a smaller sum of squares.
  claim if succeeds {
    weights.ratios(result).is_least_squares(offsets, degree, derivative)
  }

  weights.derive(offsets, degree, derivative)
}
