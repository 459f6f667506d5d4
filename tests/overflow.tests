// Near the limits of a number, a call gives finite results or reports an overflow, and never
// panics.
import peaksmooth { Options, Window, estimate_noise, find_peaks, smooth }
import ./checks { measures, only_peak }
import ./signals { fixed, repeated, sampled, unsmoothed, with_gaps, zeros }

test "a value or a derivative that overflows is refused" {
  expect smooth([1e308, -1e308, 1e308], Options { min_window: 3 }) fails :overflow(0)
  expect smooth([0.0, 1e10, 2e10], Options { derivatives: [1], spacing: 1e-300 }) fails :overflow(0)
}

test "a standard error that overflows is refused" {
  samples: List<F64?> = [1.0, 1.0, none, none, none, 1.0]
  expect smooth(samples, Options { noise: 1e308 }) succeeds  // The gap's weights give 1.6e308.
  expect smooth(samples, Options { noise: 1.2e308 }) fails :overflow(2)
}

test "a window stops short of a size whose estimate overflows" {
  smoothed = smooth([-1e308, -0.5e308, 0.0, 0.5e308, 1e308], Options { noise: 0.0 })
  expect smoothed.windows()[0] == Window { start: 0, end: 3 }
  expect smoothed.values()[0] == -1e308
  expect smooth([1e308, -1e308, 1e308]).values() == [1e308, -1e308, 1e308]
}

test "a window stops short of an overflow, even when its interval reaches infinity" {
  extreme = each(F64.max_value(), -F64.max_value())
  samples = sampled(20, x => if 8.0 <= x < 13.0 { extreme } else { 1.0 })
  expect smooth(samples).values() == samples
}

type Halves = Int where -2 <= it <= 2
type Small = Int where 0 <= it <= 8

test "allowing larger windows never gets a series refused" (
  readings: List<Halves>,
  degree: Small,
  has_slope: Bool,
) {
  samples = readings.map(n => some(F64(n) * (F64.max_value() / 2.0)))
  size = 2 * degree.ceil_div(2) + 1
  derivatives: List<Size> = if has_slope { [min(degree, 1)] } else { [] }
  smallest = Options { ..fixed(size), degree, derivatives, noise: each(0.0, 1e308) }
  _ = smooth(samples, smallest) catch :overflow(_) { return }
  expect smooth(samples, Options { ..smallest, max_window: 19 }) succeeds
}

test "the largest options are handled without a panic" {
  largest = 1 << 56
  expect smooth([1.0], Options { degree: largest }) fails :window_too_small(101)
  expect smooth([1.0], Options { degree: largest - 2, max_window: largest - 1 }).values() == [none]
  options = Options {
    max_window: largest - 1,
    neighborhood: largest - 1,
    threshold: F64.max_value(),
  }

  expect smooth([1.0, 1.0, none, 1.0], options).values() == [1.0, 1.0, 1.0, 1.0]
}

type Exponent = Int where -1074 <= it <= 300

// The claims leave out panics, and don't say how large a sample has to be to overflow.
test "samples up to 1e100 are accepted, at degrees up to 8 and with any gaps" (
  readings: List<(i32, Exponent)?>,
  degree: Small,
  radii: (Small, Small, Small?),
) {
  samples = readings.map(reading => reading.map(((n, exponent)) => F64(n).ldexp(exponent)))
  expect estimate_noise(repeated(samples, 5)) succeeds

  (smallest, extra, reach) = radii
  least_radius = degree.ceil_div(2)
  options = Options {
    degree,
    derivatives: [degree, degree / 2],
    spacing: each(1e-10, -1e10),
    min_window: 2 * smallest + 1,
    max_window: 2 * (max(smallest, least_radius) + extra) + 1,
    neighborhood: reach.map(radius => 2 * (least_radius + radius) + 1),
  }

  expect smooth(samples, options) succeeds
}

type Degree = Int where 0 <= it <= 3

test "any floats give finite results or a reason" (
  readings: List<F64?>,
  spacing: F64,
  degree: Degree,
) {
  samples = repeated(readings, each(1, 5))
  smoothed = smooth(samples, Options { degree, derivatives: [degree], spacing }) catch problem {
    match problem {
      :not_finite(position) => expect samples[position] is some(x) and not x.is_finite()
      :bad_spacing => expect spacing == 0.0 or not spacing.is_finite()
      :overflow(_) => {
        expect spacing.abs() < 1e-50 or samples.any(sample => sample is some(x) and x.abs() > 1e100)
      }
      else => panic("the other options are valid")
    }

    return
  }

  for point in smoothed.points {
    if point is some(found) {
      expect found.value.is_finite() and found.derivatives[0].is_finite()
      expect found.standard_error.is_finite()
    }
  }
}

test "a width or a center that overflows is refused" {
  expect find_peaks([0.0, 0.1, 0.1, 0.0], Options { spacing: 1e308 }) fails :overflow(1)
  expect find_peaks([0.0, 0.0, 0.1, 0.0], Options { spacing: 1e308 }) fails :overflow(2)

  // Only the drop from the top to a foot is too large here.
  expect find_peaks([1e308, -1e308, 1e308, -1e308, 1e308]) fails :overflow(2)
}

test "a measure that overflows is refused, and a large one that fits isn't" {
  expect find_peaks([-1e308, 1e308, -1e308]) fails :overflow(1)
  expect find_peaks([0.0, 1e308, 1e308, 0.0]) fails :overflow(1)
  expect find_peaks([0.0, 1e10, 0.0], Options { spacing: 1e300 }) fails :overflow(1)

  found = only_peak([1.5e308, 1.5e308, 1.5e308, 1.75e308, 1.5e308, 1.5e308])
  expect found.baseline == 1.5e308 and found.area == 1.75e308 - 1.5e308
}

test "a measure that only overflows with a margin is refused" {
  samples = zeros(8) + [30.0] + zeros(8) + [1e308, 1e308]
  expect find_peaks(samples, unsmoothed).size == 1
  expect find_peaks(samples, unsmoothed, margin: Size.largest()) fails :overflow(8)
}

test "any finite floats give finite peaks, or an overflow if they're huge" (
  readings: List<F64>,
  degree: Degree,
) {
  samples = with_gaps(repeated(readings.filter(x => x.is_finite()).map(x => some(x)), 3), 0.1)
  options = Options { degree, spacing: each(1e-300, -1e100), noise: each(some(0.0), none) }
  (significance, margin) = (each(0.0, 5.0, F64.max_value()), each(0, Size.largest()))
  peaks = find_peaks(samples, options, significance, margin) catch problem {
    expect problem is :overflow(_) and readings.any(x => x.abs() > 1e100)
    return
  }

  for measure in peaks.flat_map(measures) {
    if measure is some(x) { expect x.is_finite() }
  }
}
