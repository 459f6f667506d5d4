import math
import peaksmooth { Options, Problem, Window, estimate_noise, exact_weights, smooth }
import ./checks { expect_all_near }
import ./signals { fixed, repeated, sampled, with_gaps, with_noise, zeros }

test "one size of window is the classic filter, ends included" {
  smoothed = smooth([2.0, 2.0, 5.0, 2.0, 1.0, 0.0, 1.0, 4.0, 9.0], fixed(5))
  expect_all_near(smoothed.values(), [1.66, 3.17, 3.54, 2.86, 0.66, 0.17, 1.0, 4.0, 9.0], 0.005)
  expect smoothed.windows().map(window => window?.start) == [0, 0, 0, 1, 2, 3, 4, 4, 4]
}

test "a standard error is the noise times the root of the sum of the squared weights" {
  spike: List<F64?> = [0.0, 0.0, 35.0, 0.0, 0.0]
  errors = smooth(spike, Options { ..fixed(5), noise: 2.0 }).standard_errors()
  expect_all_near(errors, [1.88225, 1.21890, 1.39386, 1.21890, 1.88225], 5e-6)
  expect smooth(spike, fixed(5)).standard_errors() == [0.0, 0.0, 0.0, 0.0, 0.0]
  expect smooth(spike, Options { noise: 2.0 }).standard_errors()[2] == 2.0
}

test "a window of 1 has the noise as its standard error, at any threshold" {
  options = Options { degree: 1, noise: 2.0, threshold: each(0.0, 2.0) }
  smoothed = smooth([0.0, 0.0, 35.0, 0.0, 0.0, none], options)
  expect smoothed.windows()[2] == Window { start: 2, end: 3 }
  expect smoothed.standard_errors()[2] == 2.0
  expect smoothed.standard_errors()[5] is none
}

test "a standard error that overflows is refused" {
  samples: List<F64?> = [1.0, 1.0, none, none, none, 1.0]
  expect smooth(samples, Options { noise: 1e308 }) succeeds  // The gap's weights give 1.6e308.
  expect smooth(samples, Options { noise: 1.2e308 }) fails :overflow(2)
}

test "at degrees beyond the model's, a point is the exact weights applied to its window" {
  degree = each(5, 8, 12)
  samples = with_gaps(with_noise(zeros(40), 1.0), 0.05)
  points = smooth(samples, Options { degree, derivatives: [1, degree], max_window: 25 }).points
  for position, point in points {
    found = point else panic("the gaps are short")
    window = List.filled_by(found.window.size(), i => found.window.start + i)
    offsets = window.filter(at => samples[at] is not none).map(at => at - position)
    values = window.filter_map(at => samples[at])
    estimates = [found.value] + found.derivatives
    for index, order in [0, 1, degree] {
      exact = exact_weights(offsets, degree, order)
      weights = exact.numerators.filter_map(n => n.divide_to_float(exact.denominator))
      expect estimates[index].is_near(math.dot(weights, values), 1e-9)
    }
  }
}

test "a cubic keeps its values and derivatives, at the ends and across gaps" {
  spacing = each(0.25, -2.0)
  var samples = sampled(60, i => (i * spacing).powi(3) - 4.0 * i * spacing)
  complete = copy samples
  for position in [1, 20, 21, 22, 58] { samples[position] = none }
  smoothed = smooth(samples, Options { degree: 3, derivatives: [3, 1, 2], spacing, max_window: 21 })
  expect_all_near(smoothed.values(), complete, 1e-8)
  expect_all_near(smoothed.derivative(1), sampled(60, i => 3.0 * (i * spacing).powi(2) - 4.0), 1e-8)
  expect_all_near(smoothed.derivative(2), sampled(60, i => 6.0 * i * spacing), 1e-8)
  expect_all_near(smoothed.derivative(3), sampled(60, _ => 6.0), 1e-8)
}

test "a constant comes back bit for bit, with no slope" {
  level = each(0.1, 1e15 + 0.5, F64.max_value())
  smoothed = smooth(with_gaps(sampled(150, _ => level), 0.1), Options { derivatives: [1] })
  expect smoothed.points.count(point => point is not none) > 140
  for point in smoothed.points {
    if point is some(found) { expect found.value == level and found.derivatives == [0.0] }
  }
}

// Each character is a position, with # for one that's present.
fn reported(pattern: Str, options: Options = Options {}) -> Text {
  samples = pattern.bytes.map(mark => if mark == '#' { some(1.0) } else { none })
  smooth(samples, options).points.map(point => if point is none { "." } else { "#" }).join("")
}

test "a short gap is filled, and a long one is left missing" {
  expect reported("#####...#####") == "#############"
  expect reported("#####....#####") == "#####....#####"
  expect reported("#####....#####", Options { neighborhood: 9 }) == "##############"
}

test "nothing is made up beyond the first and last samples" {
  expect reported("..#######.") == "..#######."
}

test "a present sample with too few neighbors is missing" {
  expect reported("####......#......####") == "####.............####"
  expect reported(each("##", "#.", "..")) == ".."
  expect reported("") == ""
  expect reported("#", Options { degree: 0 }) == "#"
}

test "a window is never longer than the series" {
  windows = smooth([1.0, 2.0, 3.0, 4.0], fixed(1_000_000_000_001)).windows()
  expect windows.all(window => window == Window { start: 0, end: 4 })
}

test "options that make no sense are refused" {
  expect smooth([], Options { derivatives: [1, 3] }) fails :derivative_above_degree(3)
  expect smooth([], Options { spacing: each(0.0, F64.nan(), F64.infinity()) }) fails :bad_spacing
  expect smooth([], Options { threshold: each(-1.0, F64.nan()) }) fails :bad_threshold
  expect smooth([], Options { noise: each(-1.0, F64.infinity()) }) fails :bad_noise
  expect smooth([], Options { min_window: 7, max_window: 5 }) fails :min_window_above_max
  expect smooth([], Options { min_window: 0 }) fails :even_window(0)
  expect smooth([], Options { max_window: 10 }) fails :even_window(10)
  expect smooth([], Options { neighborhood: 4 }) fails :even_window(4)
  expect smooth([], Options { degree: 5, max_window: 5 }) fails :window_too_small(5)
  expect smooth([], Options { neighborhood: 1 }) fails :window_too_small(1)
}

test "a neighborhood has to be odd, even if it's cut to the largest window" {
  size = each(8, 100, 102, 1000)
  expect smooth([], Options { neighborhood: size }) fails :even_window(size)
  expect smooth([], Options { neighborhood: size + 1 }) succeeds
}

test "a neighborhood that's cut fills only the gaps that its new size allows" {
  options = Options { neighborhood: 103, max_window: 9 }
  expect reported("#####....#####.....#####", options) == "##############.....#####"
}

test "a result that isn't finite is refused" {
  expect smooth([1.0, F64.nan(), 3.0]) fails :not_finite(1)
  expect smooth([1e308, -1e308, 1e308], Options { min_window: 3 }) fails :overflow(0)
  expect smooth([0.0, 1e10, 2e10], Options { derivatives: [1], spacing: 1e-300 }) fails :overflow(0)
}

test "a window stops short of a size whose estimate overflows" {
  smoothed = smooth([-1e308, -0.5e308, 0.0, 0.5e308, 1e308], Options { noise: 0.0 })
  expect smoothed.windows()[0] == Window { start: 0, end: 3 }
  expect smoothed.values()[0] == -1e308
  expect smooth([1e308, -1e308, 1e308]).values() == [1e308, -1e308, 1e308]
}

test "a window stops short of an overflow, even when its interval reaches infinity" {
  extreme = each(F64.max_value(), -F64.max_value())
  samples = sampled(20, x => if 8.0 <= x < 13.0 { extreme } else { 1.0 })
  expect smooth(samples).values() == samples
}

type Halves = Int where -2 <= it <= 2

test "allowing larger windows never gets a series refused" (
  readings: List<Halves>,
  degree: Small,
  has_slope: Bool,
) {
  samples = readings.map(n => some(F64(n) * (F64.max_value() / 2.0)))
  size = 2 * degree.ceil_div(2) + 1
  derivatives: List<Size> = if has_slope { [min(degree, 1)] } else { [] }
  smallest = Options { ..fixed(size), degree, derivatives, noise: each(0.0, 1e308) }
  _ = smooth(samples, smallest) catch :overflow(_) { return }
  expect smooth(samples, Options { ..smallest, max_window: 19 }) succeeds
}

test "the largest options are handled without a panic" {
  largest = 1 << 56
  expect smooth([1.0], Options { degree: largest }) fails :window_too_small(101)
  expect smooth([1.0], Options { degree: largest - 2, max_window: largest - 1 }).values() == [none]
  options = Options {
    max_window: largest - 1,
    neighborhood: largest - 1,
    threshold: F64.max_value(),
  }

  expect smooth([1.0, 1.0, none, 1.0], options).values() == [1.0, 1.0, 1.0, 1.0]
}

type Exponent = Int where -1074 <= it <= 300
type Small = Int where 0 <= it <= 8

// The claims leave out panics, and don't say how large a sample has to be to overflow.
test "samples up to 1e100 are accepted, at degrees up to 8 and with any gaps" (
  readings: List<(i32, Exponent)?>,
  degree: Small,
  radii: (Small, Small, Small?),
) {
  samples = readings.map(reading => reading.map(((n, exponent)) => F64(n).ldexp(exponent)))
  expect estimate_noise(repeated(samples, 5)) succeeds

  (smallest, extra, reach) = radii
  least_radius = degree.ceil_div(2)
  options = Options {
    degree,
    derivatives: [degree, degree / 2],
    spacing: each(1e-10, -1e10),
    min_window: 2 * smallest + 1,
    max_window: 2 * (max(smallest, least_radius) + extra) + 1,
    neighborhood: reach.map(radius => 2 * (least_radius + radius) + 1),
  }

  expect smooth(samples, options) succeeds
}

test "a refusal's message names what to change" {
  expect "{Problem.not_finite(4)}" == "sample 4 isn't finite. Pass none for an absent sample"
  expect "{Problem.even_window(102)}" == "a window's size has to be odd, and 102 isn't"
  expect "{Problem.derivative_above_degree(3)}" == "derivative 3 needs a degree of at least 3"
  expect "{Problem.bad_spacing}".starts_with("spacing")
  expect "{Problem.bad_threshold}".starts_with("threshold")
  expect "{Problem.bad_noise}".starts_with("noise")
}
