// What a window gives: the fitted value and its derivatives.
import math
import peaksmooth { Options, Point, Window, exact_weights, smooth }
import ../checks { expect_all_near, expect_near }
import ../signals { fixed, sampled, with_gaps, with_noise, zeros }

test "one size of window is the classic filter, ends included" {
  smoothed = smooth([2.0, 2.0, 5.0, 2.0, 1.0, 0.0, 1.0, 4.0, 9.0], fixed(5))
  expect_all_near(smoothed.values(), [1.66, 3.17, 3.54, 2.86, 0.66, 0.17, 1.0, 4.0, 9.0], 0.005)
  expect smoothed.windows().map(window => window?.start) == [0, 0, 0, 1, 2, 3, 4, 4, 4]
}

test "at degrees beyond the model's, a point is the exact weights applied to its window" {
  degree = each(5, 8, 12)
  samples = with_gaps(with_noise(zeros(40), 1.0), 0.05)
  points = smooth(samples, Options { degree, derivatives: [1, degree], max_window: 25 }).points
  for position, point in points {
    found = point else panic("the gaps are short")
    window = List.filled_by(found.window.size(), i => found.window.start + i)
    offsets = window.filter(at => samples[at] is not none).map(at => at - position)
    values = window.filter_map(at => samples[at])
    estimates = [found.value] + found.derivatives
    for index, order in [0, 1, degree] {
      exact = exact_weights(offsets, degree, order)
      weights = exact.numerators.filter_map(n => n.divide_to_float(exact.denominator))
      expect estimates[index].is_near(math.dot(weights, values), 1e-9)
    }
  }
}

test "a cubic keeps its values and derivatives, at the ends and across gaps" {
  spacing = each(0.25, -2.0)
  var samples = sampled(60, i => (i * spacing).powi(3) - 4.0 * i * spacing)
  complete = copy samples
  for position in [1, 20, 21, 22, 58] { samples[position] = none }
  smoothed = smooth(samples, Options { degree: 3, derivatives: [3, 1, 2], spacing, max_window: 21 })
  expect_all_near(smoothed.values(), complete, 1e-8)
  expect_all_near(smoothed.derivative(1), sampled(60, i => 3.0 * (i * spacing).powi(2) - 4.0), 1e-8)
  expect_all_near(smoothed.derivative(2), sampled(60, i => 6.0 * i * spacing), 1e-8)
  expect_all_near(smoothed.derivative(3), sampled(60, _ => 6.0), 1e-8)
}

test "a constant comes back bit for bit, with no slope" {
  level = each(0.1, 1e15 + 0.5, F64.max_value())
  smoothed = smooth(with_gaps(sampled(150, _ => level), 0.1), Options { derivatives: [1] })
  expect smoothed.points.count(point => point is not none) > 140
  for point in smoothed.points {
    if point is some(found) { expect found.value == level and found.derivatives == [0.0] }
  }
}

test "a window is never longer than the series" {
  windows = smooth([1.0, 2.0, 3.0, 4.0], fixed(1_000_000_000_001)).windows()
  expect windows.all(window => window == Window { start: 0, end: 4 })
}

test "a window of one sample has the derivatives of the smallest fit" {
  samples: List<F64?> = [0.0, 0.0, 0.0, 9.0, 3.0, 0.0, 0.0]
  options = Options { degree: 1, derivatives: [1, 0], spacing: 0.5, noise: 0.1 }
  window = Window { start: 3, end: 4 }
  wanted = Point { value: 9.0, derivatives: [3.0, 9.0], window, standard_error: 0.1 }
  expect smooth(samples, options).points[3] == wanted
}

test "a filled position has its derivatives in the order that was asked for" {
  options = Options { noise: 1.0, spacing: 0.25, derivatives: [2, 1] }
  point = smooth([0.0, 1.0, none, 9.0, 16.0], options).points[2] else panic("it's filled")
  expect_near(point.value, 4.0, 1e-12)
  expect_near(point.standard_error, 0.97183, 5e-6)
  expect_all_near(point.derivatives.map(x => some(x)), [32.0, 16.0], 1e-12)
  expect point.window == Window { start: 0, end: 5 }
}
