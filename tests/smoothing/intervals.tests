// How far each interval reaches, which no claim says. Each test is on both sides of a limit.
import math
import peaksmooth { Options, exact_weights, smooth }

// Expects a size of window at the middle of five samples, and then its value and derivatives.
fn expect_middle(samples: [F64?], derivatives: List<Size>, size: Size, wanted: [F64]) {
  options = Options { derivatives, noise: 1.0 }
  point = smooth(samples, options).points[2] else panic("it isn't missing")
  expect point.window.size() == size
  estimates = [point.value] + point.derivatives
  expect estimates.size == wanted.size
  for index, estimate in estimates { expect estimate.is_near(wanted[index], 1e-12) }
}

// The slopes are 2.4 and then 2.6 apart, and their intervals reach 2.558 between them.
test "a slope's interval reaches 2.5 standard errors" {
  expect_middle([0.0, -3.0, 0.0, 3.0, 0.0], [1], 5, [0.0, 0.6])
  expect_middle([0.0, -3.25, 0.0, 3.25, 0.0], [1], 3, [0.0, 3.25])
}

// These are 8.571 and then 9 apart, and their intervals reach 8.952.
test "a second derivative's interval reaches 3 standard errors" {
  expect_middle([0.0, 0.0, 5.0, 0.0, 0.0], [2], 5, [17.0 / 7.0, -10.0 / 7.0])
  expect_middle([0.0, 0.0, 5.25, 0.0, 0.0], [2], 3, [5.25, -10.5])
}

// These are 3.343 and then 3.6 apart, and their intervals reach 3.394.
test "the value's interval reaches 2 standard errors, with or without derivatives" {
  value = 6.5 * 17.0 / 35.0
  expect_middle([0.0, 0.0, 6.5, 0.0, 0.0], [], 5, [value])
  expect_middle([0.0, 0.0, 6.5, 0.0, 0.0], [0, 1], 5, [value, value, 0.0])
  expect_middle([0.0, 0.0, 7.0, 0.0, 0.0], [], 3, [7.0])
  expect_middle([0.0, 0.0, 7.0, 0.0, 0.0], [0, 1], 3, [7.0, 7.0, 0.0])
}

// The weights of a centered window, among 17 samples.
fn weights_of(size: Size, degree: Size, order: Size) -> List<F64> {
  exact = exact_weights(List.filled_by(size, index => index - size / 2), degree, order)
  padding = List.filled((17 - size) / 2, 0.0)
  padding + exact.numerators.filter_map(n => n.divide_to_float(exact.denominator)) + padding
}

fn gain(weights: [F64]) -> F64 { math.dot(weights, weights).sqrt() }

fn minus(a: [F64], b: [F64]) -> List<F64> { List.filled_by(a.size, i => a[i] - b[i]) }

test "at any degree, a derivative of order k reaches threshold * (1 + k / 4) standard errors" {
  degree = each(1, 2, 3, 4, 5, 8, 12)
  order = each(1..=degree)
  (threshold, noise, min_window, max_window) = (0.7, 3.0, 13, 17)
  (smaller, larger) = (weights_of(min_window, degree, order), weights_of(max_window, degree, order))
  reach = threshold * (1.0 + F64(order) / 4.0) * noise * (gain(smaller) + gain(larger))

  // Both windows give this shape the same value, so only the derivative can stop the growth.
  derivative_change = minus(smaller, larger)
  value_change = minus(weights_of(min_window, degree, 0), weights_of(max_window, degree, 0))
  share = math.dot(derivative_change, value_change) / math.dot(value_change, value_change)
  shape = minus(derivative_change, value_change.map(weight => share * weight))
  touching = shape.map(x => x * reach / math.dot(shape, derivative_change))
  expect math.dot(touching, value_change).is_near(0.0, 1e-9)

  options = Options { degree, derivatives: [order], min_window, max_window, threshold, noise }
  for (scale, size) in [(0.999, max_window), (1.001, min_window)] {
    windows = smooth(touching.map(x => some(scale * x)), options).windows()
    expect windows[8] is some(used) and used.size() == size
  }
}
