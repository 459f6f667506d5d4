// Compares the package with a slow, plain version in floats, which calls none of its code.
import peaksmooth { Options, Smoothed, estimate_noise, smooth }
import ../checks { at, expect_near, window_sizes }
import ../signals { peak, repeated, sampled, with_gaps, with_noise, zeros }

// With no noise, two windows whose exact answers are equal would disagree in the model's last bits.
const rounding_allowance = 1e-10

// The options again, with their defaults as README.md gives them.
data Rules {
  degree: Size = 2,
  derivatives: List<Size> = [],
  spacing: F64 = 1.0,
  min_window: Size = 1,
  max_window: Size = 101,
  threshold: F64 = 2.0,
  noise: F64? = none,
  neighborhood: Size? = none,
}

data Answer { start: Int, end: Int, estimates: List<F64>, standard_error: F64 }

// Each size is the largest odd one within half as much again as the last, or else the next odd one.
fn sizes_of(rules: Rules) -> List<Size> {
  var sizes: List<Size> = [rules.min_window]
  for size in rules.min_window + 2..=rules.max_window by 2 {
    if size == rules.max_window or 2 * (size + 2) > 3 * sizes[sizes.size - 1] { sizes.push(size) }
  }

  sizes
}

// Measures how far each sample is from the parabola through the three before it.
fn model_noise(samples: [F64?]) -> F64? {
  present = present_in(samples, 0, samples.size)
  if present.size < 20 { return none }

  var misses = List<F64>()
  for last in 3..present.size {
    var miss = at(samples, present[last]), variance = 1.0
    for p in present[last - 3..last] {
      var weight = 1.0
      for q in present[last - 3..last] {
        if q != p { weight *= F64(present[last] - q) / F64(p - q) }
      }

      miss -= weight * at(samples, p)
      variance += weight * weight
    }

    misses.push(miss.abs() / variance.sqrt())
  }

  misses.sort()
  1.482602218505602 * (misses[misses.size / 2] + misses[(misses.size - 1) / 2]) / 2.0
}

// Slides the window inward one step at a time, and then trims what still sticks out.
fn window_of(position: Int, size: Int, series_size: Int) -> (Int, Int) {
  var start = position - size / 2
  while start + size > series_size { start -= 1 }
  while start < 0 { start += 1 }
  (start, min(start + size, series_size))
}

fn present_in(samples: [F64?], start: Int, end: Int) -> List<Int> {
  var present = List<Int>()
  for position in start..end {
    if samples[position] is not none { present.push(position) }
  }

  present
}

fn can_fit(present: [Int], position: Int, degree: Int) -> Bool {
  present.size > degree and present.any(p => p <= position) and present.any(p => p >= position)
}

fn gap_size(samples: [F64?], position: Int) -> Int {
  var size = 0, left = position, right = position + 1
  if samples[position] is not none { return 0 }
  while left >= 0 and samples[left] is none { (size, left) = (size + 1, left - 1) }
  while right < samples.size and samples[right] is none { (size, right) = (size + 1, right + 1) }
  size
}

// Solves the normal equations, with a right-hand side for each sample. Row k of the result has the
// weights for the coefficient of x^k.
fn coefficient_weights(xs: [F64], degree: Size) -> List<List<F64>> {
  terms = degree + 1
  var rows = List.filled_by(terms, k => List.filled(terms, 0.0) + xs.map(x => x.powi(k)))
  for k in 0..terms {
    for j in 0..terms {
      for x in xs { rows[k][j] += x.powi(k + j) }
    }
  }

  for k in 0..terms {
    unit_row = rows[k].map(item => item / rows[k][k])
    rows = rows.map(row => List.filled_by(row.size, j => row[j] - row[k] * unit_row[j]))
    rows[k] = unit_row
  }

  rows.map(row => copy row[terms..])
}

fn model(samples: [F64?], position: Int, rules: Rules, noise: F64) -> Answer? {
  neighborhood = min(rules.neighborhood else [3, 5, 7, 9, 11][rules.degree], rules.max_window)
  (near_start, near_end) = window_of(position, neighborhood, samples.size)
  if not can_fit(present_in(samples, near_start, near_end), position, rules.degree) { return none }
  if 2 * gap_size(samples, position) > neighborhood { return none }

  // These hold the intersection of all of the intervals so far.
  orders: List<Size> = [0] + rules.derivatives
  var lows = orders.map(_ => -F64.infinity()), highs = orders.map(_ => F64.infinity())
  own = if rules.min_window == 1 { samples[position] } else { none }
  if own is some(sample) {
    lows[0] = sample - rules.threshold * noise - rounding_allowance
    highs[0] = sample + rules.threshold * noise + rounding_allowance
  }

  var answer: Answer? = none
  for size in sizes_of(rules) {
    (start, end) = window_of(position, size, samples.size)
    present = present_in(samples, start, end)
    if not can_fit(present, position, rules.degree) { continue }

    weights = coefficient_weights(present.map(p => F64(p - position) * rules.spacing), rules.degree)
    var estimates = List<F64>()
    for index, order in orders {
      var estimate = 0.0, variance = 0.0
      for j, p in present {
        weight = weights[order][j] * [1.0, 1.0, 2.0, 6.0, 24.0][order]
        estimate += weight * at(samples, p)
        variance += (weight * noise).powi(2)
      }

      reach =
        rules.threshold * [1.0, 1.25, 1.5, 1.75, 2.0][order] * variance.sqrt() + rounding_allowance
      lows[index] = max(lows[index], estimate - reach)
      highs[index] = min(highs[index], estimate + reach)
      estimates.push(estimate)
    }

    if answer is none and lows[0] > highs[0] {
      for index, order in orders {
        if order == 0 { estimates[index] = at(samples, position) }
      }

      return Answer { start: position, end: position + 1, estimates, standard_error: noise }
    }

    for index in 0..orders.size {
      if lows[index] > highs[index] { return answer }
    }

    var squares = 0.0
    for weight in weights[0] { squares += weight * weight }
    answer = Answer { start, end, estimates, standard_error: noise * squares.sqrt() }
  }

  answer
}

fn expect_agreement(smoothed: Smoothed, samples: [F64?], rules: Rules) {
  noise = rules.noise else model_noise(samples)
  expect_near(smoothed.noise, noise, 1e-9)
  expect smoothed.points.size == samples.size
  (values, windows) = (smoothed.values(), smoothed.windows())
  standard_errors = smoothed.standard_errors()
  derivatives = rules.derivatives.map(order => smoothed.derivative(order))
  for position, point in smoothed.points {
    expect values[position] == point?.value and windows[position] == point?.window
    expect standard_errors[position] == point?.standard_error
    for index, series in derivatives {
      expect series[position] == point.map(found => found.derivatives[index])
    }

    wanted = model(samples, position, rules, noise else 0.0)
    expect (point is none) == (wanted is none)
    if point is some(found) and wanted is some(answer) {
      expect (found.window.start, found.window.end) == (answer.start, answer.end)
      expect found.standard_error.is_near(answer.standard_error, 1e-6)
      estimates = [found.value] + found.derivatives
      expect estimates.size == answer.estimates.size
      for index, estimate in estimates { expect estimate.is_near(answer.estimates[index], 1e-6) }
    }
  }
}

fn compare(samples: [F64?], rules: Rules) {
  options = Options {
    degree: rules.degree,
    derivatives: rules.derivatives,
    spacing: rules.spacing,
    min_window: rules.min_window,
    max_window: rules.max_window,
    threshold: rules.threshold,
    noise: rules.noise,
    neighborhood: rules.neighborhood,
  }

  expect_agreement(smooth(samples, options), samples, rules)
}

fn noisy_peak(length: Size, seed: Int, gaps: Choice) -> List<F64?> {
  signal = sampled(length, x => 20.0 * peak(x, F64(seed % 80), 2.0) + (x / 5.0).sin())
  with_gaps(with_noise(signal, 0.5, seed), 0.2 * F64(gaps), seed + 100_000)
}

type Degree = Int where 0 <= it <= 3
type Choice = Int where 0 <= it <= 2
type Length = Int where 0 <= it <= 80

data Case { length: Length, seed: u16, gaps: Choice, degree: Degree, derivatives: [Bool; 3] }

test "peaks, noise and gaps give the model's answers" (
  case: Case,
  smallest: Choice,
  reach: Choice,
) {
  var derivatives = List<Size>()
  for order in 1..=case.degree {
    if case.derivatives[order - 1] { derivatives.push(order) }
  }

  compare(noisy_peak(case.length, case.seed, case.gaps), Rules {
    degree: case.degree,
    derivatives,
    min_window: 1 + 4 * smallest,
    max_window: 25,
    threshold: 1.6,
    noise: 0.5,
    neighborhood: 5 + 2 * reach,
  })
}

test "the defaults give the model's answers, at every size of window" {
  signal = sampled(400, x => 40.0 * peak(x, 60.0, 1.0) + 20.0 * peak(x, 150.0, 8.0))
  var sizes = Set<Size>()
  for gaps in [0.0, 0.1, 0.4] {
    samples = with_gaps(with_noise(signal, 0.5), gaps)
    smoothed = smooth(samples)
    expect_agreement(smoothed, samples, Rules {})
    sizes.extend(window_sizes(smoothed))

    with_slope = smooth(samples, Options { derivatives: [1] })
    expect_agreement(with_slope, samples, Rules { derivatives: [1] })
  }

  expect sizes.keys().sorted() == [1, 3, 5, 7, 9, 13, 19, 27, 39, 57, 85, 101]
}

type Order = Int where 0 <= it <= 4
type Orders = List<Order> where it.size <= 3
type Radius = Int where 0 <= it <= 40

// The orders may repeat, come in any sequence, and include 0.
data Mix {
  degree: Order,
  orders: Orders,
  spacing: Choice,
  smallest: Order,
  largest: Radius,
  threshold: Choice,
  noise: Choice?,
  neighborhood: Radius?,
}

test "any mix of options gives the model's answers" (
  length: Length,
  seed: u16,
  gaps: Choice,
  mix: Mix,
) {
  least_radius = mix.degree.ceil_div(2)
  compare(noisy_peak(length, seed, gaps), Rules {
    degree: mix.degree,
    derivatives: mix.orders.map(order => order % (mix.degree + 1)),
    spacing: [0.5, -3.0, 1.0][mix.spacing],
    min_window: 2 * mix.smallest + 1,
    max_window: 2 * max(mix.smallest + mix.largest, least_radius) + 1,
    threshold: [2.0, 0.7, 3.5][mix.threshold],
    noise: mix.noise.map(choice => [0.5, 0.05, 4.0][choice]),
    neighborhood: mix.neighborhood.map(radius => 2 * (least_radius + radius) + 1),
  })
}

// At position 3, the sample at 8 has a weight of exactly zero, so adding it changes nothing.
test "windows that tie with no noise give the model's answers" {
  samples = noisy_peak(9, 4, 2)
  expect present_in(samples, 0, 9) == [2, 5, 8]
  compare(samples, Rules { degree: 1, spacing: 0.5, max_window: 9 })
}

test "the noise estimate is the model's" (readings: List<i16?>) {
  samples = repeated(readings.map(reading => reading.map(n => F64(n))), each(1, 5))
  expect_near(estimate_noise(samples), model_noise(samples), 1e-9)
}

test "every pattern of gaps in nine samples gives the model's answers" {
  degree = each(0..=3)
  defaults = Rules { degree, derivatives: [degree] }
  given = Rules { ..defaults, max_window: 7, threshold: 1.6, noise: 0.5, neighborhood: 5 }
  rules = each(given, defaults, Rules { ..defaults, noise: 1.0 })
  complete = with_noise(zeros(9), 1.0)
  for pattern in 0..512 {
    samples = List.filled_by(9, i => if ((pattern >> i) & 1) == 1 { complete[i] } else { none })
    compare(samples, rules)
  }
}
