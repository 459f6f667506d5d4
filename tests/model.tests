// Compares the package with a slow, plain version in floats, which calls none of its code.
import peaksmooth { Options, smooth }
import ./signals { peak, sampled, with_gaps, with_noise }

data Rules { degree: Size, orders: List<Size>, sizes: List<Size>, neighborhood: Size, margin: F64 }
data Answer { start: Int, end: Int, estimates: List<F64> }

// Slides the window inward one step at a time, and then trims what still sticks out.
fn window_of(position: Int, size: Int, series_size: Int) -> (Int, Int) {
  var start = position - size / 2
  while start + size > series_size { start -= 1 }
  while start < 0 { start += 1 }
  (start, min(start + size, series_size))
}

fn present_in(samples: [F64?], start: Int, end: Int) -> List<Int> {
  var present = List<Int>()
  for position in start..end {
    if samples[position] is not none { present.push(position) }
  }

  present
}

fn can_fit(present: [Int], position: Int, degree: Int) -> Bool {
  present.size > degree and present.any(p => p <= position) and present.any(p => p >= position)
}

fn gap_size(samples: [F64?], position: Int) -> Int {
  var size = 0, left = position, right = position + 1
  if samples[position] is not none { return 0 }
  while left >= 0 and samples[left] is none { (size, left) = (size + 1, left - 1) }
  while right < samples.size and samples[right] is none { (size, right) = (size + 1, right + 1) }
  size
}

// Solves the normal equations, with a right-hand side for each sample. Row k of the result has the
// weights for the coefficient of x^k.
fn coefficient_weights(xs: [F64], degree: Size) -> List<List<F64>> {
  terms = degree + 1
  var rows = List.filled_by(terms, k => List.filled(terms, 0.0) + xs.map(x => x.powi(k)))
  for k in 0..terms {
    for j in 0..terms {
      for x in xs { rows[k][j] += x.powi(k + j) }
    }
  }

  for k in 0..terms {
    unit_row = rows[k].map(item => item / rows[k][k])
    rows = rows.map(row => List.filled_by(row.size, j => row[j] - row[k] * unit_row[j]))
    rows[k] = unit_row
  }

  rows.map(row => copy row[terms..])
}

fn model(samples: [F64?], position: Int, rules: Rules) -> Answer? {
  (near_start, near_end) = window_of(position, rules.neighborhood, samples.size)
  if not can_fit(present_in(samples, near_start, near_end), position, rules.degree) { return none }
  if 2 * gap_size(samples, position) > rules.neighborhood { return none }

  // These hold the intersection of all of the intervals so far.
  var lows = rules.orders.map(_ => -F64.infinity()), highs = rules.orders.map(_ => F64.infinity())
  var answer: Answer? = none
  for size in rules.sizes {
    (start, end) = window_of(position, size, samples.size)
    present = present_in(samples, start, end)
    if not can_fit(present, position, rules.degree) { continue }

    weights = coefficient_weights(present.map(p => F64(p - position)), rules.degree)
    var estimates = List<F64>()
    for index, order in rules.orders {
      var estimate = 0.0, variance = 0.0
      for j, p in present {
        weight = weights[order][j] * [1.0, 1.0, 2.0, 6.0][order]
        estimate += weight * (samples[p] else panic("it's present"))
        variance += weight * weight
      }

      lows[index] = max(lows[index], estimate - rules.margin * variance.sqrt())
      highs[index] = min(highs[index], estimate + rules.margin * variance.sqrt())
      if lows[index] > highs[index] { return answer }
      estimates.push(estimate)
    }

    answer = Answer { start, end, estimates }
  }

  answer
}

fn expect_agreement(samples: [F64?], rules: Rules) {
  options = Options {
    degree: rules.degree,
    derivatives: rules.orders[1..],
    min_window: rules.sizes[0],
    max_window: rules.sizes[rules.sizes.size - 1],
    neighborhood: rules.neighborhood,
    threshold: rules.margin / 0.5,
    noise: 0.5,
  }

  points = smooth(samples, options).points
  expect points.size == samples.size
  for position, point in points {
    wanted = model(samples, position, rules)
    expect (point is none) == (wanted is none)
    if point is some(found) and wanted is some(answer) {
      expect (found.window.start, found.window.end) == (answer.start, answer.end)
      estimates = [found.value] + found.derivatives
      expect estimates.size == answer.estimates.size
      for index, estimate in estimates { expect estimate.is_near(answer.estimates[index], 1e-6) }
    }
  }
}

type Degree = Int where 0 <= it <= 3
type Choice = Int where 0 <= it <= 2
type Length = Int where 0 <= it <= 80

data Case { length: Length, seed: u16, gaps: Choice, degree: Degree, derivatives: [Bool; 3] }

test "peaks, noise and gaps give the model's answers" (
  case: Case,
  smallest: Choice,
  reach: Choice,
) {
  signal = sampled(case.length, x => 20.0 * peak(x, F64(case.seed % 80), 2.0) + (x / 5.0).sin())
  samples =
    with_gaps(with_noise(signal, 0.5, case.seed), 0.2 * F64(case.gaps), Int(case.seed) + 100_000)
  var orders: List<Size> = [0]
  for order in 1..=case.degree {
    if case.derivatives[order - 1] { orders.push(order) }
  }

  sizes: List<Size> = [1, 3, 5, 7, 9, 13, 19, 25]
  expect_agreement(samples, Rules {
    degree: case.degree,
    orders,
    sizes: sizes[2 * smallest..],
    neighborhood: 5 + 2 * reach,
    margin: 0.8,
  })
}

test "every pattern of gaps in nine samples gives the model's answers" {
  degree = each(0..=3)
  rules = Rules { degree, orders: [0, degree], sizes: [1, 3, 5, 7], neighborhood: 5, margin: 0.8 }
  complete = with_noise(sampled(9, _ => 0.0), 1.0)
  for pattern in 0..512 {
    samples = List.filled_by(9, i => if ((pattern >> i) & 1) == 1 { complete[i] } else { none })
    expect_agreement(samples, rules)
  }
}

test "any floats give finite results or a reason" (
  samples: List<F64?>,
  spacing: F64,
  degree: Degree,
) {
  smoothed = smooth(samples, Options { degree, derivatives: [degree], spacing }) catch problem {
    match problem {
      :not_finite(position) => expect samples[position] is some(x) and not x.is_finite()
      :bad_spacing => expect spacing == 0.0 or not spacing.is_finite()
      :overflow(_) => {
        expect spacing.abs() < 1e-50 or samples.any(sample => sample is some(x) and x.abs() > 1e100)
      }
      else => panic("the other options are valid")
    }

    return
  }

  for point in smoothed.points {
    if point is some(found) {
      expect found.value.is_finite() and found.derivatives[0].is_finite()
    }
  }
}
