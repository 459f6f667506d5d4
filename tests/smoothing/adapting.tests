// Windows narrow at a feature, so that it survives, and widen over a quiet stretch.
import peaksmooth { Options, smooth }
import ../checks { at, window_sizes }
import ../signals { peak, sampled, with_noise, zeros }

fn rms_error(found: [F64?], wanted: [F64?]) -> F64 {
  var total = 0.0
  for position in 0..found.size {
    total += (at(found, position) - at(wanted, position)).powi(2)
  }

  (total / F64(found.size)).sqrt()
}

test "a sharp peak keeps its height, while the quiet stretches are smoothed" {
  truth = sampled(1000, x => 100.0 * peak(x, 500.0, 2.0))
  smoothed = smooth(with_noise(truth, 1.0, each(1..=5)))
  expect at(smoothed.values(), 500).is_near(100.0, 5.0)
  expect window_sizes(smoothed)[500] <= 9
  expect window_sizes(smoothed).count(size => size == 101) > 800
  expect rms_error(smoothed.values()[..400], truth[..400]) < 0.3
}

test "adapting beats every single size of window on a mix of peaks" {
  truth = sampled(1000, x => 50.0 * peak(x, 200.0, 1.5) + 20.0 * peak(x, 600.0, 30.0))
  samples = with_noise(truth, 1.0)
  size = 3 + 2 * each(0..20)
  classic = smooth(samples, Options { min_window: size, max_window: size })
  expect rms_error(smooth(samples).values(), truth) < 0.7 * rms_error(classic.values(), truth)
}

test "a step stays sharp, and doesn't ring" {
  truth = sampled(400, x => if x < 200.0 { 0.0 } else { 100.0 })
  values = smooth(with_noise(truth, 1.0)).values()
  for position in 0..400 {
    expect at(values, position).is_near(at(truth, position), 4.0)
  }
}

// The value is unbiased at the middle of this edge in any centered window, so only the slope's
// interval can stop the window there.
test "a steep edge keeps its slope" {
  samples = with_noise(sampled(401, x => 100.0 * ((x - 200.0) / 5.0).tanh()), 0.1)
  expect at(smooth(samples, Options { derivatives: [1] }).derivative(1), 200).is_near(20.0, 1.0)
}

test "asking for derivatives doesn't spoil a quiet stretch" {
  truth = zeros(20_000)
  smoothed = smooth(with_noise(truth, 1.0), Options { derivatives: [1, 2], noise: 1.0 })
  expect window_sizes(smoothed).count(size => size == 101) >= 17_000
  expect rms_error(smoothed.values(), truth) < 0.25
  expect rms_error(smoothed.derivative(1), truth) < 0.07
  expect rms_error(smoothed.derivative(2), truth) < 0.35
}

test "with no noise, a spike is untouched" {
  samples = sampled(300, x => if x == 150.0 { 7.3 } else { 0.1 })
  smoothed = smooth(samples)
  expect smoothed.noise == 0.0
  expect smoothed.values() == samples
}

test "a spike is kept beside an absent sample" {
  var samples = with_noise(sampled(300, x => if x == 150.0 { 100.0 } else { 0.0 }), 0.1)
  samples[each(149, 151)] = none
  expect at(smooth(samples).values(), 150).is_near(100.0, 0.5)
}

test "a spike is kept at any degree, and doesn't spread" {
  truth = sampled(40, x => if x == 20.0 { 100.0 } else { 0.0 })
  values = smooth(with_noise(truth, 0.1), Options { degree: each(0..=12), noise: 0.1 }).values()
  for position in 0..40 {
    expect at(values, position).is_near(at(truth, position), 0.5)
  }
}

// README.md warns of this.
test "a long series that's mostly sharp peaks needs a given noise" {
  samples = sampled(120, x => 80.0 * peak(x % 6.0, 3.0, 1.0))
  expect at(smooth(samples).values(), 63).is_near(57.0, 0.5)
  expect at(smooth(samples, Options { noise: 1.0 }).values(), 63).is_near(80.0, 1e-9)
}

test "raising min_window damps a spike" {
  options = Options { degree: 1, min_window: 3, noise: 0.1 }
  expect at(smooth([0.0, 0.0, 9.0, 0.0, 0.0], options).values(), 2).is_near(3.0, 1e-9)
}

// The smallest window passes through the sample, and both intervals reach at most two deviations.
test "by default, no sample is moved by more than four deviations" (
  readings: List<i16>,
  noise: u8,
) {
  if readings.size < 3 { return }
  samples = readings.map(reading => some(F64(reading)))
  values = smooth(samples, Options { noise: F64(noise) }).values()
  for position, reading in readings {
    expect at(values, position).is_near(F64(reading), 4.0 * F64(noise) + 1e-9)
  }
}

type Degree = Int where 0 <= it <= 10
type Radius = Int where 0 <= it <= 12

// A sample's interval reaches `threshold` deviations, and no window's value reaches further.
test "whatever the degree, gaps and derivatives, no sample moves by more than twice the threshold" (
  readings: List<i16?>,
  degree: Degree,
  reach: Radius?,
  noise: u8?,
  threshold: Radius,
  orders: List<Degree>,
) {
  samples = readings.map(reading => reading.map(n => F64(n)))
  options = Options {
    degree,
    derivatives: [0, degree] + orders.first_items(2).map(order => order % (degree + 1)),
    max_window: 35,
    threshold: F64(threshold) / 4.0,
    noise: noise.map(n => F64(n)),
    neighborhood: reach.map(radius => 2 * (degree.ceil_div(2) + radius) + 1),
  }

  smoothed = smooth(samples, options)
  limit = 2.0 * options.threshold * (smoothed.noise else 0.0) + 1e-9
  for position, point in smoothed.points {
    if point is some(found) and samples[position] is some(sample) {
      expect found.value.is_near(sample, limit) and found.derivatives[0] == found.value
    }
  }
}

test "the samples' unit doesn't change the windows" {
  samples = with_noise(sampled(300, x => 30.0 * peak(x, 100.0, 3.0)), 1.0)
  exponent = each(-900, 900)
  scaled = samples.map(sample => sample.map(value => value.ldexp(exponent)))
  expect smooth(scaled).windows() == smooth(samples).windows()
}
