// A polynomial with no noise gets the largest window, and allowing for its rounding costs no peak.
import peaksmooth { Options, smooth }
import random
import ../checks { window_sizes }
import ../signals { absent, peak, sampled, with_gaps }

fn expect_largest_windows(samples: [F64?], degree: Size = 2, noise: F64? = 0.0) {
  derivatives: List<Size> = List.filled_by(degree, index => index + 1)
  windows = smooth(samples, Options { degree, derivatives, noise }).windows()
  expect windows.count(window => window is not none) > samples.size / 2
  for window in windows {
    if window is some(used) { expect used.size() == min(101, samples.size) }
  }
}

test "a line gets the largest window where it crosses zero" {
  smoothed = smooth(sampled(300, i => 0.1 * i - 15.0), Options { derivatives: [1], noise: 0.0 })
  expect smoothed.windows().all(window => window is some(used) and used.size() == 101)
}

test "a line gets the largest window when its large samples are far outside it" {
  expect_largest_windows(sampled(10_000, i => 0.1 * i - 500.0), noise: each(some(0.0), none))
}

test "a parabola whose terms cancel gets the largest window, with or without gaps" {
  parabola = sampled(300, i => 0.01 * i * i - 3.0 * i + 225.0)
  expect_largest_windows(with_gaps(parabola, each(0.0, 0.1)))
}

test "a long polynomial of a high degree gets the largest window, with or without gaps" {
  degree = each(5, 8, 12)
  samples = with_gaps(sampled(1000, i => (0.002 * i - 1.0).powi(degree) - 0.1), each(0.0, 0.01))
  windows = smooth(samples, Options { degree, max_window: 19, noise: 0.0 }).windows()
  expect windows.all(window => window is some(used) and used.size() == 19)
}

test "a line of the smallest or the largest floats gets the largest window" {
  unit = each(1e-320, 1e-308, 1e307)
  expect_largest_windows(sampled(300, i => (0.1 * i - 15.0) * unit))
}

type Root = Int where 0 <= it <= 120
type Roots = List<Root> where it.size <= 4

test "a polynomial that's off by a few roundings of its largest sample gets the largest window" (
  roots: Roots,
  seed: u16,
) {
  exact = sampled(120, x => {
    var product = 1.0
    for root in roots { product *= x - F64(root) }
    product
  })

  largest = exact.filter_map(sample => sample.map(x => x.abs())).max() else panic("it has samples")
  error = 3.5 * F64.epsilon() * largest  // Adding it rounds too, by up to half an epsilon more.
  var rng = random.new(seed)
  samples =
    exact.map(sample => sample.map(x => if rng.chance(0.5) { x + error } else { x - error }))
  expect_largest_windows(samples, roots.size)
}

test "a parabola with a spike gets the largest window wherever that misses the spike" {
  samples = sampled(300, x => if x == 299.0 { 1e6 } else { 0.1 * x * x + 0.7 * x })
  windows = smooth(samples, Options { derivatives: [1, 2], noise: 0.0 }).windows()
  for position, window in windows {
    expect window is some(used) and (used.size() == 101) == (position < 249)
  }
}

test "huge samples elsewhere don't flatten a small peak" {
  huge_count = each(1, 700)
  small = sampled(1000, x => peak(x, 100.0, 2.0))
  mixed = small[..1000 - huge_count] + sampled(huge_count, _ => 1e30)
  options = Options { derivatives: [1], noise: 0.0 }
  smoothed = smooth(mixed, options)
  expect smoothed.values()[100] == 1.0
  expect smoothed.points[..200] == smooth(small, options).points[..200]
}

test "a peak at the foot of a slow, huge growth is kept" {
  samples = sampled(2000, x => (x / 30.0).exp() + 5.0 * peak(x, 10.0, 1.0))
  values = smooth(samples, Options { degree: 8, noise: 0.01 }).values()
  expect values[10] is some(x) and x.is_near(6.4, 0.05)
}

test "a huge step across a long gap doesn't flatten a small peak" {
  gap = absent(10_000)
  samples = sampled(300, x => peak(x, 150.0, 1.0)) + gap + sampled(300, _ => 1e30)
  values = smooth(samples, Options { degree: 12, max_window: 39, noise: 0.0 }).values()
  expect values[150] == 1.0
}

type Shape = growth | hump | ramp
type Width = Int where 1 <= it <= 40
type Degree = Int where 0 <= it <= 12

// No polynomial of these degrees comes near any of them. Each rises from about 0 to about 1.
fn height(shape: Shape, x: F64) -> F64 {
  match shape {
    :growth => (x - 80.0).exp()
    :hump => peak(x, 50.0, 2.0)
    :ramp => 1.0 / (1.0 + (-(x - 65.0) * 1.2).exp())
  }
}

test "no huge feature flattens a small peak, however smooth it is" (
  shape: Shape,
  width: Width,
  degree: Degree,
  is_reversed: Bool,
) {
  var samples = sampled(20 + 80 * width, x => {
    1e30 * height(shape, (x - 20.0) / F64(width)) + peak(x, 10.0, 1.0)
  })

  if is_reversed { samples.reverse() }
  top = if is_reversed { samples.size - 11 } else { 10 }
  values = smooth(samples, Options { degree, max_window: 19, noise: 0.001 }).values()
  expect values[top] is some(x) and samples[top] is some(sample) and x.is_near(sample, 0.005)
}

test "a decay keeps its tail, far below the rounding of its first sample" {
  values = smooth(sampled(300, x => (-x).exp()), Options { noise: 0.0 }).values()
  for position, value in values {
    expect value is some(x) and (x / (-F64(position)).exp()).is_near(1.0, 1e-12)
  }
}

test "a spike of a hundred roundings is kept" {
  samples = sampled(300, x => if x == 150.0 { 1.0 + 100.0 * F64.epsilon() } else { 1.0 })
  expect smooth(samples).values()[150] == samples[150]
}

test "rounding doesn't stop a window from growing over a parabola" {
  offset = each(0.0, 1e9)
  samples = with_gaps(sampled(300, x => offset + 0.1 * x * x + 0.7 * x), each(0.0, 0.05))
  smoothed = smooth(samples, Options { derivatives: [1, 2], noise: 0.0 })
  expect window_sizes(smoothed).all(size => size == 101)
}
