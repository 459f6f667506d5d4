// Which peaks are found.
import peaksmooth { Options, find_peaks }
import ../checks { expect_peak, only_peak, tops }
import ../signals { peak, sampled, sharp, unsmoothed, with_noise, zeros }

test "bands that touch make no peak" {
  expect find_peaks([0.0, 10.0, 0.0], unsmoothed).is_empty()
  expect find_peaks([0.0, 10.0, 0.0], unsmoothed, significance: 4.0).size == 1
  expect find_peaks([0.0, 10.5, 0.0], unsmoothed).size == 1
}

test "only a clear dip splits a peak in two" {
  expect tops([0.0, 30.0, 21.0, 29.0, 0.0], unsmoothed) == [1]
  expect tops([0.0, 30.0, 18.0, 29.0, 0.0], unsmoothed) == [1, 3]
}

test "a level, a step, a dip and a line have no peaks" {
  expect tops([]) == []
  expect tops(sampled(30, _ => 5.0)) == []
  expect tops(sampled(30, i => if i < 15.0 { 0.0 } else { 9.0 })) == []
  expect tops([9.0, 4.0, 1.0, 0.0, 1.0, 4.0, 9.0]) == []
  expect tops(sampled(300, i => 0.1 * i - 15.0), Options { noise: 0.0 }) == []
}

test "noise alone has at most one peak in 100,000 samples" {
  expect tops(with_noise(zeros(100_000), 1.0, each(1, 2, 3))).size <= 1
}

test "with zero noise, a small bump is a peak, even in a series with a huge one" {
  samples = sampled(60, i => if i == 10.0 { 1e30 } else if i == 40.0 { 1.0 + 1e-12 } else { 1.0 })
  expect tops(samples, Options { noise: 0.0 }) == [10, 40]
}

test "rounding makes no peaks in a level, or in a smoothed cycle" {
  expect tops(sampled(50, i => (0.3 + 0.1 * i) - 0.1 * i + 5.0), Options { noise: 0.0 }) == []

  cycle = sampled(50, i => [0.1, 0.7, -0.3, -0.9, 0.4][i.to_int_clamped() % 5])
  expect tops(cycle, Options { degree: 0, min_window: 5, max_window: 5, noise: 0.0 }) == []
}

// Smoothing may move a sample by a few roundings, so it rings where a tail fades into the level.
test "rounding makes no peaks in the tails of a peak with no noise" {
  (level, width) = (each(0.0, 1.0, -1e6), each(1.0, 3.0, 10.0))
  samples = sampled(300, i => level + peak(i, 150.0, width))
  expect tops(samples, Options { degree: each(0, 2, 4), noise: 0.0 }) == [150]
}

type Step = Int where 0 <= it <= 60

test "rounding makes no peaks in a series that only rises, by tiny steps" (steps: List<Step>) {
  var level = each(1.0, -3e7)
  var samples = List<F64?>()
  for step in steps {
    level += F64(step * step) * F64.epsilon() * level.abs() / 8.0
    samples.grow_by(1 + step % 7, level)
  }

  samples.push(1e9)  // This keeps it from being taken for a polynomial.
  options = Options { degree: each(0, 2, 4), max_window: 19, noise: 0.0 }
  expect tops(samples, options) == [] and tops(samples.reversed(), options) == []
}

// README.md warns of this.
test "the level between two dips is a peak" {
  found = only_peak(zeros(6) + [-20.0, 0.0, 0.0, 0.0, 0.0, -20.0] + zeros(6), sharp)
  expect_peak(found, (6, 7, 11), baseline: -8.8, height: 8.8, area: 18.0)
}
