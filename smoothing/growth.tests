test "sizes are odd, and run from the smallest to the largest" {
  expect sizes(1, 101, 1000) == [1, 3, 5, 7, 9, 13, 19, 27, 39, 57, 85, 101]
  expect sizes(21, 23, 1000) == [21, 23]
  expect sizes(5, 5, 1000) == [5]
}

test "sizes end at the first that covers the series" {
  expect sizes(1, 101, each(10..=13)) == [1, 3, 5, 7, 9, 13]
  expect sizes(5, 101, 0) == [5]
}

fn interval(low: F64, high: F64) -> Estimate {
  Estimate { value: (low + high) / 2.0, low, high, standard_error: 0.0, allowance: Allowance {} }
}

fn trial(intervals: [(F64, F64)]) -> Trial {
  estimates = intervals.map(((low, high)) => interval(low, high))
  Trial { window: Window { start: 0, end: 1 }, estimates }
}

fn accepted_count(trials: [Trial], sample: Estimate? = none) -> Size {
  grow(sample, trials.size, step => trials[step]).size
}

test "growth stops at the first disagreement, even if a later size agrees again" {
  expect accepted_count([trial([(0.0, 4.0)]), trial([(5.0, 6.0)]), trial([(1.0, 2.0)])]) == 1
}

test "a size has to agree with all of the smaller ones, and not just the last" {
  expect accepted_count([trial([(0.0, 4.0)]), trial([(3.0, 6.0)]), trial([(5.0, 6.0)])]) == 2
}

test "every size has to agree with the sample, even the first" {
  trials = [trial([(0.0, 4.0), (8.0, 9.0)]), trial([(1.0, 2.0), (8.0, 9.0)])]
  expect accepted_count(trials, interval(5.0, 7.0)) == 0
  expect accepted_count(trials, interval(3.0, 5.0)) == 1
  expect accepted_count(trials, interval(2.0, 4.0)) == 2
}

test "intervals that touch agree" {
  expect accepted_count([trial([(0.0, 1.0)]), trial([(1.0, 2.0)]), trial([(1.0, 1.0)])]) == 3
}

test "a derivative that disagrees stops the growth" {
  expect accepted_count([trial([(0.0, 4.0), (0.0, 1.0)]), trial([(1.0, 2.0), (2.0, 3.0)])]) == 1
}
