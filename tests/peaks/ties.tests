// Where positions tie, the top or the valley is the first of them.
import peaksmooth { Options, find_peaks }
import ../checks { feet, only_peak, tops }
import ../signals { peak, sampled, with_gap, with_noise }

test "a level top is at its first position, whatever the windows over it" {
  samples = sampled(60, i => if 20.0 <= i < 40.0 { 0.7 } else { 0.1 })
  expect tops(samples, Options { degree: each(0..=4) }) == [20]
}

// The samples on each side of the gap have to tie, even if neither's window holds the other.
test "a level top is at its first position, whichever later sample is absent" {
  (low, high) = each((0.1, 0.7), (-7.0, 23.0), (990.0, 1000.0))
  lost = each(22..39)
  samples = with_gap(sampled(60, i => if 20.0 <= i < 40.0 { high } else { low }), lost, lost + 1)
  expect only_peak(samples, Options { degree: each(0..=3), max_window: each(5, 19) }).top == 20
}

test "a peak that's centered between two positions has its top at the first" {
  width = F64(each(10..30)) / 5.0
  samples = sampled(40, i => 50.0 * peak(i, 19.5, width))
  expect tops(samples, Options { noise: 0.1, degree: each(0..=4), min_window: each(1, 5) }).has(19)
}

test "a level valley is at its first position, whatever the windows over it" {
  level = each(0.0, 0.1, -7.0)
  samples = sampled(40, i => if i == 20.0 { 10.0 } else { level })
  expect feet(samples, Options { degree: each(0..=4) }) == [(17, 21)]
}

// A moving average gives the same value at every position that shares a window at an end.
test "a valley that ties only in exact arithmetic is at its first position" {
  samples = with_noise(sampled(15, i => 100.0 - 10.0 * (i - 7.0).abs()), 0.5, each(0..20))
  peaks = find_peaks(samples, Options { degree: 0, min_window: 5, max_window: 5, noise: 0.5 })
  expect peaks.map(found => (found.left_foot, found.right_foot)) == [(0, 12)]
}
