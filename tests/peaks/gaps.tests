// A filled gap may hold a peak's top, but it mustn't make a peak or split a series.
import peaksmooth { Options, find_peaks }
import ../checks { expect_peak, expect_width, only_peak, tops }
import ../signals { peak, sampled, with_gap, zeros }

test "a gap beside a step makes no peak" {
  expect find_peaks(with_gap(zeros(20) + sampled(20, _ => 600.0), 21, 22)).is_empty()
}

test "a long gap over a top doesn't split the peak" {
  samples = with_gap(sampled(1000, i => 100.0 * peak(i, 500.0, 5.0)), 495, 505)
  found = only_peak(samples, Options { noise: 1.0, neighborhood: 21 })
  expect (found.left_foot, found.top, found.right_foot) == (485, 500, 512)
  expect found.area.is_near(965.2, 0.05)
}

type Degree = Int where 0 <= it <= 4

test "samples that only rise or only fall have no peak, whichever are absent" (
  steps: List<u8?>,
  degree: Degree,
) {
  var level = 0.0, samples = List<F64?>()
  for step in steps {
    if step is some(size) { level += F64(size).powi(2) }
    samples.grow_by(1 + samples.size % 3, step.map(_ => level))
  }

  options = Options { degree, max_window: 19, noise: 0.0 }
  expect find_peaks(samples, options).is_empty()
  expect find_peaks(samples.reversed(), options).is_empty()
}

test "a filled gap is read by its smoothed value" {
  found = only_peak([0.0, 7.0, 12.0, 15.0, none, 15.0, 12.0, 7.0, 0.0])
  expect_peak(found, (0, 4, 8), baseline: 0.0, height: 16.0, area: 84.0, is_cut: true)
  expect_width(found, 5.6, 4.0)
}

test "missing positions split a series, and a filled gap doesn't" {
  expect tops([0.0, 7.0, 12.0, 15.0, none, 15.0, 12.0, 7.0, 0.0]) == [4]
  expect tops([0.0, 7.0, 12.0, 15.0, none, none, none, none, 15.0, 12.0, 7.0, 0.0]) == []
  expect tops([0.0, 2.0, 10.0, 4.0, none, none, none, none, 3.0, 8.0, 1.0, 0.0]) == [2, 9]
}
