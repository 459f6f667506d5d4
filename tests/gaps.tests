// A filled gap may hold a peak's top, but it mustn't make a peak.
import peaksmooth { Options, find_peaks }
import ./checks { only_peak }
import ./signals { peak, sampled, with_gap, zeros }

test "a gap beside a step makes no peak" {
  expect find_peaks(with_gap(zeros(20) + sampled(20, _ => 600.0), 21, 22)).is_empty()
}

test "a long gap over a top doesn't split the peak" {
  samples = with_gap(sampled(1000, i => 100.0 * peak(i, 500.0, 5.0)), 495, 505)
  found = only_peak(samples, Options { noise: 1.0, neighborhood: 21 })
  expect (found.left_foot, found.top, found.right_foot) == (485, 500, 512)
  expect found.area.is_near(965.2, 0.05)
}

type Degree = Int where 0 <= it <= 4

test "samples that only rise or only fall have no peak, whichever are absent" (
  steps: List<u8?>,
  degree: Degree,
) {
  var level = 0.0, samples = List<F64?>()
  for step in steps {
    if step is some(size) { level += F64(size).powi(2) }
    samples.grow_by(1 + samples.size % 3, step.map(_ => level))
  }

  options = Options { degree, max_window: 19, noise: 0.0 }
  expect find_peaks(samples, options).is_empty()
  expect find_peaks(samples.reversed(), options).is_empty()
}

// The samples on each side of the gap have to tie, even if neither's window holds the other.
test "a level top is at its first position, whichever later sample is absent" {
  (low, high) = each((0.1, 0.7), (-7.0, 23.0), (990.0, 1000.0))
  lost = each(22..39)
  samples = with_gap(sampled(60, i => if 20.0 <= i < 40.0 { high } else { low }), lost, lost + 1)
  expect only_peak(samples, Options { degree: each(0..=3), max_window: each(5, 19) }).top == 20
}
