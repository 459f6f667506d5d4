// Huge samples, such as an instrument's overload code, mustn't affect the peaks that are far away.
import peaksmooth { Options, find_peaks }
import ./measuring { expect_peak }
import ./signals { with_gap, zeros }

fn overloaded(code: F64) -> List<F64?> {
  with_gap(zeros(10) + [some(code), some(code)] + zeros(988), 13, 18)
}

test "two huge samples don't hide a peak in another stretch" {
  var samples = overloaded(each(1e20, 9.9e37))
  samples[800] = 100.0
  [first, second] = find_peaks(samples) else panic("there are two")
  expect first.top == 10
  expect_peak(second, (797, 800, 801), [0.0, 100.0, 100.0], false)
}

test "nor shrink one" {
  samples = overloaded(1e20)[..799] + [50.0, 100.0, 50.0] + zeros(198)
  [_, second] = find_peaks(samples) else panic("there are two")
  expect_peak(second, (797, 800, 802), [0.0, 100.0, 200.0], false)
}

test "nor hide one in their own stretch, when they cancel" {
  samples = zeros(1) + [-1e20, 1e20] + zeros(797) + [100.0] + zeros(199)
  peaks = find_peaks(samples, Options { degree: 0, min_window: 5, max_window: 5, noise: 1.0 })
  found = peaks.first_where(found => found.top == 798) else panic("it's lost")
  expect found.height.is_near(20.0, 1e-9) and found.area.is_near(100.0, 1e-9)
}
