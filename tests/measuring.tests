// The measures of the peaks that are found.
import peaksmooth { Options, Peak, find_peaks }
import ./signals { sampled, unsmoothed }

fn feet(samples: [F64?], options: Options = Options {}) -> List<(Size, Size)> {
  find_peaks(samples, options).map(found => (found.left_foot, found.right_foot))
}

test "a foot is three times as far as the first value that's halfway down, or at the valley" {
  ramp: List<F64?> = [0.0, 1.0, 2.0, 3.0, 4.0, 5.0, 6.0, 7.0]
  expect feet(ramp + [20.0, 40.0] + ramp.reversed(), unsmoothed) == [(6, 12)]
  expect feet(ramp + [20.5, 40.0] + ramp.reversed(), unsmoothed) == [(3, 12)]
  expect feet(ramp + [20.5, 40.0, 30.0, 21.0, 0.0, 1.0], unsmoothed) == [(3, 12)]
}

test "each side is halfway down by its own valley" {
  samples = sampled(21, i => if i < 10.0 { i } else if i == 10.0 { 60.0 } else { 66.0 - i })
  expect feet(samples, unsmoothed) == [(7, 19)]
  expect feet(samples.reversed(), unsmoothed) == [(1, 13)]
}

test "a level valley is at its first position, whatever the windows over it" {
  level = each(0.0, 0.1, -7.0)
  samples = sampled(40, i => if i == 20.0 { 10.0 } else { level })
  expect feet(samples, Options { degree: each(0..=4) }) == [(17, 21)]
}
