// The measures of the peaks that are found.
import math
import peaksmooth { Options, find_peaks }
import ./checks { expect_peak, expect_width, feet, only_peak }
import ./signals { on_a_slope, pair, peak, sampled, unsmoothed, with_noise }

test "a foot is three times as far as the first value that's halfway down, or at the valley" {
  ramp: List<F64?> = [0.0, 1.0, 2.0, 3.0, 4.0, 5.0, 6.0, 7.0]
  expect feet(ramp + [20.0, 40.0] + ramp.reversed(), unsmoothed) == [(6, 12)]
  expect feet(ramp + [20.5, 40.0] + ramp.reversed(), unsmoothed) == [(3, 12)]
  expect feet(ramp + [20.5, 40.0, 30.0, 21.0, 0.0, 1.0], unsmoothed) == [(3, 12)]
}

test "the side with the higher valley is halfway down by that valley" {
  samples = sampled(21, i => if i < 10.0 { i } else if i == 10.0 { 60.0 } else { 66.0 - i })
  expect feet(samples, unsmoothed) == [(7, 19)]
  expect feet(samples.reversed(), unsmoothed) == [(1, 13)]
}

test "a level valley is at its first position, whatever the windows over it" {
  level = each(0.0, 0.1, -7.0)
  samples = sampled(40, i => if i == 20.0 { 10.0 } else { level })
  expect feet(samples, Options { degree: each(0..=4) }) == [(17, 21)]
}

test "a peak on a slope is measured above that slope" {
  size = each(13, 12)
  found = only_peak(on_a_slope[..size])
  expect_peak(found, (5, 8, 10), baseline: 8.0, height: 20.0, area: 32.0, is_cut: size == 12)
  expect_width(found, 1.45833, 8.10417)
}

test "the spacing scales the measures along the series, and no position" {
  found = only_peak(on_a_slope, Options { spacing: -0.5 })
  expect_peak(found, (5, 8, 10), baseline: 8.0, height: 20.0, area: 16.0)
  expect_width(found, 0.72917, -4.05208)
}

test "peaks that share a foot share a baseline" {
  [first, second] = find_peaks(pair) else panic("there are two")
  expect_peak(first, (3, 5, 6), baseline: 1.0, height: 39.0, area: 55.0)
  expect_peak(second, (6, 7, 9), baseline: 1.0, height: 23.0, area: 39.0)
  expect_width(first, 1.4625, 5.08125)
  expect second.width is none and second.center is none
}

test "a whole group is cut if either flank is" {
  samples = each(copy pair[2..], copy pair[..11])
  expect find_peaks(samples).map(found => found.is_cut) == [true, true]
}

test "a dip that isn't clear stays in one peak's area" {
  found = only_peak([0.0, 30.0, 21.0, 29.0, 0.0], unsmoothed)
  expect_peak(found, (0, 1, 4), baseline: 0.0, height: 30.0, area: 80.0, is_cut: true)
  expect_width(found, 2.98276, 1.99138)

  split = find_peaks([0.0, 30.0, 18.0, 29.0, 0.0], unsmoothed)
  expect split.map(part => (part.top, part.area)) == [(1, 39.0), (3, 38.0)]
}

test "a filled gap is read by its smoothed value" {
  found = only_peak([0.0, 7.0, 12.0, 15.0, none, 15.0, 12.0, 7.0, 0.0])
  expect_peak(found, (0, 4, 8), baseline: 0.0, height: 16.0, area: 84.0, is_cut: true)
  expect_width(found, 5.6, 4.0)
}

test "a flank stops at a missing position" {
  samples: List<F64?> = [0.0, 2.0, 10.0, 4.0, none, none, none, none, 3.0, 8.0, 1.0, 0.0]
  [first, second] = find_peaks(samples) else panic("there are two")
  expect_peak(first, (0, 2, 3), baseline: 2.66667, height: 7.33333, area: 8.0, is_cut: true)
  expect_peak(second, (8, 9, 11), baseline: 2.0, height: 6.0, area: 6.0, is_cut: true)
}

// The first peak's right flank would reach 14, past the end, but the second's foot is at 9.
test "a flank stops at another peak's foot, and that doesn't cut it" {
  broad: List<F64?> = [1.0, 0.0, 40.0, 39.0, 38.0, 37.0, 36.0, 35.0, 0.0]
  samples = broad + [1.0, 2.0, 3.0, 50.0, 0.0]
  expect feet(samples, unsmoothed) == [(1, 8), (9, 13)]
  found = find_peaks(samples, unsmoothed)[0]
  expect_peak(found, (1, 2, 8), baseline: 0.5, height: 39.5, area: 221.5)

  mirrored = find_peaks(samples.reversed(), unsmoothed)[1]
  expect_peak(mirrored, (5, 11, 12), baseline: 0.5, height: 39.5, area: 221.5)
}

test "a foot at exactly half the height is a crossing" {
  peaks = find_peaks([0.0, 40.0, 20.0, 60.0, 0.0], unsmoothed)
  expect_width(peaks[0], 1.5, 1.25)
  expect find_peaks([0.0, 40.0, 20.5, 60.0, 0.0], unsmoothed)[0].width is none
}

// The left flank's mean is 4, though its rounded fifths add up to less.
test "a baseline of whole numbers is exact" {
  rise: List<F64?> = [1.0, 3.0, 8.0, 8.0, 0.0, 9.0, 9.0, 30.0, 40.0]
  found = only_peak(rise + [39.0, 38.0, 37.0, 36.0, 35.0, 34.0, 3.0, 5.0], unsmoothed)
  expect found.left_foot == 4 and found.baseline == 4.0
}

test "a flank doesn't climb a wall" {
  wall = each(40.0, 100.0)
  found = only_peak([wall, 0.0, 20.0, 0.0, wall], unsmoothed)
  expect_peak(found, (1, 2, 3), baseline: 0.0, height: 20.0, area: 20.0, is_cut: true)
}

// The margin puts its feet on the walls.
test "a peak that isn't above its baseline has no width, and its area is negative" {
  wall = each(20.0, 50.0)
  found = only_peak([wall, 0.0, 20.0, 0.0, wall], unsmoothed, margin: 1)
  (height, area) = (20.0 - wall, 20.0 - 3.0 * wall)
  expect_peak(found, (0, 2, 4), baseline: wall, height: height, area: area, is_cut: true)
  expect found.width is none and found.center is none
}

test "three peaks in noise are nearly always found, and their mean areas are within 3%" {
  signal = sampled(1000, i => {
    i / 100.0
      + 100.0 * peak(i, 200.0, 4.0)
      + 10.0 * peak(i, 500.0, 12.0)
      + 30.0 * peak(i, 800.0, 1.5)
  })

  draws = List.filled_by(100, seed => find_peaks(with_noise(signal, 1.0, seed)))
  complete = draws.filter(peaks => peaks.size == 3)
  expect complete.size >= 85
  for index, truth in [1002.7, 300.8, 112.8] {
    mean = math.sum_of(complete, peaks => peaks[index].area) / F64(complete.size)
    expect mean.is_near(truth, 0.03 * truth)
  }
}
