// A peak's height, area, width and center.
import peaksmooth { Options, find_peaks }
import ../checks { expect_peak, expect_width, only_peak }
import ../signals { on_a_slope, unsmoothed }

test "a peak on a slope is measured above that slope" {
  size = each(13, 12)
  found = only_peak(on_a_slope[..size])
  expect_peak(found, (5, 8, 10), baseline: 8.0, height: 20.0, area: 32.0, is_cut: size == 12)
  expect_width(found, 1.45833, 8.10417)
}

test "the spacing scales the measures along the series, and no position" {
  found = only_peak(on_a_slope, Options { spacing: -0.5 })
  expect_peak(found, (5, 8, 10), baseline: 8.0, height: 20.0, area: 16.0)
  expect_width(found, 0.72917, -4.05208)
}

test "a dip that isn't clear stays in one peak's area" {
  found = only_peak([0.0, 30.0, 21.0, 29.0, 0.0], unsmoothed)
  expect_peak(found, (0, 1, 4), baseline: 0.0, height: 30.0, area: 80.0, is_cut: true)
  expect_width(found, 2.98276, 1.99138)

  split = find_peaks([0.0, 30.0, 18.0, 29.0, 0.0], unsmoothed)
  expect split.map(part => (part.top, part.area)) == [(1, 39.0), (3, 38.0)]
}

test "a foot at exactly half the height is a crossing" {
  peaks = find_peaks([0.0, 40.0, 20.0, 60.0, 0.0], unsmoothed)
  expect_width(peaks[0], 1.5, 1.25)
  expect find_peaks([0.0, 40.0, 20.5, 60.0, 0.0], unsmoothed)[0].width is none
}

// The margin puts its feet on the walls.
test "a peak that isn't above its baseline has no width, and its area is negative" {
  wall = each(20.0, 50.0)
  found = only_peak([wall, 0.0, 20.0, 0.0, wall], unsmoothed, margin: 1)
  (height, area) = (20.0 - wall, 20.0 - 3.0 * wall)
  expect_peak(found, (0, 2, 4), baseline: wall, height: height, area: area, is_cut: true)
  expect found.width is none and found.center is none
}
