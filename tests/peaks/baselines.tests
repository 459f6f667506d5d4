// The baseline under a group of peaks, and the flanks that it rests on.
import peaksmooth { find_peaks }
import ../checks { expect_peak, expect_width, feet, only_peak }
import ../signals { pair, peak, sampled, sharp, unit_noise, unsmoothed, with_gap, zeros }

test "peaks that share a foot share a baseline" {
  [first, second] = find_peaks(pair) else panic("there are two")
  expect_peak(first, (3, 5, 6), baseline: 1.0, height: 39.0, area: 55.0)
  expect_peak(second, (6, 7, 9), baseline: 1.0, height: 23.0, area: 39.0)
  expect_width(first, 1.4625, 5.08125)
  expect second.width is none and second.center is none
}

test "a whole group is cut if either flank is" {
  samples = each(copy pair[2..], copy pair[..11])
  expect find_peaks(samples).map(found => found.is_cut) == [true, true]
}

// The left flank's mean is 4, though its rounded fifths add up to less.
test "a baseline of whole numbers is exact" {
  rise: List<F64?> = [1.0, 3.0, 8.0, 8.0, 0.0, 9.0, 9.0, 30.0, 40.0]
  found = only_peak(rise + [39.0, 38.0, 37.0, 36.0, 35.0, 34.0, 3.0, 5.0], unsmoothed)
  expect found.left_foot == 4 and found.baseline == 4.0
}

test "a flank stops at a missing position" {
  samples: List<F64?> = [0.0, 2.0, 10.0, 4.0, none, none, none, none, 3.0, 8.0, 1.0, 0.0]
  [first, second] = find_peaks(samples) else panic("there are two")
  expect_peak(first, (0, 2, 3), baseline: 2.66667, height: 7.33333, area: 8.0, is_cut: true)
  expect_peak(second, (8, 9, 11), baseline: 2.0, height: 6.0, area: 6.0, is_cut: true)
}

// The first peak's right flank would reach 14, past the end, but the second's foot is at 9.
test "a flank stops at another peak's foot, and that doesn't cut it" {
  broad: List<F64?> = [1.0, 0.0, 40.0, 39.0, 38.0, 37.0, 36.0, 35.0, 0.0]
  samples = broad + [1.0, 2.0, 3.0, 50.0, 0.0]
  expect feet(samples, unsmoothed) == [(1, 8), (9, 13)]
  found = find_peaks(samples, unsmoothed)[0]
  expect_peak(found, (1, 2, 8), baseline: 0.5, height: 39.5, area: 221.5)

  mirrored = find_peaks(samples.reversed(), unsmoothed)[1]
  expect_peak(mirrored, (5, 11, 12), baseline: 0.5, height: 39.5, area: 221.5)
}

test "a flank doesn't climb a wall" {
  wall = each(40.0, 100.0)
  found = only_peak([wall, 0.0, 20.0, 0.0, wall], unsmoothed)
  expect_peak(found, (1, 2, 3), baseline: 0.0, height: 20.0, area: 20.0, is_cut: true)
}

fn before_a_rise(rise: F64) -> List<F64?> {
  zeros(8) + [10.0, 20.0, 10.0, 0.0, 2.0, some(rise), 90.0]
}

test "a flank stops before a value that's above its top, and that cuts it" {
  samples = before_a_rise(30.0)
  found = only_peak(samples, sharp)
  expect_peak(
    found,
    (6, 9, 11),
    baseline: 0.642857,
    height: 19.357143,
    area: 37.142857,
    is_cut: true,
  )

  mirrored = only_peak(samples.reversed(), sharp)
  expect_peak(mirrored, (3, 5, 7), area: 37.818, is_cut: true, tolerance: 0.05)
}

test "a flank takes in a value that's level with its top" {
  expect_peak(only_peak(before_a_rise(20.0), sharp), (6, 9, 11), area: 20.444, tolerance: 0.05)
}

fn small_and_tall(size: Size) -> List<F64?> {
  sampled(size, i => 20.0 * peak(i, 50.0, 3.0) + 1000.0 * peak(i, 72.0, 3.0))
}

test "a tall peak that an end or a gap cuts off leaves its neighbor low, and cut" {
  samples = each(small_and_tall(73), with_gap(small_and_tall(200), 70, 74))
  found = only_peak(samples, unit_noise)
  expect_peak(found, (35, 50, 58), area: 111.1, is_cut: true, tolerance: 0.05)
  expect found.height.is_near(15.9, 0.05)
}

test "a tall peak that's whole leaves its neighbor's area as it is" {
  [small, tall] = find_peaks(small_and_tall(200), unit_noise) else panic("there are two")
  expect small.area.is_near(143.7, 0.05) and not small.is_cut
  expect tall.area.is_near(7513.0, 0.05) and not tall.is_cut
}

fn tall_and_small(rise: F64) -> List<F64?> { zeros(8) + [100.0, 10.0, 20.0, 0.0, some(rise), 40.0] }

test "a flank goes by its own top, and not by its group's tallest" {
  stopped = find_peaks(tall_and_small(30.0), sharp)
  expect stopped.size == 2
  expect_peak(stopped[0], (5, 8, 9), baseline: 0.0, area: 105.0, is_cut: true)
  expect_peak(stopped[1], (9, 10, 11), baseline: 0.0, area: 25.0, is_cut: true)

  whole = find_peaks(tall_and_small(20.0), sharp)
  expect whole.size == 2
  expect_peak(whole[0], (5, 8, 9), area: 87.5)
  expect_peak(whole[1], (9, 10, 11), area: 8.75)
}
