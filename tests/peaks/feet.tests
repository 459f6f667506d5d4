// Where the feet are found, before a margin moves them.
import peaksmooth { find_peaks }
import ../checks { expect_peak, expect_width, feet, only_peak }
import ../signals { peak, saddle, sampled, sharp, unit_noise, unsmoothed, zeros }

test "a foot is three times as far as the first value that's halfway down, or at the valley" {
  ramp: List<F64?> = [0.0, 1.0, 2.0, 3.0, 4.0, 5.0, 6.0, 7.0]
  expect feet(ramp + [20.0, 40.0] + ramp.reversed(), unsmoothed) == [(6, 12)]
  expect feet(ramp + [20.5, 40.0] + ramp.reversed(), unsmoothed) == [(3, 12)]
  expect feet(ramp + [20.5, 40.0, 30.0, 21.0, 0.0, 1.0], unsmoothed) == [(3, 12)]
}

test "the side with the higher valley is halfway down by that valley" {
  samples = sampled(21, i => if i < 10.0 { i } else if i == 10.0 { 60.0 } else { 66.0 - i })
  expect feet(samples, unsmoothed) == [(7, 19)]
  expect feet(samples.reversed(), unsmoothed) == [(1, 13)]
}

fn bump_on_a_slope() -> List<F64?> {
  sampled(60, i => 2.0 * i + if i == 50.0 { 30.0 } else if 49.0 <= i <= 51.0 { 10.0 } else { 0.0 })
}

test "a foot doesn't run down a slope" {
  samples = bump_on_a_slope()
  found = only_peak(samples, sharp)
  expect_peak(found, (47, 50, 52), baseline: 100.0, height: 30.0, area: 50.0)
  expect_width(found, 1.5, 50.0)

  mirrored = only_peak(samples.reversed(), sharp)
  expect_peak(mirrored, (7, 9, 12), baseline: 100.0, height: 30.0, area: 50.0)
}

test "a foot doesn't run down a decay" {
  samples = sampled(1000, i => 500.0 * (-i / 300.0).exp() + 50.0 * peak(i, 300.0, 5.0))
  expect_peak(only_peak(samples, unit_noise), (284, 300, 315), area: 608.3, tolerance: 0.05)
}

test "a foot doesn't run to a distant step" {
  samples = sampled(3000, i => 50.0 * peak(i, 1500.0, 10.0) + if i < 1100.0 { 0.0 } else { 100.0 })
  expect_peak(only_peak(samples, unit_noise), (1461, 1500, 1539), area: 1253.0, tolerance: 0.05)
}

test "a peak with a shoulder is halfway down by the ground beyond the shoulder" {
  samples = zeros(10) + [50.0, 100.0, 80.0, 60.0, 70.0, 55.0, 45.0, 30.0, 20.0, 10.0] + zeros(20)
  [first, second] = find_peaks(samples, sharp) else panic("there are two")
  expect_peak(first, (8, 11, 13), baseline: 0.0, height: 100.0, area: 260.0)
  expect_peak(second, (13, 14, 20), baseline: 0.0, height: 70.0, area: 260.0)
}

fn twins(valley: F64) -> List<F64?> {
  half: List<F64?> = zeros(10) + [50.0, 100.0, 70.0, 65.0, 60.0, 55.0]
  half + [some(valley)] + half.reversed()
}

test "neighbors share a valley that's above the halfway levels of their far sides" {
  [first, second] = find_peaks(twins(51.0), sharp) else panic("there are two")
  expect_peak(first, (8, 11, 16), baseline: 0.0, height: 100.0, area: 425.5)
  expect_peak(second, (16, 21, 23), baseline: 0.0, height: 100.0, area: 425.5)
}

test "neighbors stay apart if their valley only touches their far sides' halfway levels" {
  [first, second] = find_peaks(twins(50.0), sharp) else panic("there are two")
  expect_peak(first, (8, 11, 14), area: 150.0, tolerance: 0.05)
  expect_peak(second, (18, 21, 23), area: 186.667, tolerance: 0.05)
}

test "neighbors stay apart if their valley is above only one far side's halfway level" {
  var samples = twins(51.0)
  samples[each(11, 21)] = 102.0
  [first, second] = find_peaks(samples, sharp) else panic("there are two")
  expect first.right_foot < second.left_foot
}

// README.md warns of this.
test "three peaks stay apart over high valleys, unless a margin joins them" {
  samples = zeros(10) + [50.0, 100.0] + saddle + [100.0] + saddle + [100.0, 50.0] + zeros(10)
  apart = find_peaks(samples, sharp)
  expect apart.size == 3
  expect_peak(apart[0], (8, 11, 14), area: 149.25)
  expect_peak(apart[1], (18, 21, 24), area: 98.5)
  expect_peak(apart[2], (28, 31, 33), area: 186.083, tolerance: 5e-4)

  joined = find_peaks(samples, sharp, margin: 2)
  expect joined.size == 3
  expect_peak(joined[0], (6, 11, 16), baseline: 0.0, area: 425.5)
  expect_peak(joined[1], (16, 21, 26), baseline: 0.0, area: 651.0)
  expect_peak(joined[2], (26, 31, 35), baseline: 0.0, area: 425.5)
}

test "another stretch's valleys have no say in a halfway level" {
  samples = bump_on_a_slope() + [none, -500.0, -400.0, -500.0]
  [first, second] = find_peaks(samples, sharp) else panic("there are two")
  expect_peak(first, (47, 50, 52), area: 50.0)
  expect_peak(second, (61, 62, 63), baseline: -500.0, area: 100.0, is_cut: true)

  [low, high] = find_peaks(samples.reversed(), sharp) else panic("there are two")
  expect low.top == 1
  expect_peak(high, (11, 13, 16), area: 50.0)
}
