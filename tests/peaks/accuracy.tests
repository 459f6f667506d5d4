// An area stays near the truth, in noise and whatever lies around the peak.
import math
import peaksmooth { Options, find_peaks }
import ../checks { only_peak }
import ../signals { absent, peak, sampled, unit_noise, with_noise, zeros }

// For each of 100 draws of noise, adds up the areas of the peaks whose tops are in `first..=last`.
fn areas_in_noise(signal: [F64?], first: Size, last: Size) -> List<F64> {
  List.filled_by(100, seed => {
    peaks = find_peaks(with_noise(signal, 1.0, seed)).filter(found => first <= found.top <= last)
    math.sum_of(peaks, found => found.area)
  })
}

test "a peak on a steep slope in noise nearly always has its area within 6%" {
  set_time_limit(120s)
  areas = areas_in_noise(sampled(2000, i => i / 5.0 + 50.0 * peak(i, 1000.0, 5.0)), 990, 1010)
  expect areas.count(area => area.is_near(626.7, 0.06 * 626.7)) >= 98
}

test "a row of peaks on an arch in noise has its mean area within 4%" {
  signal = sampled(1000, i => {
    var total = 300.0 * (i / 318.0).sin()
    for center in 40..=940 by 60 { total += 50.0 * peak(i, F64(center), 3.0) }
    total
  })

  mean = math.sum_of(areas_in_noise(signal, 20, 980), area => area) / 100.0
  expect mean.is_near(6015.9, 0.04 * 6015.9)
}

type Ground = slope | decay | step
type Height = Int where 100 <= it <= 1000
type Width = Int where 2 <= it <= 8
type Percent = Int where 0 <= it <= 100

// The ground under a peak at 0, with `x` in its widths, in units of its height. Near the peak it's
// nearly straight, and far off it falls or rises by up to several times that height.
fn ground_at(ground: Ground, size: F64, x: F64) -> F64 {
  size * match ground {
    :slope => x / 10.0
    :decay => 10.0 * (-x / 100.0).exp()
    :step => if x < 20.0 { 10.0 } else { 0.0 }
  }
}

test "whatever the ground does far away, a peak's feet and area stay near the truth" (
  ground: Ground,
  size: Percent,
  height: Height,
  width: Width,
  is_upside_down: Bool,
  is_reversed: Bool,
) {
  scale = F64(if is_upside_down { -size } else { size }) / 100.0
  var samples = sampled(120 * width + 1, i => {
    x = i / F64(width) - 60.0
    F64(height) * (peak(x, 0.0, 1.0) + ground_at(ground, scale, x))
  })

  if is_reversed { samples.reverse() }
  peaks = find_peaks(samples, Options { ..unit_noise, max_window: 19 })
  found =
    peaks.first_where(found => (found.top - 60 * width).abs() <= width) else panic("it's lost")
  expect found.right_foot - found.left_foot <= 12 * width

  // An uphill valley cuts off up to 3% as a tail. The decay's bend is worth up to 3% more, since
  // baselines are taken as straight.
  truth = F64(height * width) * math.tau.sqrt()
  tolerance = if ground is :decay { 0.06 } else { 0.03 }
  expect found.area.is_near(truth, tolerance * truth) and not found.is_cut
}

test "two overlapping peaks in noise nearly always have their total area within 2%" {
  signal = sampled(800, i => 100.0 * (peak(i, 400.0, 20.0) + peak(i, 445.0, 20.0)))
  areas = areas_in_noise(signal, 380, 465)
  expect areas.count(area => area.is_near(10_026.5, 0.02 * 10_026.5)) >= 98
}

// From a dip that's barely clear to one that's about three quarters as high as the tops.
type Distance = Int where 44 <= it <= 56

test "however noise falls on two overlapping peaks, each gets about its own area" (
  distance: Distance,
  level: i16,
  seed: u16,
) {
  signal = sampled(400, i => {
    F64(level) + 100.0 * (peak(i, 170.0, 20.0) + peak(i, F64(170 + distance), 20.0))
  })

  peaks = find_peaks(with_noise(signal, 1.0, seed), unit_noise)
  areas = peaks.filter(found => 150 <= found.top <= 190 + distance).map(found => found.area)
  expect math.sum_of(areas, area => area).is_near(10_026.5, 0.05 * 10_026.5)
  expect areas.size == 1 or areas.all(area => area.is_near(5013.3, 0.25 * 5013.3))
}

type Separation = Int where 7 <= it <= 14
type Power = Int where 1 <= it <= 9

test "however tall a peak that's cut off is, its neighbor stays above the baseline" (
  width: Width,
  separation: Separation,
  power: Power,
  is_cut_by_gap: Bool,
  is_reversed: Bool,
) {
  // A taller peak has a longer tail, so it's put further off.
  (center, end) = (20 * width, (20 + separation + power / 2) * width)
  var samples = sampled(end + 1, i => {
    100.0 * (peak(i, F64(center), F64(width)) + 10.0.powi(power) * peak(i, F64(end), F64(width)))
  })

  if is_cut_by_gap { samples += absent(4) + zeros(20) }
  if is_reversed { samples.reverse() }
  found = only_peak(samples, Options { ..unit_noise, max_window: 19 })
  truth = F64(100 * width) * math.tau.sqrt()
  expect found.height > 50.0
  expect 0.0 < found.area < 1.01 * truth
}

test "three peaks in noise are nearly always found, and their mean areas are within 3%" {
  signal = sampled(1000, i => {
    i / 100.0
      + 100.0 * peak(i, 200.0, 4.0)
      + 10.0 * peak(i, 500.0, 12.0)
      + 30.0 * peak(i, 800.0, 1.5)
  })

  draws = List.filled_by(100, seed => find_peaks(with_noise(signal, 1.0, seed)))
  complete = draws.filter(peaks => peaks.size == 3)
  expect complete.size >= 85
  for index, truth in [1002.7, 300.8, 112.8] {
    mean = math.sum_of(complete, peaks => peaks[index].area) / F64(complete.size)
    expect mean.is_near(truth, 0.03 * truth)
  }
}
