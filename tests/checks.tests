// Ways to read and check a result, for the tests to share.
import peaksmooth { Options, Peak, Smoothed, find_peaks }

pub fn at(series: [F64?], position: Size) -> F64 { series[position] else panic("it isn't missing") }

// Leaves out the missing positions.
pub fn window_sizes(smoothed: Smoothed) -> List<Size> {
  smoothed.windows().filter_map(window => window.map(used => used.size()))
}

pub fn tops(samples: [F64?], options: Options = Options {}, significance: F64 = 5.0) -> List<Size> {
  find_peaks(samples, options, significance).map(found => found.top)
}

pub fn feet(
  samples: [F64?],
  options: Options = Options {},
  margin: Size = 0,
) -> List<(Size, Size)> {
  find_peaks(samples, options, margin: margin).map(found => (found.left_foot, found.right_foot))
}

pub fn only_peak(samples: [F64?], options: Options = Options {}, margin: Size = 0) -> Peak {
  peaks = find_peaks(samples, options, margin: margin)
  expect peaks.size == 1
  peaks[0]
}

pub fn measures(found: Peak) -> List<F64?> {
  [found.baseline, found.height, found.area, found.width, found.center]
}

// Expects two numbers that are within the tolerance, or else that both are none.
pub fn expect_near(found: F64?, wanted: F64?, tolerance: F64) {
  expect (found is none) == (wanted is none)
  if found is some(x) and wanted is some(y) { expect x.is_near(y, tolerance) }
}

pub fn expect_all_near(found: [F64?], wanted: [F64?], tolerance: F64) {
  expect found.size == wanted.size
  for position, item in found { expect_near(item, wanted[position], tolerance) }
}

// Expects a peak's left foot, top and right foot, whether it's cut, and each measure that's given.
pub fn expect_peak(
  found: Peak,
  positions: (Size, Size, Size),
  baseline: F64? = none,
  height: F64? = none,
  area: F64? = none,
  is_cut: Bool = false,
  tolerance: F64 = 5e-6,
) {
  expect (found.left_foot, found.top, found.right_foot) == positions
  if baseline is not none { expect_near(found.baseline, baseline, tolerance) }
  if height is not none { expect_near(found.height, height, tolerance) }
  if area is not none { expect_near(found.area, area, tolerance) }
  expect found.is_cut == is_cut
}

pub fn expect_width(found: Peak, width: F64, center: F64) {
  expect_near(found.width, width, 5e-6)
  expect_near(found.center, center, 5e-6)
}
