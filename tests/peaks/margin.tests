// How a margin moves the feet, and what follows from that.
import math
import peaksmooth { Options, find_peaks }
import ../checks { expect_peak, expect_width, feet, only_peak }
import ../signals { on_a_slope, pair, saddle, sampled, sharp, unsmoothed, with_noise, zeros }

fn tailing() -> List<F64?> { zeros(12) + [40.0, 16.0, 8.0, 4.0, 2.0, 1.0] + zeros(12) }

test "with no margin, the feet cut a tail off" {
  found = only_peak(tailing(), unsmoothed, margin: 0)
  expect find_peaks(tailing(), unsmoothed) == [found]
  expect_peak(found, (9, 12, 15), baseline: 0.875, height: 39.125, area: 60.75)
}

test "a margin takes in the tail, and every measure follows" {
  narrow = only_peak(tailing(), unsmoothed, margin: 1)
  expect_peak(narrow, (8, 12, 16), baseline: 0.3, height: 39.7, area: 66.6)
  expect_width(narrow, 1.32223, 12.16425)

  wide = only_peak(tailing(), unsmoothed, margin: 3)
  expect_peak(wide, (6, 12, 18), baseline: 0.0, height: 40.0, area: 71.0)
  expect_width(wide, 1.33333, 12.16667)
}

test "the spacing doesn't affect the margin" {
  found = only_peak(tailing(), Options { ..unsmoothed, spacing: -0.5 }, margin: 3)
  expect_peak(found, (6, 12, 18), baseline: 0.0, height: 40.0, area: 35.5)
  expect_width(found, 0.66667, -6.08333)
}

test "a wide margin cuts the flanks, and stops at the series' ends" {
  wide = only_peak(tailing(), unsmoothed, margin: 4)
  expect_peak(wide, (5, 12, 19), baseline: 0.0, height: 40.0, area: 71.0, is_cut: true)

  widest = only_peak(tailing(), unsmoothed, margin: Size.largest())
  expect_peak(widest, (0, 12, 29), baseline: 0.0, height: 40.0, area: 71.0, is_cut: true)
}

fn two_spikes(between: Size) -> List<F64?> {
  zeros(8) + [30.0] + zeros(between) + [20.0] + zeros(8)
}

test "peaks that are far apart each get the whole margin" {
  margin = each(0, 1)
  peaks = find_peaks(two_spikes(14), unsmoothed, margin: margin)
  [first, second] = peaks else panic("there are two")
  expect_peak(first, (5 - margin, 8, 9 + margin), baseline: 0.0, height: 30.0, area: 30.0)
  expect_peak(second, (20 - margin, 23, 24 + margin), baseline: 0.0, height: 20.0, area: 20.0)
}

test "a margin may take a foot past its valley" {
  found = only_peak(on_a_slope, margin: 1)
  expect_peak(found, (4, 8, 11), baseline: 8.0, height: 20.0, area: 32.0, is_cut: true)
}

test "no margin makes a peak in a level" {
  expect find_peaks(sampled(30, _ => 5.0), margin: each(0, 1, 30, Size.largest())).is_empty()
}

test "feet that would pass each other meet halfway, and the earlier peak gets an odd position" {
  expect feet(two_spikes(13), unsmoothed, margin: 4) == [(1, 13), (15, 27)]
  expect feet(two_spikes(13), unsmoothed, margin: 5) == [(0, 14), (14, 28)]
  expect feet(two_spikes(13), unsmoothed, margin: 6) == [(0, 14), (14, 29)]

  expect feet(two_spikes(14), unsmoothed, margin: 5) == [(0, 14), (15, 29)]
  expect feet(two_spikes(14), unsmoothed, margin: 6) == [(0, 15), (15, 30)]
}

test "no area counts twice, at any margin" {
  peaks = find_peaks(two_spikes(14), unsmoothed, margin: each(each(0..32), Size.largest()))
  expect peaks.map(found => (found.top, found.area)) == [(8, 30.0), (23, 20.0)]
}

// Apart, each would have a flank on the raised ground between them.
test "peaks whose feet meet become a group" {
  samples = zeros(8) + [30.0] + sampled(14, _ => 2.0) + [20.0] + zeros(8)
  [first, second] = find_peaks(samples, unsmoothed, margin: 6) else panic("there are two")
  expect_peak(first, (0, 8, 15), baseline: 0.0, height: 30.0, area: 43.0, is_cut: true)
  expect_peak(second, (15, 23, 30), baseline: 0.0, height: 20.0, area: 35.0, is_cut: true)
}

test "a margin leaves a shared foot where it is, and moves the outer ones" {
  expect feet(pair, margin: 0) == [(3, 6), (6, 9)]
  expect feet(pair, margin: 2) == [(1, 6), (6, 11)]
}

test "a margin stops a foot at a missing position, and not halfway to a peak beyond it" {
  samples = zeros(8) + [30.0] + zeros(12) + [none] + zeros(4) + [20.0] + zeros(8)
  expect feet(samples, unsmoothed, margin: 2) == [(3, 11), (22, 29)]

  peaks = find_peaks(samples, unsmoothed, margin: Size.largest())
  [first, second] = peaks else panic("there are two")
  expect_peak(first, (0, 8, 20), baseline: 0.0, height: 30.0, area: 30.0, is_cut: true)
  expect_peak(second, (22, 26, 34), baseline: 0.0, height: 20.0, area: 20.0, is_cut: true)
}

test "a margin takes a foot past a filled gap" {
  samples: List<F64?> = [0.0, 0.0, 0.0, 0.0, 9.0, 0.0, 0.0, 0.0, 0.0, none, 0.0, 0.0, 0.0]
  found = only_peak(samples, margin: 6)
  expect_peak(found, (0, 4, 11), baseline: 0.0, height: 9.0, area: 9.0, is_cut: true)
}

fn mean_area_of_tallest(margin: Size) -> F64 {
  signal = sampled(800, i => {
    i / 5.0 + if i < 300.0 { 0.0 } else { 200.0 * (-(i - 300.0) / 20.0).exp() }
  })

  tallest = List.filled_by(100, seed => {
    peaks = find_peaks(with_noise(signal, 1.0, seed), margin: margin)
    peaks.max_by(found => found.height) else panic("there's a peak")
  })

  math.sum_of(tallest, found => found.area) / 100.0
}

test "a tailing peak on a rising baseline reads low, and within 1% with a margin" {
  expect mean_area_of_tallest(0) < 3450.0
  expect mean_area_of_tallest(100).is_near(4100.8, 41.0)
}

test "a valley that overlapping neighbors share stays their foot under a margin" {
  samples = zeros(10) + [50.0, 100.0] + saddle + [100.0, 50.0] + zeros(10)
  [first, second] = find_peaks(samples, sharp, margin: 3) else panic("there are two")
  expect_peak(first, (5, 11, 16), area: 425.5, is_cut: true)
  expect_peak(second, (16, 21, 26), area: 425.5, is_cut: true)
}
