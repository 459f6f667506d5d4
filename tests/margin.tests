// How a margin moves the feet, and what follows from that.
import math
import peaksmooth { Options, Peak, find_peaks }
import ./measuring { expect_peak, expect_width, on_a_slope, pair }
import ./signals { sampled, unsmoothed, with_noise, zeros }

fn feet(samples: [F64?], margin: Size, options: Options = unsmoothed) -> List<(Size, Size)> {
  find_peaks(samples, options, margin: margin).map(found => (found.left_foot, found.right_foot))
}

fn tailing() -> List<F64?> { zeros(12) + [40.0, 16.0, 8.0, 4.0, 2.0, 1.0] + zeros(12) }

fn tailing_peak(margin: Size, spacing: F64 = 1.0) -> Peak {
  peaks = find_peaks(tailing(), Options { ..unsmoothed, spacing }, margin: margin)
  expect peaks.size == 1
  peaks[0]
}

test "with no margin, the feet cut a tail off" {
  expect find_peaks(tailing(), unsmoothed) == [tailing_peak(0)]
  expect_peak(tailing_peak(0), (9, 12, 15), [0.875, 39.125, 60.75], false)
}

test "a margin takes in the tail, and every measure follows" {
  expect_peak(tailing_peak(1), (8, 12, 16), [0.3, 39.7, 66.6], false)
  expect_width(tailing_peak(1), 1.32223, 12.16425)
  expect_peak(tailing_peak(3), (6, 12, 18), [0.0, 40.0, 71.0], false)
  expect_width(tailing_peak(3), 1.33333, 12.16667)
}

test "the spacing doesn't affect the margin" {
  found = tailing_peak(3, -0.5)
  expect_peak(found, (6, 12, 18), [0.0, 40.0, 35.5], false)
  expect_width(found, 0.66667, -6.08333)
}

test "a wide margin cuts the flanks, and stops at the series' ends" {
  expect_peak(tailing_peak(4), (5, 12, 19), [0.0, 40.0, 71.0], true)
  expect_peak(tailing_peak(Size.largest()), (0, 12, 29), [0.0, 40.0, 71.0], true)
}

fn two_spikes(between: Size) -> List<F64?> {
  zeros(8) + [30.0] + zeros(between) + [20.0] + zeros(8)
}

test "peaks that are far apart each get the whole margin" {
  margin = each(0, 1)
  peaks = find_peaks(two_spikes(14), unsmoothed, margin: margin)
  [first, second] = peaks else panic("there are two")
  expect_peak(first, (5 - margin, 8, 9 + margin), [0.0, 30.0, 30.0], false)
  expect_peak(second, (20 - margin, 23, 24 + margin), [0.0, 20.0, 20.0], false)
}

test "a foot may pass its valley" {
  [found] = find_peaks(on_a_slope, margin: 1) else panic("there's one")
  expect_peak(found, (4, 8, 11), [8.0, 20.0, 32.0], true)
}

test "no margin makes a peak in a level" {
  expect find_peaks(sampled(30, _ => 5.0), margin: each(0, 1, 30, Size.largest())).is_empty()
}

test "feet that would pass each other meet halfway, and the earlier peak gets an odd position" {
  expect feet(two_spikes(13), 4) == [(1, 13), (15, 27)]
  expect feet(two_spikes(13), 5) == [(0, 14), (14, 28)]
  expect feet(two_spikes(13), 6) == [(0, 14), (14, 29)]

  expect feet(two_spikes(14), 5) == [(0, 14), (15, 29)]
  expect feet(two_spikes(14), 6) == [(0, 15), (15, 30)]
}

test "no area counts twice, at any margin" {
  peaks = find_peaks(two_spikes(14), unsmoothed, margin: each(each(0..32), Size.largest()))
  expect peaks.map(found => (found.top, found.area)) == [(8, 30.0), (23, 20.0)]
}

// Apart, each would have a flank on the raised ground between them.
test "peaks whose feet meet become a group" {
  samples = zeros(8) + [30.0] + sampled(14, _ => 2.0) + [20.0] + zeros(8)
  [first, second] = find_peaks(samples, unsmoothed, margin: 6) else panic("there are two")
  expect_peak(first, (0, 8, 15), [0.0, 30.0, 43.0], true)
  expect_peak(second, (15, 23, 30), [0.0, 20.0, 35.0], true)
}

test "a foot that's already shared stays, and the outer ones move" {
  expect feet(pair, 0, Options {}) == [(3, 6), (6, 9)]
  expect feet(pair, 2, Options {}) == [(1, 6), (6, 11)]
}

test "a foot stops at a missing position, and not halfway to a peak beyond it" {
  samples = zeros(8) + [30.0] + zeros(12) + [none] + zeros(4) + [20.0] + zeros(8)
  expect feet(samples, 2) == [(3, 11), (22, 29)]

  peaks = find_peaks(samples, unsmoothed, margin: Size.largest())
  [first, second] = peaks else panic("there are two")
  expect_peak(first, (0, 8, 20), [0.0, 30.0, 30.0], true)
  expect_peak(second, (22, 26, 34), [0.0, 20.0, 20.0], true)
}

test "a foot passes a filled gap" {
  samples: List<F64?> = [0.0, 0.0, 0.0, 0.0, 9.0, 0.0, 0.0, 0.0, 0.0, none, 0.0, 0.0, 0.0]
  [found] = find_peaks(samples, margin: 6) else panic("there's one")
  expect_peak(found, (0, 4, 11), [0.0, 9.0, 9.0], true)
}

test "a measure that only overflows with a margin is refused" {
  samples = zeros(8) + [30.0] + zeros(8) + [1e308, 1e308]
  expect find_peaks(samples, unsmoothed).size == 1
  expect find_peaks(samples, unsmoothed, margin: Size.largest()) fails :overflow(8)
}

fn mean_area_of_tallest(margin: Size) -> F64 {
  signal = sampled(800, i => {
    i / 5.0 + if i < 300.0 { 0.0 } else { 200.0 * (-(i - 300.0) / 20.0).exp() }
  })

  tallest = List.filled_by(100, seed => {
    peaks = find_peaks(with_noise(signal, 1.0, seed), margin: margin)
    peaks.max_by(found => found.height) else panic("there's a peak")
  })

  math.sum_of(tallest, found => found.area) / 100.0
}

test "a tailing peak on a rising baseline reads low, and within 1% with a margin" {
  expect mean_area_of_tallest(0) < 3450.0
  expect mean_area_of_tallest(100).is_near(4100.8, 41.0)
}
