// Finds the peaks in a million samples: one in every thousand, and then one at every other sample.
// Then gives many peaks the largest margin, and looks for one that's far from an overload.
import math
import peaksmooth { Options }
import random

const size = 1_000_000

fn signal(position: Size) -> F64 {
  F64(position) / 1000.0 + 100.0 * (-F64(position % 1000 - 500).powi(2) / 8.0).exp()
}

fn check_noisy_peaks() {
  var rng = random.new(1)
  samples: List<F64?> = List.filled_by(size, position => {
    if 200 <= position % 10_000 < 210 { none } else { signal(position) + rng.normal() }
  })

  peaks = peaksmooth.find_peaks(samples)
  tall = peaks.filter(peak => peak.height > 50.0)
  if tall.size != 1000 { panic("every peak is found") }

  // Smoothing dips beside a tall peak, which now and then confirms a tiny one.
  tiny = peaks.count(peak => peak.height.abs() < 5.0)
  if tiny > 150 or peaks.size != tall.size + tiny { panic("the others are few and tiny") }

  for index, peak in tall {
    center = peak.center else panic("it has a center")
    if not center.is_near(F64(1000 * index + 500), 0.5) { panic("it's in its place") }
  }

  mean_area = math.sum_of(tall, peak => peak.area) / 1000.0
  if not mean_area.is_near(501.3, 5.0) { panic("the mean area is within 1%") }
}

// These make one group, which mustn't take quadratic time.
fn check_comb() {
  samples: List<F64?> = List.filled_by(size + 1, position => F64(position % 2))
  peaks = peaksmooth.find_peaks(samples, Options { noise: 0.0 })
  if peaks.size != size / 2 { panic("every tooth is a peak") }
  if not peaks.all(peak => peak.area == 1.0 and peak.is_cut) { panic("they're all alike") }
}

// Neither the margin's size nor the number of peaks within it may add to the time.
fn check_largest_margin() {
  samples: List<F64?> =
    List.filled_by(size + 1, position => if position % 10 == 5 { 1.0 } else { 0.0 })
  peaks = peaksmooth.find_peaks(samples, Options { noise: 0.0 }, margin: Size.largest())
  if peaks.size != size / 10 { panic("every spike is a peak") }
  if peaks[0].left_foot != 0 or peaks[peaks.size - 1].right_foot != size {
    panic("the outer feet are at the ends")
  }

  for i in 1..peaks.size {
    if peaks[i].left_foot != peaks[i - 1].right_foot { panic("the others meet") }
  }

  if not peaks.all(peak => peak.area.is_near(1.0, 1e-9)) { panic("no area counts twice") }
}

fn check_overload() {
  var samples = List<F64?>.filled(size, 0.0)
  for position in 10..=11 { samples[position] = 9.9e37 }
  for position in 13..=17 { samples[position] = none }
  samples[999_000] = 100.0
  [_, far] = peaksmooth.find_peaks(samples) else panic("there are two peaks")
  if far.top != 999_000 or far.area != 100.0 { panic("the far one is whole") }
}

fn main() {
  check_noisy_peaks()
  check_comb()
  check_largest_margin()
  check_overload()
}
