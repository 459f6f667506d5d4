// Finds the peaks in a million samples: one in every thousand, and then one at every other sample.
import math
import peaksmooth { Options }
import random

const size = 1_000_000

fn signal(position: Size) -> F64 {
  F64(position) / 1000.0 + 100.0 * (-F64(position % 1000 - 500).powi(2) / 8.0).exp()
}

fn check_noisy_peaks() {
  var rng = random.new(1)
  samples: List<F64?> = List.filled_by(size, position => {
    if 200 <= position % 10_000 < 210 { none } else { signal(position) + rng.normal() }
  })

  peaks = peaksmooth.find_peaks(samples)
  tall = peaks.filter(peak => peak.height > 50.0)
  if tall.size != 1000 { panic("every peak is found") }

  // Smoothing dips beside a tall peak, which now and then confirms a tiny one.
  tiny = peaks.count(peak => peak.height.abs() < 5.0)
  if tiny > 150 or peaks.size != tall.size + tiny { panic("the others are few and tiny") }

  for index, peak in tall {
    center = peak.center else panic("it has a center")
    if not center.is_near(F64(1000 * index + 500), 0.5) { panic("it's in its place") }
  }

  mean_area = math.sum_of(tall, peak => peak.area) / 1000.0
  if not mean_area.is_near(501.3, 5.0) { panic("the mean area is within 1%") }
}

// These make one group, which mustn't take quadratic time.
fn check_comb() {
  samples: List<F64?> = List.filled_by(size + 1, position => F64(position % 2))
  peaks = peaksmooth.find_peaks(samples, Options { noise: 0.0 })
  if peaks.size != size / 2 { panic("every tooth is a peak") }
  if not peaks.all(peak => peak.area == 1.0 and peak.is_cut) { panic("they're all alike") }
}

fn main() {
  check_noisy_peaks()
  check_comb()
}
