// Smooths a million noisy samples that have a peak in every thousand, and an outage now and then.
import peaksmooth { Options }
import random

const size = 1_000_000

fn signal(position: Size) -> F64 { 100.0 * (-F64(position % 1000 - 500).powi(2) / 8.0).exp() }

fn is_in_outage(position: Size) -> Bool { 200 <= position % 10_000 < 210 }

fn main() {
  var rng = random.new(1)
  samples: List<F64?> = List.filled_by(size, position => {
    if is_in_outage(position) { none } else { signal(position) + rng.normal() }
  })

  values = peaksmooth.smooth(samples, Options { derivatives: [1] }).values()
  if values.size != size { panic("every position has an answer") }

  var squared_error = 0.0
  for position, value in values {
    if (value is none) != is_in_outage(position) { panic("only the outages are missing") }
    error = (value else continue) - signal(position)
    if error.abs() > 8.0 { panic("no value is far from the signal, even on a peak") }
    squared_error += error * error
  }

  if (squared_error / F64(size)).sqrt() > 0.35 { panic("most of the noise is gone") }
}
