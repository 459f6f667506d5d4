// Series and options for the tests to share.
import peaksmooth { Options }
import random

// With these, every value is its sample, and every standard error is 1.
pub const unsmoothed = Options { degree: 0, max_window: 1, noise: 1.0 }

// The same, with bands that are a tenth as wide.
pub const sharp = Options { ..unsmoothed, noise: 0.1 }
pub const unit_noise = Options { noise: 1.0 }

// The classic filter, with one size of window.
pub fn fixed(size: Size) -> Options { Options { min_window: size, max_window: size } }

// A peak of height 20 on a line that rises by 1 at each position.
pub const on_a_slope: List<F64?> = [
  0.0, 1.0, 2.0, 3.0, 4.0, 5.0, 6.0, 11.0, 28.0, 17.0, 10.0, 11.0, 12.0,
]

// Two peaks that share a foot.
pub const pair: List<F64?> = [3.0, 2.0, 1.0, 0.0, 10.0, 40.0, 16.0, 24.0, 10.0, 0.0, 1.0, 2.0, 3.0]

// High ground to put between tops of 100. Its valley is just over halfway up to them.
pub const saddle: List<F64?> = [70.0, 65.0, 60.0, 55.0, 51.0, 55.0, 60.0, 65.0, 70.0]

pub fn sampled(size: Size, signal: fn(F64) -> F64) -> List<F64?> {
  List.filled_by(size, position => some(signal(F64(position))))
}

pub fn zeros(size: Size) -> List<F64?> { sampled(size, _ => 0.0) }

pub fn absent(size: Size) -> List<F64?> { List<F64?>.filled(size, none) }

// A Gaussian peak of height 1.
pub fn peak(x: F64, center: F64, width: F64) -> F64 {
  (-0.5 * ((x - center) / width).powi(2)).exp()
}

pub fn with_noise(samples: [F64?], deviation: F64, seed: Int = 1) -> List<F64?> {
  var rng = random.new(seed)
  samples.map(sample => sample.map(value => value + deviation * rng.normal()))
}

// Most generated lists are too short for a noise estimate, unless they're repeated.
pub fn repeated(samples: [F64?], times: Size) -> List<F64?> {
  List.filled_by(times * samples.size, position => samples[position % samples.size])
}

// Drops the samples in `start..end`.
pub fn with_gap(samples: [F64?], start: Size, end: Size) -> List<F64?> {
  samples[..start] + absent(end - start) + samples[end..]
}

// Drops each sample with the given probability.
pub fn with_gaps(samples: [F64?], probability: F64, seed: Int = 2) -> List<F64?> {
  var rng = random.new(seed)
  samples.map(sample => if rng.chance(probability) { none } else { sample })
}
