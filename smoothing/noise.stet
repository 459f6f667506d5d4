// Estimates the noise from third differences, which cancel any signal that's a parabola over four
// samples. Taking their median keeps peaks and steps from being counted as noise.
import math
import sorted
import ../problem { Problem }
import ./series { Series }

const run_size = 4

// Fewer samples than this can't tell a peak from noise, since one peak spoils most of their runs.
const min_samples = 20

// The median of the absolute value of normal noise whose standard deviation is 1.
const normal_median = 0.6744897501960817

// Returns the noise's standard deviation, or none if too few samples are present.
pub fn estimate(series: Series) -> F64? fails Problem {
  if series.values.size < min_samples { return none }

  var guesses = List<F64>()
  for end in run_size..=series.values.size {
    start = end - run_size
    difference = third_difference(series.positions[start..end], series.values[start..end])
    guess = difference.abs() / normal_median
    if not guess.is_finite() { fail :overflow(series.positions[start]) }
    guesses.push(guess)
  }

  medians = try sorted.quantiles(guesses, [0.5])
  medians[0]
}

// This is a divided difference, so there may be gaps between the positions. It's scaled to be as
// noisy as one sample.
fn third_difference(positions: [Size], values: [F64]) -> F64 {
  require positions.size == run_size, values.size == run_size

  var weights = [1.0; run_size]
  for i in 0..run_size {
    for j in 0..run_size {
      if j != i { weights[i] /= F64(positions[i] - positions[j]) }
    }
  }

  // Subtracting the first value makes a flat run come to exactly zero.
  total = math.sum_of_pairs(weights, values, (weight, value) => weight * (value - values[0]))
  total / math.dot(weights, weights).sqrt()
}
