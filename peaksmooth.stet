// Smooths and differentiates a noisy, evenly spaced series without flattening its peaks.

pub module

import ./exact/weights
import ./problem
import ./smoothing/noise
import ./smoothing/series { Series }

pub type Problem = problem.Problem
pub type Weights = weights.Weights

// Estimates the standard deviation of the noise, which is taken to be independent from sample to
// sample, and alike all along the series. Returns none if fewer than four samples are present.
pub fn estimate_noise(samples: [F64?]) -> F64? fails Problem { noise.estimate(Series.new(samples)) }

// Returns the exact Savitzky-Golay weights for samples at `offsets` from a position. Multiplying
// each sample by its weight and adding them up gives the value of the best-fitting polynomial at
// that position, or one of its derivatives, for a spacing of 1. The offsets may be lopsided, have
// gaps and come in any order.
pub fn exact_weights(offsets: [Int], degree: Size, derivative: Size = 0) -> Weights fails Problem {
  weights.derive(offsets, degree, derivative)
}
