// The allowance for rounding.
//
// With no noise, an interval or a band would have no width, and the last bits of the arithmetic
// would stop windows and make peaks. So each reaches a little further, by an allowance that's built
// up in three steps.
//
// 1. The series gets a `Precision`, which says how far off its samples may be. That depends on
//    whether it's a polynomial, which polynomial.stet decides.
// 2. Each estimate gets an `Allowance`, for what its weights can make of those errors. That widens
//    its interval, so that windows which agree in exact arithmetic still do. See `of_estimate`.
// 3. Each point gets a larger allowance for its band, from those of its window and its sample. See
//    `of_band`. Positions that differ by less than that tie, as peaks/ties.stet describes.
import math

// Covers the relative rounding errors of a sample, of its weight and of their sum.
const relative_error = 4.0 * F64.epsilon()

// The most that a rounding loses among the tiniest floats, where its error isn't relative.
const smallest_float = F64.from_bits(1)

// How finely the samples are taken to be rounded.
//
// A sample is usually rounded in proportion to its own size. But a polynomial's terms cancel near
// its roots, so that `0.1 * i - 15.0` is as far off beside zero as it is at its ends. Each of its
// samples is as coarse as the largest. Allowing that much in every series would let one huge sample
// flatten all the small peaks.
pub type Precision = own_size | as_coarse_as(F64)

// The part of an allowance that depends only on the weights, so it's worked out once for them. No
// error in the samples comes out multiplied by more than `max_gain`.
pub type Sensitivity { max_gain: F64, underflow: F64 }

pub fn Sensitivity.new(weights: [F64]) -> Sensitivity {
  max_gain = math.sum_of(weights, weight => weight.abs())
  Sensitivity { max_gain, underflow: (max_gain + F64(weights.size)) * smallest_float }
}

// How far off rounding may have left an estimate. One part is in proportion to the samples, and the
// other covers what's lost among the tiniest floats.
pub data Allowance { relative: F64 = 0.0, underflow: F64 = 0.0 }

pub fn Allowance.added_to(self, reach: F64) -> F64 { reach + @underflow + @relative }

fn Allowance.total(self) -> F64 { @underflow + @relative }

// Returns the allowance for applying the weights to the values' distances from `origin`. Each
// distance has the errors of two samples.
pub fn of_estimate(
  weights: [F64],
  sensitivity: Sensitivity,
  values: [F64],
  origin: F64,
  precision: Precision,
) -> Allowance {
  relative = match precision {
    :as_coarse_as(largest) => 2.0 * relative_error * largest * sensitivity.max_gain
    :own_size => math.sum_of_pairs(weights, values, (weight, sample) => {
      weight.abs() * (relative_error * sample.abs() + relative_error * origin.abs())
    })
  }

  Allowance { relative, underflow: sensitivity.underflow }
}

// Returns the allowance for a point's band. A window may move a value from its sample by the
// allowances of both. Covering twice that keeps ripples of that size from being taken for peaks.
pub fn of_band(fit: Allowance, sample: Allowance) -> F64 { 2.0 * (fit.total() + sample.total()) }
