// Exact weights, rounded to floats and ready to apply.
import math
import ../exact/fit { Fit, Fractions }
import ./growth { Estimate }

// Covers the relative rounding errors of a sample, of its weight and of their sum.
const rounding_error = 4.0 * F64.epsilon()

// The most that a rounding loses among the tiniest floats, where its error isn't relative.
const smallest_float = F64.from_bits(1)

// How finely the samples are taken to be rounded.
//
// A sample is usually rounded in proportion to its own size. But a polynomial's terms cancel near
// its roots, so that `0.1 * i - 15.0` is as far off beside zero as it is at its ends. Each of its
// samples is as coarse as the largest. Allowing that much in every series would let one huge sample
// flatten all the small peaks.
pub type Precision = own_size | as_coarse_as(F64)

// How far off the samples may be.
pub data Tolerance {
  // The noise's standard deviation.
  noise: F64,

  // How far one sample's confidence interval reaches on each side.
  sample_reach: F64,
  precision: Precision,
}

// Noise in the samples comes out multiplied by `gain`, and no error by more than `max_gain`.
// `underflow` covers what's lost among the tiniest floats. `order` is the derivative's, or 0.
pub type Kernel { weights: List<F64>, gain: F64, max_gain: F64, underflow: F64, order: Size }

const identity = Kernel {
  weights: [1.0],
  gain: 1.0,
  max_gain: 1.0,
  underflow: 2.0 * smallest_float,
  order: 0,
}

// Returns what a window of one sample gives. At any degree, that's the sample itself.
pub fn of_sample(sample: F64, tolerance: Tolerance) -> Estimate {
  identity.apply([sample], sample, tolerance)
}

// Returns a kernel for each order of derivative, where 0 is the value.
pub fn derive(take offsets: List<Int>, degree: Size, orders: [Size]) -> List<Kernel> {
  claim result.size == orders.size
  claim every i, order in orders {
    result[i].order == order and any exact: Fractions {
      exact.ratios().is_least_squares(old offsets, degree, order)
        and result[i].is_rounded_from(exact)
    }
  }

  fit = Fit.new(offsets, degree)
  orders.map(order => rounded(fit.weights(order), order))
}

spec fn Kernel.is_rounded_from(self, exact: Fractions) -> Bool {
  @weights.size == exact.numerators.size and every i, numerator in exact.numerators {
    exact.denominator.value() > 0
      and identical(@weights[i], numerator.divide_to_float(exact.denominator))
  }
}

fn rounded(exact: Fractions, order: Size) -> Kernel {
  claim result.is_rounded_from(exact) and result.order == order

  weights = exact.numerators.map(numerator => numerator.divide_to_float(exact.denominator))
  gain = math.dot(weights, weights).sqrt()
  max_gain = math.sum_of(weights, weight => weight.abs())
  underflow = (max_gain + F64(weights.size)) * smallest_float
  Kernel { weights, gain, max_gain, underflow, order }
}

pub fn apply_all(
  kernels: [Kernel],
  values: [F64],
  origin: F64,
  tolerance: Tolerance,
) -> List<Estimate> {
  kernels.map(kernel => kernel.apply(values, origin, tolerance))
}

// `origin` is subtracted from each value for precision, and should be one of them.
pub fn Kernel.apply(self, values: [F64], origin: F64, tolerance: Tolerance) -> Estimate {
  // The rounded weights don't quite sum to one or zero, so they're applied to the distances from
  // the origin. Otherwise a large offset would leak into the result.
  change = math.sum_of_pairs(@weights, values, (weight, sample) => weight * (sample - origin))
  value = if @order > 0 { change } else { origin + change }

  // Without this, the windows over a series with no noise would disagree in their last bits.
  rounding = match tolerance.precision {
    :as_coarse_as(largest) => 2.0 * rounding_error * largest * @max_gain
    :own_size => math.sum_of_pairs(@weights, values, (weight, sample) => {
      weight.abs() * (rounding_error * sample.abs() + rounding_error * origin.abs())
    })
  }

  // Each derivative is one more chance for noise alone to stop a window, so its interval is wider.
  widening = 1.0 + F64(@order) / 4.0
  reach = tolerance.sample_reach * (widening * @gain) + @underflow + rounding
  Estimate {
    value,
    low: value - reach,
    high: value + reach,
    standard_error: tolerance.noise * @gain,
    rounding: @underflow + rounding,
  }
}
