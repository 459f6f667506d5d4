// Exact weights, rounded to floats and ready to apply.
import math
import ../exact/fit { Fit, Fractions }
import ./growth { Estimate }
import ./rounding { Precision, Sensitivity }

// How far off the samples may be.
pub data Tolerance {
  // The noise's standard deviation.
  noise: F64,

  // How far one sample's confidence interval reaches on each side.
  sample_reach: F64,
  precision: Precision,
}

// Noise in the samples comes out multiplied by `gain`. `order` is the derivative's, or 0.
pub type Kernel { weights: List<F64>, gain: F64, sensitivity: Sensitivity, order: Size }

const identity = Kernel { weights: [1.0], gain: 1.0, sensitivity: Sensitivity.new([1.0]), order: 0 }

// Returns what a window of one sample gives. At any degree, that's the sample itself.
pub fn of_sample(sample: F64, tolerance: Tolerance) -> Estimate {
  identity.apply([sample], sample, tolerance)
}

// Returns a kernel for each order of derivative, where 0 is the value.
pub fn derive(take offsets: List<Int>, degree: Size, orders: [Size]) -> List<Kernel> {
  claim result.size == orders.size
  claim every i, order in orders {
    result[i].order == order and any exact: Fractions {
      exact.ratios().is_least_squares(old offsets, degree, order)
        and result[i].is_rounded_from(exact)
    }
  }

  fit = Fit.new(offsets, degree)
  orders.map(order => rounded(fit.weights(order), order))
}

spec fn Kernel.is_rounded_from(self, exact: Fractions) -> Bool {
  @weights.size == exact.numerators.size and every i, numerator in exact.numerators {
    exact.denominator.value() > 0
      and identical(@weights[i], numerator.divide_to_float(exact.denominator))
  }
}

fn rounded(exact: Fractions, order: Size) -> Kernel {
  claim result.is_rounded_from(exact) and result.order == order

  weights = exact.numerators.map(numerator => numerator.divide_to_float(exact.denominator))
  gain = math.dot(weights, weights).sqrt()
  Kernel { weights, gain, sensitivity: Sensitivity.new(weights), order }
}

pub fn apply_all(
  kernels: [Kernel],
  values: [F64],
  origin: F64,
  tolerance: Tolerance,
) -> List<Estimate> {
  kernels.map(kernel => kernel.apply(values, origin, tolerance))
}

// `origin` is subtracted from each value for precision, and should be one of them.
pub fn Kernel.apply(self, values: [F64], origin: F64, tolerance: Tolerance) -> Estimate {
  // The rounded weights don't quite sum to one or zero, so they're applied to the distances from
  // the origin. Otherwise a large offset would leak into the result.
  change = math.sum_of_pairs(@weights, values, (weight, sample) => weight * (sample - origin))
  value = if @order > 0 { change } else { origin + change }

  // Each derivative is one more chance for noise alone to stop a window, so its interval is wider.
  widening = 1.0 + F64(@order) / 4.0
  allowance = rounding.of_estimate(@weights, @sensitivity, values, origin, tolerance.precision)
  reach = allowance.added_to(tolerance.sample_reach * (widening * @gain))
  Estimate {
    value,
    low: value - reach,
    high: value + reach,
    standard_error: tolerance.noise * @gain,
    allowance,
  }
}
