// Exact weights, rounded to floats and ready to apply.
import math
import ../exact/fit { Fit, Fractions }
import ./growth { Estimate }

// Covers the relative rounding errors of a sample, of its weight and of their sum.
const rounding_error = 4.0 * F64.epsilon()

// Noise in the samples comes out multiplied by `gain`.
pub type Kernel { weights: List<F64>, gain: F64, is_derivative: Bool }

// Returns a kernel for each order of derivative, where 0 is the value.
pub fn derive(take offsets: List<Int>, degree: Size, orders: [Size]) -> List<Kernel> {
  fit = Fit.new(offsets, degree)
  orders.map(order => rounded(fit.weights(order), order > 0))
}

fn rounded(exact: Fractions, is_derivative: Bool) -> Kernel {
  weights = exact.numerators.map(numerator => numerator.divide_to_float(exact.denominator))
  Kernel { weights, gain: math.dot(weights, weights).sqrt(), is_derivative }
}

// `baseline` should be one of the values. `sample_margin` is half the width of one sample's
// confidence interval.
pub fn Kernel.apply(self, values: [F64], baseline: F64, sample_margin: F64) -> Estimate {
  // The rounded weights don't quite sum to one or zero, so they're applied to the distances from
  // the baseline. Otherwise a large offset would leak into the result.
  change = math.sum_of_pairs(@weights, values, (weight, sample) => weight * (sample - baseline))
  value = if @is_derivative { change } else { baseline + change }

  // Without this, the windows over a series with no noise would disagree in their last bits.
  rounding = math.sum_of_pairs(@weights, values, (weight, sample) => {
    weight.abs() * (rounding_error * sample.abs() + rounding_error * baseline.abs())
  })

  margin = sample_margin * @gain + rounding
  Estimate { value, low: value - margin, high: value + margin }
}
