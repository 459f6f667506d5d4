// Exact weights, rounded to floats and ready to apply.
import math
import ../exact/fit { Fit, Fractions }

pub type Kernel { weights: List<F64>, is_derivative: Bool }

// Returns a kernel for each order of derivative, where 0 is the value. Returns none if a weight is
// too large for an F64.
pub fn derive(take offsets: List<Int>, degree: Size, orders: [Size]) -> List<Kernel>? {
  fit = Fit.new(offsets, degree)
  var kernels = List<Kernel>()
  for order in orders { kernels.push(try rounded(fit.weights(order), order > 0)) }
  kernels
}

fn rounded(exact: Fractions, is_derivative: Bool) -> Kernel? {
  var weights = List<F64>()
  weights.reserve(exact.numerators.size)
  for numerator in exact.numerators {
    weights.push(try numerator.divide_to_float(exact.denominator))
  }

  Kernel { weights, is_derivative }
}

// `baseline` should be one of the values. The rounded weights don't quite sum to one or zero, so
// they're applied to the distances from it. Otherwise a large offset would leak into the result.
pub fn Kernel.apply(self, values: [F64], baseline: F64) -> F64 {
  change = math.sum_of_pairs(@weights, values, (weight, value) => weight * (value - baseline))
  if @is_derivative { change } else { baseline + change }
}
