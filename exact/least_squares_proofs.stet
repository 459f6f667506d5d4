// Why weights that lie on a polynomial pass the least noise (the Gauss-Markov theorem). None of it
// is compiled.
part of fit

proof fn polynomial_weights_are_quietest(
  ours: Ratios,
  coefficients: [Whole],
  scale: Int,
  offsets: [Int],
  order: Int,
) {
  spec degree = coefficients.size - 1

  require ours.is_exact(offsets, degree, order)
  require every i, x in offsets { ours.numerators[i] == polynomial(coefficients, x) * scale }

  claim ours.is_least_squares(offsets, degree, order)

  prove every rival: Ratios {
    if rival.is_exact(offsets, degree, order) { ours.is_as_quiet_as(rival) }
  } by {
    exact_on_polynomial(ours, coefficients, offsets, degree, order, 0)
    exact_on_polynomial(rival, coefficients, offsets, degree, order, 0)
    dot_with_polynomial(ours.numerators, ours.numerators, coefficients, scale, offsets)
    dot_with_polynomial(ours.numerators, rival.numerators, coefficients, scale, offsets)
    projection_is_quieter(ours, rival, derivative_of(coefficients, order, 0) * scale)
  }
}

// What the weights give for samples of the polynomial times `x^shift`.
spec fn applied(weights: [Int], coefficients: [Whole], offsets: [Int], shift: Int) -> Int {
  weight = weights.last() else return 0
  x = offsets.last() else return 0
  applied(weights[..weights.size - 1], coefficients, offsets[..offsets.size - 1], shift)
    + weight * polynomial(coefficients, x) * x.power(shift)
}

// The derivative at 0 of the polynomial times `x^shift`.
spec fn derivative_of(coefficients: [Whole], order: Int, shift: Int) -> Int {
  lowest = coefficients.first() else return 0
  lowest.value() * derivative_at_zero(shift, order)
    + derivative_of(coefficients[1..], order, shift + 1)
}

proof fn split_lowest_power(weights: [Int], coefficients: [Whole], offsets: [Int], shift: Int) {
  require shift >= 0
  claim applied(weights, coefficients, offsets, shift)
    == if coefficients.size == 0 {
      0
    } else {
      coefficients[0].value() * response(weights, offsets, shift)
        + applied(weights, coefficients[1..], offsets, shift + 1)
    }

  if weights.size > 0 and offsets.size > 0 {
    split_lowest_power(
      weights[..weights.size - 1],
      coefficients,
      offsets[..offsets.size - 1],
      shift,
    )
  }
}

proof fn exact_on_polynomial(
  weights: Ratios,
  coefficients: [Whole],
  offsets: [Int],
  degree: Int,
  order: Int,
  shift: Int,
) {
  require weights.is_exact(offsets, degree, order), 0 <= shift <= degree + 1 - coefficients.size
  claim applied(weights.numerators, coefficients, offsets, shift)
    == derivative_of(coefficients, order, shift) * weights.denominator
  decreases coefficients.size

  split_lowest_power(weights.numerators, coefficients, offsets, shift)
  if coefficients.size > 0 {
    exact_on_polynomial(weights, coefficients[1..], offsets, degree, order, shift + 1)
  }
}

proof fn dot_with_polynomial(
  ours: [Int],
  weights: [Int],
  coefficients: [Whole],
  scale: Int,
  offsets: [Int],
) {
  require ours.size == offsets.size, weights.size == offsets.size
  require every i, x in offsets { ours[i] == polynomial(coefficients, x) * scale }
  claim dot(ours, weights) == applied(weights, coefficients, offsets, 0) * scale

  if offsets.size > 0 {
    last = offsets.size - 1
    dot_with_polynomial(ours[..last], weights[..last], coefficients, scale, offsets[..last])
  }
}

// The rival differs from ours at a right angle to ours, so Pythagoras says that it's no shorter.
proof fn projection_is_quieter(ours: Ratios, rival: Ratios, common: Int) {
  require ours.numerators.size == rival.numerators.size
  require dot(ours.numerators, ours.numerators) == common * ours.denominator
  require dot(ours.numerators, rival.numerators) == common * rival.denominator
  claim ours.is_as_quiet_as(rival)

  squared_distance(rival.denominator, ours.numerators, ours.denominator, rival.numerators)
}

// This is the square of the length of `a * xs - b * ys`.
proof fn squared_distance(a: Int, xs: [Int], b: Int, ys: [Int]) {
  require xs.size == ys.size
  claim a * a * dot(xs, xs) - 2 * a * b * dot(xs, ys) + b * b * dot(ys, ys) >= 0

  if xs.size > 0 {
    last = xs.size - 1
    squared_distance(a, xs[..last], b, ys[..last])
    difference = a * xs[last] - b * ys[last]
    prove difference * difference >= 0
  }
}
