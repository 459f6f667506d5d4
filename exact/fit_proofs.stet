// The algebra behind the claims in fit.stet. None of it is compiled.
part of fit

spec fn polynomial(coefficients: [Whole], x: Int) -> Int {
  if coefficients.size == 0 {
    0
  } else {
    coefficients[0].value() + x * polynomial(coefficients[1..], x)
  }
}

spec fn moment(coefficients: [Whole], offsets: [Int], power: Int) -> Int {
  x = offsets.last() else return 0
  moment(coefficients, offsets[..offsets.size - 1], power)
    + polynomial(coefficients, x) * x.power(power)
}

spec fn power_sum(offsets: [Int], power: Int) -> Int {
  x = offsets.last() else return 0
  power_sum(offsets[..offsets.size - 1], power) + x.power(power)
}

// Whether a row has `size` coefficients, and the true moments of their polynomial.
spec fn Row.has_true_moments(self, offsets: [Int], size: Int) -> Bool {
  @coefficients.size == size
    and @moments.size == size
    and every k in 0..size { @moments[k].value() == moment(@coefficients, offsets, k) }
}

// Whether the row's moments below `end` are zero, apart from the one in its own column.
spec fn Row.is_cleared(self, own_column: Int, end: Int) -> Bool {
  every k, item in @moments {
    if k < end and k != own_column { item.value() == 0 }
  }
}

// Whether `coefficients` is `x^power`, or zero if `power` is negative.
spec fn is_monomial(coefficients: [Whole], power: Int) -> Bool {
  power < coefficients.size and every k, coefficient in coefficients {
    coefficient.value() == if k == power { 1 } else { 0 }
  }
}

// Whether `mixed` is `(a * xs - b * ys) / divisor`.
spec fn is_mix(mixed: [Whole], a: Int, xs: [Whole], b: Int, ys: [Whole], divisor: Int) -> Bool {
  xs.size == mixed.size and ys.size == mixed.size and every k in 0..mixed.size {
    mixed[k].value() * divisor == a * xs[k].value() - b * ys[k].value()
  }
}

spec fn is_elimination(reduced: Row, row: Row, pivot_row: Row, column: Int, divisor: Int) -> Bool {
  if not (0 <= column < min(row.moments.size, pivot_row.moments.size)) { return false }
  (a, b) = (pivot_row.moments[column].value(), row.moments[column].value())
  is_mix(reduced.coefficients, a, row.coefficients, b, pivot_row.coefficients, divisor)
    and is_mix(reduced.moments, a, row.moments, b, pivot_row.moments, divisor)
}

proof fn monomial_value(coefficients: [Whole], power: Int, x: Int) {
  require is_monomial(coefficients, power)
  claim polynomial(coefficients, x) == if power < 0 { 0 } else { x.power(power) }

  if coefficients.size > 0 { monomial_value(coefficients[1..], power - 1, x) }
}

proof fn monomial_moment(coefficients: [Whole], power: Int, offsets: [Int], k: Int) {
  require is_monomial(coefficients, power), power >= 0, k >= 0
  claim moment(coefficients, offsets, k) == power_sum(offsets, power + k)

  if offsets.last() is some(x) {
    monomial_moment(coefficients, power, offsets[..offsets.size - 1], k)
    monomial_value(coefficients, power, x)
    power_of_sum(x, power, k)
  }
}

proof fn monomial_has_true_moments(row: Row, power: Int, offsets: [Int]) {
  require power >= 0,
    is_monomial(row.coefficients, power),
    row.coefficients.size == row.moments.size
  require every k, item in row.moments { item.value() == power_sum(offsets, power + k) }
  claim row.has_true_moments(offsets, row.moments.size)

  prove every k in 0..row.moments.size {
    moment(row.coefficients, offsets, k) == power_sum(offsets, power + k)
  } by {
    monomial_moment(row.coefficients, power, offsets, k)
  }
}

proof fn mixed_value(
  mixed: [Whole],
  a: Int,
  xs: [Whole],
  b: Int,
  ys: [Whole],
  divisor: Int,
  x: Int,
) {
  require is_mix(mixed, a, xs, b, ys, divisor)
  claim polynomial(mixed, x) * divisor == a * polynomial(xs, x) - b * polynomial(ys, x)

  if mixed.size > 0 { mixed_value(mixed[1..], a, xs[1..], b, ys[1..], divisor, x) }
}

proof fn mixed_moment(
  mixed: [Whole],
  a: Int,
  xs: [Whole],
  b: Int,
  ys: [Whole],
  divisor: Int,
  offsets: [Int],
  k: Int,
) {
  require is_mix(mixed, a, xs, b, ys, divisor)
  claim moment(mixed, offsets, k) * divisor
    == a * moment(xs, offsets, k) - b * moment(ys, offsets, k)

  if offsets.last() is some(x) {
    mixed_moment(mixed, a, xs, b, ys, divisor, offsets[..offsets.size - 1], k)
    mixed_value(mixed, a, xs, b, ys, divisor, x)
  }
}

proof fn elimination_clears(
  reduced: Row,
  row: Row,
  index: Int,
  pivot_row: Row,
  column: Int,
  divisor: Int,
  offsets: [Int],
) {
  require divisor > 0, is_elimination(reduced, row, pivot_row, column, divisor)
  require row.has_true_moments(offsets, row.moments.size), row.is_cleared(index, column)
  require pivot_row.has_true_moments(offsets, row.moments.size),
    pivot_row.is_cleared(column, column)
  claim reduced.has_true_moments(offsets, row.moments.size)
    and reduced.is_cleared(index, column + 1)

  (a, b) = (pivot_row.moments[column].value(), row.moments[column].value())
  prove every k in 0..row.moments.size {
    reduced.moments[k].value() == moment(reduced.coefficients, offsets, k)
  } by {
    mixed_moment(
      reduced.coefficients, a, row.coefficients, b, pivot_row.coefficients, divisor, offsets, k,
    )
  }
}

proof fn weights_have_moment(
  weights: [Int],
  coefficients: [Whole],
  scale: Int,
  offsets: [Int],
  k: Int,
) {
  require weights.size == offsets.size
  require every i in 0..offsets.size { weights[i] == polynomial(coefficients, offsets[i]) * scale }
  claim response(weights, offsets, k) == moment(coefficients, offsets, k) * scale

  if offsets.size > 0 {
    weights_have_moment(
      weights[..weights.size - 1],
      coefficients,
      scale,
      offsets[..offsets.size - 1],
      k,
    )
  }
}
