// Derives Savitzky-Golay weights exactly, for samples at any whole offsets from a position.
//
// The least-squares weights for a derivative are the values, at those offsets, of one polynomial of
// the fitted degree. Its *moment* for a power k is the sum of `polynomial(x) * x^k` over the
// offsets, and it's the polynomial whose moments are all zero, except the one for the derivative's
// order. Fraction-free Gauss-Jordan elimination (Bareiss's) finds it for every order at once.
part fit_proofs, least_squares_proofs

import ./whole { Whole }

// A polynomial, lowest power first, and its moment for each power up to the degree.
type Row { coefficients: List<Whole>, moments: List<Whole> }

// Row k has the polynomial for the derivative of order k.
pub type Fit { pub readonly offsets: List<Int>, pub readonly degree: Size, rows: List<Row> }
  claim @rows.size == @degree + 1
  claim every k, row in @rows {
    row.has_true_moments(@offsets, @rows.size) and row.is_cleared(k, @rows.size)
  }

// A weight for each offset. They aren't in lowest terms.
pub data Fractions { numerators: List<Whole>, denominator: Whole }

// Any weights at all, as whole numbers of any size over one denominator.
pub spec data Ratios { numerators: List<Int>, denominator: Int }

pub spec fn Fractions.ratios(self) -> Ratios {
  Ratios { numerators: @numerators.map(n => n.value()), denominator: @denominator.value() }
}

// Of all the weights that are exact on polynomials, the least-squares ones are those that pass the
// least noise.
pub spec fn Ratios.is_least_squares(self, offsets: [Int], degree: Int, order: Int) -> Bool {
  @is_exact(offsets, degree, order) and every rival: Ratios {
    if rival.is_exact(offsets, degree, order) { @is_as_quiet_as(rival) }
  }
}

// Whether the weights give this derivative of each power up to the degree.
pub spec fn Ratios.is_exact(self, offsets: [Int], degree: Int, order: Int) -> Bool {
  @numerators.size == offsets.size and every power in 0..=degree {
    response(@numerators, offsets, power) == derivative_at_zero(power, order) * @denominator
  }
}

// Whether the sum of the weights' squares is at most the rival's.
pub spec fn Ratios.is_as_quiet_as(self, rival: Ratios) -> Bool {
  dot(@numerators, @numerators) * rival.denominator * rival.denominator
    <= dot(rival.numerators, rival.numerators) * @denominator * @denominator
}

pub spec fn dot(xs: [Int], ys: [Int]) -> Int {
  if xs.size == 0 or ys.size == 0 { return 0 }
  dot(xs[..xs.size - 1], ys[..ys.size - 1]) + xs[xs.size - 1] * ys[ys.size - 1]
}

// What the weights give when they're applied to samples of `x^power` at the offsets.
pub spec fn response(weights: [Int], offsets: [Int], power: Int) -> Int {
  if weights.size == 0 or offsets.size == 0 { return 0 }
  response(weights[..weights.size - 1], offsets[..offsets.size - 1], power)
    + weights[weights.size - 1] * offsets[offsets.size - 1].power(power)
}

// The derivative of this order of `x^power`, at 0.
pub spec fn derivative_at_zero(power: Int, order: Int) -> Int {
  if power != order {
    0
  } else if order <= 0 {
    1
  } else {
    order * derivative_at_zero(power - 1, order - 1)
  }
}

// There have to be more distinct offsets than `degree`. That makes every pivot positive.
pub fn Fit.new(take offsets: List<Int>, degree: Size) -> Fit {
  claim result.offsets == old offsets and result.degree == degree

  sums = power_sums(offsets, 2 * degree + 1)
  var rows = List.filled_by(degree + 1, power => monomial_row(power, degree + 1, sums))
  prove every k, row in rows { row.has_true_moments(offsets, degree + 1) } by {
    monomial_has_true_moments(row, k, offsets)
  }

  var previous_pivot = Whole.small(1)
  for column in 0..rows.size {
    // Each pass clears one more moment in every row but the pivot's.
    invariant every k, row in rows {
      row.has_true_moments(offsets, degree + 1) and row.is_cleared(k, column)
    }

    pivot_row = copy rows[column]
    for index in 0..rows.size {
      invariant every k, row in rows {
        row.has_true_moments(offsets, degree + 1)
          and row.is_cleared(k, if k < index { column + 1 } else { column })
      }

      if index == column { continue }
      reduced = eliminate(rows[index], pivot_row, column, previous_pivot)
      proof elimination_clears(
        reduced,
        rows[index],
        index,
        pivot_row,
        column,
        previous_pivot.value(),
        offsets,
      )
      rows[index] = reduced
    }

    previous_pivot = pivot_row.moments[column]
  }

  Fit { offsets, degree, rows }
}

// Returns the weights that give the fitted polynomial's derivative at offset 0, or its value if
// `order` is 0.
pub fn Fit.weights(self, order: Size) -> Fractions {
  require order <= @degree

  claim result.ratios().is_least_squares(@offsets, @degree, order)

  row = @rows[order]
  scale = factorial(order)
  numerators = @offsets.map(offset => evaluate(row.coefficients, offset).mul(scale))
  spec weights = numerators.map(n => n.value())
  prove every power in 0..=@degree {
    response(weights, @offsets, power) == moment(row.coefficients, @offsets, power) * scale.value()
  } by {
    weights_have_moment(weights, row.coefficients, scale.value(), @offsets, power)
  }

  fractions = Fractions { numerators, denominator: row.moments[order] }
  proof polynomial_weights_are_quietest(
    fractions.ratios(),
    row.coefficients,
    scale.value(),
    @offsets,
    order,
  )
  fractions
}

// Returns the sum of `offset^k` for each k below `count`.
fn power_sums(offsets: [Int], count: Size) -> List<Whole> {
  claim result.size == count
  claim every k in 0..count { result[k].value() == power_sum(offsets, k) }

  var sums = List.filled(count, Whole.small(0))
  for done, offset in offsets {
    var power = Whole.small(1)
    for k in 0..count {
      invariant sums.size == count and power.value() == offset.power(k)
      invariant every j in 0..count {
        sums[j].value() == power_sum(offsets[..done], j) + if j < k { offset.power(j) } else { 0 }
      }

      sums[k] = sums[k].add(power)
      power = power.mul(:small(offset))
    }
  }

  sums
}

// Returns the row for the polynomial `x^power`.
fn monomial_row(power: Size, size: Size, sums: [Whole]) -> Row {
  require power < size, power + size <= sums.size

  claim result.coefficients.size == size and is_monomial(result.coefficients, power)
  claim result.moments == sums[power..power + size]

  Row {
    coefficients: List.filled_by(size, k => Whole.small(if k == power { 1 } else { 0 })),
    moments: sums[power..power + size],
  }
}

// Mixes the pivot's row into `row`, so that its moment in `column` becomes zero. Dividing by the
// previous pivot never leaves a remainder, and keeps the numbers from doubling in length each time.
fn eliminate(row: Row, pivot_row: Row, column: Size, previous_pivot: Whole) -> Row {
  require previous_pivot.is_positive()

  claim is_elimination(result, row, pivot_row, column, previous_pivot.value())

  pivot = pivot_row.moments[column]
  excess = row.moments[column]
  Row {
    coefficients: mix(pivot, row.coefficients, excess, pivot_row.coefficients, previous_pivot),
    moments: mix(pivot, row.moments, excess, pivot_row.moments, previous_pivot),
  }
}

// Returns `(a * xs - b * ys) / divisor`, item by item.
fn mix(a: Whole, xs: [Whole], b: Whole, ys: [Whole], divisor: Whole) -> List<Whole> {
  require xs.size == ys.size

  claim is_mix(result, a.value(), xs, b.value(), ys, divisor.value())

  List.filled_by(xs.size, k => a.mul(xs[k]).sub(b.mul(ys[k])).div_exactly(divisor))
}

fn evaluate(coefficients: [Whole], x: Int) -> Whole {
  claim result.value() == polynomial(coefficients, x)

  var total = Whole.small(0)
  for coefficient in reverse coefficients { total = total.mul(:small(x)).add(coefficient) }

  total
}

fn factorial(n: Size) -> Whole {
  claim result.value() == derivative_at_zero(n, n)

  var product = Whole.small(1)
  for done in 0..n { product = product.mul(:small(done + 1)) }

  product
}
