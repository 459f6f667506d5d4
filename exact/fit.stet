// Derives Savitzky-Golay weights exactly, for samples at any whole offsets from a position.
//
// The least-squares weights for a derivative are the values, at those offsets, of one polynomial of
// the fitted degree. Its *moment* for a power k is the sum of `polynomial(x) * x^k` over the
// offsets, and it's the polynomial whose moments are all zero, except the one for the derivative's
// order. Fraction-free Gauss-Jordan elimination (Bareiss's) finds it for every order at once.
import ./whole { Whole }

// A polynomial, lowest power first, and its moment for each power up to the degree.
type Row { coefficients: List<Whole>, moments: List<Whole> }

// Row k has the polynomial for the derivative of order k.
pub type Fit { offsets: List<Int>, rows: List<Row> }

// A weight for each offset. They aren't in lowest terms.
pub data Fractions { numerators: List<Whole>, denominator: Whole }

// There have to be more distinct offsets than `degree`. That makes every pivot positive.
pub fn Fit.new(take offsets: List<Int>, degree: Size) -> Fit {
  sums = power_sums(offsets, 2 * degree + 1)
  var rows = List.filled_by(degree + 1, power => monomial_row(power, degree + 1, sums))
  var previous_pivot = Whole.small(1)
  for column in 0..rows.size {
    pivot_row = copy rows[column]
    for index in 0..rows.size {
      if index != column {
        rows[index] = eliminate(rows[index], pivot_row, column, previous_pivot)
      }
    }

    previous_pivot = pivot_row.moments[column]
  }

  Fit { offsets, rows }
}

// Returns the weights that give the fitted polynomial's derivative at offset 0, or its value if
// `order` is 0.
pub fn Fit.weights(self, order: Size) -> Fractions {
  require order < @rows.size

  row = @rows[order]
  scale = factorial(order)
  Fractions {
    numerators: @offsets.map(offset => evaluate(row.coefficients, offset).mul(scale)),
    denominator: row.moments[order],
  }
}

// Returns the sum of `offset^k` for each k below `count`.
fn power_sums(offsets: [Int], count: Size) -> List<Whole> {
  var sums = List.filled(count, Whole.small(0))
  for offset in offsets {
    var power = Whole.small(1)
    for k in 0..count {
      sums[k] = sums[k].add(power)
      power = power.mul(:small(offset))
    }
  }

  sums
}

// Returns the row for the polynomial `x^power`.
fn monomial_row(power: Size, size: Size, sums: [Whole]) -> Row {
  Row {
    coefficients: List.filled_by(size, k => Whole.small(if k == power { 1 } else { 0 })),
    moments: List.filled_by(size, k => sums[power + k]),
  }
}

// Mixes the pivot's row into `row`, so that its moment in `column` becomes zero. Dividing by the
// previous pivot never leaves a remainder, and keeps the numbers from doubling in length each time.
fn eliminate(row: Row, pivot_row: Row, column: Size, previous_pivot: Whole) -> Row {
  pivot = pivot_row.moments[column]
  excess = row.moments[column]
  Row {
    coefficients: mix(pivot, row.coefficients, excess, pivot_row.coefficients, previous_pivot),
    moments: mix(pivot, row.moments, excess, pivot_row.moments, previous_pivot),
  }
}

// Returns `(a * xs - b * ys) / divisor`, item by item.
fn mix(a: Whole, xs: [Whole], b: Whole, ys: [Whole], divisor: Whole) -> List<Whole> {
  require xs.size == ys.size

  List.filled_by(xs.size, k => a.mul(xs[k]).sub(b.mul(ys[k])).div_exactly(divisor))
}

fn evaluate(coefficients: [Whole], x: Int) -> Whole {
  var total = Whole.small(0)
  for coefficient in reverse coefficients { total = total.mul(:small(x)).add(coefficient) }
  total
}

fn factorial(n: Size) -> Whole {
  var product = Whole.small(1)
  for factor in 0..n { product = product.mul(:small(factor + 1)) }
  product
}
