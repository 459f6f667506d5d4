// The exact weights.
import big
import peaksmooth { exact_weights }

fn centered(radius: Size) -> List<Int> { List.filled_by(2 * radius + 1, i => i - radius) }

test "centered weights match the published tables" {
  expect "{exact_weights(centered(2), 2)}" == "[-3, 12, 17, 12, -3] / 35"
  expect "{exact_weights(centered(3), 3)}" == "[-2, 3, 6, 7, 6, 3, -2] / 21"
  expect "{exact_weights(centered(4), 4)}" == "[15, -55, 30, 135, 179, 135, 30, -55, 15] / 429"
  expect "{exact_weights(centered(2), 2, 1)}" == "[-2, -1, 0, 1, 2] / 10"
  expect "{exact_weights(centered(3), 3, 1)}" == "[22, -67, -58, 0, 58, 67, -22] / 252"
  expect "{exact_weights(centered(2), 2, 2)}" == "[2, -1, -2, -1, 2] / 7"
  expect "{exact_weights(centered(2), 3, 3)}" == "[-1, 2, 0, -2, 1] / 2"
}

test "weights at an end match the published tables" {
  expect "{exact_weights([0, 1, 2, 3, 4], 2)}" == "[31, 9, -3, -5, 3] / 35"
  expect "{exact_weights([0, 1, 2, 3, 4], 2, 1)}" == "[-54, 13, 40, 27, -26] / 70"
}

test "degree 0 is a moving average" { expect "{exact_weights([7, -1, 3], 0)}" == "[1, 1, 1] / 3" }

test "a repeated offset is a repeated measurement" {
  expect "{exact_weights([0, 0, 1, 2], 1)}" == "[5, 5, 2, -1] / 11"
  expect "{exact_weights([0, 0, 1, 2], 1, 1)}" == "[-3, -3, 1, 5] / 11"
}

test "a fit that isn't determined is refused" {
  expect exact_weights([], 0) fails :too_few_offsets
  expect exact_weights([0, 1], 2) fails :too_few_offsets
  expect exact_weights([0, 1, 1, 0], 2) fails :too_few_offsets
  expect exact_weights(centered(2), 2, 3) fails :derivative_above_degree(3)
}

// Checks that the weights give the right derivative at 0 for each of 1, x, x^2 and so on. For the
// first of those, that says that they sum to one, or to zero for a derivative.
fn expect_exact_on_powers(offsets: [Int], degree: Size, derivative: Size) {
  weights = exact_weights(offsets, degree, derivative)
  expect weights.numerators.size == offsets.size and weights.denominator.sign() == 1
  var factorial = 1
  for power in 0..=degree {
    factorial *= max(power, 1)
    var total = big.Integer.from_int(0)
    for i, offset in offsets {
      total = total.add(weights.numerators[i].mul(big.Integer.from_int(offset).pow(power)))
    }

    expect total == weights.denominator.mul_int(if power == derivative { factorial } else { 0 })
  }
}

type Degree = Int where 0 <= it <= 5

test "any offsets give weights that are exact on polynomials" (offsets: List<Int>, degree: Degree) {
  if Set.of(offsets).size <= degree {
    expect exact_weights(offsets, degree) fails :too_few_offsets
    return
  }

  for derivative in 0..=degree { expect_exact_on_powers(offsets, degree, derivative) }
}

test "weights stay exact far beyond 128 bits" {
  offsets = List.filled_by(201, i => i)
  expect exact_weights(offsets, 20, 20).denominator.magnitude.bit_length() > 128
  expect_exact_on_powers(offsets, 20, each(0, 1, 20))
}

test "weights are in lowest terms" (offsets: List<i8>, degree: Degree) {
  if Set.of(offsets).size <= degree { return }
  weights = exact_weights(offsets.map(offset => Int(offset)), degree, each(0..=degree))
  var divisor = weights.denominator.magnitude
  for numerator in weights.numerators { divisor = divisor.gcd(numerator.magnitude) }
  expect divisor.to_u64() == 1
}

// Least-squares weights lie on a polynomial of the fitted degree, so their next differences vanish.
test "weights of a high degree are the least-squares ones" {
  degree = each(5..=12)
  weights = exact_weights(List.filled_by(25, i => i - 7), degree, each(0, 1, degree))
  var differences = weights.numerators
  for _ in 0..=degree {
    differences = List.filled_by(differences.size - 1, i => differences[i + 1].sub(differences[i]))
  }

  expect differences.all(difference => difference.is_zero())
}
