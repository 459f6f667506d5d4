// The product of two Ints falls on either side of an Int's limits.
fn product(factors: (Int, Int)) -> big.Integer {
  big.Integer.from_int(factors.0).mul_int(factors.1)
}

test "arithmetic agrees with big integers" (left: (Int, Int), right: (Int, Int)) {
  (a, b) = (product(left), product(right))
  (x, y) = (Whole.from_big(a), Whole.from_big(b))
  expect x.add(y).to_big() == a.add(b)
  expect x.sub(y).to_big() == a.sub(b)
  expect x.mul(y).to_big() == a.mul(b)
  expect y.is_positive() == (b.sign() > 0)
  if y.is_positive() { expect x.mul(y).div_exactly(y) == x }
}

test "a number becomes small again as soon as it fits" {
  past_the_limit = Whole.small(Int.max_value()).add(:small(1))
  expect past_the_limit is :large(_)
  expect past_the_limit.sub(:small(1)) == :small(Int.max_value())
}

test "a quotient is a float even if its parts are too large to be" {
  huge = Whole.from_big(big.Integer.from_int(10).pow(400))
  expect Whole.small(-3).divide_to_float(:small(4)) == -0.75
  expect huge.divide_to_float(huge.mul(:small(4))) == 0.25
  expect huge.divide_to_float(:small(1)) == F64.infinity()
  expect huge.mul(:small(-1)).divide_to_float(:small(1)) == -F64.infinity()
}
