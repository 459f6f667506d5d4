// Whole numbers of any size, which only allocate when they outgrow an Int.
//
// Every pattern of gaps needs weights of its own, so a series may take millions of derivations.
// Nearly all of their numbers are small, and a big.Integer would allocate for each one.
import big

pub type Whole = small(Int) | large(big.Integer)

pub spec fn Whole.value(self) -> Int {
  match self {
    :small(n) => n
    :large(n) => n.value()
  }
}

pub fn Whole.from_big(take n: big.Integer) -> Whole {
  claim result.value() == (old n).value()

  if n.to_int() is some(small) { :small(small) } else { :large(n) }
}

pub fn Whole.to_big(self) -> big.Integer {
  claim result.value() == @value()

  match self {
    :small(n) => big.Integer.from_int(n)
    :large(n) => n
  }
}

pub fn Whole.is_positive(self) -> Bool {
  claim result == (@value() > 0)

  match self {
    :small(n) => n > 0
    :large(n) => not n.negative and not n.is_zero()
  }
}

pub fn Whole.add(self, other: Whole) -> Whole {
  claim result.value() == @value() + other.value()

  if self is :small(a) and other is :small(b) and a.checked_add(b) is some(n) { return :small(n) }
  Whole.from_big(@to_big().add(other.to_big()))
}

pub fn Whole.sub(self, other: Whole) -> Whole {
  claim result.value() == @value() - other.value()

  if self is :small(a) and other is :small(b) and a.checked_sub(b) is some(n) { return :small(n) }
  Whole.from_big(@to_big().sub(other.to_big()))
}

pub fn Whole.mul(self, other: Whole) -> Whole {
  claim result.value() == @value() * other.value()

  if self is :small(a) and other is :small(b) and a.checked_mul(b) is some(n) { return :small(n) }
  Whole.from_big(@to_big().mul(other.to_big()))
}

// Divides by a positive number that's known to leave no remainder. It panics and never rounds.
pub fn Whole.div_exactly(self, divisor: Whole) -> Whole {
  require divisor.is_positive()

  claim result.value() * divisor.value() == @value()

  if self is :small(a) and divisor is :small(b) and a % b == 0 { return :small(a / b) }
  division = @to_big().div_rem_truncated(divisor.to_big()) else panic("the divisor is positive")
  if not division.remainder.is_zero() { panic("the division is exact") }
  Whole.from_big(division.quotient)
}

// Returns the quotient to within three roundings, or an infinity if it's too large for an F64.
pub fn Whole.divide_to_float(self, divisor: Whole) -> F64 {
  require divisor.is_positive()

  if self is :small(a) and divisor is :small(b) { return F64(a) / F64(b) }
  @to_big().divide_to_float(divisor.to_big()) else (F64(@to_big().sign()) * F64.infinity())
}
