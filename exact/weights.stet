// Exact weights as callers see them: big integers over their least common denominator.
import big
import ../problem { Problem }
import ./fit { Fit, Fractions, Ratios, derivative_at_zero, dot, response }
import ./whole { Whole }

// The weight for the offset at index i is `numerators[i] / denominator`.
pub data Weights { numerators: List<big.Integer>, denominator: big.Integer }

pub spec fn ratios(weights: Weights) -> Ratios {
  Ratios {
    numerators: weights.numerators.map(n => n.value()),
    denominator: weights.denominator.value(),
  }
}

pub Weights is Shown {
  fn text(self) -> Text { "{@numerators} / {@denominator}" }
}

pub fn derive(offsets: [Int], degree: Size, derivative: Size) -> Weights fails Problem {
  claim if succeeds { ratios(result).is_least_squares(offsets, degree, derivative) }

  if derivative > degree { fail :derivative_above_degree(derivative) }
  if Set.of(offsets).size <= degree { fail :too_few_offsets }
  fractions = Fit.new(offsets, degree).weights(derivative)
  divisor = common_divisor(fractions)
  weights = cancel(fractions, divisor)
  proof canceling_keeps_least_squares(
    fractions.ratios(),
    ratios(weights),
    divisor.value(),
    offsets,
    degree,
    derivative,
  )
  proof response_to_one_is_sum(weights.numerators, offsets)
  weights
}

fn cancel(fractions: Fractions, divisor: Whole) -> Weights {
  require divisor.is_positive(), fractions.denominator.is_positive()

  claim result.denominator.value() * divisor.value() == fractions.denominator.value()
  claim result.numerators.size == fractions.numerators.size
  claim every i, n in result.numerators {
    n.value() * divisor.value() == fractions.numerators[i].value()
  }

  Weights {
    numerators: fractions.numerators.map(numerator => numerator.div_exactly(divisor).to_big()),
    denominator: fractions.denominator.div_exactly(divisor).to_big(),
  }
}

fn common_divisor(fractions: Fractions) -> Whole {
  var divisor = fractions.denominator.to_big().magnitude
  for numerator in fractions.numerators { divisor = divisor.gcd(numerator.to_big().magnitude) }
  Whole.from_big(divisor.to_integer())
}

proof fn canceling_keeps_least_squares(
  before: Ratios,
  after: Ratios,
  divisor: Int,
  offsets: [Int],
  degree: Int,
  order: Int,
) {
  require before.is_least_squares(offsets, degree, order)
  require divisor > 0, after.denominator * divisor == before.denominator
  require after.numerators.size == before.numerators.size
  require every i, n in after.numerators { n * divisor == before.numerators[i] }
  claim after.is_least_squares(offsets, degree, order)

  prove every power in 0..=degree {
    response(after.numerators, offsets, power)
      == derivative_at_zero(power, order) * after.denominator
  } by {
    response_scales(before.numerators, after.numerators, divisor, offsets, power)
  }

  squares_scale(before.numerators, after.numerators, divisor)
}

proof fn squares_scale(before: [Int], after: [Int], divisor: Int) {
  require before.size == after.size, every i in 0..after.size { after[i] * divisor == before[i] }
  claim dot(after, after) * divisor * divisor == dot(before, before)

  if after.size > 0 {
    squares_scale(before[..after.size - 1], after[..after.size - 1], divisor)
  }
}

proof fn response_scales(before: [Int], after: [Int], divisor: Int, offsets: [Int], power: Int) {
  require before.size == after.size, every i in 0..after.size { after[i] * divisor == before[i] }
  claim response(after, offsets, power) * divisor == response(before, offsets, power)

  if after.size > 0 and offsets.size > 0 {
    last = after.size - 1
    response_scales(before[..last], after[..last], divisor, offsets[..offsets.size - 1], power)
  }
}

proof fn response_to_one_is_sum(numerators: [big.Integer], offsets: [Int]) {
  require numerators.size == offsets.size
  claim response(numerators.map(n => n.value()), offsets, 0) == numerators.sum(n => n.value())

  if offsets.size > 0 {
    response_to_one_is_sum(numerators[..offsets.size - 1], offsets[..offsets.size - 1])
  }
}
