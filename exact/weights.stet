// Exact weights as callers see them: big integers over their least common denominator.
import big
import ../problem { Problem }
import ./fit { Fit, Fractions }
import ./whole { Whole }

// The weight for the offset at index i is `numerators[i] / denominator`.
pub data Weights { numerators: List<big.Integer>, denominator: big.Integer }

pub Weights is Shown {
  fn text(self) -> Text { "{@numerators} / {@denominator}" }
}

pub fn derive(offsets: [Int], degree: Size, derivative: Size) -> Weights fails Problem {
  if derivative > degree { fail :derivative_above_degree(derivative) }
  if Set.of(offsets).size <= degree { fail :too_few_offsets }
  in_lowest_terms(Fit.new(offsets, degree).weights(derivative))
}

fn in_lowest_terms(fractions: Fractions) -> Weights {
  divisor = common_divisor(fractions)
  Weights {
    numerators: fractions.numerators.map(numerator => numerator.div_exactly(divisor).to_big()),
    denominator: fractions.denominator.div_exactly(divisor).to_big(),
  }
}

fn common_divisor(fractions: Fractions) -> Whole {
  var divisor = fractions.denominator.to_big().magnitude
  for numerator in fractions.numerators { divisor = divisor.gcd(numerator.to_big().magnitude) }
  Whole.from_big(divisor.to_integer())
}
