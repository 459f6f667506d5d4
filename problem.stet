// The reasons for refusing a call.

pub type Problem =
  | not_finite(Size)  // The sample at this position is NaN or infinite.
  | overflow(Size)    // A number that's computed near this position doesn't fit in an F64.
  | derivative_above_degree(Size)
  | too_few_offsets

pub Problem is Shown {
  fn text(self) -> Text {
    match self {
      :not_finite(position) => "sample {position} isn't finite. Pass none for an absent sample"
      :overflow(position) => "a result near position {position} is too large for an F64"
      :derivative_above_degree(order) => "derivative {order} needs a degree of at least {order}"
      :too_few_offsets => "a fit needs more distinct offsets than its degree"
    }
  }
}
