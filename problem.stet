// The reasons for refusing a call.

pub type Problem = derivative_above_degree(Size) | too_few_offsets

pub Problem is Shown {
  fn text(self) -> Text {
    match self {
      :derivative_above_degree(order) => "derivative {order} needs a degree of at least {order}"
      :too_few_offsets => "a fit needs more distinct offsets than its degree"
    }
  }
}
