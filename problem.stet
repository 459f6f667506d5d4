// The reasons for refusing a call.

pub type Problem =
  | not_finite(Size)  // The sample at this position is NaN or infinite.
  | overflow(Size)    // A number that's computed near this position doesn't fit in an F64.
  | derivative_above_degree(Size)
  | even_window(Size)
  | window_too_small(Size)
  | min_window_above_max
  | bad_spacing
  | bad_threshold
  | bad_noise
  | too_few_offsets
  | bad_significance

pub Problem is Shown {
  fn text(self) -> Text {
    match self {
      :not_finite(position) => "sample {position} isn't finite. Pass none for an absent sample"
      :overflow(position) => "a result near position {position} is too large for an F64"
      :derivative_above_degree(order) => "derivative {order} needs a degree of at least {order}"
      :even_window(size) => "a window's size has to be odd, and {size} isn't"
      :window_too_small(size) => "a window of {size} needs a degree below {size}"
      :min_window_above_max => "min_window is above max_window"
      :bad_spacing => "spacing has to be finite and not zero"
      :bad_threshold => "threshold has to be finite and not negative"
      :bad_noise => "noise has to be finite and not negative"
      :too_few_offsets => "a fit needs more distinct offsets than its degree"
      :bad_significance => "significance has to be finite and not negative"
    }
  }
}
