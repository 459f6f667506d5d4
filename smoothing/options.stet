// What a caller can choose.
import ../problem { Problem }

pub data Options {
  // The degree of the polynomial that's fitted around each position.
  degree: Size = 2,

  // The orders of the derivatives to return, such as [1] for the slope. None may be above `degree`.
  derivatives: List<Size> = [],

  // The step from one sample to the next, which sets the derivatives' units. It may be negative.
  spacing: F64 = 1.0,

  // The size of the largest window, which is odd and above `degree`.
  max_window: Size = 101,

  // The size of the window in which a position needs `degree + 1` present samples. A gap that's
  // longer than half of it is never filled. It's odd and above `degree`, and by default it's
  // `2 * degree + 3`. One above `max_window` is cut to that.
  neighborhood: Size? = none,
}

pub fn Options.validate(self) fails Problem {
  for order in @derivatives {
    if order > @degree { fail :derivative_above_degree(order) }
  }

  if not @spacing.is_finite() or @spacing == 0.0 { fail :bad_spacing }
  for size in [@max_window, @neighborhood_size()] {
    if size % 2 == 0 { fail :even_window(size) }
    if size <= @degree { fail :window_too_small(size) }
  }
}

pub fn Options.neighborhood_size(self) -> Size {
  min(@neighborhood else (2 * @degree + 3), @max_window)
}
