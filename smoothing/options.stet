// What a caller can choose.
import ../problem { Problem }

pub data Options {
  // The degree of the polynomial that's fitted around each position.
  degree: Size = 2,

  // The orders of the derivatives to return, such as [1] for the slope. None may be above `degree`.
  derivatives: List<Size> = [],

  // The step from one sample to the next, which sets the derivatives' units. It may be negative.
  spacing: F64 = 1.0,

  // The sizes of the smallest and largest windows, which are odd. The largest is above `degree`.
  // Making them equal gives the classic filter. At any degree, a window of 1 is the sample itself.
  min_window: Size = 1,
  max_window: Size = 101,

  // How many standard errors the value's confidence interval reaches on each side. A derivative of
  // order k reaches `1 + k / 4` times as many. A lower number keeps more detail, and more noise.
  threshold: F64 = 2.0,

  // The standard deviation of the noise. If it's none, it's estimated from the series.
  noise: F64? = none,

  // The size of the window in which a position needs `degree + 1` present samples. A gap that's
  // longer than half of it is never filled. It's odd and above `degree`, and by default it's
  // `2 * degree + 3`. One above `max_window` is cut to that.
  neighborhood: Size? = none,
}

// Whether the options make sense.
pub spec fn Options.is_valid(self) -> Bool {
  (every order in @derivatives { order <= @degree })
    and (@spacing.is_finite() and @spacing != 0.0)
    and (@threshold.is_finite() and @threshold >= 0.0)
    and (if @noise is some(noise) { noise.is_finite() and noise >= 0.0 })
    and (@min_window % 2 == 1 and @min_window <= @max_window)
    and (@max_window % 2 == 1 and @max_window > @degree)
    and (if @neighborhood is some(size) { size % 2 == 1 and size > @degree })
}

pub fn Options.validate(self) fails Problem {
  claim succeeds == @is_valid()

  for order in @derivatives {
    if order > @degree { fail :derivative_above_degree(order) }
  }

  if not @spacing.is_finite() or @spacing == 0.0 { fail :bad_spacing }
  if not is_magnitude(@threshold) { fail :bad_threshold }
  if @noise is some(noise) and not is_magnitude(noise) { fail :bad_noise }
  if @min_window % 2 == 0 { fail :even_window(@min_window) }
  if @min_window > @max_window { fail :min_window_above_max }
  validate_window(@max_window, @degree)
  if @neighborhood is some(size) { validate_window(size, @degree) }
}

fn validate_window(size: Size, degree: Size) fails Problem {
  if size % 2 == 0 { fail :even_window(size) }
  if size <= degree { fail :window_too_small(size) }
}

pub fn is_magnitude(x: F64) -> Bool { x.is_finite() and x >= 0.0 }

pub fn Options.neighborhood_size(self) -> Size {
  min(@neighborhood else (2 * @degree + 3), @max_window)
}
