// Input that makes no sense is refused, with a reason that says what to change.
import peaksmooth { Options, Problem, exact_weights, find_peaks, smooth }
import ./checks { tops }
import ./signals { unsmoothed }

test "a sample that isn't finite is refused" {
  expect smooth([1.0, F64.nan(), 3.0]) fails :not_finite(1)
}

test "options that make no sense are refused" {
  expect smooth([], Options { derivatives: [1, 3] }) fails :derivative_above_degree(3)
  expect smooth([], Options { spacing: each(0.0, F64.nan(), F64.infinity()) }) fails :bad_spacing
  expect smooth([], Options { threshold: each(-1.0, F64.nan()) }) fails :bad_threshold
  expect smooth([], Options { noise: each(-1.0, F64.infinity()) }) fails :bad_noise
  expect smooth([], Options { min_window: 7, max_window: 5 }) fails :min_window_above_max
  expect smooth([], Options { min_window: 0 }) fails :even_window(0)
  expect smooth([], Options { max_window: 10 }) fails :even_window(10)
  expect smooth([], Options { neighborhood: 4 }) fails :even_window(4)
  expect smooth([], Options { degree: 5, max_window: 5 }) fails :window_too_small(5)
  expect smooth([], Options { neighborhood: 1 }) fails :window_too_small(1)
}

test "a neighborhood has to be odd, even if it's cut to the largest window" {
  size = each(8, 100, 102, 1000)
  expect smooth([], Options { neighborhood: size }) fails :even_window(size)
  expect smooth([], Options { neighborhood: size + 1 }) succeeds
}

test "a significance has to be finite and not negative" {
  expect find_peaks([], significance: each(-1.0, F64.nan(), F64.infinity())) fails :bad_significance
  expect "{Problem.bad_significance}" == "significance has to be finite and not negative"
  expect tops([0.0, 0.1, 0.0], unsmoothed, 0.0) == [1]
  expect tops([0.0, 1e300, 0.0], Options { noise: 2.0 }, F64.max_value()) == []
}

test "find_peaks refuses what smooth does, for the same reason" {
  significance = each(5.0, -1.0)
  expect find_peaks([1.0, F64.nan(), 3.0], significance: significance) fails :not_finite(1)
  expect find_peaks([], Options { max_window: 100 }, significance) fails :even_window(100)
  expect find_peaks([1e308, -1e308, 1e308], Options { min_window: 3 }) fails :overflow(0)
}

test "a refusal's message names what to change" {
  expect "{Problem.not_finite(4)}" == "sample 4 isn't finite. Pass none for an absent sample"
  expect "{Problem.even_window(102)}" == "a window's size has to be odd, and 102 isn't"
  expect "{Problem.derivative_above_degree(3)}" == "derivative 3 needs a degree of at least 3"
  expect "{Problem.bad_spacing}".starts_with("spacing")
  expect "{Problem.bad_threshold}".starts_with("threshold")
  expect "{Problem.bad_noise}".starts_with("noise")
}

fn refusal<T>(call: fn() -> T fails Problem) -> Text {
  _ = call() catch problem { return "{problem}" }
  panic("it's refused")
}

test "a refused call says why, in its own numbers" {
  expect refusal(() => exact_weights([0, 1, 1], 2))
    == "a fit needs more distinct offsets than its degree"
  expect refusal(() => smooth([], Options { degree: 5, max_window: 5 }))
    == "a window of 5 needs a degree below 5"
  expect refusal(() => smooth([], Options { min_window: 7, max_window: 5 }))
    == "min_window is above max_window"
  expect refusal(() => find_peaks([-1e308, 1e308, -1e308]))
    == "a result near position 1 is too large for an F64"
}
