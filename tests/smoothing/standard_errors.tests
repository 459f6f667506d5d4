// The standard error of each smoothed value.
import peaksmooth { Options, Window, smooth }
import ../checks { expect_all_near }
import ../signals { fixed }

test "a standard error is the noise times the root of the sum of the squared weights" {
  spike: List<F64?> = [0.0, 0.0, 35.0, 0.0, 0.0]
  errors = smooth(spike, Options { ..fixed(5), noise: 2.0 }).standard_errors()
  expect_all_near(errors, [1.88225, 1.21890, 1.39386, 1.21890, 1.88225], 5e-6)
  expect smooth(spike, fixed(5)).standard_errors() == [0.0, 0.0, 0.0, 0.0, 0.0]
  expect smooth(spike, Options { noise: 2.0 }).standard_errors()[2] == 2.0
}

test "a window of 1 has the noise as its standard error, at any threshold" {
  options = Options { degree: 1, noise: 2.0, threshold: each(0.0, 2.0) }
  smoothed = smooth([0.0, 0.0, 35.0, 0.0, 0.0, none], options)
  expect smoothed.windows()[2] == Window { start: 2, end: 3 }
  expect smoothed.standard_errors()[2] == 2.0
  expect smoothed.standard_errors()[5] is none
}
