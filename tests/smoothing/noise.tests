// The estimate of the noise.
import peaksmooth { Options, estimate_noise, smooth }
import ../checks { expect_near }
import ../signals { peak, repeated, sampled, with_gaps, with_noise, zeros }

test "the noise is found under a steep curve, with or without gaps" {
  curve = sampled(10_000, x => 0.5 * x * x - 40.0 * x)
  expect_near(estimate_noise(with_gaps(with_noise(curve, 3.0), each(0.0, 0.1, 0.5))), 3.0, 0.15)
}

test "tall peaks and steps aren't counted as noise" {
  signal = sampled(10_000, x => 1e4 * (peak(x % 1000.0, 500.0, 2.0) + (x / 1000.0).floor()))
  expect_near(estimate_noise(with_noise(signal, 1.0)), 1.0, 0.07)
}

test "a flat series has no noise at all" {
  expect estimate_noise(with_gaps(sampled(50, _ => 0.1), 0.3)) == 0.0
}

test "a noise estimate takes twenty present samples" {
  var samples = sampled(20, x => x % 2.0)

  // Each third difference is 4, and its weights -1, 3, -3 and 1 have a length of the root of 20.
  expect_near(estimate_noise(samples), 4.0 / F64(20).sqrt() / 0.67449, 1e-6)
  expect estimate_noise(samples[..19]) is none
  samples[7] = none
  expect estimate_noise(samples) is none
  expect estimate_noise([]) is none
  expect estimate_noise([1.0, none, 2.0, 5.0, none]) is none
}

test "a noise estimate refuses samples that aren't finite, or that overflow" {
  expect estimate_noise([1.0, none, each(F64.nan(), F64.infinity())]) fails :not_finite(2)
  huge: List<F64?> = [none] + repeated([1e308, -1e308], 10)
  expect estimate_noise(huge) fails :overflow(1)
  expect estimate_noise(huge[..20]) is none
}

test "the noise that was used is reported" {
  samples = with_noise(zeros(2000), 2.0)
  expect smooth(samples).noise is some(noise) and noise.is_near(2.0, 0.2)
  expect smooth(samples, Options { noise: 0.5 }).noise == 0.5
  expect smooth([1.0, 5.0, 2.0]).noise is none
}
