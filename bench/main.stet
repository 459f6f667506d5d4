// Times the package on long series. Gaps are the slow case, since each pattern needs new weights.
import peaksmooth { Options }
import random

fn time(size: Size, gap_probability: F64, degree: Size, max_window: Size) {
  var rng = random.new(1)
  samples: List<F64?> = List.filled_by(size, position => {
    if rng.chance(gap_probability) { none } else { (F64(position) / 100.0).sin() + rng.normal() }
  })

  start = Clock.monotonic()
  smoothed = peaksmooth.smooth(samples, Options { degree, derivatives: [1], max_window })
  elapsed = Clock.monotonic() - start
  missing = smoothed.points.count(point => point is none)
  Console.print(
    "{size} samples, gaps {gap_probability}, degree {degree}, windows to {max_window}: "
      + "{elapsed.ms()} ms, {missing} missing"
  )
}

// With a noise of zero, about every third sample is a peak.
fn time_peaks(size: Size, noise: F64, margin: Size) {
  var rng = random.new(1)
  samples: List<F64?> =
    List.filled_by(size, position => 5.0 * (F64(position) / 100.0).sin() + rng.normal())

  start = Clock.monotonic()
  _ = peaksmooth.smooth(samples, Options { noise })
  middle = Clock.monotonic()
  peaks = peaksmooth.find_peaks(samples, Options { noise }, margin: margin)
  Console.print(
    "{size} samples, noise {noise}, margin {margin}: {(middle - start).ms()} ms to smooth, "
      + "{(Clock.monotonic() - middle).ms()} ms to find {peaks.size} peaks"
  )
}

fn main() {
  for margin in [0, Size.largest()] {
    time_peaks(1_000_000, 1.0, margin)
    time_peaks(1_000_000, 0.0, margin)
  }

  time(1_000_000, 0.0, 2, 101)
  time(1_000_000, 0.001, 2, 101)
  time(1_000_000, 0.01, 2, 101)
  time(1_000_000, 0.1, 2, 101)
  time(1_000_000, 0.0, 4, 101)
  time(100_000, 0.1, 4, 101)
  time(100_000, 0.0, 2, 1001)
}
