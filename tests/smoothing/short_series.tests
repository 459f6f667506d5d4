// A series that has too few samples for a noise estimate.
import peaksmooth { Options, smooth }
import ../checks { at }
import ../signals { absent, sampled }

test "a peak that's cut out with a few samples around it is kept" {
  samples: List<F64?> = each(
    [0.0, 1.0, 11.0, 49.0, 80.0, 49.0, 11.0, 1.0, 0.0],
    [0.1, -0.1, 0.0, 0.1, -0.1, 80.0, 0.0, 0.1, -0.1, 0.0, 0.1],
  )

  smoothed = smooth(samples)
  for position in 0..samples.size {
    expect at(smoothed.values(), position).is_near(at(samples, position), 1e-12)
  }

  expect smoothed.noise is none
}

test "smoothing takes twenty present samples, or else a given noise" {
  twenty = sampled(20, x => x % 2.0)
  expect smooth(twenty).noise is some(noise) and noise.is_near(1.32608, 1e-5)
  expect at(smooth(twenty).values(), 10).is_near(0.5, 0.1)

  nineteen = each(copy twenty[..19], twenty[..7] + [none] + twenty[8..])
  smoothed = smooth(nineteen)
  expect smoothed.noise is none
  for position, sample in nineteen {
    if sample is some(x) { expect at(smoothed.values(), position).is_near(x, 1e-12) }
  }

  expect at(smooth(nineteen, Options { noise: 1.0 }).values(), 10).is_near(0.5, 0.1)
}

test "a short series is smoothed if min_window is raised" {
  smoothed = smooth([0.0, 0.0, 35.0, 0.0, 0.0], Options { min_window: 5, max_window: 5 })
  expect at(smoothed.values(), 2).is_near(17.0, 1e-12)
  expect smoothed.noise is none
}

type Degree = Int where 0 <= it <= 10

// Each reading comes after a gap, so a series may be long and still have few present samples.
type Gap = Int where 0 <= it <= 3
type FewReadings = List<(Gap, i16)> where it.size < 20

test "with no noise given, no sample of a short series is moved, whatever its shape" (
  readings: FewReadings,
  degree: Degree,
  orders: List<Degree>,
  threshold: u8,
) {
  samples = readings.flat_map(((gap, n)) => absent(gap) + [some(F64(n))])
  derivatives: List<Size> = orders.first_items(3).map(order => order % (degree + 1))
  values = smooth(samples, Options { degree, derivatives, threshold: F64(threshold) }).values()
  for position, value in values {
    if value is some(found) and samples[position] is some(sample) {
      expect found.is_near(sample, 1e-9)
    }
  }
}
