// Measures a sharp peak and a broad one in a noisy trace that has a dropout, and compares the
// results with those of a moving average and of the classic filter.
import peaksmooth { Options }
import random

const seconds_per_sample = 0.5

fn peak(position: Int, center: Int, width: F64, height: F64) -> F64 {
  height * (-0.5 * (F64(position - center) / width).powi(2)).exp()
}

fn true_signal(position: Int) -> F64 {
  peak(position, 150, 2.0, 80.0) + peak(position, 400, 25.0, 30.0)
}

// The detector is off for ten samples, and misses one more later.
fn recording() -> List<F64?> {
  var rng = random.new(7)
  List.filled_by(600, position => {
    is_lost = 250 <= position < 260 or position == 380
    if is_lost { none } else { true_signal(position) + rng.normal() }
  })
}

fn cell(number: F64?, places: Size = 1) -> Text {
  (number.map(x => x.to_fixed(places)) else "-").pad_start(9)
}

fn main() {
  samples = recording()
  smoothed = peaksmooth.smooth(samples, Options { derivatives: [1], spacing: seconds_per_sample })
  average = peaksmooth.smooth(samples, Options { degree: 0, min_window: 21, max_window: 21 })
  classic = peaksmooth.smooth(samples, Options { min_window: 21, max_window: 21 })

  Console.print("Estimated noise: {cell(smoothed.noise, 2).trim()}")
  Console.print(" position    truth   sample  average  classic smoothed  slope/s   window")
  for position in [0, 75, 148, 150, 152, 200, 255, 380, 400, 599] {
    point = smoothed.points[position]
    columns = [
      cell(F64(position), 0),
      cell(true_signal(position)),
      cell(samples[position]),
      cell(average.points[position]?.value),
      cell(classic.points[position]?.value),
      cell(point?.value),
      cell(point.map(found => found.derivatives[0])),
      cell(point.map(found => F64(found.window.size())), 0),
    ]

    Console.print(columns.join(""))
  }

  Console.print("Weights for five samples: {peaksmooth.exact_weights([-2, -1, 0, 1, 2], 2)}")
}
