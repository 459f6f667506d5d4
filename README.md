# peaksmooth
Smooths and differentiates a noisy, evenly spaced series without flattening its peaks, and finds and
measures those.

It fits a small polynomial around each sample, with Savitzky-Golay weights that are derived in exact
fractions. At each position it tries growing windows, and keeps the last one whose confidence
interval overlaps those of all the smaller ones. So the window is narrow at a peak or a step, and
wide over a quiet stretch.

## Using it
Add the package with `stet add PATH/TO/peaksmooth local/peaksmooth`, and then:

```stet
import local/peaksmooth { Options }

fn main() {
  // none is an absent sample. For a plain list of numbers, pass readings.map(x => some(x)).
  samples: List<F64?> = [1.1, 0.9, none, 1.0, 1.2, 0.9, 9.0, 1.1, 0.8, 1.0, 1.1, 0.9]
  smoothed = peaksmooth.smooth(samples, Options { derivatives: [1], spacing: 0.5, noise: 0.1 })

  for position, point in smoothed.points {
    found = point else continue  // It had too few present neighbors.
    (value, slope) = (found.value.to_fixed(2), found.derivatives[0].to_fixed(2))
    Console.print("{position}: {value}, slope {slope}, from {found.window.size()} positions")
  }

  Console.print("{peaksmooth.exact_weights([-2, -1, 0, 1, 2], 2)}")  // [-3, 12, 17, 12, -3] / 35
}
```

demo/main.stet measures a peak of height 80 in noise of 1. A moving average of 21 samples reads it
as 19.3, the classic filter of that size as 40.8, and this package as 79.1.

| Call | What it returns |
|-|-|
| `smooth(samples, options)` | `points`, with a value, its standard error, the derivatives and a window for each position, or none where it's missing, and the `noise` that was used. `values()`, `standard_errors()`, `derivative(order)` and `windows()` give each as a series. |
| `find_peaks(samples, options, significance, margin)` | The peaks in order of position, with their measures (see below). |
| `estimate_noise(samples)` | The noise's standard deviation, from the median third difference, or none if fewer than twenty samples are present. |
| `exact_weights(offsets, degree, derivative)` | The weights for samples at any offsets, as big integers over their least common denominator. |

Each fails with a `Problem` for a NaN or infinite sample, for arguments that make no sense, or if its
arithmetic overflows an F64.

| Option | Default | Meaning |
|-|-|-|
| `degree` | 2 | The degree of the polynomial. |
| `derivatives` | `[]` | The orders to return, up to `degree`. Their intervals have to overlap too, so asking for one can narrow the windows. |
| `spacing` | 1.0 | The step between samples, which sets the derivatives' units. |
| `min_window`, `max_window` | 1, 101 | Odd sizes. Those between grow by about half each time, and those above 1 with too few samples are passed over. Make them equal for the classic filter. |
| `threshold` | 2.0 | How many standard errors the value's interval reaches on each side. A derivative's reaches further (see below). Lower keeps more detail, and more noise. |
| `noise` | estimated | The noise's standard deviation. |
| `neighborhood` | `2 * degree + 3` | The odd size of the window in which a position needs `degree + 1` present samples. An even one is refused, and an odd one above `max_window` is cut to that. |

- **Ends.** A window slides inward at an end, and keeps its size. It covers `start..end`.
- **Gaps.** A gap is filled only if it has data on both sides and is at most half as long as the
  neighborhood, which is three samples by default. Nothing is extrapolated.
- **Peaks** may still lose a deviation or two of the noise, since that much can't be told from
  noise. No sample moves by more than `2 * threshold` deviations, so a spike of one sample is kept
  too. To damp those, raise `min_window`, which lifts that limit.
- **Derivatives.** The interval of a derivative of order k reaches `threshold * (1 + k / 4)`
  standard errors on each side, at every degree. By default that's 2.5 for the slope and 3 for the
  second derivative, so noise alone seldom stops a window. The price is that the steepest slope of
  a small peak reads somewhat lower. For a peak of height 20 with a standard deviation of two
  samples, in noise of 1, it's truly 6.1 and reads about 4.2, where unwidened intervals give 4.6.
- **Standard errors.** A value's is the noise times the root of the sum of its squared weights.
  That's the noise itself for a window of 1, and zero if the noise is none. It leaves out
  smoothing's bias, so near a peak a value can be further off than it suggests.
- **A window of 1** is the sample itself, at any degree. It has no slope, so its derivatives come
  from the smallest size that has enough samples.
- **Short series.** The noise is estimated only if at least twenty samples are present, since fewer
  can't tell a peak from noise. A shorter series is smoothed only if `noise` is given or
  `min_window` is raised. Otherwise its noise is none, and no sample moves by more than rounding.
- **Noise** is taken to be independent and alike all along the series. A longer series needs `noise`
  too if sharp features take up much of it, because the estimate is then too high, which flattens
  them. They needn't be spikes: peaks of height 80 with a standard deviation of one sample, six
  samples apart, come back as 57. Pass it also if the series mostly repeats one reading, which makes
  the estimate zero, so that nothing is smoothed.
- **Rounding.** A polynomial has "no noise" if each sample is off by at most four epsilons (9e-16)
  of the largest one. So on a true polynomial, a peak below that is lost, as one of height 1 is on
  `x^4` at degree 4 over 10,000 samples, whose largest is 1e16.
- **Speed.** With the default degree and windows, a million samples and their slopes take about
  1 s and 125 MB. Each window with a gap derives its own exact weights, so that's 3 s if 0.1% are
  absent at random, 14 s if 1% are and 25 s if 10% are, or ten times that at degree 4. So does each
  window at an end, where the time grows with the square of `max_window`. That's 0.5 s for 1,001
  and 40 s for 10,001. bench/main.stet measures most of these.

## Finding peaks
```stet
import local/peaksmooth

fn main() {
  samples: List<F64?> = [0.0, 1.0, 2.0, 3.0, 4.0, 5.0, 6.0, 11.0, 28.0, 17.0, 10.0, 11.0, 12.0]
  for peak in peaksmooth.find_peaks(samples, peaksmooth.Options { noise: 0.1 }) {
    (height, area) = (peak.height.to_fixed(1), peak.area.to_fixed(1))
    width = peak.width.map(x => x.to_fixed(2)) else "unknown"
    Console.print("top {peak.top}: height {height}, area {area}, width {width}")
  }
}
```
This prints `top 8: height 20.0, area 32.0, width 1.46`.

A position's *band* reaches `significance` standard errors on each side of its smoothed value, plus
an allowance for rounding. That's 5 by default, and has to be finite and not negative. A position is
*clearly above* another if its band is wholly above the other's.

Missing positions split the series into stretches, and filled gaps don't. From a stretch's start,
the *valley* is the position with the lowest upper edge, until one is clearly above it. From there
the *top* is the position with the highest lower edge, until one is clearly below it. That confirms
a peak, and starts the next valley. This search passes over positions whose sample is absent. Then
each confirmed top moves to the position with the highest lower edge, among itself and the filled
gaps that touch it. Ties go to the earliest.

Each side of a top has a *halfway level*. That's halfway from the top down to the higher of two
values: that side's valley, and the lowest of all the stretch's valleys on the top's other side. So
a slope or a step that falls away on one side isn't taken for part of the peak. All these values are
smoothed ones. Two neighbors share their valley as a foot if its smoothed value is above the halfway
levels of both their far sides. Touching isn't enough.

A position's *reading* is its sample, or its smoothed value if that's absent.

| Field | Meaning |
|-|-|
| `top`, `left_foot`, `right_foot` | Positions. A foot is three times as far from the top as the first smoothed value at or below that side's halfway level, or at the valley if that's nearer or shared. The margin then moves it outward. |
| `baseline` | The baseline at the top. Peaks that share a foot are a group, with one straight line through the mean position and reading of its two flanks. A flank runs outward from an outer foot, as far as that is from its top, but not past another peak's foot or the stretch's end. It also stops before the first smoothed value beyond its foot that's above its own top's. |
| `height` | The top's smoothed value less the baseline. |
| `area` | That of the readings less the baseline, from foot to foot, by the trapezoid rule. It may be negative. |
| `width`, `center` | The distance between the interpolated crossings of half the height, and their middle. Both are none if the height isn't positive, or a side doesn't fall that far by its foot. |
| `is_cut` | Whether a stretch's end, or such a value, shortened either flank of its group. |

The center is multiplied by `spacing`, and the width and area by its absolute value.

A *margin* takes in a peak's tails, as in `find_peaks(samples, margin: 100)`. It's a number of
positions, whatever the spacing, from the default of 0 up to `Size.largest()`. Once the tops and
feet are found, each foot moves outward by that much, even past its valley. The groups, flanks and
measures all follow from the moved feet. So that no area counts twice, a foot stops at its stretch's
end, and two feet that would pass each other meet halfway, which joins their peaks in a group.

- **Without a margin, a peak with long tails reads low in area.** A sharp one of height 200 whose
  tail falls by a factor of e every 20 samples, on a gently rising baseline in noise of 1, gets
  about 82% of its area. With a margin of 100, its mean area is within 1%.
- **A wide margin takes in more noise, and more of a curved baseline.** It's worst where it leaves a
  flank only a reading or two, at a stretch's end or beside the next peak. In 800 samples, that
  peak's area has a standard deviation of about 20 with a margin of 100, and 600 with the largest.
- **A margin can't take in a tail that runs under the next peak,** even a tiny one. What's beyond
  the foot that they share counts toward that peak.
- **Standard errors leave out smoothing's bias.** Smoothing dips a little beside a tall peak, which
  can confirm a tiny false one. That happened beside one in twenty peaks of height 100 with a
  standard deviation of two samples, in noise of 1.
- **A dip, a dropout or a step can make a large false peak,** or spoil a nearby area.
- **A spike on a broad peak can take its place.** The feet, area and width are then the spike's.
- **A peak beside one that's cut off still reads low.** One of area 150 reads as 111 when the series
  ends on the top of a tall neighbor, and is marked as cut.
- **Three or more peaks that overlap heavily may not all be grouped.** In noise, their areas can
  then be far too low, or negative.
- **A gap in a tail spoils the area,** and more so with a margin.
- **Counts can split a tall peak,** since their noise grows with the signal. Resampled noise makes
  false ones, since it isn't independent.
- **Small peaks read low and wide,** since smoothing can't tell their tops from noise. Their areas
  come from the readings, so they suffer less.
- **Baselines are taken as straight,** under a whole group. A curved one goes into the height and
  the area.
- **With zero noise, every bump is a peak,** unless it's as small as rounding. That includes a
  series of fewer than twenty samples with no `noise` given.
- **Speed.** With the default windows, finding the peaks adds about 0.2 s to smoothing a million
  samples, at any margin. With both windows at 1,001, it adds about 1 s.

## What's proved
These hold for every call that doesn't panic. The claims are in peaksmooth.stet.

**The proofs stop at floating-point arithmetic.** They cover the exact weights, and the choices that
are made from the computed numbers. That those numbers are right is only tested. That goes for the
weights as floats, the noise estimate, the values, standard errors and derivatives, the intervals
and bands, and every measure of a peak. It's also only tested that ordinary numbers don't overflow.

- **Weights.** The exact smoothing weights sum to one, and a derivative's sum to zero. They give the
  exact value or derivative of any polynomial up to the degree, and they're the least-squares ones.
- **Sizes.** The sizes that are tried are odd. They rise by about half each time, from `min_window`
  to `max_window`, or to the first that covers the whole series.
- **Windows.** A window stops growing just before the first size that overflows or disagrees with a
  smaller one, and no sooner. Sizes with too few samples are passed over. If `min_window` is 1, the
  position's own sample counts as the smallest size. Every window holds its position, and lies
  inside the series.
- **Results.** Each point is worked out from its window's present samples, and the least-squares
  weights for their offsets. A window of 1 takes its derivatives from the smallest size that has
  enough samples. Every value, standard error and derivative is finite.
- **Noise.** The noise that's reported is the one that was used: the given one, or else the
  estimate. That's none exactly when fewer than twenty samples are present.
- **Missing positions.** There's an entry for every position, and it's missing exactly when the
  rules above for the neighborhood and for gaps say so.
- **Peaks.** Each top is clearly above an earlier and a later sample of its stretch. So is a sample
  that's at the top or beside its gap, so filled values alone never make a peak. And wherever any
  sample is clearly above two such samples, a top lies between those two. Exactly where the tops
  are, and where the feet are before a margin moves them, is only tested.
- **No area counts twice.** Each top is strictly between its feet, with no missing position between
  them. The peaks are in order, and share at most a foot, at any margin. Every measure is finite.
- **Margins.** Unless the call is refused, a margin doesn't change the number of peaks, or their
  tops. Each foot moves outward by the whole margin, unless it first reaches its stretch's end, or
  meets its neighbor's foot halfway. So a margin of 0 moves no foot, and a larger margin never
  brings one nearer to its top. That the baseline and the measures follow the feet is only tested.
- **Refusals.** `smooth` refuses a NaN or infinite sample, and options that make no sense.
  `find_peaks` refuses what `smooth` does, for the same reason, and then a bad `significance`. The
  only other reason that either gives is an overflow. `exact_weights` refuses just a derivative
  above the degree, or too few distinct offsets.

## What's checked on every call
A failure of one of these would be a bug in the package, and would panic.
- The derivation's divisions leave no remainder, and its denominators are positive.
- A position that has enough neighbors has a size of window that can be fitted.
- A band's edges are in order, and neither is NaN.

## What's only tested
- The values, standard errors, derivatives, intervals and noise estimate in floating point, against
  a plain model. That covers the defaults, random mixes of all the options up to degree 4, and every
  pattern of gaps in nine samples. At degrees 5, 8 and 12, the values are compared with the exact
  weights.
- The peaks' tops, feet and measures, against a plain model, on noisy peaks with gaps and on every
  series of seven positions with four levels. That noise alone seldom makes a peak, that rounding
  makes none, and that the mean areas of three peaks in noise are within 3%.
- That a peak keeps about its true area on a slope or a decay, beyond a step, and as one of an
  overlapping pair, and a positive one beside a peak that's cut off.
- That samples which only rise or only fall have no peak at zero noise, whichever are absent.
- That at a given noise, huge samples don't hide or change the peaks of a stretch whose windows
  can't reach them, except on a true polynomial.
- The measures with a margin, against the plain model, and that a margin brings a tailing peak's
  mean area within 1%.
- How far each interval reaches, on both sides of its limit, for every order at degrees 1 to 5, 8
  and 12. And that most windows reach the largest size over pure noise, with both derivatives.
- That `values()`, `standard_errors()`, `derivative(order)` and `windows()` match `points`.
- That peaks, steps and slopes survive, that no sample moves by more than its limit, and that those
  of a short series with no `noise` move by no more than rounding.
- That a polynomial with no noise gets the largest window, and that allowing for its rounding
  doesn't flatten a small peak in a series with a huge spike, step or smooth rise.
- That the weights are in lowest terms, and match published tables.
- That good input doesn't panic, that samples up to 1e100 don't overflow, and that a refusal gives
  the right reason.
