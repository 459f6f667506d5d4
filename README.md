# peaksmooth
This package smooths and differentiates a noisy, evenly spaced series without flattening its peaks.
It also finds those peaks, and measures their heights, areas and widths.

A moving average flattens the very peaks that you want to measure. This package instead fits a small
polynomial around each sample, with Savitzky-Golay weights that are derived in exact fractions. It
narrows the window at a peak or a step, and widens it over a quiet stretch. In demo/main.stet, a
peak of height 80 in noise of 1 reads as 19.3 with a moving average of 21 samples, as 40.8 with the
classic filter of that size, and as 79.1 with this package.

Add it to your project with `stet add PATH/TO/peaksmooth local/peaksmooth`. Read the
[limits](#limits) before you rely on its numbers.

## Smoothing a series
```stet
import local/peaksmooth { Options }

fn main() {
  // none is an absent sample. For a plain list of numbers, pass readings.map(x => some(x)).
  samples: List<F64?> = [1.1, 0.9, none, 1.0, 1.2, 0.9, 9.0, 1.1, 0.8, 1.0]
  smoothed = peaksmooth.smooth(samples, Options { derivatives: [1], noise: 0.1 })

  for position, point in smoothed.points {
    found = point else continue  // It had too few present neighbors.
    (value, slope) = (found.value.to_fixed(2), found.derivatives[0].to_fixed(2))
    Console.print("{position}: value {value}, slope {slope}, window {found.window.size()}")
  }
}
```
The gap at position 2 is filled, and the spike at position 6 keeps its height:
```text
0: value 1.09, slope -0.24, window 5
1: value 0.92, slope -0.10, window 5
2: value 0.88, slope 0.03, window 5
3: value 1.10, slope 0.02, window 5
4: value 1.20, slope -0.05, window 3
5: value 0.90, slope 3.90, window 3
6: value 9.00, slope 0.10, window 3
7: value 1.10, slope -4.10, window 3
8: value 0.80, slope -0.05, window 3
9: value 1.00, slope 0.45, window 3
```

## Measuring its peaks
```stet
import local/peaksmooth { Options }

fn main() {
  samples: List<F64?> = [0.0, 1.0, 2.0, 3.0, 4.0, 5.0, 6.0, 11.0, 28.0, 17.0, 10.0, 11.0, 12.0]
  for peak in peaksmooth.find_peaks(samples, Options { noise: 0.1 }) {
    (height, area) = (peak.height.to_fixed(1), peak.area.to_fixed(1))
    width = peak.width.map(x => x.to_fixed(2)) else "unknown"
    Console.print("top {peak.top}: height {height}, area {area}, width {width}")
  }
}
```
The peak is measured above the slope that it sits on:
```text
top 8: height 20.0, area 32.0, width 1.46
```
Both examples give the `noise`, since they're too short for it to be estimated. To take in a peak's
long tails, give a margin, as in `find_peaks(samples, margin: 100)`.

## Calls and options
| Call | What it returns |
|-|-|
| `smooth(samples, options)` | It returns the `noise` that was used, and `points`. Each point has a value, its standard error, the derivatives and a window `start..end`, or is none where the position is missing. `values()`, `standard_errors()`, `derivative(order)` and `windows()` give each as a series. |
| `find_peaks(samples, options, significance, margin)` | It returns the peaks in order of position, with their [measures](#measures). |
| `estimate_noise(samples)` | It returns the noise's standard deviation, from the median third difference, or none if fewer than twenty samples are present. |
| `exact_weights(offsets, degree, derivative)` | It returns the weights for samples at any offsets, as big integers over their least common denominator. `exact_weights([-2, -1, 0, 1, 2], 2)` prints as `[-3, 12, 17, 12, -3] / 35`. |

A call fails with a `Problem` for a NaN or infinite sample, for arguments that make no sense, or if
its arithmetic overflows an F64.

| Option | Default | Meaning |
|-|-|-|
| `degree` | 2 | This is the degree of the polynomial. |
| `derivatives` | `[]` | These are the orders to return, up to `degree`. |
| `spacing` | 1.0 | This step between samples sets the units of derivatives and measures. |
| `min_window`, `max_window` | 1, 101 | These sizes have to be odd. Make them equal for the classic filter. |
| `threshold` | 2.0 | A value's interval reaches this many standard errors on each side. A lower one keeps more detail, and more noise. |
| `noise` | estimated | This is the noise's standard deviation. |
| `neighborhood` | `2 * degree + 3` | This size of window decides which positions are missing. An even one is refused, and an odd one above `max_window` is cut to that. |

## The exact rules
NOTES.md has the rules for rare cases, such as ties and overflow.

### Smoothing
- **Windows.** Each position tries sizes from `min_window` to `max_window`, which grow by about half
  each time. Those above 1 with too few samples are passed over. It stops before the first size
  whose confidence intervals don't overlap those of all the smaller ones. At an end, a window slides
  inward and keeps its size.
- **A window of 1** is the sample itself, at any degree. So no sample moves by more than
  `2 * threshold` deviations of the noise, unless `min_window` is raised. Its derivatives come from
  the smallest size that has enough samples.
- **Derivatives.** Their intervals have to overlap too, so asking for one can narrow the window and
  change the value. That of order k reaches `threshold * (1 + k / 4)` standard errors on each side,
  at every degree, so that noise alone seldom stops a window.
- **Standard errors.** A value's is the noise times the root of the sum of its squared weights.
  That's the noise itself for a window of 1.
- **Noise.** If it isn't given, the estimate is used as it is. With fewer than twenty present
  samples, it's reported as none and counts as zero.
- **Missing positions.** A position is missing unless its neighborhood has `degree + 1` present
  samples, even if its own is present. A gap is filled only if it also has data on both sides, and
  is at most half as long as the neighborhood, which allows three samples by default. Nothing is
  extrapolated.

### Finding peaks
A position's *band* reaches `significance` standard errors on each side of its smoothed value, plus
an allowance for rounding. The significance is 5 by default, and has to be finite and not negative.
A position is *clearly above* another if its band is wholly above the other's.

Missing positions split the series into *stretches*, and filled gaps don't. From a stretch's start,
the *valley* is the position with the lowest upper edge, until one is clearly above it. From there
the *top* is the position with the highest lower edge, until one is clearly below it. That confirms
a peak, and starts the next valley. This search passes over absent samples. Each confirmed top then
moves to the position with the highest lower edge, among itself and the filled gaps that touch it.
Ties go to the earliest.

### Feet and margins
Each side of a top has a *halfway level*. That's halfway from the top down to the higher of two
values: that side's valley, and the lowest of all the stretch's valleys on the top's other side. So
a slope or a step that falls away on one side isn't taken for part of the peak. All these values are
smoothed ones.

A *foot* is three times as far from the top as the first value at or below its side's halfway level,
or at the valley if that's nearer. But two neighbors share their valley as a foot if it's above the
halfway levels of both their far sides. Touching isn't enough.

A *margin* then moves each foot outward, even past its valley. It's a number of positions, whatever
the spacing, from the default of 0 up to `Size.largest()`. So that no area counts twice, a foot
stops at its stretch's end, and two feet that would pass each other meet halfway. The baselines and
measures follow from the moved feet.

### Baselines
A position's *reading* is its sample, or its smoothed value if that's absent. Peaks that share a
foot are a *group*, and a lone peak is a group of one. Its *baseline* is the straight line through
the mean position and mean reading of each of its two flanks.

A *flank* runs outward from an outer foot, as far as that is from its top, but not past another
peak's foot or the stretch's end. It also stops before the first smoothed value beyond its foot
that's above its own top's.

### Measures
| Field | Meaning |
|-|-|
| `top`, `left_foot`, `right_foot` | These are positions. |
| `baseline` | This is the baseline at the top. |
| `height` | This is the top's smoothed value less the baseline. |
| `area` | This is the area of the readings less the baseline, from foot to foot, by the trapezoid rule. It may be negative. |
| `width`, `center` | These are the distance between the interpolated crossings of half the height, and their middle. Both are none if the height isn't positive, or a side doesn't fall that far by its foot. |
| `is_cut` | This is true if a stretch's end, or a value above the flank's top, shortened either flank of the group. |

The center is multiplied by `spacing`, and the width and area by its absolute value.

## Limits
### Noise
- **Noise is taken to be independent, and alike all along the series.** Counts can split a tall
  peak, since their noise grows with the signal. Resampled noise makes false peaks.
- **A short series needs `noise`,** since fewer than twenty samples can't tell a peak from noise.
  Otherwise it isn't smoothed, unless `min_window` is raised.
- **So does a series that's mostly sharp features.** Its estimate is too high, which flattens them.
  Peaks of height 80 with a standard deviation of one sample, six samples apart, come back as 57.
- **So does a series that mostly repeats one reading.** Its estimate is zero, and nothing is
  smoothed.
- **With zero noise, every bump is a peak,** unless it's as small as rounding. That includes a short
  series with no `noise` given.

### Smoothed values
- **A peak may lose a deviation or two of the noise,** since that much can't be told from noise. So
  small peaks read low and wide. Their areas come from the readings, and suffer less.
- **A small peak's steepest slope reads low.** For a height of 20 and a standard deviation of two
  samples, in noise of 1, it's truly 6.1 and reads about 4.2. It would read 4.6 if a derivative's
  interval weren't widened.
- **A spike of one sample is kept,** like any peak. To damp those, raise `min_window`.
- **Standard errors leave out smoothing's bias,** so near a peak a value can be further off than
  they suggest.
- **On a true polynomial, a peak below its rounding is lost.** Each sample may be off by four
  epsilons (9e-16) of the largest one. That loses a peak of height 1 on `x^4` at degree 4 over
  10,000 samples, whose largest is 1e16.
- **The check for a polynomial is a spot check,** so a series that's very nearly one may pass it.

### False and lost peaks
- **Smoothing dips a little beside a tall peak,** which can confirm a tiny false one. That happened
  beside one in twenty peaks of height 100 with a standard deviation of two samples, in noise of 1.
- **A dip, a dropout or a step can make a large false peak,** or spoil a nearby area.
- **The level between two dips counts as a peak.**
- **A baseline that rises and falls again is itself a peak.** One that sits on it can then get a far
  foot, and far too large an area.
- **A spike on a broad peak can take its place.** The feet, area and width are then the spike's.

### Areas
- **Baselines are taken as straight,** under a whole group. A curve goes into the height and area.
- **Three or more peaks that overlap heavily may not all be grouped.** In noise, their areas can
  then be far too low, or negative.
- **A peak beside one that's cut off reads low.** One of area 150 reads as 111 when the series ends
  on the top of a tall neighbor, and is marked as cut.
- **Without a margin, a peak with long tails reads low.** A sharp one of height 200 whose tail falls
  by a factor of e every 20 samples, on a gently rising baseline in noise of 1, gets about 82% of
  its area. With a margin of 100, its mean area is within 1%.
- **A wide margin takes in more noise, and more of a curved baseline.** It's worst where it leaves a
  flank only a reading or two, at a stretch's end or beside the next peak. In 800 samples, that
  tailing peak's area has a standard deviation of about 20 with a margin of 100, and 600 with the
  largest.
- **A margin can't take in a tail that runs under the next peak,** even a tiny one. What's beyond
  their shared foot counts toward that peak.
- **A gap in a tail spoils the area,** and more so with a margin.

### Speed
With the default degree and windows, a million samples and their slopes take about 1 s and 125 MB.
Finding their peaks adds about 0.2 s at any margin, or about 1 s with both windows at 1,001.
bench/main.stet measures most of these times.
- **Gaps are slow,** since each window with a gap derives its own exact weights. The million take
  3 s if 0.1% are absent at random, 14 s if 1% are and 25 s if 10% are, or ten times that at
  degree 4.
- **Huge windows are slow at the ends,** for the same reason. That time grows with the square of
  `max_window`, from 0.5 s for 1,001 to 40 s for 10,001.

## What's proved, and what's only tested
The proofs hold for every call that doesn't panic, and their claims are in peaksmooth.stet and
margin_proofs.stet. **They stop at floating-point arithmetic.** They cover the exact weights, and
the choices that are made from the computed numbers. That those numbers are right is only tested.

### Weights
- **Proved.** The exact smoothing weights sum to one, and a derivative's sum to zero. They give the
  exact value or derivative of any polynomial up to the degree, and they're the least-squares ones.
- **Only tested.** They're in lowest terms, match published tables, and are right as floats.

### Windows and missing positions
- **Proved.** The sizes that are tried are odd, and rise by about half each time, from `min_window`
  to `max_window` or to the first that covers the series. A window stops growing just before the
  first size that overflows or disagrees with a smaller one, and no sooner. Sizes with too few
  samples are passed over, and if `min_window` is 1, the position's own sample is the smallest size.
  Every window holds its position, and lies inside the series. Every position has an entry, which
  is missing exactly when the rule above says so.
- **Only tested.** Each interval reaches as far as it should, for every order at degrees 1 to 5, 8
  and 12. Most windows reach the largest size over pure noise, and all do over a polynomial with no
  noise. Allowing for its rounding doesn't flatten a small peak in a series with a huge spike, step
  or smooth rise.

### Smoothed values and noise
- **Proved.** Each point is worked out from its window's present samples, and the least-squares
  weights for their offsets. A window of 1 takes its derivatives from the smallest size that has
  enough samples. Every value, standard error and derivative is finite. The noise that's reported
  is the one that was used, and an estimate is none exactly when fewer than twenty samples are
  present.
- **Only tested.** The values, standard errors, derivatives and noise estimate match a plain model,
  on the defaults, on random mixes of options up to degree 4, and on every pattern of gaps in nine
  samples. At degrees 5, 8 and 12, the values match the exact weights. Peaks, steps and slopes
  survive, and no sample moves by more than its limit, which is just rounding in a short series
  with no `noise`. `values()` and the other three series match `points`.

### Which peaks are found
- **Proved.** Each top is clearly above an earlier and a later sample of its stretch. So is a sample
  that's at the top or beside its gap, so filled values alone never make a peak. Wherever any sample
  is clearly above two such samples, a top lies between those two.
- **Only tested.** The bands, and exactly where the tops are, match a plain model. That's tried on
  noisy peaks with gaps, and on every series of seven positions with four levels. Noise alone seldom
  makes a peak, and rounding makes none. At zero noise, samples that only rise or only fall have
  none, whichever are absent. At a given noise, huge samples don't hide or change the peaks of a
  stretch whose windows can't reach them, except on a true polynomial.

### Feet, margins and measures
- **Proved.** No area counts twice, at any margin. Each top is strictly between its feet, with no
  missing position between them, and the peaks are in order and share at most a foot. Every measure
  is finite. Unless the call is refused, a margin doesn't change the number of peaks, or their tops.
  Each foot moves outward by the whole margin, unless it first reaches its stretch's end, or meets
  its neighbor's foot halfway. So a margin of 0 moves no foot, and a larger one never brings a foot
  nearer to its top.
- **Only tested.** Where the feet are found, the baselines and the measures match the plain model,
  with or without a margin. The mean areas of three peaks in noise are within 3%, and a margin
  brings a tailing peak's within 1%. A peak keeps about its true area on a slope or a decay, beyond
  a step, and in an overlapping pair. It keeps a positive one beside a peak that's cut off.

### Refusals and panics
- **Proved.** `smooth` refuses a NaN or infinite sample, and options that make no sense.
  `find_peaks` refuses what `smooth` does, for the same reason, and then a bad `significance`. The
  only other reason that either gives is an overflow. `exact_weights` refuses just a derivative
  above the degree, or too few distinct offsets.
- **Checked on every call.** The derivation's divisions leave no remainder, and its denominators are
  positive. A position that has enough neighbors has a size of window that can be fitted. A band's
  edges are in order, and neither is NaN. If one of these failed, it would be a bug in the package,
  and would panic.
- **Only tested.** Good input doesn't panic, samples up to 1e100 don't overflow, and a refusal gives
  the right reason.
