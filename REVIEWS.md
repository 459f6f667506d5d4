# Reviews
The two reviews below describe the package as it was. Their bug has since been fixed, and the owner
has settled all their questions. README.md has the rules and limits that came of those.

## 2027-01-08, at a2de56b
**One bug found.** It's rare, since it takes huge samples and an exactly level baseline. This review
looked where the one below didn't, and its `G(c, s, h)` and "in noise" mean the same. Options are
the defaults unless given, and positions count from 0.

### The bug: two huge samples hide a peak that's far away
- **Input.** `find_peaks` on 1,000 samples of 0, except that positions 10 and 11 are 1e20, positions
  13 to 17 are absent, and position 800 is 100. An instrument's overload code of 9.9e37 does the
  same as 1e20.
- **The right answer** has two peaks, at 10 and at 800. The second has feet 797 and 801, and a height
  and area of 100. The noise is zero, so by README.md every bump is a peak, and NOTES.md says that
  "a huge sample doesn't hide a small peak elsewhere". Rule 9 asks for it too. This peak is in
  another stretch, and from position 100 on, `smooth` gives the same points as it does without the
  huge samples.
- **What the program did.** It returned only the peak at 10, with no warning. It does find both if
  the series is reversed, if either huge sample is 0, or if both are 1e10.
- **Other forms of it.**
  - Distance doesn't help. In a million samples, a peak at 999,000 is lost.
  - With `50, 100, 50` at positions 799 to 801, the peak is found but measured wrongly, and isn't
    cut. It gets a left foot of 799, a height of 83.3 and an area of 133.3, for 797, 100 and 200.
  - It needs neither a gap nor zero noise. Take 1,000 samples of 0, with -1e20 at position 1, 1e20
    at 2 and 100 at 800. With `degree` 0, both windows at 5 and `noise` 1, the peak at 798 is lost.

### What was tried
All of it went through a caller that isn't committed.
- A model in exact fractions, on 4,000 series full of ties and gaps, with zero noise, up to degree 5.
  The values, missing positions and numbers of peaks (9,314 in all) matched. So did the windows, but
  for one that was within the allowance for rounding.
- Clusters of huge samples and gaps, far from a small peak. That found the bug.
- Degrees, windows and neighborhoods near `Size.largest()`, and the other options at their extremes,
  on series of 0, 1 and 40 samples. Nothing panicked.
- Eleven curves with no noise that only rise or only fall, at three lengths. None had a peak.
- In noise: pairs of peaks at many distances, boxes, very broad peaks, steps, dips, gaps over a top,
  and thresholds from 1 to 5. The noise estimate, with up to 95% absent, and with correlated noise.
- Times. With both windows at 1,001, finding peaks adds about 0.9 s to a million samples, where
  README.md says 0.2 s. 1,000 samples with no gaps take 3 s at degree 20, and 18 s at degree 30.

### For the owner to decide
Worst first. These come from the rules that were asked for, so they aren't counted as bugs.

1. **Should one spike erase the broad peak that it sits on?** Take 1,000 exact samples of
   `G(500, 30, 100)`, with `noise` 1. The area is 7,515 and the width 71. Add 120 to position 500,
   as a cosmic ray might. The only peak now has feet 497 and 503, an area of 126 and a width of 1,
   and isn't cut. A narrow real peak, `G(500, 1, 150)`, does much the same. A margin of 100 brings
   back the area, but not the width. README.md doesn't warn of it.
2. **Should a dip or a step make a false peak that isn't tiny?** README.md only warns of tiny ones,
   beside a tall peak. Take 1,000 samples in noise, over 2,000 draws.
   - The dip `-G(500, 2, 100)` has no peak, but one was reported in 428 draws. Their median height
     was 15, and the largest 29, so a filter on height wouldn't tell them from real ones.
   - The smooth step `100 * tanh((i - 500) / 20)` had one in 3 draws, with a height of 63 to 76 and
     an area of 3,800 to 7,000.
3. **Should a filled gap split a peak?** Take 1,000 exact samples of `G(500, 5, 100)`, with `noise`
   1, positions 495 to 504 absent, and a `neighborhood` of 21 to fill them. It comes back as three
   peaks, with areas of 182, 553 and 244 for a true 1,253. None is cut. This bears on question 3
   below.
4. **Should README.md say what correlated noise does?** It says that noise is taken to be
   independent, but not that resampled data then fills with peaks. 1,000 samples of noise alone have
   17 on average if each reading is held for two samples, and 42 if every other sample is
   interpolated. With `noise` given as 1, neither has any.

## 2027-01-08, at fe67587
**No bug found.** Every answer that was checked is the one that the written rules give. But some of
those rules give a badly wrong area on ordinary data, and they're listed below for the owner.

### What was tried
All of it went through a caller that isn't committed.
- A separate model of README.md's rules, on 2,500 random series with gaps, up to degree 6, and with
  mixed options and margins. Every point and all 2,461 peaks matched.
- Known answers: Gaussian peaks of heights 10 to 1e6, flat and clipped tops, tails, and 1,500 peaks
  with no noise. Polynomials with gaps kept their values and slopes up to degree 10, and no noisy
  sample moved by more than its limit.
- One series reversed, scaled by 1e-315 to 1e300, raised by up to 1e15, and given one huge sample.
- A million samples of noise, of ties, of polynomials and of nothing but gaps. With the default
  windows, each took under a second. That includes 499,999 peaks at the largest margin.
- README.md's examples from another package, and `exact_weights` at the ends of an Int's range.

### For the owner to decide
Worst first. Options are the defaults unless given, and `G(c, s, h)` is a Gaussian peak at position
c, with a standard deviation of s and a height of h. "In noise" adds normal noise of 1, over 200
draws. Otherwise the samples are exact, and `noise` is given as 1. README.md doesn't warn of 1 to 4.

1. **Should a flank stop short of a peak that isn't confirmed?** Take 73 samples of
   `G(50, 3, 20) + G(72, 3, 1000)`, so that the series ends on the tall peak's top. The small peak
   has a true height of 20 and area of 150. It gets a height of -0.03 and an area of -198, **and
   isn't cut**. In noise, its area was negative in every draw. With 200 samples it gets 17.6 and
   144, but the wrong answer returns if positions 70 to 73 are absent, as when a detector saturates.
   The tall peak then isn't reported at all.
2. **Should a foot be so far from its top?** It's set by the valley, however far off that is.
   - On a *straight* baseline: 2,000 samples of `i / 5 + G(1000, 5, 50)` give a left foot of 0. In
     noise, the area of 627 ranges from -784 to 2,020, and was negative in 22 draws. Its standard
     deviation is 539, against 12 on a slope of `i / 20`. The peak is marked as cut.
   - After a step: 3,000 samples of `G(1500, 10, 50)`, with 100 added from position 1,100 on, give a
     left foot of 297 and an area of -22,579, where it's truly 1,253. It's marked as cut.
   - Near a dropout: 1,000 samples of `1000 + G(500, 10, 50)`, with a reading of 0 at position 560,
     give an area of 1,507 for that same peak, and it isn't cut.
3. **Should a filled gap be able to make a peak?** Twenty samples of 0 and then twenty of 600 have
   no peak. With position 21 absent, that's filled as 700 with a standard error of 0.97. It becomes
   a peak of height 300 and area -200, which isn't cut. README.md only warns of *tiny* false peaks.
4. **Should a margin move a foot up to a gap that's inside the tail?** Take 800 samples in noise,
   with `200 * exp(-(i - 300) / 20)` from position 300 on, and positions 345 to 348 absent. The true
   area is 4,101. Its mean is 2,939 with no margin, and *falls* to 1,616 with a margin of 100. Both
   are cut. This bears on the open question in NOTES.md.
5. **Is it acceptable that a margin gives a tail to the next peak?** README.md says that it does.
   Add `G(360, 2, 20)` to that tail, with no gap. Its true area is 100, and its mean is 63 with no
   margin, but 499 with a margin of 100. It isn't cut.
6. **Should counts be supported?** README.md takes the noise to be alike everywhere, but that of
   counts grows with the signal. Take 1,000 samples of `10 + G(500, 20, 10000)`, each with noise of
   its own square root. The one peak comes back as 3.5 on average. The one nearest to position 500
   has a quarter of the area on average, nearly always has no width, and isn't cut.
7. **Should `find_peaks` report the noise that it used?** An estimate of zero is used as it is, as
   the owner decided, but only `smooth` and `estimate_noise` show it. 1,000 samples of
   `G(500, 10, 100)` in noise of 0.3, rounded to whole numbers, have about 65 peaks.
8. **Are gaps and wide windows fast enough together?** The owner has accepted each, and README.md
   times each alone. 100,000 samples with 1% absent take 47 s at a `max_window` of 1,001.
