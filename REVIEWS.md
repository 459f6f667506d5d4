# Reviews

## 2027-01-08, at fe67587
**No bug found.** Every answer that was checked is the one that the written rules give. But some of
those rules give a badly wrong area on ordinary data, and they're listed below for the owner.

### What was tried
All of it went through a caller that isn't committed.
- A separate model of README.md's rules, on 2,500 random series with gaps, up to degree 6, and with
  mixed options and margins. Every point and all 2,461 peaks matched.
- Known answers: Gaussian peaks of heights 10 to 1e6, flat and clipped tops, tails, and 1,500 peaks
  with no noise. Polynomials with gaps kept their values and slopes up to degree 10, and no noisy
  sample moved by more than its limit.
- One series reversed, scaled by 1e-315 to 1e300, raised by up to 1e15, and given one huge sample.
- A million samples of noise, of ties, of polynomials and of nothing but gaps. With the default
  windows, each took under a second. That includes 499,999 peaks at the largest margin.
- README.md's examples from another package, and `exact_weights` at the ends of an Int's range.

### For the owner to decide
Worst first. Options are the defaults unless given, and `G(c, s, h)` is a Gaussian peak at position
c, with a standard deviation of s and a height of h. "In noise" adds normal noise of 1, over 200
draws. Otherwise the samples are exact, and `noise` is given as 1. README.md doesn't warn of 1 to 4.

1. **Should a flank stop short of a peak that isn't confirmed?** Take 73 samples of
   `G(50, 3, 20) + G(72, 3, 1000)`, so that the series ends on the tall peak's top. The small peak
   has a true height of 20 and area of 150. It gets a height of -0.03 and an area of -198, **and
   isn't cut**. In noise, its area was negative in every draw. With 200 samples it gets 17.6 and
   144, but the wrong answer returns if positions 70 to 73 are absent, as when a detector saturates.
   The tall peak then isn't reported at all.
2. **Should a foot be so far from its top?** It's set by the valley, however far off that is.
   - On a *straight* baseline: 2,000 samples of `i / 5 + G(1000, 5, 50)` give a left foot of 0. In
     noise, the area of 627 ranges from -784 to 2,020, and was negative in 22 draws. Its standard
     deviation is 539, against 12 on a slope of `i / 20`. The peak is marked as cut.
   - After a step: 3,000 samples of `G(1500, 10, 50)`, with 100 added from position 1,100 on, give a
     left foot of 297 and an area of -22,579, where it's truly 1,253. It's marked as cut.
   - Near a dropout: 1,000 samples of `1000 + G(500, 10, 50)`, with a reading of 0 at position 560,
     give an area of 1,507 for that same peak, and it isn't cut.
3. **Should a filled gap be able to make a peak?** Twenty samples of 0 and then twenty of 600 have
   no peak. With position 21 absent, that's filled as 700 with a standard error of 0.97. It becomes
   a peak of height 300 and area -200, which isn't cut. README.md only warns of *tiny* false peaks.
4. **Should a margin move a foot up to a gap that's inside the tail?** Take 800 samples in noise,
   with `200 * exp(-(i - 300) / 20)` from position 300 on, and positions 345 to 348 absent. The true
   area is 4,101. Its mean is 2,939 with no margin, and *falls* to 1,616 with a margin of 100. Both
   are cut. This bears on the open question in NOTES.md.
5. **Is it acceptable that a margin gives a tail to the next peak?** README.md says that it does.
   Add `G(360, 2, 20)` to that tail, with no gap. Its true area is 100, and its mean is 63 with no
   margin, but 499 with a margin of 100. It isn't cut.
6. **Should counts be supported?** README.md takes the noise to be alike everywhere, but that of
   counts grows with the signal. Take 1,000 samples of `10 + G(500, 20, 10000)`, each with noise of
   its own square root. The one peak comes back as 3.5 on average. The one nearest to position 500
   has a quarter of the area on average, nearly always has no width, and isn't cut.
7. **Should `find_peaks` report the noise that it used?** An estimate of zero is used as it is, as
   the owner decided, but only `smooth` and `estimate_noise` show it. 1,000 samples of
   `G(500, 10, 100)` in noise of 0.3, rounded to whole numbers, have about 65 peaks.
8. **Are gaps and wide windows fast enough together?** The owner has accepted each, and README.md
   times each alone. 100,000 samples with 1% absent take 47 s at a `max_window` of 1,001.
