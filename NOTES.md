# Notes

## Open questions
- **Should a derivative have a say in the window?** SPEC.md gives each position one window. Here
  the value and every requested derivative must all agree with the smaller windows, since a window
  that's chosen by the value alone flattens the slope on a peak's flank. So asking for a derivative
  can narrow a window, and change the smoothed value. Over pure noise at the default degree, asking
  for both derivatives leaves 37% of the noise in the values, where asking for none leaves 15%.
- **How few neighbors are too few?** SPEC.md gives no number. Here a position needs `degree + 1`
  present samples in its neighborhood, which is 7 positions for the default degree. An absent sample
  also has to be in a gap that has data on both sides, and is at most half as long as that.
- **How much rounding is still "no noise"?** A sample's error depends on how the caller worked it
  out, which the package can't see. Here a polynomial's samples may each be off by four epsilons
  (9e-16) of its largest one. A line like `(0.1 * i + 1e9) - 1e9` is further off, so it has noise.
  The price is that a peak that's below that allowance is flattened, as one of height 1 is on `x^4`
  over 10,000 samples, whose largest is 1e16. The alternative is narrow windows near a root.
- **Should a doubtful noise estimate be refused?** Here it's used as it is, and reported. It's the
  median third difference, and a spike spoils four of those. So a spike of 80 in noise of 0.1 comes
  back as 14 if there's one in every 7. If most samples repeat
  one reading, as in a padded or coarsely rounded series, it's zero and nothing is smoothed. A lower
  quantile would help the first case and worsen the second. The other way is to insist on `noise`.
- **Are scattered gaps and huge windows fast enough?** A window that has a gap or slides at an end
  derives exact weights of its own, so a million samples can take minutes (README.md has the times).
  A cache of patterns would help if gaps are rare or regular, and cost memory. Deriving in floats
  would always help, but SPEC.md asks for exact fractions.

## Rules that must always hold
1. The exact smoothing weights sum to one, and the exact weights of a derivative sum to zero.
2. A series that's a polynomial of the fitted degree keeps its values and its derivatives, at the
   ends and beside gaps too.
3. A window stops growing at the first size that disagrees with the smaller ones, and no sooner.
4. A position is reported as missing exactly when it has too few present neighbors. No value is
   made up beyond the data.
5. Every position gets an answer, and its window lies inside the series and holds that position.
6. No result is NaN or infinite. Input that can't be smoothed is refused, with the reason.
7. Unless `min_window` is raised, no sample moves by more than `2 * threshold` deviations of the
   noise, plus rounding. That holds at any degree, and beside gaps.
8. With no `noise` given and `min_window` at 1, a series with fewer than twenty present samples has
   none of them moved by more than rounding.

## Other rules
- Intervals that only touch count as overlapping.
- Each interval is widened by a few rounding errors, so that a polynomial with no noise gets the
  largest window. They're the errors of its largest sample. If a series bends away from a polynomial
  by much more than that, however slowly, only a window's own samples set the allowance. So a huge
  spike, step or growth doesn't flatten a small peak elsewhere.
- A larger size whose estimate overflows counts as disagreeing, even over a polynomial, so the
  position keeps the size before it. That takes samples near 1e308.
- If the noise isn't given and fewer than twenty samples are present, it's reported as none and
  treated as zero. A NaN or infinite sample is still refused.
- A series that's shorter than a window is fitted whole, even if its length is even. An empty one
  gives an empty result.
- A present sample is reported as missing too, if it has too few neighbors.
- `exact_weights` counts a repeated offset as a repeated measurement.
- Asking a result for a derivative that wasn't requested is the caller's bug, and panics.
