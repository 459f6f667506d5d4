# Notes

## Rules that must always hold
1. The exact smoothing weights sum to one, and the exact weights of a derivative sum to zero.
2. A series that's a polynomial of the fitted degree keeps its values and its derivatives, at the
   ends and beside gaps too.
3. A window stops growing at the first size that disagrees with the smaller ones, and no sooner.
4. A position is reported as missing exactly when it has too few present neighbors. No value is
   made up beyond the data.
5. Every position gets an answer, and its window lies inside the series and holds that position.
6. No result is NaN or infinite. Input that can't be smoothed is refused, with the reason.
7. Unless `min_window` is raised, no sample moves by more than `2 * threshold` deviations of the
   noise, plus rounding. That holds at any degree, beside gaps, and whichever derivatives are
   requested. With no `noise` given and fewer than twenty present samples, the noise counts as
   zero, which leaves only the rounding.
8. Each peak's top is clearly above its two valleys. Wherever a position is clearly above an earlier
   and a later one of its stretch, and all three have samples, a top lies between those two.
9. No area counts twice. Each top is strictly between its feet, with no missing position between
   them, and two peaks share at most a foot. That holds at any margin.
10. A margin never changes which peaks are found, or their tops. At 0 it leaves the feet where they
    were found, and a larger one never brings a foot nearer to its top.
11. At a given noise, huge samples don't hide or change the peaks of a stretch whose windows can't
    reach them, except on a true polynomial.

## Other rules
### Smoothing
- Intervals that only touch count as overlapping.
- A series that's shorter than a window is fitted whole, even if its length is even. An empty one
  gives an empty result.
- `exact_weights` counts a repeated offset as a repeated measurement.
- Asking a result for a derivative that wasn't requested is the caller's bug, and panics.

### Peaks
- A stretch's valleys are those beside its confirmed tops, and always have samples.
- A flank may include another peak's foot. One that stops there isn't cut, even if it would
  otherwise have passed the stretch's end, or met a value above its top.
- If a margin makes two feet meet between two positions, they take the later, since peaks usually
  tail on that side. A foot that's already shared doesn't move.

### Rounding
- Each interval is widened by a few rounding errors, so that a polynomial with no noise gets the
  largest window. If a series bends away from a polynomial by much more than the rounding of its
  largest sample, however slowly, only a window's own samples set that allowance. So a huge spike,
  step or growth doesn't flatten a small peak elsewhere.
- A band's allowance is twice those of its window's interval and its sample's together. Feet, flanks
  and crossings have none, and compare the smoothed values as they're reported.
- A position shares a band with an earlier one of its stretch if they differ only by rounding, and
  that one is in its window or no further back than the last sample. The band has the smallest of
  their allowances. So they tie, and the earliest is the top or the valley. Between positions that
  are further apart, the last bits may decide.

### Overflow
- A larger size whose estimate overflows counts as disagreeing, even over a polynomial, so the
  position keeps the size before it. That takes samples near 1e308.
- A standard error that overflows gets the series refused, by `smooth` too. That takes a noise near
  1e308, and a filled gap.
- A band whose reach overflows isn't refused. Nothing is clearly above or below it.
- A peak is refused, at its top, if one of its measures overflows, or a difference or sum on the way
  to one does. That's judged by the moved feet, so near the largest float a margin can decide it.
