# Notes

## Open questions
- **May smoothing change where it has to, for rule 14?** The ticket that added that rule also says
  that smoothing stays as it is. But a lone huge sample beyond a long gap could get a series taken
  for a polynomial, which flattened its peaks. The rule wins, on just those series.
- **Should three or more overlapping peaks share their valleys too?** A middle peak's far side is
  another high valley, so the rule for neighbors doesn't join them. In noise, three that overlap
  heavily have a negative total area in about one draw of 25, and aren't cut.

## Rules that must always hold
1. The exact smoothing weights sum to one, and the exact weights of a derivative sum to zero.
2. A series that's a polynomial of the fitted degree keeps its values and its derivatives, at the
   ends and beside gaps too.
3. A window stops growing at the first size that disagrees with the smaller ones, and no sooner.
4. A position is reported as missing exactly when it has too few present neighbors. No value is
   made up beyond the data.
5. Every position gets an answer, and its window lies inside the series and holds that position.
6. No result is NaN or infinite. Input that can't be smoothed is refused, with the reason.
7. Unless `min_window` is raised, no sample moves by more than `2 * threshold` deviations of the
   noise, plus rounding. That holds at any degree, beside gaps, and whichever derivatives are
   requested.
8. With no `noise` given and `min_window` at 1, a series with fewer than twenty present samples has
   none of them moved by more than rounding.
9. Each peak's top is clearly above its two valleys. Wherever a position is clearly above an earlier
   and a later one of its stretch, and all three have samples, a top lies between those two.
10. No area counts twice. Each top is strictly between its feet, with no missing position between
    them, and two peaks share at most a foot. That holds at any margin.
11. With a margin of 0, the feet stay where they were found, so no answer changes.
12. A margin never changes which peaks are found, or their tops.
13. A larger margin never brings a foot nearer to its top.
14. At a given noise, huge samples don't hide or change the peaks of a stretch whose windows can't
    reach them, except on a true polynomial.

## Other rules
- The value and every requested derivative have a say in the window, so asking for a derivative can
  narrow it, and change the smoothed value.
- The interval of a derivative of order k reaches `threshold * (1 + k / 4)` standard errors on each
  side, at every degree. The value is order 0, so its interval reaches `threshold`.
- Intervals that only touch count as overlapping.
- Each interval is widened by a few rounding errors, so that a polynomial with no noise gets the
  largest window. Its samples may each be off by four epsilons of the largest one, and a peak below
  that is lost. If a series bends away from a polynomial by much more than that, however slowly,
  only a window's own samples set the allowance. So a huge spike, step or growth doesn't flatten a
  small peak elsewhere.
- A larger size whose estimate overflows counts as disagreeing, even over a polynomial, so the
  position keeps the size before it. That takes samples near 1e308.
- If the noise isn't given and fewer than twenty samples are present, it's reported as none and
  treated as zero. A NaN or infinite sample is still refused.
- An estimate from twenty samples or more is used as it is, even if it's zero. It's never refused
  for being doubtful.
- The weights are derived exactly for every window, even where gaps or huge windows make that slow.
- A series that's shorter than a window is fitted whole, even if its length is even. An empty one
  gives an empty result.
- A position needs `degree + 1` present samples in its neighborhood, or it's missing, even if its
  own sample is present. An absent sample also has to be in a gap that has data on both sides, and
  is at most half as long as the neighborhood.
- `exact_weights` counts a repeated offset as a repeated measurement.
- Asking a result for a derivative that wasn't requested is the caller's bug, and panics.
- A standard error that overflows gets the series refused, by `smooth` too, as rule 6 asks. That
  takes a noise near 1e308, and a filled gap.
- `significance` is an argument of `find_peaks`, and not one of the smoothing options. If smoothing
  refuses the call too, its reason is the one that's given.
- A band's allowance for rounding is twice those of its window's interval and its sample's together.
  So a huge sample doesn't hide a small peak elsewhere.
- A position shares a band with an earlier one of its stretch if they differ only by rounding, and
  that one is in its window or no further back than the last sample. The band has the smallest of
  their allowances. So they tie, and the earliest is the top or the valley. Between positions that
  are further apart, the last bits may decide.
- Only bands allow for rounding. Feet, flanks and crossings compare the smoothed values as they're
  reported.
- A stretch's valleys are those beside its confirmed tops, and always have samples.
- A band whose reach overflows isn't refused. Nothing is clearly above or below it.
- A flank may include another peak's foot. One that stops there isn't cut, even if it would
  otherwise have passed the stretch's end, or met a value above its top.
- A peak is refused, at its top, if one of its measures overflows, or a difference or sum on the way
  to one does.
- A margin moves each foot outward by that many positions, even past its valley, but not past its
  stretch's first or last position. Groups, flanks and measures follow from the moved feet.
- Two feet that would pass each other meet halfway between where they were found, so their peaks
  become a group. If that's between two positions, they take the later, since peaks usually tail on
  that side. A foot that's already shared doesn't move.
- Overflow is judged by the moved feet, so near the largest float a margin can decide whether a
  call is refused.
