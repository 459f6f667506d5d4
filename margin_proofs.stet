// What a larger margin can change, which takes two calls of `find_peaks` to say. None of it is
// compiled.
part of peaksmooth

// Compares the peaks that two margins give.
pub proof fn margin_only_moves_feet(
  samples: [F64?],
  options: Options,
  significance: F64,
  smaller: Size,
  larger: Size,
) {
  require smaller <= larger
  require find_peaks(samples, options, significance, smaller) succeeds
  require find_peaks(samples, options, significance, larger) succeeds

  spec narrow = find_peaks(samples, options, significance, smaller)
  spec wide = find_peaks(samples, options, significance, larger)

  // The same peaks are found, with the same tops.
  claim wide.size == narrow.size and every i, peak in wide { peak.top == narrow[i].top }

  // No foot comes nearer to its top, or moves out by more than the margin grew.
  claim every i, peak in wide {
    0 <= narrow[i].left_foot - peak.left_foot <= larger - smaller
      and 0 <= peak.right_foot - narrow[i].right_foot <= larger - smaller
  }

  // It moves by all of that, unless it's at its stretch's end or at its neighbor's foot.
  spec points = smooth(samples, options).points
  claim every i, peak in wide {
    narrow[i].left_foot - peak.left_foot == larger - smaller
      or peak.left_foot == 0
      or points[peak.left_foot - 1] is none
      or (i > 0 and wide[i - 1].right_foot == peak.left_foot)
  }

  claim every i, peak in wide {
    peak.right_foot - narrow[i].right_foot == larger - smaller
      or peak.right_foot == samples.size - 1
      or points[peak.right_foot + 1] is none
      or (i + 1 < wide.size and wide[i + 1].left_foot == peak.right_foot)
  }
}
