// What `find_peaks` claims of the peaks that it returns. None of it is compiled.
import ../smoothing/smoother { Point }
import ./band { Band }
import ./feet { Extent, leftmost, rightmost }
import ./measure { Peak }
import ./rule { rests_on_samples, stands_out }

// Whether each top is strictly between its feet, with no missing position between them.
pub spec fn are_unbroken(peaks: [Peak], points: [Point?]) -> Bool {
  every peak in peaks {
    peak.left_foot < peak.top < peak.right_foot < points.size
      and every position in peak.left_foot..=peak.right_foot { points[position] is not none }
  }
}

// Whether the peaks are in order, and two share at most a foot.
pub spec fn are_in_order(peaks: [Peak]) -> Bool {
  every i in 1..peaks.size { peaks[i - 1].right_foot <= peaks[i].left_foot }
}

// Whether each top is clearly above a valley on each side, which its foot passes by at most the
// margin. The valleys have samples, and a sample at the top or beside its gap is clearly above them
// too.
pub spec fn all_stand_out(peaks: [Peak], bands: [Band?], samples: [F64?], margin: Int) -> Bool {
  every peak in peaks {
    any before in 0..=peak.left_foot + margin {
      any after in peak.right_foot - margin..samples.size {
        stands_out(bands, before, peak.top, after)
          and rests_on_samples(bands, samples, before, peak.top, after)
      }
    }
  }
}

// Whether these are the peaks that were found, with each foot moved outward by the margin, or as
// far as it has room.
pub spec fn are_widened_from(peaks: [Peak], found: [Extent], margin: Int) -> Bool {
  peaks.size == found.size and every i, peak in peaks {
    peak.top == found[i].top
      and peak.left_foot == max(found[i].left_foot - margin, leftmost(found, i))
      and peak.right_foot == min(found[i].right_foot + margin, rightmost(found, i))
  }
}

pub spec fn are_finite(peaks: [Peak]) -> Bool {
  every peak in peaks {
    every x in [peak.baseline, peak.height, peak.area, peak.width else 0.0, peak.center else 0.0] {
      x.is_finite()
    }
  }
}
