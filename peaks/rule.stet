// The words that claims use for a series' bands, where a missing position has none. None of it is
// compiled.
import ../smoothing/presence { is_present }
import ../smoothing/window { Window }
import ./band { Band }

// Whether no position in `start..end` is missing.
pub spec fn is_unbroken(bands: [Band?], start: Int, end: Int) -> Bool {
  0 <= start <= end <= bands.size and every position in start..end { bands[position] is not none }
}

// Whether a window is unbroken, and has a missing position or the series' end on each side.
pub spec fn is_stretch(bands: [Band?], window: Window) -> Bool {
  is_unbroken(bands, window.start, window.end)
    and (window.start == 0 or bands[window.start - 1] is none)
    and (window.end == bands.size or bands[window.end] is none)
}

// Whether one position's band is wholly above another's.
pub spec fn is_above(bands: [Band?], upper: Int, lower: Int) -> Bool {
  0 <= upper < bands.size
    and 0 <= lower < bands.size
    and bands[upper] is some(a)
    and bands[lower] is some(b)
    and a.low > b.high
}

// Whether `middle` is clearly above an earlier and a later position of its stretch.
pub spec fn stands_out(bands: [Band?], before: Int, middle: Int, after: Int) -> Bool {
  before < middle < after
    and is_unbroken(bands, before, after + 1)
    and is_above(bands, middle, before)
    and is_above(bands, middle, after)
}

// Whether it does so, and all three positions have samples.
pub spec fn sample_stands_out(
  bands: [Band?],
  samples: [F64?],
  before: Int,
  middle: Int,
  after: Int,
) -> Bool {
  stands_out(bands, before, middle, after)
    and is_present(samples, before)
    and is_present(samples, middle)
    and is_present(samples, after)
}

// Whether `top` is the position `middle`, or is in a gap that touches it.
pub spec fn is_at_or_beside(samples: [F64?], top: Int, middle: Int) -> Bool {
  (every position in top..middle { not is_present(samples, position) })
    and every position in middle + 1..=top { not is_present(samples, position) }
}

// Whether `top` is at a sample that stands out from the two others, or in a gap that touches one.
pub spec fn rests_on_samples(
  bands: [Band?],
  samples: [F64?],
  before: Int,
  top: Int,
  after: Int,
) -> Bool {
  any middle in before..after {
    sample_stands_out(bands, samples, before, middle, after)
      and is_at_or_beside(samples, top, middle)
  }
}

// Whether no peak is missed: wherever a sample stands out from one in `start..end` and a later one,
// a top lies between those two.
pub spec fn miss_nothing(
  tops: [Size],
  bands: [Band?],
  samples: [F64?],
  start: Int,
  end: Int,
) -> Bool {
  every before in start..end {
    every middle in 0..bands.size {
      every after in 0..bands.size {
        if sample_stands_out(bands, samples, before, middle, after) {
          any top in tops { before < top < after }
        }
      }
    }
  }
}
