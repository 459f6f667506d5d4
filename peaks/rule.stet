// The words that claims use for a series' bands, where a missing position has none. None of it is
// compiled.
import ../smoothing/window { Window }
import ./band { Band }

// Whether no position in `start..end` is missing.
pub spec fn is_unbroken(bands: [Band?], start: Int, end: Int) -> Bool {
  0 <= start <= end <= bands.size and every position in start..end { bands[position] is not none }
}

// Whether a window is unbroken, and has a missing position or the series' end on each side.
pub spec fn is_stretch(bands: [Band?], window: Window) -> Bool {
  is_unbroken(bands, window.start, window.end)
    and (window.start == 0 or bands[window.start - 1] is none)
    and (window.end == bands.size or bands[window.end] is none)
}

// Whether one position's band is wholly above another's.
pub spec fn is_above(bands: [Band?], upper: Int, lower: Int) -> Bool {
  0 <= upper < bands.size
    and 0 <= lower < bands.size
    and bands[upper] is some(a)
    and bands[lower] is some(b)
    and a.low > b.high
}

// Whether `middle` is clearly above an earlier and a later position of its stretch.
pub spec fn stands_out(bands: [Band?], before: Int, middle: Int, after: Int) -> Bool {
  before < middle < after
    and is_unbroken(bands, before, after + 1)
    and is_above(bands, middle, before)
    and is_above(bands, middle, after)
}
