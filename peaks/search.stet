// Finds the tops and valleys of a series, from its bands alone. A missing position has no band.
import ../smoothing/window { Window }
import ./band { Band }
import ./rule { is_above, is_stretch, is_unbroken, stands_out }

// A confirmed top, the valleys on each side of it, and the stretch that they're in.
pub data Summit { stretch: Window, left_valley: Size, top: Size, right_valley: Size }

// Whether each top is clearly above its two valleys, which are in its stretch, and neighbors share
// at most a valley.
pub spec fn are_sound(summits: [Summit], bands: [Band?]) -> Bool {
  (every summit in summits {
    stands_out(bands, summit.left_valley, summit.top, summit.right_valley)
      and is_stretch(bands, summit.stretch)
      and summit.stretch.start <= summit.left_valley
      and summit.right_valley < summit.stretch.end
  })
    and every i in 1..summits.size {
      (a, b) = (summits[i - 1], summits[i])
      a.right_valley <= b.left_valley
        and (a.stretch == b.stretch or a.stretch.end < b.stretch.start)
    }
}

// Whether there's a top wherever a position stands out from one in `start..end` and a later one.
pub spec fn miss_nothing(summits: [Summit], bands: [Band?], start: Int, end: Int) -> Bool {
  every before in start..end {
    every middle in 0..bands.size {
      every after in 0..bands.size {
        if stands_out(bands, before, middle, after) {
          any summit in summits { before < summit.top < after }
        }
      }
    }
  }
}

// Returns the summits in order of position.
pub fn summits(bands: [Band?]) -> List<Summit> {
  claim are_sound(result, bands)
  claim miss_nothing(result, bands, 0, bands.size)

  var found = List<Summit>(), start = 0
  while start < bands.size {
    invariant are_sound(found, bands) and every summit in found { summit.stretch.end < start }
    invariant start == 0 or start > bands.size or bands[start - 1] is none

    end = stretch_end(bands, start)
    if start < end { found.append(summits_in(bands, Window { start, end })) }
    start = end + 1
  }

  found
}

// Returns the first missing position from `start` on, or else the end of the series.
fn stretch_end(bands: [Band?], start: Size) -> Size {
  require start <= bands.size

  claim is_unbroken(bands, start, result) and (result == bands.size or bands[result] is none)

  var end = start
  while end < bands.size and bands[end] is not none { end += 1 }
  end
}

fn summits_in(bands: [Band?], stretch: Window) -> List<Summit> {
  proved require stretch.start < stretch.end, is_stretch(bands, stretch)

  claim are_sound(result, bands)
  claim every summit in result { summit.stretch == stretch }
  claim miss_nothing(result, bands, stretch.start, stretch.end)

  var found = List<Summit>()
  var left = next_valley(bands, stretch.start, stretch.end)
  spec var last_top: Int = stretch.start
  while left.end < stretch.end {
    invariant stretch.start <= last_top <= left.at < left.end <= stretch.end
    invariant every summit in found { summit.stretch == stretch and summit.right_valley <= left.at }

    // Between two tops the bands first never rise and then never fall, so nothing stands out there.
    invariant left.end == stretch.end or is_above(bands, left.end, left.at)
    invariant never_rises(bands, last_top, left.end)
    invariant miss_nothing(found, bands, stretch.start, last_top)

    top = next_top(bands, left.end, stretch.end)
    if top.end == stretch.end { break }  // Nothing confirms it.

    right = next_valley(bands, top.end, stretch.end)
    found.push(Summit { stretch, left_valley: left.at, top: top.at, right_valley: right.at })
    left = right
    spec last_top = top.at
  }

  found
}

// A valley or a top, and the position that ended the search for it. If none did, that's the end of
// the stretch.
data Turn { at: Size, end: Size }

// Whether no position in `start..end` is clearly above an earlier one there.
spec fn never_rises(bands: [Band?], start: Int, end: Int) -> Bool {
  every earlier in start..end {
    every later in earlier..end { not is_above(bands, later, earlier) }
  }
}

spec fn never_falls(bands: [Band?], start: Int, end: Int) -> Bool {
  every earlier in start..end {
    every later in earlier..end { not is_above(bands, earlier, later) }
  }
}

// Follows the lowest upper edge, until a position is clearly above it.
fn next_valley(bands: [Band?], start: Size, end: Size) -> Turn {
  proved require start < end, is_unbroken(bands, start, end)

  claim start <= result.at < result.end <= end
  claim every i in start..result.end { band_at(bands, result.at).high <= band_at(bands, i).high }
  claim every i in start..result.at { band_at(bands, result.at).high < band_at(bands, i).high }
  claim never_rises(bands, start, result.end)
  claim result.end == end or is_above(bands, result.end, result.at)

  var valley = start
  for position in start + 1..end {
    (band, lowest) = (band_at(bands, position), band_at(bands, valley))
    if band.is_clearly_above(lowest) { return Turn { at: valley, end: position } }
    if band.high < lowest.high { valley = position }
  }

  Turn { at: valley, end }
}

// Follows the highest lower edge, until a position is clearly below it.
fn next_top(bands: [Band?], start: Size, end: Size) -> Turn {
  proved require start < end, is_unbroken(bands, start, end)

  claim start <= result.at < result.end <= end
  claim every i in start..result.end { band_at(bands, i).low <= band_at(bands, result.at).low }
  claim every i in start..result.at { band_at(bands, i).low < band_at(bands, result.at).low }
  claim never_falls(bands, start, result.end)
  claim result.end == end or is_above(bands, result.at, result.end)

  var top = start
  for position in start + 1..end {
    (band, highest) = (band_at(bands, position), band_at(bands, top))
    if highest.is_clearly_above(band) { return Turn { at: top, end: position } }
    if band.low > highest.low { top = position }
  }

  Turn { at: top, end }
}

fn band_at(bands: [Band?], position: Size) -> Band {
  bands[position] else panic("a stretch has no missing position")
}
