// Finds the tops and valleys of a series, from its bands alone. A missing position has no band.
import ../smoothing/window { Window }
import ./band { Band }

// A confirmed top, the valleys on each side of it, and the stretch that they're in.
pub data Summit { stretch: Window, left_valley: Size, top: Size, right_valley: Size }

// Returns the summits in order of position.
pub fn summits(bands: [Band?]) -> List<Summit> {
  var found = List<Summit>(), start = 0
  while start < bands.size {
    end = stretch_end(bands, start)
    if start < end { found.append(summits_in(bands, Window { start, end })) }
    start = end + 1
  }

  found
}

// Returns the first missing position from `start` on, or else the end of the series.
fn stretch_end(bands: [Band?], start: Size) -> Size {
  var end = start
  while end < bands.size and bands[end] is not none { end += 1 }
  end
}

fn summits_in(bands: [Band?], stretch: Window) -> List<Summit> {
  var found = List<Summit>()
  var left = next_valley(bands, stretch.start, stretch.end)
  while left.end < stretch.end {
    top = next_top(bands, left.end, stretch.end)
    if top.end == stretch.end { break }  // Nothing confirms it.

    right = next_valley(bands, top.end, stretch.end)
    found.push(Summit { stretch, left_valley: left.at, top: top.at, right_valley: right.at })
    left = right
  }

  found
}

// A valley or a top, and the position that ended the search for it. If none did, that's the end of
// the stretch.
data Turn { at: Size, end: Size }

// Follows the lowest upper edge, until a position is clearly above it.
fn next_valley(bands: [Band?], start: Size, end: Size) -> Turn {
  var valley = start
  for position in start + 1..end {
    (band, lowest) = (band_at(bands, position), band_at(bands, valley))
    if band.is_clearly_above(lowest) { return Turn { at: valley, end: position } }
    if band.high < lowest.high { valley = position }
  }

  Turn { at: valley, end }
}

// Follows the highest lower edge, until a position is clearly below it.
fn next_top(bands: [Band?], start: Size, end: Size) -> Turn {
  var top = start
  for position in start + 1..end {
    (band, highest) = (band_at(bands, position), band_at(bands, top))
    if highest.is_clearly_above(band) { return Turn { at: top, end: position } }
    if band.low > highest.low { top = position }
  }

  Turn { at: top, end }
}

fn band_at(bands: [Band?], position: Size) -> Band {
  bands[position] else panic("a stretch has no missing position")
}
