// Finds the tops and valleys of a series, from its bands. A missing position has no band. A filled
// one is passed over, since the fit across a gap can overshoot.
import ../smoothing/presence { is_present }
import ../smoothing/window { Window }
import ./band { Band }
import ./rule {
  is_above, is_at_or_beside, is_stretch, is_unbroken, miss_nothing, rests_on_samples,
  sample_stands_out, stands_out,
}
import ./side { Side }

// A confirmed top, the valleys on each side of it, and the stretch that they're in.
pub data Summit { stretch: Window, left_valley: Size, top: Size, right_valley: Size }

pub fn Summit.valley(self, side: Side) -> Size { side.choose(@left_valley, @right_valley) }

// Whether each top is clearly above its two valleys, which are in its stretch, and neighbors share
// at most a valley.
pub spec fn are_sound(summits: [Summit], bands: [Band?], samples: [F64?]) -> Bool {
  (every summit in summits {
    stands_out(bands, summit.left_valley, summit.top, summit.right_valley)
      and rests_on_samples(bands, samples, summit.left_valley, summit.top, summit.right_valley)
      and is_stretch(bands, summit.stretch)
      and summit.stretch.start <= summit.left_valley
      and summit.right_valley < summit.stretch.end
  })
    and every i in 1..summits.size {
      (a, b) = (summits[i - 1], summits[i])
      a.right_valley <= b.left_valley
        and (a.stretch == b.stretch or a.stretch.end < b.stretch.start)
    }
}

pub spec fn tops(summits: [Summit]) -> [Size] { summits.map(summit => summit.top) }

// Returns the summits in order of position.
pub fn summits(bands: [Band?], samples: [F64?]) -> List<Summit> {
  claim are_sound(result, bands, samples)
  claim miss_nothing(tops(result), bands, samples, 0, bands.size)

  var found = List<Summit>(), start = 0
  while start < bands.size {
    invariant are_sound(found, bands, samples)
      and every summit in found { summit.stretch.end < start }
    invariant start == 0 or start > bands.size or bands[start - 1] is none
    invariant miss_nothing(tops(found), bands, samples, 0, start)

    end = stretch_end(bands, start)
    if start < end {
      found.append(summits_in(bands, samples, Window { start, end }))
    }

    start = end + 1
  }

  found
}

// Returns the first missing position from `start` on, or else the end of the series.
fn stretch_end(bands: [Band?], start: Size) -> Size {
  require start <= bands.size

  claim is_unbroken(bands, start, result) and (result == bands.size or bands[result] is none)

  var end = start
  while end < bands.size and bands[end] is not none { end += 1 }
  end
}

fn summits_in(bands: [Band?], samples: [F64?], stretch: Window) -> List<Summit> {
  proved require stretch.start < stretch.end, is_stretch(bands, stretch)

  claim are_sound(result, bands, samples)
  claim every summit in result { summit.stretch == stretch }
  claim miss_nothing(tops(result), bands, samples, stretch.start, stretch.end)

  var found = List<Summit>()
  skipped =
    samples[stretch.start..stretch.end].find_where(sample => sample is not none) else return []
  var left = next_valley(bands, samples, stretch.start + skipped, stretch.end)
  spec var last_top: Int = stretch.start
  while left.end < stretch.end {
    invariant stretch.start <= last_top <= left.at < left.end <= stretch.end

    // The next summit starts no earlier than those so far end, which keeps them in order.
    invariant every summit in found { summit.stretch == stretch and summit.right_valley <= left.at }

    // Between two tops the bands first never rise and then never fall, so nothing stands out there.
    invariant left.end == stretch.end
      or (is_present(samples, left.end) and is_above(bands, left.end, left.at))
    invariant never_rises(bands, samples, last_top, left.end)
    invariant miss_nothing(tops(found), bands, samples, stretch.start, last_top)

    top = next_top(bands, samples, left.end, stretch.end)
    if top.end == stretch.end { break }  // Nothing confirms it.

    right = next_valley(bands, samples, top.end, stretch.end)
    highest = highest_around(bands, samples, left.at, top.at, right.at)
    found.push(Summit { stretch, left_valley: left.at, top: highest, right_valley: right.at })
    left = right
    spec last_top = top.at
  }

  found
}

// A valley or a top, and the position that ended the search for it. If none did, that's the end of
// the stretch.
data Turn { at: Size, end: Size }

// Whether no sample in `start..end` is clearly above an earlier one there.
spec fn never_rises(bands: [Band?], samples: [F64?], start: Int, end: Int) -> Bool {
  every earlier in start..end {
    every later in earlier..end {
      if is_present(samples, earlier) and is_present(samples, later) {
        not is_above(bands, later, earlier)
      }
    }
  }
}

spec fn never_falls(bands: [Band?], samples: [F64?], start: Int, end: Int) -> Bool {
  every earlier in start..end {
    every later in earlier..end {
      if is_present(samples, earlier) and is_present(samples, later) {
        not is_above(bands, earlier, later)
      }
    }
  }
}

// Follows the lowest upper edge, until a position is clearly above it.
fn next_valley(bands: [Band?], samples: [F64?], start: Size, end: Size) -> Turn {
  proved require start < end, is_unbroken(bands, start, end), is_present(samples, start)

  claim start <= result.at < result.end <= end and is_present(samples, result.at)
  claim every i in start..result.end {
    if is_present(samples, i) { band_at(bands, result.at).high <= band_at(bands, i).high }
  }

  claim every i in start..result.at {
    if is_present(samples, i) { band_at(bands, result.at).high < band_at(bands, i).high }
  }

  claim never_rises(bands, samples, start, result.end)
  claim result.end == end
    or (is_present(samples, result.end) and is_above(bands, result.end, result.at))

  var valley = start
  for position in start + 1..end {
    if samples[position] is none { continue }
    (band, lowest) = (band_at(bands, position), band_at(bands, valley))
    if band.is_clearly_above(lowest) { return Turn { at: valley, end: position } }
    if band.high < lowest.high { valley = position }
  }

  Turn { at: valley, end }
}

// Follows the highest lower edge, until a position is clearly below it.
fn next_top(bands: [Band?], samples: [F64?], start: Size, end: Size) -> Turn {
  proved require start < end, is_unbroken(bands, start, end), is_present(samples, start)

  claim start <= result.at < result.end <= end and is_present(samples, result.at)
  claim every i in start..result.end {
    if is_present(samples, i) { band_at(bands, i).low <= band_at(bands, result.at).low }
  }

  claim every i in start..result.at {
    if is_present(samples, i) { band_at(bands, i).low < band_at(bands, result.at).low }
  }

  claim never_falls(bands, samples, start, result.end)
  claim result.end == end
    or (is_present(samples, result.end) and is_above(bands, result.at, result.end))

  var top = start
  for position in start + 1..end {
    if samples[position] is none { continue }
    (band, highest) = (band_at(bands, position), band_at(bands, top))
    if highest.is_clearly_above(band) { return Turn { at: top, end: position } }
    if band.low > highest.low { top = position }
  }

  Turn { at: top, end }
}

// Returns the earliest position with the highest lower edge, among a top and the gaps that touch
// it.
fn highest_around(
  bands: [Band?],
  samples: [F64?],
  left_valley: Size,
  top: Size,
  right_valley: Size,
) -> Size {
  proved require sample_stands_out(bands, samples, left_valley, top, right_valley)

  claim stands_out(bands, left_valley, result, right_valley)
  claim is_at_or_beside(samples, result, top)

  var first = top, last = top
  while samples[first - 1] is none { first -= 1 }
  while samples[last + 1] is none { last += 1 }

  var highest = first
  for position in first + 1..last + 1 {
    invariant position <= top or band_at(bands, top).low <= band_at(bands, highest).low

    if band_at(bands, position).low > band_at(bands, highest).low { highest = position }
  }

  highest
}

fn band_at(bands: [Band?], position: Size) -> Band {
  bands[position] else panic("a stretch has no missing position")
}
