// How far each peak reaches.
import ../smoothing/window { Window }
import ./band
import ./profile { Profile }
import ./search { Summit }

// A foot is this many times as far from its top as the first value that's halfway down.
const foot_reach = 3

// A top, its feet, and the stretch that they're in.
pub data Extent { stretch: Window, left_foot: Size, top: Size, right_foot: Size }

// Whether each top is strictly between its feet, in its stretch, and neighbors share at most a
// foot.
pub spec fn are_apart(extents: [Extent]) -> Bool {
  (every extent in extents {
    extent.stretch.start <= extent.left_foot < extent.top < extent.right_foot < extent.stretch.end
  })
    and every i in 1..extents.size {
      (a, b) = (extents[i - 1], extents[i])
      a.right_foot <= b.left_foot and (a.stretch == b.stretch or a.stretch.end < b.stretch.start)
    }
}

// Returns each peak's top, and its feet before a margin moves them.
pub fn find(profile: Profile, significance: F64) -> List<Extent> {
  of_each(profile, search.summits(band.around_each(profile, significance), profile.samples))
}

fn of_each(profile: Profile, summits: [Summit]) -> List<Extent> {
  require every summit in summits { summit.left_valley < summit.top < summit.right_valley }

  claim result.size == summits.size
  claim every i, extent in result {
    extent.top == summits[i].top
      and extent.stretch == summits[i].stretch
      and summits[i].left_valley <= extent.left_foot < extent.top
      and extent.top < extent.right_foot <= summits[i].right_valley
  }

  levels = halfway_levels(profile, summits)
  List.filled_by(summits.size, i => {
    Summit { stretch, left_valley, top, right_valley } = summits[i]
    left_foot = if i > 0 and overlaps_next(profile, summits, levels, i - 1) {
      left_valley
    } else {
      foot(profile, top, left_valley, levels[i].left)
    }

    right_foot = if i + 1 < summits.size and overlaps_next(profile, summits, levels, i) {
      right_valley
    } else {
      foot(profile, top, right_valley, levels[i].right)
    }

    Extent { stretch, left_foot, top, right_foot }
  })
}

// Whether a peak and the next have a valley between them that's too high to be the baseline.
fn overlaps_next(profile: Profile, summits: [Summit], levels: [Sides], i: Size) -> Bool {
  valley = summits[i].right_valley
  valley == summits[i + 1].left_valley
    and profile.value(valley) > max(levels[i].left, levels[i + 1].right)
}

// A smoothed value for each side of a top.
data Sides { left: F64, right: F64 }

// A side is halfway down to its valley, but no lower than the stretch's valleys go on the other
// side. A fall beyond that is the baseline's, and not the peak's.
fn halfway_levels(profile: Profile, summits: [Summit]) -> List<Sides> {
  valleys = summits.map(summit => {
    Sides { left: profile.value(summit.left_valley), right: profile.value(summit.right_valley) }
  })

  var lowest = copy valleys
  for i in 1..summits.size {
    if summits[i - 1].stretch == summits[i].stretch {
      lowest[i].left = min(lowest[i].left, lowest[i - 1].left)
    }
  }

  for i in reverse 1..summits.size {
    if summits[i - 1].stretch == summits[i].stretch {
      lowest[i - 1].right = min(lowest[i - 1].right, lowest[i].right)
    }
  }

  List.filled_by(summits.size, i => {
    // Each is halved first, since their sum could overflow.
    half_top = profile.value(summits[i].top) / 2.0
    Sides {
      left: half_top + max(valleys[i].left, lowest[i].right) / 2.0,
      right: half_top + max(valleys[i].right, lowest[i].left) / 2.0,
    }
  })
}

fn foot(profile: Profile, top: Size, valley: Size, halfway: F64) -> Size {
  (direction, distance) = (if valley < top { -1 } else { 1 }, (valley - top).abs())

  var steps = 1
  while steps < distance and profile.value(top + direction * steps) > halfway { steps += 1 }
  top + direction * min(foot_reach * steps, distance)
}

// The furthest that a margin may take a peak's left foot.
pub spec fn leftmost(extents: [Extent], i: Int) -> Int {
  if i > 0 and extents[i - 1].stretch == extents[i].stretch {
    (extents[i - 1].right_foot + extents[i].left_foot + 1) / 2
  } else {
    extents[i].stretch.start
  }
}

pub spec fn rightmost(extents: [Extent], i: Int) -> Int {
  if i + 1 < extents.size and extents[i + 1].stretch == extents[i].stretch {
    leftmost(extents, i + 1)
  } else {
    extents[i].stretch.end - 1
  }
}

// Moves each foot outward by up to `margin` positions. It stops at its stretch's end, or where it
// meets the next peak's foot, so that no area counts twice.
pub fn widened(extents: [Extent], margin: Size) -> List<Extent> {
  proved require are_apart(extents)

  claim result.size == extents.size and are_apart(result)
  claim every i, moved in result {
    moved.top == extents[i].top
      and moved.stretch == extents[i].stretch
      and moved.left_foot == max(extents[i].left_foot - margin, leftmost(extents, i))
      and moved.right_foot == min(extents[i].right_foot + margin, rightmost(extents, i))
  }

  List.filled_by(extents.size, i => {
    extent = extents[i]
    first = meeting(extents.get(i - 1), extent) else extent.stretch.start
    last = meeting(extent, extents.get(i + 1)) else (extent.stretch.end - 1)
    Extent {
      ..extent,
      left_foot: max(extent.left_foot - margin, first),
      right_foot: min(extent.right_foot + margin, last),
    }
  })
}

// Returns where the feet of two neighbors meet, if they're in one stretch. An odd position goes to
// the earlier peak's tail.
fn meeting(earlier: Extent?, later: Extent?) -> Size? {
  (a, b) = (try earlier, try later)
  if a.stretch == b.stretch { (a.right_foot + b.left_foot).ceil_div(2) } else { none }
}
