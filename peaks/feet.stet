// How far each peak reaches.
import ../smoothing/window { Window }
import ./band
import ./profile { Profile }
import ./search { Summit }
import ./side { Side }

// A foot is this many times as far from its top as the first value that's halfway down.
const foot_reach = 3

// A top, its feet, and the stretch that they're in.
pub data Extent { stretch: Window, left_foot: Size, top: Size, right_foot: Size }

pub fn Extent.foot(self, side: Side) -> Size { side.choose(@left_foot, @right_foot) }

// Whether each top is strictly between its feet, in its stretch, and neighbors share at most a
// foot.
pub spec fn are_apart(extents: [Extent]) -> Bool {
  (every extent in extents {
    extent.stretch.start <= extent.left_foot < extent.top < extent.right_foot < extent.stretch.end
  })
    and every i in 1..extents.size {
      (a, b) = (extents[i - 1], extents[i])
      a.right_foot <= b.left_foot and (a.stretch == b.stretch or a.stretch.end < b.stretch.start)
    }
}

// Returns each peak's top, and its feet before a margin moves them.
pub fn find(profile: Profile, significance: F64) -> List<Extent> {
  of_each(profile, search.summits(band.around_each(profile, significance), profile.samples))
}

fn of_each(profile: Profile, summits: [Summit]) -> List<Extent> {
  require every summit in summits { summit.left_valley < summit.top < summit.right_valley }

  claim result.size == summits.size
  claim every i, extent in result {
    extent.top == summits[i].top
      and extent.stretch == summits[i].stretch
      and summits[i].left_valley <= extent.left_foot < extent.top
      and extent.top < extent.right_foot <= summits[i].right_valley
  }

  levels = halfway_levels(profile, summits)
  List.filled_by(summits.size, i => Extent {
    stretch: summits[i].stretch,
    left_foot: foot(profile, summits, levels, i, :left),
    top: summits[i].top,
    right_foot: foot(profile, summits, levels, i, :right),
  })
}

fn foot(profile: Profile, summits: [Summit], levels: [Levels], i: Size, side: Side) -> Size {
  (top, valley) = (summits[i].top, summits[i].valley(side))
  if shares_valley(profile, summits, levels, i, side) { return valley }

  (distance, halfway) = (side.distance(top, valley), levels[i].on(side))
  var steps = 1
  while steps < distance and profile.value(side.step(top, steps)) > halfway { steps += 1 }
  side.step(top, min(foot_reach * steps, distance))
}

// Whether a peak and its neighbor on this side have a valley between them that's too high to be the
// baseline. It is if it's above the halfway levels of both their far sides.
fn shares_valley(
  profile: Profile,
  summits: [Summit],
  levels: [Levels],
  i: Size,
  side: Side,
) -> Bool {
  (valley, neighbor) = (summits[i].valley(side), side.step(i))
  0 <= neighbor < summits.size
    and summits[neighbor].valley(side.opposite()) == valley
    and profile.value(valley) > max(levels[i].on(side.opposite()), levels[neighbor].on(side))
}

// A smoothed value for each side of a top.
data Levels { left: F64, right: F64 }

fn Levels.on(self, side: Side) -> F64 { side.choose(@left, @right) }

// A side is halfway down to its valley, but no lower than the stretch's valleys go on the other
// side. A fall beyond that is the baseline's, and not the peak's.
fn halfway_levels(profile: Profile, summits: [Summit]) -> List<Levels> {
  valleys = summits.map(summit => {
    Levels { left: profile.value(summit.left_valley), right: profile.value(summit.right_valley) }
  })

  lowest_on_left = lowest_valleys(summits, valleys, :left)
  lowest_on_right = lowest_valleys(summits, valleys, :right)
  List.filled_by(summits.size, i => {
    // Each is halved first, since their sum could overflow.
    half_top = profile.value(summits[i].top) / 2.0
    Levels {
      left: half_top + max(valleys[i].left, lowest_on_right[i]) / 2.0,
      right: half_top + max(valleys[i].right, lowest_on_left[i]) / 2.0,
    }
  })
}

// Returns, for each summit, the lowest of all its stretch's valleys on this side of its top.
fn lowest_valleys(summits: [Summit], valleys: [Levels], side: Side) -> List<F64> {
  var lowest = valleys.map(levels => levels.on(side))

  // Working inward from that side, each summit's neighbor already has the lowest of all beyond it.
  outermost = side.choose(0, summits.size - 1)
  for steps in 1..summits.size {
    i = side.opposite().step(outermost, steps)
    neighbor = side.step(i)
    if summits[neighbor].stretch == summits[i].stretch {
      lowest[i] = min(lowest[i], lowest[neighbor])
    }
  }

  lowest
}

// The furthest that a margin may take a peak's left foot.
pub spec fn leftmost(extents: [Extent], i: Int) -> Int {
  if i > 0 and extents[i - 1].stretch == extents[i].stretch {
    (extents[i - 1].right_foot + extents[i].left_foot + 1) / 2
  } else {
    extents[i].stretch.start
  }
}

pub spec fn rightmost(extents: [Extent], i: Int) -> Int {
  if i + 1 < extents.size and extents[i + 1].stretch == extents[i].stretch {
    leftmost(extents, i + 1)
  } else {
    extents[i].stretch.end - 1
  }
}

// Moves each foot outward by up to `margin` positions. It stops at its stretch's end, or where it
// meets the next peak's foot, so that no area counts twice.
pub fn widened(extents: [Extent], margin: Size) -> List<Extent> {
  proved require are_apart(extents)

  claim result.size == extents.size and are_apart(result)
  claim every i, moved in result {
    moved.top == extents[i].top
      and moved.stretch == extents[i].stretch
      and moved.left_foot == max(extents[i].left_foot - margin, leftmost(extents, i))
      and moved.right_foot == min(extents[i].right_foot + margin, rightmost(extents, i))
  }

  List.filled_by(extents.size, i => {
    extent = extents[i]
    first = meeting(extents.get(i - 1), extent) else extent.stretch.start
    last = meeting(extent, extents.get(i + 1)) else (extent.stretch.end - 1)
    Extent {
      ..extent,
      left_foot: max(extent.left_foot - margin, first),
      right_foot: min(extent.right_foot + margin, last),
    }
  })
}

// Returns where the feet of two neighbors meet, if they're in one stretch. An odd position goes to
// the earlier peak's tail.
fn meeting(earlier: Extent?, later: Extent?) -> Size? {
  (a, b) = (try earlier, try later)
  if a.stretch == b.stretch { (a.right_foot + b.left_foot).ceil_div(2) } else { none }
}
