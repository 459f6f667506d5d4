// The straight line under each group of peaks.
import ./feet { Extent }
import ./profile { Profile }

// The mean position and mean reading beside a group. It's cut if its stretch's end, or ground
// that's higher than its top, shortened it.
type Flank { position: F64, reading: F64, is_cut: Bool }

pub type Baseline { left: Flank, right: Flank }

// Returns a baseline for each peak. Peaks that share a foot get the same one.
pub fn under_each(profile: Profile, extents: [Extent]) -> List<Baseline> {
  var baselines = List<Baseline>(), first = 0
  for last, extent in extents {
    if extents.get(last + 1)?.left_foot == extent.right_foot { continue }

    baselines.grow_to(last + 1, Baseline {
      left: left_flank(profile, extents[first], extents.get(first - 1)?.right_foot),
      right: right_flank(profile, extent, extents.get(last + 1)?.left_foot),
    })

    first = last + 1
  }

  baselines
}

// `other_foot` is the nearest one on that side. If it's in another stretch, it has no effect.
fn left_flank(profile: Profile, extent: Extent, other_foot: Size?) -> Flank {
  reach = extent.left_foot - (extent.top - extent.left_foot)
  wanted = if other_foot is some(foot) { max(reach, foot) } else { reach }
  first = flank_end(profile, extent.top, extent.left_foot, max(wanted, extent.stretch.start))
  Flank.new(profile, first, extent.left_foot, first != wanted)
}

fn right_flank(profile: Profile, extent: Extent, other_foot: Size?) -> Flank {
  reach = extent.right_foot + (extent.right_foot - extent.top)
  wanted = if other_foot is some(foot) { min(reach, foot) } else { reach }
  last = flank_end(profile, extent.top, extent.right_foot, min(wanted, extent.stretch.end - 1))
  Flank.new(profile, extent.right_foot, last, last != wanted)
}

// Goes from a foot to `limit`, but stops before a value that's above the top's. That's no baseline,
// and may be a peak that's cut off, which has no foot to stop at.
fn flank_end(profile: Profile, top: Size, foot: Size, limit: Size) -> Size {
  (ceiling, direction) = (profile.value(top), (limit - foot).sign())
  var end = foot
  while end != limit and profile.value(end + direction) <= ceiling { end += direction }
  end
}

fn Flank.new(profile: Profile, first: Size, last: Size, is_cut: Bool) -> Flank {
  // Adding up the distances from one reading keeps a level exact, however large it is.
  origin = profile.reading(first)
  var total = 0.0
  for position in first..=last { total += profile.reading(position) - origin }
  reading = origin + total / F64(last - first + 1)
  Flank { position: F64(first + last) / 2.0, reading, is_cut }
}

pub fn Baseline.at(self, position: Size) -> F64 {
  slope = (@right.reading - @left.reading) / (@right.position - @left.position)
  @left.reading + slope * (F64(position) - @left.position)
}

pub fn Baseline.is_cut(self) -> Bool { @left.is_cut or @right.is_cut }
