// The straight line under each group of peaks.
import ./feet { Extent }
import ./profile { Profile }
import ./side { Side }

// The mean position and mean reading beside a group. It's cut if its stretch's end, or ground
// that's higher than its top, shortened it.
type Flank { position: F64, reading: F64, is_cut: Bool }

pub type Baseline { left: Flank, right: Flank }

// Returns a baseline for each peak. Peaks that share a foot get the same one.
pub fn under_each(profile: Profile, extents: [Extent]) -> List<Baseline> {
  var baselines = List<Baseline>(), first = 0
  for last, extent in extents {
    if extents.get(last + 1)?.left_foot == extent.right_foot { continue }

    baselines.grow_to(last + 1, Baseline {
      left: flank(profile, extents, first, :left),
      right: flank(profile, extents, last, :right),
    })

    first = last + 1
  }

  baselines
}

// Returns the flank on one side of a peak. It runs outward from the foot, as far as that is from
// the top, but not past the next peak's foot. If that's in another stretch, it has no effect.
fn flank(profile: Profile, extents: [Extent], i: Size, side: Side) -> Flank {
  Extent { stretch, top, .. } = extents[i]
  foot = extents[i].foot(side)
  var wanted = side.distance(top, foot)
  if extents.get(side.step(i)) is some(neighbor) {
    wanted = min(wanted, side.distance(foot, neighbor.foot(side.opposite())))
  }

  // It stops at its stretch's end, and before a value that's above the top's. That's no baseline,
  // and may be a peak that's cut off, which has no foot to stop at.
  limit = min(wanted, side.distance(foot, side.choose(stretch.start, stretch.end - 1)))
  ceiling = profile.value(top)
  var steps = 0
  while steps < limit and profile.value(side.step(foot, steps + 1)) <= ceiling { steps += 1 }

  end = side.step(foot, steps)
  Flank.new(profile, min(foot, end), max(foot, end), steps < wanted)
}

fn Flank.new(profile: Profile, first: Size, last: Size, is_cut: Bool) -> Flank {
  // Adding up the distances from one reading keeps a level exact, however large it is.
  origin = profile.reading(first)
  var total = 0.0
  for position in first..=last { total += profile.reading(position) - origin }
  reading = origin + total / F64(last - first + 1)
  Flank { position: F64(first + last) / 2.0, reading, is_cut }
}

pub fn Baseline.at(self, position: Size) -> F64 {
  slope = (@right.reading - @left.reading) / (@right.position - @left.position)
  @left.reading + slope * (F64(position) - @left.position)
}

pub fn Baseline.is_cut(self) -> Bool { @left.is_cut or @right.is_cut }
