// How far each peak reaches.
import ../smoothing/window { Window }
import ./profile { Profile }
import ./search { Summit }

// A foot is this many times as far from its top as the first value that's halfway down.
const foot_reach = 3

// A top, its feet, and the stretch that they're in.
pub data Extent { stretch: Window, left_foot: Size, top: Size, right_foot: Size }

pub fn Extent.new(profile: Profile, summit: Summit) -> Extent {
  require summit.left_valley < summit.top < summit.right_valley

  claim result.top == summit.top
  claim summit.left_valley
    <= result.left_foot
    < summit.top
    < result.right_foot
    <= summit.right_valley

  Extent {
    stretch: summit.stretch,
    left_foot: foot(profile, summit.top, summit.left_valley),
    top: summit.top,
    right_foot: foot(profile, summit.top, summit.right_valley),
  }
}

fn foot(profile: Profile, top: Size, valley: Size) -> Size {
  // Each is halved first, since their sum could overflow.
  halfway = profile.value(top) / 2.0 + profile.value(valley) / 2.0
  (direction, distance) = (if valley < top { -1 } else { 1 }, (valley - top).abs())

  var steps = 1
  while steps < distance and profile.value(top + direction * steps) > halfway { steps += 1 }
  top + direction * min(foot_reach * steps, distance)
}
