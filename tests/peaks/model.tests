// Compares `find_peaks` with a slow, plain version of its rules, which starts from what `smooth`
// reports.
import peaksmooth { Options, Peak, find_peaks, smooth }
import random
import ../checks { expect_near, measures }
import ../signals { peak, sampled, unsmoothed, with_gaps, with_noise }

const rounding_allowance = 1e-10

// Numbers that are this close are equal in exact arithmetic.
const tie = 1e-12

data Spot { position: Int, is_filled: Bool, value: F64, reading: F64, low: F64, high: F64 }

// These count from the start of a stretch.
data Feet { left: Int, top: Int, right: Int }

fn stretches(samples: [F64?], options: Options, significance: F64) -> List<List<Spot>> {
  var found: List<List<Spot>> = [[]]
  for position, entry in smooth(samples, options).points {
    if entry is some(point) {
      (value, reading) = (point.value, samples[position] else point.value)
      reach = significance * point.standard_error + rounding_allowance
      is_filled = samples[position] is none
      spot = Spot { position, is_filled, value, reading, low: value - reach, high: value + reach }
      found[found.size - 1].push(spot)
    } else {
      found.push([])
    }
  }

  found.filter(spots => not spots.is_empty())
}

// Returns valleys and confirmed tops by turns, with a valley at each end.
fn turns_of(spots: [Spot]) -> List<Int> {
  start = spots.find_where(spot => not spot.is_filled) else return []
  var turns: List<Int> = [start]
  for i, spot in spots {
    if spot.is_filled { continue }
    last = turns.size - 1
    best = spots[turns[last]]
    if last % 2 == 0 {
      if spot.low > best.high {
        turns.push(i)
      } else if spot.high < best.high - tie {
        turns[last] = i
      }
    } else {
      if spot.high < best.low {
        turns.push(i)
      } else if spot.low > best.low + tie {
        turns[last] = i
      }
    }
  }

  if turns.size % 2 == 0 { _ = turns.pop() }
  for turn in 1..turns.size by 2 { turns[turn] = moved_top(spots, turns[turn]) }
  turns
}

fn moved_top(spots: [Spot], top: Int) -> Int {
  choices = walk(0, spots.size - 1).filter(i => walk(top, i)[1..].all(j => spots[j].is_filled))
  choices.first_where(i => choices.all(j => spots[j].low <= spots[i].low + tie))
    else panic("one is highest")
}

// Lists the positions from one to another, in either direction, with both included.
fn walk(from: Int, to: Int) -> List<Int> {
  List.filled_by((to - from).abs() + 1, steps => if to < from {
    from - steps
  } else {
    from + steps
  })
}

// `turn` is a top's place among the turns, and `side` is -1 for its left or 1 for its right.
fn halfway_of(spots: [Spot], turns: [Int], turn: Int, side: Int) -> F64 {
  across = walk(turn - side, if side < 0 { turns.size - 1 } else { 0 }).filter(t => t % 2 == 0)
  lowest = across.map(t => spots[turns[t]].value).min() else panic("a top has two valleys")
  (spots[turns[turn]].value + max(spots[turns[turn + side]].value, lowest)) / 2.0
}

fn foot_of(spots: [Spot], turns: [Int], turn: Int, side: Int) -> Int {
  valley = turns[turn + side]
  (path, halfway) = (walk(turns[turn], valley), halfway_of(spots, turns, turn, side))
  steps = path.find_where(i => spots[i].value <= halfway) else panic("the valley is lower")
  path.get(3 * steps) else valley
}

// The feet take turns to step outward, from the earliest, wherever there's room.
fn with_margin(take found: List<Feet>, margin: Size, size: Size) -> List<Feet> {
  var all = found
  for _ in 0..margin {
    for n in 0..all.size {
      (left, right) = (all[n].left, all[n].right)
      if left > 0 and not all.any(other => other.right == left) { all[n].left -= 1 }
      if right < size - 1 and not all.any(other => other.left == right) { all[n].right += 1 }
    }
  }

  all
}

// Returns the flank's mean position and mean reading, and whether it's cut.
fn flank_of(spots: [Spot], all: [Feet], top: Int, foot: Int) -> (F64, F64, Bool) {
  var members = List<Int>(), is_cut = false
  for i in walk(foot, 2 * foot - top) {
    is_cut = not (0 <= i < spots.size) or (i != foot and spots[i].value > spots[top].value)
    if is_cut { break }
    members.push(i)
    if all.any(other => other.top != top and (other.left == i or other.right == i)) { break }
  }

  var total = 0.0
  for i in members { total += spots[i].reading }
  (F64(members.sum()) / F64(members.size), total / F64(members.size), is_cut)
}

fn crossing_of(excesses: [F64], top: Int, foot: Int) -> F64? {
  if excesses[top] <= 0.0 { return none }
  (path, half) = (walk(top, foot), excesses[top] / 2.0)
  steps = try path.find_where(i => excesses[i] <= half)
  (a, b) = (path[steps - 1], path[steps])
  F64(b) + F64(a - b) * (half - excesses[b]) / (excesses[a] - excesses[b])
}

fn peaks_of(spots: [Spot], spacing: F64, margin: Size) -> List<Peak> {
  turns = turns_of(spots)
  var found = List.filled_by(turns.size / 2, n => {
    turn = 2 * n + 1
    Feet {
      left: foot_of(spots, turns, turn, -1),
      top: turns[turn],
      right: foot_of(spots, turns, turn, 1),
    }
  })

  for n in 1..found.size {
    valley = turns[2 * n]
    far_sides = [halfway_of(spots, turns, 2 * n - 1, -1), halfway_of(spots, turns, 2 * n + 1, 1)]
    if far_sides.all(level => spots[valley].value > level) {
      found[n - 1].right = valley
      found[n].left = valley
    }
  }

  all = with_margin(found, margin, spots.size)
  all.map(feet => {
    var first = feet, last = feet
    while all.first_where(other => other.right == first.left) is some(other) { first = other }
    while all.first_where(other => other.left == last.right) is some(other) { last = other }
    (x0, y0, is_left_cut) = flank_of(spots, all, first.top, first.left)
    (x1, y1, is_right_cut) = flank_of(spots, all, last.top, last.right)
    line = List.filled_by(spots.size, i => (y0 * (x1 - F64(i)) + y1 * (F64(i) - x0)) / (x1 - x0))
    excesses = List.filled_by(spots.size, i => spots[i].value - line[i])

    var area = 0.0
    for i in feet.left..feet.right {
      area += (spots[i].reading - line[i] + spots[i + 1].reading - line[i + 1]) / 2.0
    }

    crossings = [feet.left, feet.right].filter_map(foot => crossing_of(excesses, feet.top, foot))
    xs = crossings.map(x => (F64(spots[0].position) + x) * spacing)
    Peak {
      top: spots[feet.top].position,
      left_foot: spots[feet.left].position,
      right_foot: spots[feet.right].position,
      baseline: line[feet.top],
      height: excesses[feet.top],
      area: area * spacing.abs(),
      width: if xs is [a, b] { (b - a).abs() } else { none },
      center: if xs is [a, b] { (a + b) / 2.0 } else { none },
      is_cut: is_left_cut or is_right_cut,
    }
  })
}

fn compare(samples: [F64?], options: Options, significance: F64, margin: Size = 0) {
  peaks = find_peaks(samples, options, significance, margin)
  wanted = stretches(samples, options, significance)
    .flat_map(spots => peaks_of(spots, options.spacing, margin))
  expect peaks.map(p => (p.left_foot, p.top, p.right_foot, p.is_cut))
    == wanted.map(p => (p.left_foot, p.top, p.right_foot, p.is_cut))

  for index, found in peaks {
    // A moving average can give a height of exactly zero, and then rounding decides its sign.
    if found.height <= 0.0 { expect found.width is none and found.center is none }
    count = if wanted[index].height.abs() <= tie { 3 } else { 5 }
    for which, measure in measures(found)[..count] {
      expect_near(measure, measures(wanted[index])[which], 1e-7)
    }
  }
}

type Choice = Int where 0 <= it <= 2
type Degree = Int where 0 <= it <= 3
type Margin = Int where 1 <= it <= 12

data Mix { degree: Degree, has_slope: Bool, smallest: Choice, spacing: Choice, noise: Choice }

fn compare_noisy_peaks(seed: u16, gaps: Choice, significance: Choice, mix: Mix, margin: Size = 0) {
  var rng = random.new(seed)
  shapes =
    List.filled_by(6, _ => (40.0 * rng.float(), 120.0 * rng.float(), 0.5 + 4.0 * rng.float()))
  signal = sampled(120, x => {
    var total = x / 10.0
    for (height, center, width) in shapes { total += height * peak(x, center, width) }
    total
  })

  options = Options {
    degree: mix.degree,
    derivatives: if mix.has_slope { [min(mix.degree, 1)] } else { [] },
    spacing: [1.0, 0.25, -3.0][mix.spacing],
    min_window: 1 + 2 * mix.smallest,
    max_window: 19,
    noise: [none, some(0.5), some(0.0)][mix.noise],
  }

  samples = with_gaps(with_noise(signal, 0.5, seed + 100_000), 0.15 * F64(gaps), seed + 200_000)
  compare(samples, options, [5.0, 1.5, 0.0][significance], margin)
}

test "noisy peaks on a slope, with gaps, give the model's answers" (
  seed: u16,
  gaps: Choice,
  significance: Choice,
  mix: Mix,
) {
  compare_noisy_peaks(seed, gaps, significance, mix)
}

test "noisy peaks give the model's answers with a margin, even one as long as the series" (
  seed: u16,
  gaps: Choice,
  significance: Choice,
  mix: Mix,
  margin: Margin?,
) {
  compare_noisy_peaks(seed, gaps, significance, mix, margin else 120)
}

test "a moving average's tied valleys, and its height of zero, give the model's answers" {
  average = Mix { degree: 0, has_slope: false, smallest: 0, spacing: 0, noise: 0 }
  compare_noisy_peaks(121, 0, 2, average)
  compare_noisy_peaks(120, 2, 0, Mix { ..average, smallest: 2, noise: 2 })
}

// So few levels make many ties. None is a mean of the others, where rounding alone would decide.
test "every short series of a few levels gives the model's answers" {
  levels: List<F64?> = [none, 0.0, 32.0.sqrt(), 192.0.sqrt(), 980.0.sqrt()]
  (first, margin) = (each(levels), each(0, 1))
  for pattern in 0..5.pow(6) {
    compare(
      [first] + List.filled_by(6, i => levels[pattern / 5.pow(i) % 5]),
      unsmoothed,
      5.0,
      margin,
    )
  }
}
