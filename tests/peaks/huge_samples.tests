// Huge samples, such as an instrument's overload code, mustn't affect the peaks that are far away.
import peaksmooth { Options, Peak, find_peaks }
import ../checks { expect_peak, only_peak }
import ../signals { absent, with_gap, zeros }

fn overloaded(code: F64) -> List<F64?> {
  with_gap(zeros(10) + [some(code), some(code)] + zeros(988), 13, 18)
}

test "two huge samples don't hide a peak in another stretch" {
  var samples = overloaded(each(1e20, 9.9e37))
  samples[800] = 100.0
  [first, second] = find_peaks(samples) else panic("there are two")
  expect first.top == 10
  expect_peak(second, (797, 800, 801), baseline: 0.0, height: 100.0, area: 100.0)
}

test "two huge samples don't shrink a peak in another stretch" {
  samples = overloaded(1e20)[..799] + [50.0, 100.0, 50.0] + zeros(198)
  [_, second] = find_peaks(samples) else panic("there are two")
  expect_peak(second, (797, 800, 802), baseline: 0.0, height: 100.0, area: 200.0)
}

test "two huge samples that cancel don't hide a peak in their own stretch" {
  samples = zeros(1) + [-1e20, 1e20] + zeros(797) + [100.0] + zeros(199)
  peaks = find_peaks(samples, Options { degree: 0, min_window: 5, max_window: 5, noise: 1.0 })
  found = peaks.first_where(found => found.top == 798) else panic("it's lost")
  expect found.height.is_near(20.0, 1e-9) and found.area.is_near(100.0, 1e-9)
}

table Glitch | sign: F64? {
  quiet      | 0.0
  up         | 1.0
  down       | -1.0
  absent     | none
}

type Bumps = List<u8> where it.size <= 8
type Choice = Int where 0 <= it <= 2
type Degree = Int where 0 <= it <= 3

data Setting { degree: Degree, level: Choice, smallest: Choice, noise: Choice, is_reversed: Bool }

// Puts `far` just beyond the reach of a window that holds a glitch, and finds the peaks. The last
// `gap` positions between them are absent.
fn peaks_with(
  glitches: [Glitch],
  code: F64,
  gap: Size,
  far: [F64?],
  setting: Setting,
) -> List<Peak> {
  near = glitches.map(glitch => glitch.sign.map(sign => sign * code))
  level = [0.0, 0.1, -7.0][setting.level]
  var samples = (near + with_gap(zeros(6), 6 - gap, 6) + far).map(x => x.map(y => level + y))
  if setting.is_reversed { samples.reverse() }

  options = Options {
    degree: setting.degree,
    min_window: 1 + 2 * setting.smallest,
    max_window: 13,
    noise: [0.0, 0.1, 1.0][setting.noise],
  }

  find_peaks(samples, options)
}

// Few patterns cancel exactly, so each setting tries all of them.
fn all_glitches() -> List<List<Glitch>> {
  List.filled_by(4.pow(3), pattern => List.filled_by(3, i => Glitch.all[pattern / 4.pow(i) % 4]))
}

test "no huge samples change the peaks of a stretch whose windows can't reach them" (
  before: Bumps,
  setting: Setting,
) {
  set_time_limit(120s)
  bumps = before.map(size => some(F64(size % 4) / 10.0))
  far = each(zeros(0), bumps) + zeros(10) + [100.0] + zeros(10)
  gap = setting.degree + 2  // This is the shortest that isn't filled.
  start = if setting.is_reversed { 0 } else { 9 }
  for glitches in all_glitches() {
    answers = [0.0, 1e20].map(code => {
      peaks_with(glitches, code, gap, far, setting)
        .filter(found => start <= found.top < start + far.size)
    })

    expect not answers[0].is_empty() and answers[1] == answers[0]
  }
}

// A huge dip is a valley, so here a foot may move along the level.
test "no huge samples change the size of a peak that's far along their own stretch" (
  setting: Setting,
) {
  far = zeros(40) + [100.0] + zeros(20)
  for glitches in all_glitches() {
    [wanted] = peaks_with(glitches, 0.0, 0, far, setting) else panic("there's one")
    peaks = peaks_with(glitches, 9.9e37, 0, far, setting)
    found = peaks.first_where(found => found.top == wanted.top) else panic("it's lost")

    // The level between a dip and this peak's ringing is a false peak, which can join its group.
    if peaks.any(
      other => other.right_foot == found.left_foot or other.left_foot == found.right_foot
    ) {
      continue
    }

    expect found.height.is_near(wanted.height, 1e-9) and found.area.is_near(wanted.area, 1e-9)
  }
}

test "a lone huge sample beyond a long gap doesn't hide a peak" {
  samples = zeros(500) + [100.0] + zeros(498) + absent(200) + [1e20]
  found = only_peak(samples, Options { degree: 8, noise: 1.0 })
  expect found.top == 500 and found.area.is_near(100.0, 1e-9)
}

type Length = Int where 0 <= it <= 64
type HighDegree = Int where 4 <= it <= 12

// The gaps are no longer than the stretch, so no polynomial of these degrees comes near the series.
test "a few huge samples between long gaps change no peak, at any high degree" (
  extra: Length,
  count: Choice,
  beyond: Length,
  degree: HighDegree,
  is_reversed: Bool,
) {
  set_time_limit(120s)
  far = zeros(100) + [100.0] + zeros(100 + extra)
  gap = absent(200)
  answers = [0.0, 1e20].map(code => {
    var samples = far + gap + List<F64?>.filled(1 + count, code) + gap + zeros(beyond)
    if is_reversed { samples.reverse() }
    find_peaks(samples, Options { degree, max_window: 19, noise: 1.0 })
  })

  expect answers[0].size == 1 and answers[1] == answers[0]
}
