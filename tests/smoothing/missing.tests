// Which positions are filled, and which are left missing.
import peaksmooth { Options, smooth }

// Each character is a position, with # for one that's present.
fn reported(pattern: Str, options: Options = Options {}) -> Text {
  samples = pattern.bytes.map(mark => if mark == '#' { some(1.0) } else { none })
  smooth(samples, options).points.map(point => if point is none { "." } else { "#" }).join("")
}

test "a short gap is filled, and a long one is left missing" {
  expect reported("#####...#####") == "#############"
  expect reported("#####....#####") == "#####....#####"
  expect reported("#####....#####", Options { neighborhood: 9 }) == "##############"
}

test "nothing is made up beyond the first and last samples" {
  expect reported("..#######.") == "..#######."
}

test "a present sample with too few neighbors is missing" {
  expect reported("####......#......####") == "####.............####"
  expect reported(each("##", "#.", "..")) == ".."
  expect reported("") == ""
  expect reported("#", Options { degree: 0 }) == "#"
}

test "a neighborhood that's cut fills only the gaps that its new size allows" {
  options = Options { neighborhood: 103, max_window: 9 }
  expect reported("#####....#####.....#####", options) == "##############.....#####"
}
