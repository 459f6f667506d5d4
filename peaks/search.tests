// Returns each summit's left valley, top and right valley.
fn turns(edges: [(F64, F64)], filled: [Size] = []) -> List<(Size, Size, Size)> {
  bands = edges.map(((low, high)) => some(Band { low, high }))
  samples: List<F64?> = List.filled_by(edges.size, i => if filled.has(i) { none } else { 0.0 })
  summits(bands, samples).map(summit => (summit.left_valley, summit.top, summit.right_valley))
}

test "a valley goes by the upper edges, and a top by the lower ones" {
  edges = [(-9.0, 2.0), (0.0, 1.0), (4.0, 20.0), (5.0, 6.0), (-9.0, 2.0), (0.0, 1.0)]
  expect turns(edges) == [(1, 3, 5)]
}

test "of valleys or tops that tie, the earliest is taken" {
  edges = [(0.0, 1.0), (-1.0, 1.0), (5.0, 6.0), (5.0, 7.0), (0.0, 1.0), (-1.0, 1.0)]
  expect turns(edges) == [(0, 2, 4)]
}

test "bands that touch neither start a top nor confirm one" {
  expect turns([(0.0, 1.0), (1.0, 2.0), (-2.0, -1.0)]) == []
  expect turns([(-2.0, -1.0), (1.0, 2.0), (0.0, 1.0)]) == []
}

test "an unconfirmed top is no peak, but it ends the valley before it" {
  expect turns([(0.0, 1.0), (5.0, 6.0), (0.0, 1.0), (5.0, 6.0), (-9.0, 5.0)]) == [(0, 1, 2)]
}

fn exactly(values: [F64]) -> List<(F64, F64)> { values.map(value => (value, value)) }

test "a filled position is never a valley, and neither starts a top nor confirms one" {
  expect turns(exactly([-9.0, 0.0, -9.0, 5.0, -9.0, 0.0]), [0, 2, 4]) == [(1, 3, 5)]
  expect turns(exactly([0.0, 5.0, 0.0]), [each(0, 1, 2)]) == []
  expect turns(exactly([0.0, 5.0, 0.0]), [0, 1, 2]) == []
}

test "a top moves to the highest position in the gaps that touch it, and no further" {
  expect turns(exactly([0.0, 7.0, 1.0, 5.0, 6.0, 0.0]), [1, 2, 4]) == [(0, 1, 5)]
  expect turns(exactly([0.0, 6.0, 5.0, 1.0, 7.0, 0.0]), [1, 3, 4]) == [(0, 4, 5)]
  expect turns(exactly([0.0, 4.0, 5.0, 4.0, 9.0, 0.0]), [1, 4]) == [(0, 2, 5)]
}

test "a top moves into a gap by the lower edges, and ties go to the earliest" {
  expect turns([(0.0, 1.0), (5.0, 6.0), (4.0, 20.0), (0.0, 1.0)], [2]) == [(0, 1, 3)]
  expect turns(exactly([0.0, 5.0, 5.0, 5.0, 0.0]), [1, 3]) == [(0, 1, 4)]
}
