// Returns each summit's left valley, top and right valley.
fn turns(edges: [(F64, F64)]) -> List<(Size, Size, Size)> {
  bands = edges.map(((low, high)) => some(Band { low, high }))
  summits(bands).map(summit => (summit.left_valley, summit.top, summit.right_valley))
}

test "a valley goes by the upper edges, and a top by the lower ones" {
  edges = [(-9.0, 2.0), (0.0, 1.0), (4.0, 20.0), (5.0, 6.0), (-9.0, 2.0), (0.0, 1.0)]
  expect turns(edges) == [(1, 3, 5)]
}

test "ties go to the earliest" {
  edges = [(0.0, 1.0), (-1.0, 1.0), (5.0, 6.0), (5.0, 7.0), (0.0, 1.0), (-1.0, 1.0)]
  expect turns(edges) == [(0, 2, 4)]
}

test "bands that touch neither start a top nor confirm one" {
  expect turns([(0.0, 1.0), (1.0, 2.0), (-2.0, -1.0)]) == []
  expect turns([(-2.0, -1.0), (1.0, 2.0), (0.0, 1.0)]) == []
}

test "an unconfirmed top is no peak, but it ends the valley before it" {
  expect turns([(0.0, 1.0), (5.0, 6.0), (0.0, 1.0), (5.0, 6.0), (-9.0, 5.0)]) == [(0, 1, 2)]
}
