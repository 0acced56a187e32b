import ./design { Span }

fn split_among(chords: [(NailId, NailId)], runs: [List<NailId>]) -> List<List<NailId>> {
  split(Figures.new(20, Set.of(chords.map(((a, b)) => Span.between(a, b)))), runs)
}

test "a run is cut at a loop, once, and not at a figure that has loose ends" {
  expect split_among([(0, 5), (8, 19), (6, 12), (12, 7), (7, 14), (14, 6)], [[5, 6, 7, 8]])
    == [[5, 6], [6, 7, 8]]
  expect split_among([(0, 5), (8, 19), (6, 12)], [[5, 6, 7, 8]]) == [[5, 6, 7, 8]]
}

test "runs that cross at a bare nail are both cut, if one is part of a loop" {
  expect split_among([(0, 5), (7, 19), (11, 13)], [[5, 6, 7], [11, 6, 13]])
    == [[5, 6], [6, 7], [11, 6], [6, 13]]
}
