import ./helpers { fewest_windings }
import ./plan { Stretch }

type FewNails = Int where 0 <= it < 9

fn chords_of(pairs: [(FewNails, FewNails)]) -> Set<Span> {
  Set.of(pairs.filter(((a, b)) => a != b).map(((a, b)) => Span.between(a, b)))
}

fn linked(pairs: [(FewNails, FewNails)]) -> List<List<NailId>> {
  link(9, chords_of(pairs), runs: [], ties: []).map(winding => winding.nails())
}

test "a path, a loop and a fork" {
  expect linked([]) == []
  expect linked([(1, 2), (0, 1)]) == [[0, 1, 2]]
  expect linked([(0, 1), (1, 2), (2, 0)]) == [[0, 1, 2, 0]]
  expect linked([(0, 1), (1, 2), (1, 3)]) == [[0, 1, 2], [1, 3]]
}

test "a loop is wound on the way past it" {
  expect linked([(0, 1), (1, 2), (1, 3), (3, 4), (4, 1)]) == [[0, 1, 3, 4, 1, 2]]
}

test "each chord is wound once, in the fewest windings" (pairs: List<(FewNails, FewNails)>) {
  chords = chords_of(pairs)
  var wound = List<Span>()
  for nails in linked(pairs) {
    for i in 1..nails.size { wound.push(Span.between(nails[i - 1], nails[i])) }
  }

  expect wound.size == chords.size and Set.of(wound) == chords
  expect linked(pairs).size == fewest_windings(chords.map(span => Stretch { span, is_hop: false }))
}
