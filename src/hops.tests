import vectors { vec2 }
import ./winding

const nail_count = 16

type FewNails = Int where 0 <= it < nail_count
type Few = Int where 0 <= it <= 4

// Triangles make loops, which random chords seldom do.
type Stroke = chord(FewNails, FewNails) | triangle(FewNails, FewNails, FewNails)

data Case { is_ring: Bool, strokes: List<Stroke>, reach: Few, limit: Few? }

fn Case.board(self) -> Board {
  origin = vec2(0.0, 0.0)
  var board = Board.new()
  board.add_row(
    "r",
    if @is_ring { :ring(origin, 100, 0) } else { :line(origin, vec2(100.0, 0.0)) },
    nail_count,
    @limit,
  )
  board
}

fn Case.chords(self) -> Set<Span> {
  var chords = Set<Span>()
  for stroke in @strokes {
    pairs: List<(Size, Size)> = match stroke {
      :chord(a, b) => [(a, b)]
      :triangle(a, b, c) => [(a, b), (b, c), (c, a)]
    }

    for (a, b) in pairs {
      if a != b { chords.add(Span.between(a, b)) }
    }
  }

  chords
}

data Outcome { runs: List<List<NailId>>, figures: Figures, wraps: Wraps }

fn Case.outcome(self) -> Outcome {
  var figures = Figures.new(nail_count, @chords()), wraps = Wraps.new(@board())
  figures.degrees.count_wraps(edit wraps)
  figures.tie_loops(edit wraps)
  runs = choose(@board(), @chords(), @reach, edit figures, edit wraps)
  Outcome { runs, figures, wraps }
}

test "each run saves one more winding, and is within reach" (case: Case) {
  runs = case.outcome().runs
  var taken = List<List<NailId>>()
  for passes in runs.chunks_by(path => copy path) {
    before = winding.link(nail_count, case.chords(), taken, ties: []).size
    taken.extend(passes)
    expect winding.link(nail_count, case.chords(), taken, ties: []).size == before - 1
    expect passes.size <= 2 and passes[0].size - 1 <= case.reach
  }
}

// A count that's too high would refuse hops for no reason, which no other check would notice.
test "the wraps that were counted are the wraps that are wound" (case: Case, limit: Few) {
  outcome = Case { ..case, limit }.outcome()
  windings = winding.link(nail_count, case.chords(), outcome.runs, outcome.figures.ties())
  wrapped = windings.flat_map(each => each.nails())
  expect outcome.figures.winding_count() == windings.size
  for nail in 0..nail_count {
    expect outcome.wraps.room(nail) == limit - wrapped.count(each => each == nail)
  }
}
