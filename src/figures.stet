// Sorts one color's chords into figures, which are the sets of chords that are connected.
//
// A nail where an odd number of threads meet is a loose end, and a winding has to start or stop
// there. So a figure takes one winding for every two loose ends. One that has none is a loop, which
// takes one winding, tied on and off at any one of its nails.
import graph { UnionFind }
import ./board { NailId }
import ./design { Span }
import ./wraps { Wraps }

pub data Loop { nails: List<NailId>, tie: NailId }

pub type Figures {
  degrees: List<Int>,
  connected: UnionFind,
  loops: Map<Size, Loop> = Map(),  // by the figure's root in `connected`
}

pub fn Figures.new(nail_count: Size, chords: Set<Span>) -> Figures {
  var figures = Figures { degrees: List.filled(nail_count, 0), connected: UnionFind.new() }
  for chord in chords {
    figures.degrees[chord.low] += 1
    figures.degrees[chord.high] += 1
    _ = figures.connected.union(chord.low, chord.high)
  }

  var members = Map<Size, List<NailId>>()
  for nail in 0..nail_count {
    if figures.has(nail) {
      members.get_or_insert(figures.connected.find(nail), []).push(nail)
    }
  }

  for root, nails in members {
    if not nails.any(nail => figures.is_loose(nail)) {
      figures.loops[root] = Loop { nails, tie: nails[0] }
    }
  }

  figures
}

pub fn Figures.has(self, nail: NailId) -> Bool { @degrees[nail] > 0 }

pub fn Figures.is_loose(self, nail: NailId) -> Bool { @degrees[nail] % 2 == 1 }

// Counts the wraps that the chords need wherever the loops are tied. Each takes in two chords, or
// one chord and a knot.
pub fn Figures.count_wraps(self, edit wraps: Wraps) {
  for nail, degree in @degrees { wraps.add(nail, degree.ceil_div(2)) }
}

// A loop comes back to its first nail for one more wrap, so this picks the one with the most room.
pub fn Figures.tie_loops(edit self, edit wraps: Wraps) {
  for _, edit figure in @loops {
    for nail in figure.nails {
      if wraps.room(nail) > wraps.room(figure.tie) { figure.tie = nail }
    }

    wraps.add(figure.tie, 1)
  }
}

pub fn Figures.ties(self) -> List<NailId> { @loops.map((_, figure) => figure.tie) }
