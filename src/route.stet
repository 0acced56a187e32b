// One color's hops and the ties of its loops, which is all that it puts on the nails besides its
// chords. Whatever changes a route keeps the count of wraps in step with it.
import ./board { Board, NailId }
import ./design { Design, Span }
import ./figures { Figures }
import ./hops
import ./junctions
import ./pruning
import ./winding { Winding }
import ./wraps { Wraps }

pub type Route {
  pub readonly chords: read Set<Span>,
  pub readonly figures: Figures,  // just the chords
  pub readonly runs: List<List<NailId>> = [],
  ties: List<NailId>,
}

// It has no hops yet. The wraps of the chords and of the loops' ties are counted already.
pub fn Route.new(chords: Set<Span>, take figures: Figures) -> Route {
  ties = figures.ties()
  Route { chords, figures, ties }
}

// Chooses the hops afresh, with the room that the other colors leave.
pub fn Route.choose_hops(edit self, design: Design, edit wraps: Wraps) {
  @keep_only([], edit wraps)
  var joined = copy @figures
  @runs = hops.choose(design.board, @chords, design.reach, edit joined, edit wraps)
  @ties = joined.ties()
}

pub fn Route.drop_needless_hops(edit self, board: Board, edit wraps: Wraps) {
  @keep_only(pruning.needed_parts(board, @figures, @runs), edit wraps)
}

// Chooses again, and keeps the new hops only if they save a knot. The search is a heuristic, so it
// can do worse with more room.
pub fn Route.try_other_hops(edit self, design: Design, edit wraps: Wraps) {
  count = @windings().size
  if count <= 1 { return }

  var other = self, other_wraps = wraps
  other.choose_hops(design, edit other_wraps)
  other.drop_needless_hops(design.board, edit other_wraps)
  if other.windings().size < count {
    self = other
    wraps = other_wraps
  }
}

// Takes in runs whose wraps are counted already, as are the knots that they save, and leaves out
// the hops that they make needless.
pub fn Route.add_runs(edit self, board: Board, runs: [List<NailId>], edit wraps: Wraps) {
  @runs.extend(runs)
  @ties = @figures.retie_loops(@ties, @runs, wraps)
  @drop_needless_hops(board, edit wraps)
}

// `runs` has some of the route's hops. A loop that they meet loses its tie. One that they no
// longer meet is tied again, and has room for that where a hop was.
fn Route.keep_only(edit self, take runs: List<List<NailId>>, edit wraps: Wraps) {
  @count_wraps(-1, edit wraps)
  @runs = runs
  @ties = @figures.retie_loops(@ties, @runs, wraps)
  @count_wraps(1, edit wraps)
}

// `sign` is 1 to add the route's wraps, or -1 to take them off.
fn Route.count_wraps(self, sign: Int, edit wraps: Wraps) {
  for tie in @ties { wraps.add(tie, sign) }

  var degrees = copy @figures.degrees
  for path in @runs {
    degrees.count_pass(path, sign, edit wraps)
    degrees.add_between(path[0], path[path.size - 1])
  }
}

pub fn Route.windings(self) -> List<Winding> {
  winding.link(@figures.degrees.nail_count(), @chords, junctions.split(@figures, @runs), @ties)
}

pub fn Route.winding_count_without_hops(self) -> Int { @figures.winding_count() }
