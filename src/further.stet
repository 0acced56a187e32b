// Adds further runs of hops, until no open run would save any color a winding.
import ./board { NailId, Place }
import ./design { Design }
import ./figures { Run }
import ./finder { Finder }
import ./route { Route }
import ./wraps { Wraps, most_passes }

// One color, as runs are added to it.
type Progress {
  finder: Finder,
  due: Deque<Place> = Deque(),     // where a run that saves a winding may go from
  added: List<List<NailId>> = [],  // as in a route's runs
}

// A run only takes room that's left, and each color takes all that it can before the next begins.
// This ends, since each run saves a winding. The routes have no needless hops, before or after.
pub fn add_runs(design: Design, edit routes: [Route], edit wraps: Wraps) {
  var colors = List<Progress>()
  for newest in 0..routes.size {
    colors.push(Progress.new(design, routes[newest]))
    loop {
      take_due_runs(design, edit colors, edit wraps)

      // Leaving out needless hops takes a pass over the board, so it waits until no run is due.
      index = colors.find_where(color => not color.added.is_empty()) else break
      before = copy wraps
      routes[index].add_runs(design.board, colors[index].added, edit wraps)
      colors[index] = Progress.new(design, routes[index])
      look_again_at(design, wraps.eased_since(before), edit colors, wraps)
    }
  }
}

// A knot that's saved can make room for another color's run, and so on all along a row. So each run
// only makes the places near those knots due, or that would take quadratic time.
fn take_due_runs(design: Design, edit colors: [Progress], edit wraps: Wraps) {
  while colors.find_where(color => not color.due.is_empty()) is some(index) {
    run = colors[index].next_run(design, wraps) else continue
    eased = colors[index].add(run, edit wraps)
    look_again_at(design, eased, edit colors, wraps)
  }
}

fn look_again_at(design: Design, eased: [NailId], edit colors: [Progress], wraps: Wraps) {
  for nail in eased {
    for edit color in colors {
      color.finder.each_origin_near(design, nail, wraps, place => color.due.push_back(place))
    }
  }
}

fn Progress.new(design: Design, route: Route) -> Progress {
  finder = Finder.new(design, route)
  var due = Deque<Place>()
  if finder.has_winding_to_save() { finder.each_origin(design, place => due.push_back(place)) }

  Progress { finder, due }
}

// A place stays due for as long as it has a run.
fn Progress.next_run(edit self, design: Design, wraps: Wraps) -> Run? {
  loop {
    if @finder.shortest_run(design, try @due.first(), wraps) is some(run) { return run }

    _ = @due.pop_front()
  }
}

// Counts the wraps that the run adds and frees. Returns the knots that it saves on nails that were
// too full for a run to pass there and back.
fn Progress.add(edit self, run: Run, edit wraps: Wraps) -> List<NailId> {
  edit figures = @finder.figures
  var eased = List<NailId>()
  for nail in run.path {
    tie = figures.tie_of(nail) else continue
    if wraps.room(tie) < most_passes { eased.push_unique(tie) }
  }

  _ = figures.add_run(run, stops: run.path, edit wraps)
  @added.grow_by(run.passes, run.path)
  eased
}
