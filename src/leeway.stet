// Decides which loops' knots may move to their colors' starts. A knot is a wrap, so moving it can
// overload a nail that a hop touches, or open a run that would save another color a knot. The other
// colors can't change to allow for either, so such a knot has to stay.
import ./board { NailId }
import ./design { Design }
import ./further { Lookout }
import ./route { Route }
import ./wraps { Wraps }

// A color's loop is tied at `from`, and its start is `to`.
pub data Move { color: Size, from: NailId, to: NailId }

// The nails as they are with some of the moves made.
type Trial { wraps: Wraps, hop_nails: Set<NailId>, lookout: Lookout }

// Returns the colors whose knots have to stay. `moves` is in the order of the colors.
pub fn refused_colors(design: Design, routes: [Route], wraps: Wraps, moves: [Move]) -> Set<Size> {
  var refused = Set<Size>()
  if moves.is_empty() { return refused }

  // All are made at once, since two knots may only fit by changing places.
  var trial = Trial.new(design, routes, wraps)
  for move in moves { trial.make(move) }

  // A knot that goes back can push out one that took its place.
  loop {
    count = refused.size
    for _, move in reverse moves {
      if not refused.has(move.color) and trial.undo_if_harmful(design, move) {
        refused.add(move.color)
      }
    }

    if refused.size == count { break }
  }

  // A knot may have given way to one that then had to go back too.
  loop {
    count = refused.size
    for move in moves.filter(move => refused.has(move.color)) {
      trial.make(move)
      if not trial.undo_if_harmful(design, move) { _ = refused.swap_remove(move.color) }
    }

    if refused.size == count { return refused }
  }
}

fn Trial.new(design: Design, routes: [Route], wraps: Wraps) -> Trial {
  var hop_nails = Set<NailId>()
  for route in routes {
    for path in route.detours { hop_nails.extend(path) }
  }

  Trial { wraps, hop_nails, lookout: Lookout.new(design, routes) }
}

fn Trial.make(edit self, move: Move) {
  @wraps.add(move.from, -1)
  @wraps.add(move.to, 1)
  @lookout.tie_at(move.color, move.to)
}

// Returns true if the move, which has been made, had to be undone.
fn Trial.undo_if_harmful(edit self, design: Design, move: Move) -> Bool {
  is_harmful = (@hop_nails.has(move.to) and @wraps.room(move.to) < 0)
    or @lookout.finds_run_through(design, move.from, @wraps)
  if is_harmful { @make(Move { ..move, from: move.to, to: move.from }) }

  is_harmful
}
