// Moves loops' knots off the nails that they overload. Each loop is first tied where it has the
// most room, which can take the only room that another color's loop has.
import ./board { NailId }
import ./figures { Figures }
import ./moves { Chains, Move }
import ./wraps { Wraps }

type Knots {
  colors_by_nail: Map<NailId, List<Size>> = Map(),

  // No chain of moves leads from these nails to any room, and other moves can't change that.
  stuck: Set<NailId> = Set(),
}

// Leaves as few wraps over the limits as any choice of ties can. Once is enough, before any hops: a
// hop that saves a loop's knot takes a wrap on one of its nails, where the knot could have gone.
pub fn make_room(edit colors: [Figures], edit wraps: Wraps) {
  var knots = Knots {}
  for color, figures in colors {
    for tie in figures.ties() { knots.colors_by_nail.get_or_insert(tie, []).push(color) }
  }

  for nail in knots.colors_by_nail.keys() {
    while wraps.room(nail) < 0 and knots.moves_to_ease(nail, edit colors, wraps) is some(moves) {
      for Move { color, from, to } in moves {
        colors[color].move_tie(to, edit wraps)
        knots.colors_by_nail[from].retain(other => other != color)
        knots.colors_by_nail.get_or_insert(to, []).push(color)
      }
    }
  }
}

// Returns the shortest chain of moves that takes a knot off `full`. Each knot takes the place of
// another, except for one that goes where there's room.
fn Knots.moves_to_ease(
  edit self,
  full: NailId,
  edit colors: [Figures],
  wraps: Wraps,
) -> List<Move>? {
  var chains = Chains<Move>.new(full)
  while chains.next_nail() is some(from) {
    for color in @colors_by_nail.get(from) else continue {
      for to in colors[color].loop_nails(from) {
        if @stuck.has(to) or not chains.reach(from, Move { color, from, to }, to) { continue }
        if wraps.room(to) > 0 { return chains.steps_to(to) }
      }
    }
  }

  @stuck.extend(chains.nails_reached())
  none
}
