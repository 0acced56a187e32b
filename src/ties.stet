// Moves loops' knots off the nails that they overload. Each loop is first tied where it has the
// most room, which can take the only room that another color's loop has.
import ./board { NailId }
import ./route { Route }
import ./wraps { Wraps }

// A loop's knot, by its color and its index among that route's ties.
data Knot { color: Size, index: Size }

data Move { knot: Knot, from: NailId, to: NailId }

type Knots {
  by_nail: Map<NailId, List<Knot>> = Map(),

  // No chain of moves leads from these nails to any room, and other moves can't change that.
  stuck: Set<NailId> = Set(),
}

// Leaves as few wraps over the limits as any choice of ties can. Once is enough, before any hops: a
// hop that saves a loop's knot takes a wrap on one of its nails, where the knot could have gone.
pub fn make_room(edit routes: [Route], edit wraps: Wraps) {
  var knots = Knots {}
  for color, route in routes {
    for index, tie in route.ties {
      knots.by_nail.get_or_insert(tie, []).push(Knot { color, index })
    }
  }

  for nail in knots.by_nail.keys() {
    while wraps.room(nail) < 0 and knots.moves_to_ease(nail, edit routes, wraps) is some(moves) {
      for Move { knot, from, to } in moves {
        routes[knot.color].move_tie(knot.index, to, edit wraps)
        knots.by_nail[from].retain(other => other != knot)
        knots.by_nail.get_or_insert(to, []).push(knot)
      }
    }
  }
}

// Returns the shortest chain of moves that takes a knot off `start`. Each knot takes the place of
// another, except for one that goes where there's room.
fn Knots.moves_to_ease(
  edit self,
  start: NailId,
  edit routes: [Route],
  wraps: Wraps,
) -> List<Move>? {
  var move_to = Map<NailId, Move>(), queue = Deque<NailId>()
  queue.push_back(start)
  while queue.pop_front() is some(from) {
    for knot in @by_nail.get(from) else continue {
      for to in routes[knot.color].loop_nails(knot.index) {
        if to == start or move_to.has(to) or @stuck.has(to) { continue }

        move_to[to] = Move { knot, from, to }
        if wraps.room(to) > 0 { return chain_to(to, move_to) }

        queue.push_back(to)
      }
    }
  }

  @stuck.extend(move_to.keys() + [start])
  none
}

fn chain_to(end: NailId, move_to: Map<NailId, Move>) -> List<Move> {
  var moves = List<Move>()
  while move_to.get(moves.last()?.from else end) is some(move) { moves.push(move) }
  moves
}
