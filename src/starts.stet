// Has each color begin at the nail that its `start` names. This comes after the search, and only
// changes the order in which a color's stretches are wound.
import ./board { NailId }
import ./design { Design }
import ./leeway { Move }
import ./plan { Plan }
import ./route { Route }
import ./winding { Winding }
import ./wraps { Wraps }

// A color's winding, by its index, as it's wound from the color's start.
data Opening { index: Size, winding: Winding }

// `routes` and `wraps` are what the plan was made from.
pub fn apply(design: Design, routes: [Route], wraps: Wraps, edit plan: Plan) {
  refused = leeway.refused_colors(design, routes, wraps, knot_moves(design, plan))
  for color, thread in design.threads {
    if thread.start() is some(nail) and not refused.has(color) {
      begin_at(edit plan.layers[color].windings, nail)
    }
  }
}

// The loops' knots that the starts would put on other nails.
fn knot_moves(design: Design, plan: Plan) -> List<Move> {
  var moves = List<Move>()
  for color, thread in design.threads {
    nail = thread.start() else continue
    windings = plan.layers[color].windings
    found = windings[(opening_at(windings, nail) else continue).index]
    if nail != found.start and nail != found.end() {
      moves.push(Move { color, from: found.start, to: nail })
    }
  }

  moves
}

// Leaves the windings as they are if none of them can begin there.
fn begin_at(edit windings: List<Winding>, nail: NailId) {
  Opening { index, winding } = opening_at(windings, nail) else return
  _ = windings.remove(index)
  windings.insert(0, winding)
}

fn opening_at(windings: [Winding], nail: NailId) -> Opening? {
  for index, winding in windings {
    if winding.start == nail { return Opening { index, winding } }
  }

  for index, winding in windings {
    if winding.end() == nail { return Opening { index, winding: winding.backwards() } }
  }

  for index, winding in windings {
    count = winding.steps_around_to(nail) else continue
    return Opening { index, winding: winding.turned(count) }
  }

  none
}
