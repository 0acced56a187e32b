// Has each color begin at the nail that its `start` names. This comes after the search, and only
// changes the order in which a color's stretches are wound.
//
// A winding with two ends can always be wound from either. A loop's knot has to move to the start,
// and that changes the wraps on two nails. hop_rules.stet works out what the rules about hops ask
// of those knots, and contest.stet chooses which of them move.
import ../board { NailId }
import ../design { Design }
import ../length { enough_centimeters }
import ../moves { Move }
import ../plan { Plan, wound_by }
import ../route { Route }
import ../winding { Winding }
import ../wraps { Wraps }
import ./hop_rules

// A color's winding, by its index, as it's wound from the color's start.
data Opening { index: Size, winding: Winding }

// As many knots, and as much thread to cut.
pub spec fn costs_the_same(design: Design, a: [Winding], b: [Winding]) -> Bool {
  a.size == b.size
    and a.sum(winding => enough_centimeters(design, winding))
      == b.sum(winding => enough_centimeters(design, winding))
}

// `routes` and `wraps` are what the plan was made from.
pub fn apply(design: Design, routes: [Route], wraps: Wraps, edit plan: Plan) {
  claim plan.layers.size == (old plan).layers.size
  claim every color, layer in plan.layers {
    usual = (old plan).layers[color]
    costs_the_same(design, layer.windings, usual.windings)
      and if design.threads.get(color)?.start() is none { layer == usual }
  }

  refused = hop_rules.refused_colors(design, routes, wraps, knot_moves(design, plan))
  for color, thread in design.threads {
    if thread.start() is some(nail) and not refused.has(color) {
      begin_at(edit plan.layers[color].windings, nail)
    }
  }
}

// The loops' knots that the starts would put on other nails.
fn knot_moves(design: Design, plan: Plan) -> List<Move> {
  var moves = List<Move>()
  for color, thread in design.threads {
    nail = thread.start() else continue
    windings = plan.layers[color].windings
    found = windings[(opening_at(windings, nail) else continue).index]
    if nail != found.start and nail != found.end() {
      moves.push(Move { color, from: found.start, to: nail })
    }
  }

  moves
}

// Leaves the windings as they are if none of them can begin there.
fn begin_at(edit windings: List<Winding>, nail: NailId) {
  claim windings == old windings or windings.first()?.start == nail
  claim every design: Design { costs_the_same(design, windings, old windings) }

  Opening { index, winding } = opening_at(windings, nail) else return

  _ = windings.remove(index)
  windings.insert(0, winding)
}

fn opening_at(windings: [Winding], nail: NailId) -> Opening? {
  claim if result is some(opening) {
    opening.index < windings.size
      and opening.winding.start == nail
      and is_permutation(wound_by(opening.winding), wound_by(windings[opening.index]))
  }

  for index, winding in windings {
    if winding.start == nail { return Opening { index, winding } }
  }

  for index, winding in windings {
    if winding.end() == nail { return Opening { index, winding: winding.backwards() } }
  }

  for index, winding in windings {
    count = winding.steps_around_to(nail) else continue
    return Opening { index, winding: winding.turned(count) }
  }

  none
}
