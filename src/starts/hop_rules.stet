// Decides which loops' knots may move to their colors' starts. A knot is a wrap, so moving it can
// overload a nail that a hop touches, or open a run that would save another color a knot. The other
// colors can't change to allow for either, so such a knot has to stay, unless other starts make up
// for it.
import ../board { NailId, Place }
import ../design { Design }
import ../figures { Figures, Run }
import ../finder { Finder }
import ../moves { Move }
import ../route { Route }
import ../wraps { Wraps, unlimited }
import ./contest { Block, Blockade, Contest }

// This is enough for every choice among ten later starts. README.md gives the limit.
const most_tries = 1024

// A nail that knots could be on: its number in the contest, and the indexes of their moves.
data Contested { number: Size, moves: List<Size> = [] }

// Returns the colors whose knots have to stay. `moves` takes each knot to its start, in the order
// of the colors.
pub fn refused_colors(design: Design, routes: [Route], wraps: Wraps, moves: [Move]) -> Set<Size> {
  var refused = Set<Size>()
  if moves.is_empty() { return refused }

  for index, is_made in contest.choose(contest_for(design, routes, wraps, moves), most_tries) {
    if not is_made { refused.add(moves[index].color) }
  }

  refused
}

// Says what the rules about hops ask of these knots, by looking at the board with them lifted off.
fn contest_for(design: Design, routes: [Route], wraps: Wraps, moves: [Move]) -> Contest {
  var lifted = copy wraps, nails = Map<NailId, Contested>()
  for index, move in moves {
    lifted.add(move.from, -1)
    for nail in [move.from, move.to] {
      nails.get_or_insert(nail, Contested { number: nails.size }).moves.push(index)
    }
  }

  var hop_nails = Set<NailId>(), blockades = Set<Blockade>()
  eased = lifted.eased_since(wraps)
  for color, route in routes {
    for path in route.runs { hop_nails.extend(path) }

    var finder = Finder.new(design, route)
    if not finder.has_winding_to_save() { continue }

    own = moves.find_where(move => move.color == color)
    if own is some(index) { finder.figures.untie(moves[index].from) }
    for run in runs_opened(design, edit finder, eased, lifted) {
      blockades.add(blockade_of(run, edit finder.figures, lifted, nails, own))
    }
  }

  // These rules let a start overload a nail that no hop touches.
  room = nails.map((nail, _) => if hop_nails.has(nail) { lifted.room(nail) } else { unlimited })
  renumbered =
    moves.map(move => Move { ..move, from: nails[move.from].number, to: nails[move.to].number })
  Contest { moves: renumbered, room, blockades: blockades.keys() }
}

// Lists the runs that would save a color a winding, now that knots are lifted off the `eased`
// nails. The search left no others. Whatever blocks all of these runs blocks the longer ones too.
fn runs_opened(design: Design, edit finder: Finder, eased: [NailId], lifted: Wraps) -> List<Run> {
  var origins = Set<Place>(), runs = List<Run>()
  for nail in eased {
    finder.each_origin_near(design, nail, lifted, place => { origins.add(place) })
  }

  for origin in origins {
    run = finder.shortest_run(design, origin, lifted) else continue
    passes = run.passes
    runs.push(run)

    // A longer run may need less room, if it's only made once.
    if passes > 1 and finder.shortest_run(design, origin, lifted, pass_limit: 1) is some(once) {
      runs.push(once)
    }
  }

  runs
}

// Keeps just the nails that other colors' knots could fill, and `own` only if it could be on one.
fn blockade_of(
  run: Run,
  edit figures: Figures,
  lifted: Wraps,
  nails: Map<NailId, Contested>,
  own: Size?,
) -> Blockade {
  var blockade = Blockade { blocks: [], own: none }
  for nail in run.path {
    Contested { number, moves } = nails.get(nail) else continue
    needed = if run.ends().has(nail) { figures.degrees.wraps_to_end_at(nail) } else { run.passes }
    room_left = figures.room(nail, lifted) - needed
    has_own = own is some(index) and moves.has(index)
    if moves.size - Int(has_own) > room_left {
      blockade.blocks.push(Block { nail: number, knot_count: room_left + 1 })
      if has_own { blockade.own = own }
    }
  }

  blockade
}
