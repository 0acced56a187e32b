// Decides which loops' knots may move to their colors' starts. A knot is a wrap, so moving it can
// overload a nail that a hop touches, or open a run that would save another color a knot. The other
// colors can't change to allow for either, so such a knot has to stay, unless other starts make up
// for it.
import ../board { NailId }
import ../design { Design }
import ../further { Spare }
import ../route { Route }
import ../wraps { Wraps }
import ./contest { Block, Contest, Blockade }

// This is enough for every choice among ten later starts. README.md gives the limit.
const most_tries = 1024

// A color's loop is tied at `from`, and its start is `to`.
pub data Wish { color: Size, from: NailId, to: NailId }

// A nail that knots could be on: its number in the contest, and the indexes of their wishes.
data Contested { number: Size, wishes: List<Size> = [] }

// Returns the colors whose knots have to stay. `wishes` is in the order of the colors.
pub fn refused_colors(design: Design, routes: [Route], wraps: Wraps, wishes: [Wish]) -> Set<Size> {
  var refused = Set<Size>()
  if wishes.is_empty() { return refused }

  for index, is_made in contest.choose(contest_for(design, routes, wraps, wishes), most_tries) {
    if not is_made { refused.add(wishes[index].color) }
  }

  refused
}

// Says what the rules about hops ask of these knots, by looking at the board with them lifted off.
fn contest_for(design: Design, routes: [Route], wraps: Wraps, wishes: [Wish]) -> Contest {
  var lifted = copy wraps, nails = Map<NailId, Contested>()
  for index, wish in wishes {
    lifted.add(wish.from, -1)
    for nail in [wish.from, wish.to] {
      nails.get_or_insert(nail, Contested { number: nails.size }).wishes.push(index)
    }
  }

  var hop_nails = Set<NailId>(), blockades = Set<Blockade>()
  eased = lifted.eased_since(wraps)
  for color, route in routes {
    for path in route.runs { hop_nails.extend(path) }

    own = wishes.find_where(wish => wish.color == color)
    own_knot = own.map(index => wishes[index].from)
    for spares in further.runs_opened(design, route, lifted, eased, own_knot) {
      blockades.add(run_to_block(spares, nails, own))
    }
  }

  Contest {
    moves: wishes.map(wish => contest.Move {
      from: nails[wish.from].number,
      to: nails[wish.to].number,
    }),
    room: nails.map((nail, _) => if hop_nails.has(nail) { lifted.room(nail) } else { wishes.size }),
    blockades: blockades.keys(),
  }
}

// Keeps just the nails that other colors' knots could fill, and `own` only if it could be on one.
fn run_to_block(spares: [Spare], nails: Map<NailId, Contested>, own: Size?) -> Blockade {
  var blockade = Blockade { blocks: [], own: none }
  for spare in spares {
    Contested { number, wishes } = nails.get(spare.nail) else continue
    has_own = own is some(index) and wishes.has(index)
    if wishes.size - Int(has_own) > spare.wraps {
      blockade.blocks.push(Block { nail: number, knot_count: spare.wraps + 1 })
      if has_own { blockade.own = own }
    }
  }

  blockade
}
