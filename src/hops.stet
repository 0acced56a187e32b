// Chooses the hops for one color. A detour is a run of hops along a row, from one of the color's
// nails to another, and each one that's taken saves a winding.
import ./board { Board, NailId, Place }
import ./design { Span }
import ./figures { Figures, Purpose }
import ./wraps { Wraps }

// Where the thread can go.
data Ground { board: read Board, chords: read Set<Span>, reach: Int }

// `direction` is 1 or -1.
data Detour { from: Place, direction: Int, length: Size, purpose: Purpose }

// Cheaper detours are taken first.
type Cost = (Int, Int)

fn Detour.cost(self) -> Cost { (@purpose.rank, @length * @purpose.passes) }

// Returns the nails along each detour. One that goes there and back is listed twice.
pub fn choose(
  board: Board,
  chords: Set<Span>,
  reach: Int,
  edit figures: Figures,
  edit wraps: Wraps,
) -> List<List<NailId>> {
  ground = Ground { board, chords, reach }
  var paths = List<List<NailId>>()

  // A nail waits at the cost that its best detour last had, and is looked at again when it's due.
  unknown: Cost = (0, 0)
  var queue = Heap<(Cost, NailId)>()
  for nail in 0..board.nails.size {
    if figures.has(nail) { queue.push((unknown, nail), (a, b) => a < b) }
  }

  while queue.pop((a, b) => a < b) is some((cost, nail)) {
    detour = ground.best_detour(nail, edit figures, wraps) else continue
    if detour.cost() > cost {
      queue.push((detour.cost(), nail), (a, b) => a < b)
      continue
    }

    path = ground.path(detour)
    for changed in figures.add_detour(path, detour.purpose, edit wraps) {
      queue.push((unknown, changed), (a, b) => a < b)
    }

    paths.grow_by(detour.purpose.passes, path)
  }

  paths
}

fn Ground.best_detour(self, nail: NailId, edit figures: Figures, wraps: Wraps) -> Detour? {
  var detours = List<Detour>()
  for place in @board.nails[nail].places {
    for direction in [1, -1] {
      if @best_along(place, direction, edit figures, wraps) is some(detour) { detours.push(detour) }
    }
  }

  detours.min_by(detour => detour.cost())
}

fn Ground.best_along(
  self,
  from: Place,
  direction: Int,
  edit figures: Figures,
  wraps: Wraps,
) -> Detour? {
  row = @board.rows[from.row]
  start = row.nails[from.number]
  if not figures.can_end_detour(start, wraps) { return none }

  var best: Detour? = none, previous = start, room_between = Int.max_value()
  for length in 1..=min(@reach, row.nails.size - 1) {
    nail = row.nail(from.number + direction * length) else break

    // A hop along one of the color's chords would wind that chord twice.
    if room_between < 1 or @chords.has(Span.between(previous, nail)) { break }

    if figures.purpose(start, nail) is some(purpose)
        and room_between >= purpose.passes
        and figures.can_end_detour(nail, wraps) {
      detour = Detour { from, direction, length, purpose }
      if best is not some(found) or detour.cost() < found.cost() { best = detour }
      if purpose is :pair_ends { break }
    }

    room_between = min(room_between, wraps.room(nail))
    previous = nail
  }

  best
}

fn Ground.path(self, detour: Detour) -> List<NailId> {
  List.filled_by(detour.length + 1, steps => {
    number = detour.from.number + detour.direction * steps
    @board.rows[detour.from.row].nail(number) else panic("a detour stays on its row")
  })
}
