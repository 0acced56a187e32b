// Chooses the hops for one color. A run is some hops along a row, from one of the color's nails to
// another, and each one that's taken saves a winding.
import ./board { Board, NailId, Place }
import ./design { Span }
import ./figures { Figures, Purpose }
import ./pairing
import ./wraps { Wraps, unlimited }

// Where the thread can go. A hop along one of the color's chords would wind that chord twice, so
// those gaps are closed.
data Ground { board: read Board, closed_gaps: Set<Span>, reach: Int }

// A run that could be taken. `direction` is 1 or -1.
data Candidate { from: Place, direction: Int, length: Size, purpose: Purpose }

// Cheaper runs are taken first.
type Cost = (Int, Int)

fn Candidate.cost(self) -> Cost { (@purpose.rank, @length * @purpose.passes) }

// Returns the nails along each run. One that goes there and back is listed twice.
pub fn choose(
  board: Board,
  chords: Set<Span>,
  reach: Int,
  edit figures: Figures,
  edit wraps: Wraps,
) -> List<List<NailId>> {
  ground = Ground { board, closed_gaps: chords_along_rows(board, chords), reach }

  // Pairing whole rows first usually leaves fewer knots, but sometimes it only takes more hops.
  var paired_figures = figures, paired_wraps = wraps, paired = List<List<NailId>>()
  for row in 0..board.rows.size {
    paired.append(ground.pair_along(row, edit paired_figures, edit paired_wraps))
  }

  paired.append(ground.take_cheapest(edit paired_figures, edit paired_wraps))
  cheapest = ground.take_cheapest(edit figures, edit wraps)
  if effort(figures, cheapest) <= effort(paired_figures, paired) { return cheapest }

  figures = paired_figures
  wraps = paired_wraps
  paired
}

// There are seldom many, so it's much quicker to look among these than among all the chords.
pub fn chords_along_rows(board: Board, chords: Set<Span>) -> Set<Span> {
  var found = Set<Span>()
  for row in board.rows {
    for number, nail in row.nails {
      gap = Span.between(nail, row.nail(number + 1) else break)
      if chords.has(gap) { found.add(gap) }
    }
  }

  found
}

// Windings count first, and then hops.
fn effort(figures: Figures, paths: [List<NailId>]) -> (Int, Int) {
  (figures.winding_count(), paths.sum(path => path.size - 1))
}

// Pairs as many of a row's loose ends as it can, each with the next.
fn Ground.pair_along(
  self,
  row: Size,
  edit figures: Figures,
  edit wraps: Wraps,
) -> List<List<NailId>> {
  var ends = List<Place>()
  for number, nail in @board.rows[row].nails {
    if figures.degrees.is_loose(nail) { ends.push(Place { row, number }) }
  }

  var gaps = List<Size?>()
  for end in ends { gaps.push(@pairing_from(end, edit figures, wraps)?.length) }

  var paths = List<List<NailId>>()
  for index in pairing.gaps_to_cross(gaps)
      .sorted_by(index => gaps[index] else panic("a gap that is crossed is open")) {
    // After the pairs before it, this one might only close a loop.
    candidate = @pairing_from(ends[index], edit figures, wraps) else continue
    path = @path(candidate)
    _ = figures.add_run(path, candidate.purpose, edit wraps)
    paths.push(path)
  }

  paths
}

// Returns the run from a loose end to the next one along its row, if that's open and saves a
// winding.
fn Ground.pairing_from(self, end: Place, edit figures: Figures, wraps: Wraps) -> Candidate? {
  candidate = try @best_along(end, 1, edit figures, wraps)
  between = @path(candidate)[1..candidate.length]
  if candidate.purpose is :pair_ends and not between.any(nail => figures.degrees.is_loose(nail)) {
    candidate
  } else {
    none
  }
}

// Takes the cheapest run anywhere on the board, until none is left.
fn Ground.take_cheapest(self, edit figures: Figures, edit wraps: Wraps) -> List<List<NailId>> {
  var paths = List<List<NailId>>()

  // A nail waits at the cost that its best run last had, and is looked at again when it's due.
  unknown: Cost = (0, 0)
  var queue = Heap<(Cost, NailId)>()
  for nail in 0..@board.nails.size {
    if figures.degrees.has(nail) and @best_from(nail, edit figures, wraps) is some(candidate) {
      queue.push((candidate.cost(), nail), (a, b) => a < b)
    }
  }

  while queue.pop((a, b) => a < b) is some((cost, nail)) {
    candidate = @best_from(nail, edit figures, wraps) else continue
    if candidate.cost() > cost {
      queue.push((candidate.cost(), nail), (a, b) => a < b)
      continue
    }

    path = @path(candidate)
    for changed in figures.add_run(path, candidate.purpose, edit wraps) {
      queue.push((unknown, changed), (a, b) => a < b)
    }

    paths.grow_by(candidate.purpose.passes, path)
  }

  paths
}

fn Ground.best_from(self, nail: NailId, edit figures: Figures, wraps: Wraps) -> Candidate? {
  var candidates = List<Candidate>()
  for place in @board.nails[nail].places {
    for direction in [1, -1] {
      if @best_along(place, direction, edit figures, wraps) is some(candidate) {
        candidates.push(candidate)
      }
    }
  }

  candidates.min_by(candidate => candidate.cost())
}

fn Ground.best_along(
  self,
  from: Place,
  direction: Int,
  edit figures: Figures,
  wraps: Wraps,
) -> Candidate? {
  row = @board.rows[from.row]
  start = row.nails[from.number]
  if not figures.can_end_run(start, wraps) { return none }

  var best: Candidate? = none, previous = start, room_between = unlimited
  for length in 1..=min(@reach, row.nails.size - 1) {
    nail = row.nail(from.number + direction * length) else break
    if room_between < 1 or @closed_gaps.has(Span.between(previous, nail)) { break }

    if figures.purpose(start, nail) is some(purpose)
        and room_between >= purpose.passes
        and figures.can_end_run(nail, wraps) {
      candidate = Candidate { from, direction, length, purpose }
      if best is not some(found) or candidate.cost() < found.cost() { best = candidate }
      if purpose is :pair_ends { break }
    }

    room_between = min(room_between, wraps.room(nail))
    previous = nail
  }

  best
}

fn Ground.path(self, candidate: Candidate) -> List<NailId> {
  List.filled_by(candidate.length + 1, steps => {
    number = candidate.from.number + candidate.direction * steps
    @board.rows[candidate.from.row].nail(number) else panic("a run stays on its row")
  })
}
