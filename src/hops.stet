// Chooses the hops for one color. A run is some hops along a row, from one of the color's nails to
// another, and each one that's taken saves a winding.
import ./board { Board, NailId, Place }
import ./design { Span }
import ./figures { Figure, Figures, Run }
import ./pairing
import ./wraps { Wraps, unlimited }

// Where the thread can go. A hop along one of the color's chords would wind that chord twice, so
// those gaps are closed.
data Ground { board: read Board, closed_gaps: Set<Span>, reach: Int }

// The ways in which a run between two nails saves a winding. `passes` is how often the thread
// goes along it. Joining two loops ranks last, because it makes two loose ends that may never be
// paired, while a loop that's joined to any other figure makes none.
table Purpose | rank: Int | passes: Size {
  pair_ends   | 0         | 1  // from a loose end to another
  end_in_loop | 1         | 1  // from a loose end to a loop, where the end then is
  visit_loop  | 1         | 2  // from the middle of a winding to a loop, around it, and back
  join_loops  | 2         | 1  // from a loop to another
}

// A nail where a run could end.
data End { figure: Figure, is_loose: Bool }

// A run that could be taken. `direction` is 1 or -1.
data Candidate { from: Place, direction: Int, length: Size, purpose: Purpose }

// Cheaper runs are taken first.
type Cost = (Int, Int)

fn Candidate.cost(self) -> Cost { (@purpose.rank, @length * @purpose.passes) }

// Returns the nails along each run. One that goes there and back is listed twice.
pub fn choose(
  board: Board,
  chords: Set<Span>,
  reach: Int,
  edit figures: Figures,
  edit wraps: Wraps,
) -> List<List<NailId>> {
  ground = Ground { board, closed_gaps: chords_along_rows(board, chords), reach }

  // Pairing whole rows first usually leaves fewer knots, but sometimes it only takes more hops.
  var paired_figures = figures, paired_wraps = wraps, paired = List<List<NailId>>()
  for row in 0..board.rows.size {
    paired.append(ground.pair_along(row, edit paired_figures, edit paired_wraps))
  }

  paired.append(ground.take_cheapest(edit paired_figures, edit paired_wraps))
  cheapest = ground.take_cheapest(edit figures, edit wraps)
  if effort(figures, cheapest) <= effort(paired_figures, paired) { return cheapest }

  figures = paired_figures
  wraps = paired_wraps
  paired
}

// There are seldom many, so it's much quicker to look among these than among all the chords.
pub fn chords_along_rows(board: Board, chords: Set<Span>) -> Set<Span> {
  var found = Set<Span>()
  for row in board.rows {
    for number, nail in row.nails {
      gap = Span.between(nail, row.nail(number + 1) else break)
      if chords.has(gap) { found.add(gap) }
    }
  }

  found
}

// Windings count first, and then hops.
fn effort(figures: Figures, paths: [List<NailId>]) -> (Int, Int) {
  (figures.winding_count(), paths.sum(path => path.size - 1))
}

// Pairs as many of a row's loose ends as it can, each with the next.
fn Ground.pair_along(
  self,
  row: Size,
  edit figures: Figures,
  edit wraps: Wraps,
) -> List<List<NailId>> {
  var ends = List<Place>()
  for number, nail in @board.rows[row].nails {
    if figures.degrees.is_loose(nail) { ends.push(Place { row, number }) }
  }

  var gaps = List<Size?>()
  for end in ends { gaps.push(@pairing_from(end, edit figures, wraps)?.length) }

  var paths = List<List<NailId>>()
  for index in pairing.gaps_to_cross(gaps)
      .sorted_by(index => gaps[index] else panic("a gap that is crossed is open")) {
    // After the pairs before it, this one might only close a loop.
    candidate = @pairing_from(ends[index], edit figures, wraps) else continue
    run = @run(candidate)
    _ = figures.add_run(run, stops: run.ends(), edit wraps)
    paths.push(run.path)
  }

  paths
}

// Returns the run from a loose end to the next one along its row, if that's open and saves a
// winding.
fn Ground.pairing_from(self, end: Place, edit figures: Figures, wraps: Wraps) -> Candidate? {
  candidate = try @best_along(end, 1, edit figures, wraps)
  between = @run(candidate).path[1..candidate.length]
  if candidate.purpose is :pair_ends and not between.any(nail => figures.degrees.is_loose(nail)) {
    candidate
  } else {
    none
  }
}

// Takes the cheapest run anywhere on the board, until none is left.
fn Ground.take_cheapest(self, edit figures: Figures, edit wraps: Wraps) -> List<List<NailId>> {
  var paths = List<List<NailId>>()

  // A nail waits at the cost that its best run last had, and is looked at again when it's due.
  unknown: Cost = (0, 0)
  var queue = Heap<(Cost, NailId)>()
  for nail in 0..@board.nails.size {
    if figures.degrees.has(nail) and @best_from(nail, edit figures, wraps) is some(candidate) {
      queue.push((candidate.cost(), nail), (a, b) => a < b)
    }
  }

  while queue.pop((a, b) => a < b) is some((cost, nail)) {
    candidate = @best_from(nail, edit figures, wraps) else continue
    if candidate.cost() > cost {
      queue.push((candidate.cost(), nail), (a, b) => a < b)
      continue
    }

    // Its ends, and the nails of any loop that it opens, may now have better runs than before.
    run = @run(candidate)
    for end in run.ends() { queue.push((unknown, end), (a, b) => a < b) }
    for opened in figures.add_run(run, stops: run.ends(), edit wraps) {
      for changed in opened.nails { queue.push((unknown, changed), (a, b) => a < b) }
    }

    paths.grow_by(run.passes, run.path)
  }

  paths
}

fn Ground.best_from(self, nail: NailId, edit figures: Figures, wraps: Wraps) -> Candidate? {
  var candidates = List<Candidate>()
  for place in @board.nails[nail].places {
    for direction in [1, -1] {
      if @best_along(place, direction, edit figures, wraps) is some(candidate) {
        candidates.push(candidate)
      }
    }
  }

  candidates.min_by(candidate => candidate.cost())
}

fn Ground.best_along(
  self,
  from: Place,
  direction: Int,
  edit figures: Figures,
  wraps: Wraps,
) -> Candidate? {
  row = @board.rows[from.row]
  start = row.nails[from.number]
  if not figures.can_end_run(start, wraps) { return none }

  first = try end_at(edit figures, start)
  var best: Candidate? = none, previous = start, room_between = unlimited
  for length in 1..=min(@reach, row.nails.size - 1) {
    nail = row.nail(from.number + direction * length) else break
    if room_between < 1 or @closed_gaps.has(Span.between(previous, nail)) { break }

    if end_at(edit figures, nail) is some(last)
        and purpose_of(first, last) is some(purpose)
        and room_between >= purpose.passes
        and figures.can_end_run(nail, wraps) {
      candidate = Candidate { from, direction, length, purpose }
      if best is not some(found) or candidate.cost() < found.cost() { best = candidate }
      if purpose is :pair_ends { break }
    }

    room_between = min(room_between, wraps.room(nail))
    previous = nail
  }

  best
}

// Returns none for a nail that has none of the color's threads.
fn end_at(edit figures: Figures, nail: NailId) -> End? {
  End { figure: try figures.at(nail), is_loose: figures.degrees.is_loose(nail) }
}

// Returns how a run with these ends would save a winding, or none if it wouldn't.
fn purpose_of(a: End, b: End) -> Purpose? {
  is_one_figure = a.figure.root == b.figure.root
  if a.is_loose and b.is_loose {
    // Pairing a figure's last two ends would only close it into a loop.
    return if is_one_figure and a.figure.loose_end_count == 2 { none } else { :pair_ends }
  }

  if is_one_figure { return none }

  match (a.figure.is_loop(), b.figure.is_loop()) {
    (false, false) => none
    (true, true) => :join_loops
    else => if a.is_loose or b.is_loose { :end_in_loop } else { :visit_loop }
  }
}

fn Ground.run(self, candidate: Candidate) -> Run {
  path = List.filled_by(candidate.length + 1, steps => {
    number = candidate.from.number + candidate.direction * steps
    @board.rows[candidate.from.row].nail(number) else panic("a run stays on its row")
  })

  Run { path, passes: candidate.purpose.passes }
}
