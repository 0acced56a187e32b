// Adds further runs of hops, until no open run would save any color a winding. The first search
// judges a run by the figures at its ends. This one counts every figure that a run meets, since
// the thread can turn off into any of them, and it takes a color's hops as part of its figures.
import ./board { NailId, Place }
import ./design { Design, Span }
import ./figures { Figure, Figures, Run }
import ./hops
import ./route { Route }
import ./wraps { Wraps, most_passes, unlimited }

// One color's threads, as runs are added.
type Web {
  closed_gaps: Set<Span>,
  has_chord: List<Bool>,
  figures: Figures,  // of chords and hops together

  due: Deque<Place> = Deque(),     // where a run that saves a winding may start
  added: List<List<NailId>> = [],  // as in a route's runs
}

// The figures that a run meets. Only the first of each kind is kept, since a second settles it.
type Met {
  first_loop: Size? = none,
  has_two_loops: Bool = false,
  first_open: Size? = none,
  has_four_ends: Bool = false,
}

// A run only takes room that's left, and each color takes all that it can before the next begins.
// This ends, since each run saves a winding. The routes have no needless hops, before or after.
pub fn add_runs(design: Design, edit routes: [Route], edit wraps: Wraps) {
  var webs = List<Web>()
  for newest in 0..routes.size {
    webs.push(Web.new(design, routes[newest]))
    loop {
      take_due_runs(design, edit webs, edit wraps)

      // Leaving out needless hops takes a pass over the board, so it waits until no run is due.
      color = webs.find_where(web => not web.added.is_empty()) else break
      before = copy wraps
      routes[color].add_runs(design.board, webs[color].added, edit wraps)
      webs[color] = Web.new(design, routes[color])
      for nail in wraps.eased_since(before) {
        for edit web in webs { web.look_again_at(design, nail, wraps) }
      }
    }
  }
}

// A knot that's saved can make room for another color's run, and so on all along a row. So each run
// only makes the starts near those knots due, or that would take quadratic time.
fn take_due_runs(design: Design, edit webs: [Web], edit wraps: Wraps) {
  while webs.find_where(web => not web.due.is_empty()) is some(color) {
    run = webs[color].next_run(design, wraps) else continue
    for nail in webs[color].add(run, edit wraps) {
      for edit web in webs { web.look_again_at(design, nail, wraps) }
    }
  }
}

// How many wraps one of a run's nails could take besides the run's own.
pub data Spare { nail: NailId, wraps: Int }

// Lists the runs that would save this color a winding, if knots were lifted off the `eased` nails
// after add_runs had left none. `wraps` leaves out those knots, and `lifted` is the nail of any
// that is this color's. Whatever blocks all of these runs blocks the longer ones too.
pub fn runs_opened(
  design: Design,
  route: Route,
  wraps: Wraps,
  eased: [NailId],
  lifted: NailId?,
) -> List<List<Spare>> {
  var web = Web.new(design, route), runs = List<List<Spare>>()
  if web.due.is_empty() { return runs }

  if lifted is some(nail) { web.figures.untie(nail) }

  web.due.clear()
  for nail in eased { web.look_again_at(design, nail, wraps) }
  for start in Set.of(web.due.map(place => place)) {
    run = web.shortest_run(design, start, wraps) else continue
    runs.push(web.spares_along(run, wraps))

    // A longer run may need less room, if it's only made once.
    if run.passes > 1 and web.shortest_run(design, start, wraps, pass_limit: 1) is some(once) {
      runs.push(web.spares_along(once, wraps))
    }
  }

  runs
}

fn Web.spares_along(edit self, run: Run, wraps: Wraps) -> List<Spare> {
  var spares = List<Spare>()
  for index, nail in run.path {
    needed = if 0 < index < run.path.size - 1 {
      run.passes
    } else {
      @figures.degrees.wraps_to_end_at(nail)
    }

    spares.push(Spare { nail, wraps: @figures.room(nail, wraps) - needed })
  }

  spares
}

fn Web.new(design: Design, route: Route) -> Web {
  degrees = route.figures.degrees
  var web = Web {
    closed_gaps: hops.chords_along_rows(design.board, route.chords),
    has_chord: List.filled_by(degrees.nail_count(), nail => degrees.has(nail)),
    figures: route.figures,
  }

  for path in route.runs { _ = web.figures.join(path) }

  if web.figures.winding_count() > 1 {
    for index, row in design.board.rows {
      for number, nail in row.nails {
        if web.has_chord[nail] { web.due.push_back(Place { row: index, number }) }
      }
    }
  }

  web
}

fn Web.can_end_run(edit self, nail: NailId, wraps: Wraps) -> Bool {
  @has_chord[nail] and @figures.can_end_run(nail, wraps)
}

// Counts the wraps that the run adds and frees. Returns the knots that it saves on nails that were
// too full for a run to pass there and back.
fn Web.add(edit self, run: Run, edit wraps: Wraps) -> List<NailId> {
  var eased = List<NailId>()
  for nail in run.path {
    if @figures.tie_of(nail) is some(tie) and wraps.room(tie) < most_passes {
      eased.push_unique(tie)
    }
  }

  _ = @figures.add_run(run, stops: run.path, edit wraps)
  @added.grow_by(run.passes, run.path)
  eased
}

// Makes every start due from which a run could come to this nail.
fn Web.look_again_at(edit self, design: Design, nail: NailId, wraps: Wraps) {
  for place in design.board.nails[nail].places {
    row = design.board.rows[place.row]
    for steps in 0..=min(design.reach, row.nails.size - 1) {
      start = row.nail(place.number - steps) else break
      @due.push_back(Place { ..place, number: (place.number - steps).floor_mod(row.nails.size) })
      if steps > 0 and @figures.room(start, wraps) < 1 { break }
    }
  }
}

// A start stays due for as long as it has a run.
fn Web.next_run(edit self, design: Design, wraps: Wraps) -> Run? {
  loop {
    if @shortest_run(design, try @due.first(), wraps) is some(run) { return run }

    _ = @due.pop_front()
  }
}

// The shortest open run that saves a winding, from here toward the row's higher numbers. It never
// closes a winding into a loop, which would need room for a knot: that saves nothing unless it
// passes another loop, and then a shorter run ends there.
fn Web.shortest_run(
  edit self,
  design: Design,
  from: Place,
  wraps: Wraps,
  pass_limit: Size = most_passes,
) -> Run? {
  row = design.board.rows[from.row]
  start = row.nails[from.number]
  if not @can_end_run(start, wraps) { return none }

  var met = Met {}, path: List<NailId> = [start], room_between = unlimited
  if @figures.at(start) is some(figure) { met.add(figure) }
  for length in 1..=min(design.reach, row.nails.size - 1) {
    nail = row.nail(from.number + length) else break
    if room_between < 1 or @closed_gaps.has(Span.between(path[length - 1], nail)) { break }

    path.push(nail)
    if @figures.at(nail) is some(figure) { met.add(figure) }
    if met.passes_to_save(@figures.degrees.is_loose(start), @figures.degrees.is_loose(nail))
          is some(passes)
        and passes <= min(room_between, pass_limit)
        and @can_end_run(nail, wraps) {
      return Run { path, passes }
    }

    room_between = min(room_between, @figures.room(nail, wraps))
  }

  none
}

fn Met.add(edit self, figure: Figure) {
  if figure.is_loop() {
    if @first_loop is none { @first_loop = figure.root }
    if @first_loop != figure.root { @has_two_loops = true }
  } else {
    if @first_open is none { @first_open = figure.root }
    if @first_open != figure.root or figure.loose_end_count > 2 { @has_four_ends = true }
  }
}

// How often the thread has to go along a run to save a winding, or none if it can't. The figures
// that it meets become one, which takes a winding for every two loose ends, so each loop saves its
// own. One pass pairs the loose ends that it stops at and makes new ones elsewhere, and two move
// none.
fn Met.passes_to_save(self, is_first_loose: Bool, is_last_loose: Bool) -> Size? {
  if @has_two_loops { return 1 }
  if @first_loop is not none and @first_open is not none {
    return if is_first_loose or is_last_loose { 1 } else { 2 }
  }

  if @has_four_ends and is_first_loose and is_last_loose { 1 } else { none }
}
