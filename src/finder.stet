// Finds the open runs that would save one color a winding, as README.md defines them. hops.stet
// judges a run by the figures at its ends. This counts every figure that a run meets, since the
// thread can turn off into any of them, and it takes the color's hops as part of its figures.
import ./board { NailId, Place }
import ./design { Design, Span }
import ./figures { Figure, Figures, Run }
import ./hops
import ./route { Route }
import ./wraps { Wraps, most_passes, unlimited }

pub type Finder {
  closed_gaps: Set<Span>,
  has_chord: List<Bool>,
  pub figures: Figures,  // of chords and hops together
}

// The figures that a run meets. Only the first of each kind is kept, since a second settles it.
type Met {
  first_loop: Size? = none,
  has_two_loops: Bool = false,
  first_open: Size? = none,
  has_four_ends: Bool = false,
}

pub fn Finder.new(design: Design, route: Route) -> Finder {
  degrees = route.figures.degrees
  var figures = route.figures
  for path in route.runs { _ = figures.join(path) }

  Finder {
    closed_gaps: hops.chords_along_rows(design.board, route.chords),
    has_chord: List.filled_by(degrees.nail_count(), nail => degrees.has(nail)),
    figures,
  }
}

pub fn Finder.has_winding_to_save(self) -> Bool { @figures.winding_count() > 1 }

// Passes on every place that a run could go from.
pub fn Finder.each_origin(self, design: Design, add: fn(Place)) {
  for index, row in design.board.rows {
    for number, nail in row.nails {
      if @has_chord[nail] { add(Place { row: index, number }) }
    }
  }
}

// Passes on every place from which a run could come to this nail.
pub fn Finder.each_origin_near(
  edit self,
  design: Design,
  nail: NailId,
  wraps: Wraps,
  add: fn(Place),
) {
  for place in design.board.nails[nail].places {
    row = design.board.rows[place.row]
    for steps in 0..=min(design.reach, row.nails.size - 1) {
      origin = row.nail(place.number - steps) else break
      add(Place { ..place, number: (place.number - steps).floor_mod(row.nails.size) })
      if steps > 0 and @figures.room(origin, wraps) < 1 { break }
    }
  }
}

// The shortest open run that saves a winding, from here toward the row's higher numbers. It never
// closes a winding into a loop, which would need room for a knot: that saves nothing unless it
// passes another loop, and then a shorter run ends there.
pub fn Finder.shortest_run(
  edit self,
  design: Design,
  from: Place,
  wraps: Wraps,
  pass_limit: Size = most_passes,
) -> Run? {
  row = design.board.rows[from.row]
  origin = row.nails[from.number]
  if not @can_end_run(origin, wraps) { return none }

  is_first_loose = @figures.degrees.is_loose(origin)
  var met = Met {}, path: List<NailId> = [origin], room_between = unlimited
  if @figures.at(origin) is some(figure) { met.add(figure) }
  for length in 1..=min(design.reach, row.nails.size - 1) {
    nail = row.nail(from.number + length) else break
    if room_between < 1 or @closed_gaps.has(Span.between(path[length - 1], nail)) { break }

    path.push(nail)
    if @figures.at(nail) is some(figure) { met.add(figure) }
    if met.passes_to_save(is_first_loose, @figures.degrees.is_loose(nail)) is some(passes)
        and passes <= min(room_between, pass_limit)
        and @can_end_run(nail, wraps) {
      return Run { path, passes }
    }

    room_between = min(room_between, @figures.room(nail, wraps))
  }

  none
}

fn Finder.can_end_run(edit self, nail: NailId, wraps: Wraps) -> Bool {
  @has_chord[nail] and @figures.can_end_run(nail, wraps)
}

fn Met.add(edit self, figure: Figure) {
  if figure.is_loop() {
    if @first_loop is none { @first_loop = figure.root }
    if @first_loop != figure.root { @has_two_loops = true }
  } else {
    if @first_open is none { @first_open = figure.root }
    if @first_open != figure.root or figure.loose_end_count > 2 { @has_four_ends = true }
  }
}

// How often the thread has to go along a run to save a winding, or none if it can't. The figures
// that it meets become one, which takes a winding for every two loose ends, so each loop saves its
// own. One pass pairs the loose ends that it stops at and makes new ones elsewhere, and two move
// none.
fn Met.passes_to_save(self, is_first_loose: Bool, is_last_loose: Bool) -> Size? {
  if @has_two_loops { return 1 }
  if @first_loop is not none and @first_open is not none {
    return if is_first_loose or is_last_loose { 1 } else { 2 }
  }

  if @has_four_ends and is_first_loose and is_last_loose { 1 } else { none }
}
