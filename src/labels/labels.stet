// Chooses which nails are numbered, in the preview or on a template's sheets, and where their
// labels stand.
import vectors { vec2 }
import ../board { Board, NailId, Point, Row }
import ../drawing { Frame, font_size }
import ../tiles { Grid, Spot, Tile, measure }
import ./label { Label, Stance, centered, pointing }
import ./patch { Patch }
import ./sides { Side }

// A template's sheets share one layout, so that a label across a cut joins up.
pub type Picture = preview | sheets(Grid)

fn Picture.pointers(self) -> List<Stance> {
  if self is :preview { [] } else { pointing }
}

// A row that's the first of some nail's rows, and so gives that nail its name. On sheets, it's the
// part of such a row that's in one tile.
type Numbering {
  row: Size,
  nails: List<NailId>,   // the ones to number
  spares: List<NailId>,  // others that may carry the row's name
  side: Side = Side {},
  labels: List<Label> = [],
}

// Numbers as many of each row's nails as there's room for. A row's first label has its name.
pub fn choose(board: Board, frame: Frame, picture: Picture) -> List<Label> {
  var space = Space.new(board, frame, picture)
  var rows = List<Numbering>()
  for index in 0..board.rows.size {
    if Numbering.of(space, index) is some(numbering) { rows.push(numbering) }
  }

  for index, side in sides.choose(rows.map(each => board.rows[each.row].shape), frame) {
    rows[index].side = side
  }

  if picture is :sheets(grid) { rows = rows.flat_map(each => each.by_tile(board, grid)) }

  // The names go in first, so that no row's numbers crowd out another's name.
  for edit each in rows { each.add(each.name_label(space), edit space) }
  for stance in centered + picture.pointers() {
    for edit each in rows { each.add_numbers(stance, edit space) }
  }

  rows.flat_map(each => copy each.labels)
}

// A row's own nails are numbered at its round numbers. If other rows name all of those, it's
// numbered at the next nails that are its own.
fn Numbering.of(space: Space, row_index: Size) -> Numbering? {
  board = space.board
  row = board.rows[row_index]
  every_nth = space.step(row)
  var nails = List<NailId>(), spares = List<NailId>()
  for index in 0..row.nails.size by every_nth {
    nearby = row.nails[index..].first_items(every_nth)
    own = nearby.first_where(nail => board.nails[nail].places[0].row == row_index) else continue
    if own == row.nails[index] and not space.runs_into_zero(row, index, every_nth) {
      nails.push(own)
    } else {
      spares.push(own)
    }
  }

  if nails.is_empty() { swap(edit nails, edit spares) }
  if nails.is_empty() { none } else { Numbering { row: row_index, nails, spares } }
}

// Each tile that has one of the row's own nails names the row, even if none of them is numbered.
fn Numbering.by_tile(self, board: Board, grid: Grid) -> List<Numbering> {
  numbered = Set.of(@nails)
  blank = Numbering { ..self, nails: [], spares: [] }
  var parts = Map<Tile, Numbering>()
  for nail in board.rows[@row].nails {
    if board.nails[nail].places[0].row != @row { continue }

    edit part = parts.get_or_insert(grid.tile_at(Spot.of(board.nails[nail].at)), blank)
    if numbered.has(nail) { part.nails.push(nail) } else { part.spares.push(nail) }
  }

  parts.values()
}

// Counts 1, 5, 10, 50, 100 and so on.
fn next_round_number(n: Int) -> Int {
  if "{n}".starts_with("1") { n * 5 } else { n * 2 }
}

fn Numbering.label(self, space: Space, nail: NailId, stance: Stance, has_name: Bool) -> Label {
  side = sides.outward(space.board.rows[@row].shape, space.board.nails[nail].at, space.frame)
  Stance { ..stance, is_opposite: stance.is_opposite != @side.is_flipped }.label(
    nail, has_name, side, space.frame,
  )
}

fn Numbering.add(edit self, label: Label, edit space: Space) {
  @labels.push(label)
  space.add(label.patch(space.board, space.frame))
}

// A row is named even where every place would hide something. That name is still whole.
fn Numbering.name_label(self, space: Space) -> Label {
  nails = @nails + @spares
  first = @label(space, nails[0], centered[0], has_name: true)

  // Along the row, a long name would crowd out several numbers.
  row = space.board.rows[@row]
  is_long = first.length(space.board, space.frame) > 3 * row.spacing(space.step(row))
  kinds = if is_long {
    [space.picture.pointers(), centered]
  } else {
    [centered, space.picture.pointers()]
  }

  for some_nails in [@nails, @spares] {
    for choices in kinds {
      if @name_with_room(space, some_nails, choices) is some(label) { return label }
    }
  }

  :sheets(grid) = space.picture else {
    label = space.moved_in(first)
    return if space.contains(label) { label } else { @name_inside_preview(space) }
  }

  for nail in nails {
    label = space.moved_in(@label(space, nail, centered[0], has_name: true))
    if space.contains(label) { return label }
  }

  // It's too long to run along the row, so it points into the tile, across the row if it can.
  at = space.board.nails[first.nail].at
  to_corner = grid.far_corner(Spot.of(at)).point() - at
  to_edge = if first.heading.y.abs() > first.heading.x.abs() {
    vec2(to_corner.x, 0.0)
  } else {
    vec2(0.0, to_corner.y)
  }

  across = space.pointer(first.nail, to_edge)
  if space.contains(across) { across } else { space.pointer(first.nail, to_corner) }
}

// A name that would leave the preview has one end beside its nail, and runs away from the row, or
// level or upright. Being legible comes before hiding nothing.
fn Numbering.name_inside_preview(self, space: Space) -> Label {
  var choices = List<Label>()
  for nail in @nails + @spares {
    for stance in pointing { choices.push(@label(space, nail, stance, has_name: true)) }
    for stance in centered {
      beside = @label(space, nail, Stance { ..stance, is_pointer: true }, has_name: true)
      for heading in [vec2(1.0, 0.0), vec2(-1.0, 0.0), vec2(0.0, 1.0), vec2(0.0, -1.0)] {
        if heading.dot(beside.heading) >= 0 { choices.push(Label { ..beside, heading }) }
      }
    }
  }

  fitted = choices.map(label => space.squeezed_in(space.moved_in(label)))
  longest = fitted.map(label => label.length(space.board, space.frame)).max() else panic("no nails")
  legible = fitted.filter(label => label.length(space.board, space.frame) >= 0.9 * longest)
  legible.first_where(label => space.has_room_for(label))
    else legible.first_where(label => space.is_clear(label.patch(space.board, space.frame)))
    else legible[0]
}

fn Numbering.name_with_room(self, space: Space, nails: [NailId], choices: [Stance]) -> Label? {
  for nail in nails {
    for stance in choices {
      label = @label(space, nail, stance, has_name: true)
      if space.has_room_for(label) { return label }
    }
  }

  none
}

fn Numbering.add_numbers(edit self, stance: Stance, edit space: Space) {
  for nail in copy @nails {
    if @labels.any(label => label.nail == nail) { continue }

    label = @label(space, nail, stance, has_name: @side.lies_along_another)
    if space.has_room_for(label) { @add(label, edit space) }
  }
}

// What's in the picture so far.
type Space {
  board: read Board,
  frame: Frame,
  picture: Picture,
  nails_by_cell: Map<(Int, Int), List<NailId>> = Map(),
  labels_by_cell: Map<(Int, Int), List<Patch>> = Map(),
}

fn Space.new(board: Board, frame: Frame, picture: Picture) -> Space {
  var space = Space { board, frame, picture }
  for id, nail in board.nails {
    space.nails_by_cell.get_or_insert(space.cell(nail.at), []).push(id)
  }

  space
}

// How many nails it is from one of this row's numbers to the next.
fn Space.step(self, row: Row) -> Int {
  var step = 1
  while @is_crowded(row, step) { step = next_round_number(step) }
  step
}

fn Space.is_crowded(self, row: Row, step: Int) -> Bool {
  match @picture {
    :preview => F64(step) * @board.distance(row.nails[0], row.nails[1]) < 60 * @frame.unit
    :sheets(_) => step < row.nails.size and measure(row.spacing(step)) < 6000
  }
}

// A ring's last number keeps its distance from 0. That's a whole step, or on a sheet 6 mm.
fn Space.runs_into_zero(self, row: Row, number: Int, step: Int) -> Bool {
  rest = row.nails.size - number
  row.shape is :ring(_, _, _)
    and number > 0
    and rest < step
    and (@picture is :preview or @is_crowded(row, rest))
}

fn Space.cell(self, at: Point) -> (Int, Int) {
  scaled = (at - @frame.corner).map(each => (each / (font_size * @frame.unit)).floor())
  (some(x), some(y)) = (scaled.x.to_int(), scaled.y.to_int()) else panic("off the board")
  (x, y)
}

// Lists the picture's cells that are within `extent` of `center`, each way.
fn Space.cells_near(self, center: Point, extent: Point) -> List<(Int, Int)> {
  (left, top) = @cell((center - extent).max(@frame.corner))
  (right, bottom) = @cell((center + extent).min(@frame.corner + @frame.size))
  var cells = List<(Int, Int)>()
  for x in left..=right {
    for y in top..=bottom { cells.push((x, y)) }
  }

  cells
}

// Tries at least the nails that are within `extent` of `center`, each way.
fn Space.any_nail_near(self, center: Point, extent: Point, is_wanted: fn(NailId) -> Bool) -> Bool {
  @cells_near(center, extent)
    .any(cell => @nails_by_cell.get(cell) is some(nails) and nails.any(is_wanted))
}

fn Space.add(edit self, label: Patch) {
  for cell in @cells_near(label.center, label.reach()) {
    @labels_by_cell.get_or_insert(cell, []).push(label)
  }
}

fn Space.has_label_under(self, patch: Patch) -> Bool {
  @cells_near(patch.center, patch.reach()).any(cell => {
    @labels_by_cell.get(cell) is some(labels) and labels.any(label => patch.overlaps(label))
  })
}

fn Space.is_nearest(self, nail: NailId, at: Point) -> Bool {
  gap = (@board.nails[nail].at - at).length()

  // The margin keeps a rounding error from settling a tie.
  not @any_nail_near(at, vec2(gap, gap), other => {
    other != nail and (@board.nails[other].at - at).length() < gap + 1e-6
  })
}

// Moves a label in until no other nail is as near to it as its own.
fn Space.moved_in(self, take label: Label) -> Label {
  while not @is_nearest(label.nail, label.anchor(@board)) { label.offset = label.offset.scale(0.5) }
  label
}

// A nail's name that runs from it this way, and stops short of the end.
fn Space.pointer(self, nail: NailId, way: Point) -> Label {
  label = @moved_in(pointing[0].label(nail, has_name: true, way.normalize_or_zero(), @frame))
  room = 0.9 * way.length()
  label.squeezed_into(room, @board, @frame)
}

// Shortens a pointer that would leave the frame.
fn Space.squeezed_in(self, label: Label) -> Label {
  (way, half_frame) = (label.heading, @frame.size.scale(0.5))
  from_middle = label.anchor(@board) - @frame.corner - half_frame
  margin = (font_size / 2 + @frame.padding) * @frame.unit
  room = min(
    distance_to_edge(from_middle.x, way.x, half_frame.x - margin),
    distance_to_edge(from_middle.y, way.y, half_frame.y - margin),
  )
  label.squeezed_into(room, @board, @frame)
}

// How far it is from `at` to `edge` or `-edge`, going at this slant to the axis that they're on.
fn distance_to_edge(at: F64, slant: F64, edge: F64) -> F64 {
  (edge - if slant < 0 { -at } else { at }) / slant.abs()
}

fn Space.contains(self, label: Label) -> Bool {
  match @picture {
    :preview => {
      (patch, half_frame) = (label.patch(@board, @frame), @frame.size.scale(0.5))
      spare = half_frame - (patch.center - @frame.corner - half_frame).abs() - patch.reach()
      min(spare.x, spare.y) >= 0
    }
    :sheets(grid) => grid.keeps_whole(label.area(@board, @frame))
  }
}

// Whether the label is inside the picture, hides no nail or label, and can't be taken for another
// nail's.
fn Space.has_room_for(self, label: Label) -> Bool {
  patch = label.patch(@board, @frame)
  @contains(label) and @is_clear(patch) and @is_nearest(label.nail, patch.center)
}

fn Space.is_clear(self, patch: Patch) -> Bool {
  dot = vec2(1.0, 1.0).scale(@frame.mark_radius * @frame.unit)
  hides_nail = @any_nail_near(patch.center, patch.reach() + dot, nail => {
    patch.overlaps(Patch { ..patch, center: @board.nails[nail].at, half_size: dot })
  })

  not hides_nail and not @has_label_under(patch)
}
