// The rules for labels that are the template's own. Its sheets share one layout, so that a label
// across a cut joins up.
import vectors { vec2 }
import ../board { Board, NailId, Point, Row }
import ../tiles { Grid, Microns, Spot, Tile, measure }
import ./label { Label, Stance, centered, pointing }
import ./labels { Picture }
import ./numbering { Numbering }
import ./space { Space }

// From one of a row's numbers to the next, and from a ring's last number to 0.
const least_spacing: Microns = 6000

// A name that's longer than this many of its row's steps would crowd out several numbers.
const long_name_steps = 3.0

// A name that points at its tile's edge may take this part of the way there. The rest allows for
// the gap from its nail, so that it stops short of the cut.
const most_of_the_way = 0.9

pub data OnSheets { grid: Grid }

pub OnSheets is Picture {
  fn is_crowded(self, _space: Space, row: Row, step: Int) -> Bool { is_too_short(row, step) }

  fn is_near_zero(self, row: Row, rest: Int) -> Bool { is_too_short(row, rest) }

  // Each tile that has one of the row's own nails names the row, even if none of them is numbered.
  fn parts_of(self, board: Board, row: Numbering) -> List<Numbering> {
    numbered = Set.of(row.numbered)
    blank = Numbering { ..row, numbered: [], unnumbered: [] }
    var parts = Map<Tile, Numbering>()
    for nail in board.rows[row.row].nails {
      if board.nails[nail].places[0].row != row.row { continue }

      edit part = parts.get_or_insert(@grid.tile_at(Spot.of(board.nails[nail].at)), blank)
      if numbered.has(nail) { part.numbered.push(nail) } else { part.unnumbered.push(nail) }
    }

    parts.values()
  }

  fn name_label(self, space: Space, row: Numbering) -> Label {
    nails = row.nails()
    length = space.length_of(row.name_at(space, nails[0], centered[0]))
    is_long = length > long_name_steps * space.board.rows[row.row].spacing(row.step)
    kinds = if is_long { [pointing, centered] } else { [centered, pointing] }
    if @name_with_room(space, row, kinds) is some(label) { return label }

    for nail in nails {
      if @name_on_top(space, row, nail) is some(label) { return label }
    }

    @name_pointing_in(space, row, nails[0])
  }

  // A sheet has more numbers than the preview, and less room at its edges, so they may be pointers.
  fn number_stances(self) -> List<Stance> { centered + pointing }

  fn contains(self, space: Space, label: Label) -> Bool {
    @grid.keeps_whole(label.area(space.board, space.frame))
  }
}

fn is_too_short(row: Row, step: Int) -> Bool {
  step < row.nails.size and measure(row.spacing(step)) < least_spacing
}

// A name that's too long to run along its row points into the tile, across the row if it can.
fn OnSheets.name_pointing_in(self, space: Space, row: Numbering, nail: NailId) -> Label {
  (at, side) = (space.board.nails[nail].at, row.outward_at(space, nail))
  to_corner = @grid.far_corner(Spot.of(at)).point() - at
  to_edge = if side.x.abs() > side.y.abs() {
    vec2(to_corner.x, 0.0)
  } else {
    vec2(0.0, to_corner.y)
  }

  across = name_toward(space, nail, to_edge)
  if @contains(space, across) { across } else { name_toward(space, nail, to_corner) }
}

// A nail's name that runs from it this way, and stops short of the end.
fn name_toward(space: Space, nail: NailId, way: Point) -> Label {
  label = pointing[0].label(nail, has_name: true, way.normalize_or_zero(), space.frame)
  space.moved_in(label).squeezed_into(most_of_the_way * way.length(), space.board, space.frame)
}
