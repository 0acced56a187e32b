// Keeps the nails and the labels so far in a grid of cells, to tell quickly what a label would
// hide.
import vectors { vec2 }
import ../board { Board, NailId, Point }
import ../drawing { Frame, font_size }
import ./label { Label }
import ./patch { Patch }

pub type Space {
  pub readonly board: read Board,
  pub readonly frame: Frame,
  nails_by_cell: Map<(Int, Int), List<NailId>> = Map(),
  labels_by_cell: Map<(Int, Int), List<Patch>> = Map(),
}

pub fn Space.new(board: Board, frame: Frame) -> Space {
  var space = Space { board, frame }
  for id, nail in board.nails {
    space.nails_by_cell.get_or_insert(space.cell(nail.at), []).push(id)
  }

  space
}

pub fn Space.patch_of(self, label: Label) -> Patch { label.patch(@board, @frame) }

pub fn Space.length_of(self, label: Label) -> F64 { label.length(@board, @frame) }

fn Space.cell(self, at: Point) -> (Int, Int) {
  scaled = (at - @frame.corner).map(each => (each / (font_size * @frame.unit)).floor())
  (some(x), some(y)) = (scaled.x.to_int(), scaled.y.to_int()) else panic("off the board")
  (x, y)
}

// Lists the picture's cells that are within `extent` of `center`, each way.
fn Space.cells_near(self, center: Point, extent: Point) -> List<(Int, Int)> {
  (left, top) = @cell((center - extent).max(@frame.corner))
  (right, bottom) = @cell((center + extent).min(@frame.corner + @frame.size))
  var cells = List<(Int, Int)>()
  for x in left..=right {
    for y in top..=bottom { cells.push((x, y)) }
  }

  cells
}

// Tries at least the nails that are within `extent` of `center`, each way.
fn Space.any_nail_near(self, center: Point, extent: Point, is_wanted: fn(NailId) -> Bool) -> Bool {
  @cells_near(center, extent)
    .any(cell => @nails_by_cell.get(cell) is some(nails) and nails.any(is_wanted))
}

pub fn Space.add(edit self, label: Label) {
  patch = @patch_of(label)
  for cell in @cells_near(patch.center, patch.reach()) {
    @labels_by_cell.get_or_insert(cell, []).push(patch)
  }
}

fn Space.has_label_under(self, patch: Patch) -> Bool {
  @cells_near(patch.center, patch.reach()).any(cell => {
    @labels_by_cell.get(cell) is some(labels) and labels.any(label => patch.overlaps(label))
  })
}

// Whether no other nail is as near to this spot.
pub fn Space.is_nearest(self, nail: NailId, at: Point) -> Bool {
  gap = (@board.nails[nail].at - at).length()

  // The margin keeps a rounding error from settling a tie.
  not @any_nail_near(at, vec2(gap, gap), other => {
    other != nail and (@board.nails[other].at - at).length() < gap + 1e-6
  })
}

// Moves a label in until no other nail is as near to it as its own.
pub fn Space.moved_in(self, take label: Label) -> Label {
  while not @is_nearest(label.nail, label.anchor(@board)) { label.offset = label.offset.scale(0.5) }
  label
}

// Whether this patch hides no nail or label.
pub fn Space.is_clear(self, patch: Patch) -> Bool {
  dot = vec2(1.0, 1.0).scale(@frame.mark_radius * @frame.unit)
  hides_nail = @any_nail_near(patch.center, patch.reach() + dot, nail => {
    patch.overlaps(Patch { ..patch, center: @board.nails[nail].at, half_size: dot })
  })

  not hides_nail and not @has_label_under(patch)
}
