// Chooses which nails are numbered, and where their labels stand. What differs between the two
// pictures is in in_preview.stet and on_sheets.stet.
import ../board { Board, NailId, Row }
import ../drawing { Frame }
import ./label { Label, Stance, centered }
import ./numbering { Numbering }
import ./sides
import ./space { Space }

pub trait Picture {
  // Whether numbers that are this many nails apart would be too close.
  is_crowded(self, space: Space, row: Row, step: Int) -> Bool

  // Whether a ring's last number is too near 0, which is `rest` nails on and less than a step.
  is_near_zero(self, row: Row, rest: Int) -> Bool

  // Divides a row into the parts that each need a label with its name.
  parts_of(self, board: Board, row: Numbering) -> List<Numbering>

  // A row is named even where every place would hide something. That name is still whole.
  name_label(self, space: Space, row: Numbering) -> Label

  // The ways to place a row's other labels, with the best first.
  number_stances(self) -> List<Stance>

  // Whether a label would be whole.
  contains(self, space: Space, label: Label) -> Bool
}

// Numbers as many of each row's nails as there's room for. A row's first label has its name.
pub fn choose(board: Board, frame: Frame, picture: any Picture) -> List<Label> {
  var space = Space.new(board, frame), rows = List<Numbering>()
  for index in 0..board.rows.size {
    if numbering_of(picture, space, index) is some(row) { rows.push(row) }
  }

  for index, side in sides.choose(rows.map(row => board.rows[row.row].shape), frame) {
    rows[index].side = side
  }

  parts = rows.flat_map(row => picture.parts_of(board, row))

  // The names go in first, so that no row's numbers crowd out another's name.
  var labels = List<List<Label>>()
  for part in parts {
    name = picture.name_label(space, part)
    space.add(name)
    labels.push([name])
  }

  for stance in picture.number_stances() {
    for index, part in parts {
      add_numbers(picture, part, stance, edit labels[index], edit space)
    }
  }

  labels.flat_map(own => copy own)
}

// A row's own nails are numbered at its round numbers. If other rows name all of those, it's
// numbered at the next nails that are its own.
fn numbering_of(picture: any Picture, space: Space, row_index: Size) -> Numbering? {
  (board, row) = (space.board, space.board.rows[row_index])
  var step = 1
  while picture.is_crowded(space, row, step) { step = next_round_number(step) }

  var numbered = List<NailId>(), unnumbered = List<NailId>()
  for index in 0..row.nails.size by step {
    nearby = row.nails[index..].first_items(step)
    own = nearby.first_where(nail => board.nails[nail].places[0].row == row_index) else continue
    if own == row.nails[index] and not runs_into_zero(picture, row, index, step) {
      numbered.push(own)
    } else {
      unnumbered.push(own)
    }
  }

  if numbered.is_empty() { swap(edit numbered, edit unnumbered) }
  if numbered.is_empty() { none } else { Numbering { row: row_index, step, numbered, unnumbered } }
}

// Counts 1, 5, 10, 50, 100 and so on.
fn next_round_number(n: Int) -> Int {
  if "{n}".starts_with("1") { n * 5 } else { n * 2 }
}

fn runs_into_zero(picture: any Picture, row: Row, number: Int, step: Int) -> Bool {
  rest = row.nails.size - number
  row.shape is :ring(_, _, _) and number > 0 and rest < step and picture.is_near_zero(row, rest)
}

// `labels` has those of this row so far. Where rows lie along each other, every label says its row.
fn add_numbers(
  picture: any Picture,
  row: Numbering,
  stance: Stance,
  edit labels: List<Label>,
  edit space: Space,
) {
  for nail in row.numbered {
    if labels.any(label => label.nail == nail) { continue }

    label = row.label(space, nail, stance, has_name: row.side.lies_along_another)
    if picture.has_room_for(space, label) {
      space.add(label)
      labels.push(label)
    }
  }
}

// Whether the label is inside the picture, hides no nail or label, and can't be taken for another
// nail's.
pub fn Picture.has_room_for(self, space: Space, label: Label) -> Bool {
  patch = space.patch_of(label)
  @contains(space, label) and space.is_clear(patch) and space.is_nearest(label.nail, patch.center)
}

// The first place that has room for a row's name. It tries each kind of stance on all the numbered
// nails, and only then on the others.
pub fn Picture.name_with_room(self, space: Space, row: Numbering, kinds: [List<Stance>]) -> Label? {
  for nails in [row.numbered, row.unnumbered] {
    for stances in kinds {
      for nail in nails {
        for stance in stances {
          label = row.name_at(space, nail, stance)
          if @has_room_for(space, label) { return label }
        }
      }
    }
  }

  none
}

// A row's name in its usual place at this nail, whatever it hides there, if it would be whole.
pub fn Picture.name_on_top(self, space: Space, row: Numbering, nail: NailId) -> Label? {
  label = space.moved_in(row.name_at(space, nail, centered[0]))
  if @contains(space, label) { label } else { none }
}
