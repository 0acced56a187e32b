// The rules for labels that are the preview's own.
import vectors { vec2 }
import ../board { Board, Row }
import ../drawing { font_size }
import ./label { Label, Stance, centered, pointing }
import ./labels { Picture }
import ./numbering { Numbering }
import ./space { Space }

// From one of a row's numbers to the next, in the frame's units. That's the width of about six
// digits, so level numbers stand well apart.
const least_spacing = 60.0

// A name may be squeezed to this part of the most length that it could have, to find a better
// place.
const least_legible_part = 0.9

const level_or_upright = [vec2(1.0, 0.0), vec2(-1.0, 0.0), vec2(0.0, 1.0), vec2(0.0, -1.0)]

pub data InPreview {}

pub InPreview is Picture {
  fn is_crowded(self, space: Space, row: Row, step: Int) -> Bool {
    F64(step) * space.board.distance(row.nails[0], row.nails[1]) < least_spacing * space.frame.unit
  }

  // A ring's last number keeps a whole step from 0.
  fn is_near_zero(self, _row: Row, _rest: Int) -> Bool { true }

  fn parts_of(self, _board: Board, row: Numbering) -> List<Numbering> { [row] }

  fn name_label(self, space: Space, row: Numbering) -> Label {
    @name_with_room(space, row, [centered])
      else @name_on_top(space, row, row.numbered[0])
      else @name_pointing_in(space, row)
  }

  fn number_stances(self) -> List<Stance> { centered }

  fn contains(self, space: Space, label: Label) -> Bool {
    (patch, half_frame) = (space.patch_of(label), space.frame.size.scale(0.5))
    to_edges = half_frame - (patch.center - space.frame.corner - half_frame).abs() - patch.reach()
    min(to_edges.x, to_edges.y) >= 0
  }
}

// A name that would leave the preview is its only kind of pointer. Being legible comes before
// hiding nothing.
fn InPreview.name_pointing_in(self, space: Space, row: Numbering) -> Label {
  fitted = pointers_for(space, row).map(each => {
    label = space.moved_in(each)
    label.squeezed_into(room_to_edge(space, label), space.board, space.frame)
  })

  longest = fitted.map(label => space.length_of(label)).max() else panic("no nails")
  legible = fitted.filter(label => space.length_of(label) >= least_legible_part * longest)
  legible.first_where(label => @has_room_for(space, label))
    else legible.first_where(label => space.is_clear(space.patch_of(label)))
    else legible[0]
}

// Each has one end beside a nail, and runs away from the row, or level or upright.
fn pointers_for(space: Space, row: Numbering) -> List<Label> {
  var choices = List<Label>()
  for nail in row.nails() {
    for stance in pointing { choices.push(row.name_at(space, nail, stance)) }
    for stance in centered {
      away = row.name_at(space, nail, Stance { ..stance, is_pointer: true })
      for heading in level_or_upright {
        if heading.dot(away.heading) >= 0 { choices.push(Label { ..away, heading }) }
      }
    }
  }

  choices
}

// How long a pointer can be, and stay in the frame.
fn room_to_edge(space: Space, label: Label) -> F64 {
  half_frame = space.frame.size.scale(0.5)
  from_middle = label.anchor(space.board) - space.frame.corner - half_frame
  margin = (font_size / 2 + space.frame.padding) * space.frame.unit
  min(
    distance_to_edge(from_middle.x, label.heading.x, half_frame.x - margin),
    distance_to_edge(from_middle.y, label.heading.y, half_frame.y - margin),
  )
}

// How far it is from `at` to `edge` or `-edge`, going at this slant to the axis that they're on.
fn distance_to_edge(at: F64, slant: F64, edge: F64) -> F64 {
  (edge - if slant < 0 { -at } else { at }) / slant.abs()
}
