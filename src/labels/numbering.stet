// The nails of one row that could have labels.
import ../board { NailId, Point }
import ./label { Label, Stance }
import ./sides { Side }
import ./space { Space }

// A row that's the first of some nail's rows, and so gives that nail its name. On sheets, it's the
// part of such a row that's in one tile.
pub data Numbering {
  row: Size,
  step: Int,  // how many nails it is from one number to the next
  numbered: List<NailId>,
  unnumbered: List<NailId>,  // others that may carry the row's name
  side: Side = Side {},
}

// Lists the nails that may carry the row's name, with the best first.
pub fn Numbering.nails(self) -> List<NailId> { @numbered + @unnumbered }

pub fn Numbering.outward_at(self, space: Space, nail: NailId) -> Point {
  sides.outward(space.board.rows[@row].shape, space.board.nails[nail].at, space.frame)
}

pub fn Numbering.label(self, space: Space, nail: NailId, stance: Stance, has_name: Bool) -> Label {
  on_its_side = Stance { ..stance, is_opposite: stance.is_opposite != @side.is_flipped }
  on_its_side.label(nail, has_name, @outward_at(space, nail), space.frame)
}

pub fn Numbering.name_at(self, space: Space, nail: NailId, stance: Stance) -> Label {
  @label(space, nail, stance, has_name: true)
}
