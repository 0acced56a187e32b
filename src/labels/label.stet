// One label: its text, where it stands, and how it's drawn.
import markup
import vectors { vec2 }
import ../board { Board, NailId, Point }
import ../drawing { Frame, font_size, number }
import ../tiles { Area, Spot }
import ./patch { Patch }

// A label's text and position both come from its nail, so the two can't disagree. Its anchor is its
// middle, or a pointer's near end.
pub data Label {
  nail: NailId,
  has_name: Bool,
  offset: Point,   // from the nail to the anchor, in millimeters
  heading: Point,  // the way that it runs, with a length of 1
  is_pointer: Bool,
  squeezed_to: F64? = none,  // its length in millimeters, if the picture is too small for it
}

// A way to put a label beside a nail. `gap` is from the nail to the anchor, in the frame's units.
pub data Stance { is_opposite: Bool, gap: F64, is_pointer: Bool }

pub const usual_gap = 24.0

// In each of these, the best comes first.
pub const centered: List<Stance> = on_both_sides(usual_gap, false) + on_both_sides(16, false)
pub const pointing: List<Stance> = on_both_sides(10, true)

fn on_both_sides(gap: F64, is_pointer: Bool) -> List<Stance> {
  [false, true].map(is_opposite => Stance { is_opposite, gap, is_pointer })
}

// `side` goes straight across the nail's row. A pointer runs away from the nail, any other label
// that has the row's name runs along the row, and a number alone is level.
pub fn Stance.label(self, nail: NailId, has_name: Bool, side: Point, frame: Frame) -> Label {
  away = if @is_opposite { side.scale(-1) } else { side }
  heading = if @is_pointer {
    away
  } else if has_name {
    side.perpendicular()
  } else {
    vec2(1.0, 0.0)
  }

  Label { nail, has_name, offset: away.scale(@gap * frame.unit), heading, is_pointer: @is_pointer }
}

pub fn Label.anchor(self, board: Board) -> Point { board.nails[@nail].at + @offset }

pub fn Label.text(self, board: Board) -> Text {
  // It's the nail's name in the instructions, or all of that after the dot.
  spec name = board.name_of(@nail)
  claim if @has_name { result == name } else { name.ends_with("." + result.bytes) }

  if @has_name { board.nail_name(@nail) } else { "{board.nails[@nail].places[0].number}" }
}

// In millimeters. The viewer chooses the font, so this allows for a wide one.
pub fn Label.length(self, board: Board, frame: Frame) -> F64 {
  ems = @text(board).bytes.sum(byte => if byte is 'm' | 'w' | 'A'..='Z' { 1.0 } else { 0.65 })
  @squeezed_to else (ems * font_size * frame.unit)
}

// Shortens a pointer that's longer than `room`.
pub fn Label.squeezed_into(self, room: F64, board: Board, frame: Frame) -> Label {
  if @length(board, frame) <= room { self } else { Label { ..self, squeezed_to: room } }
}

pub fn Label.patch(self, board: Board, frame: Frame) -> Patch {
  (at, length, padding) = (@anchor(board), @length(board, frame), frame.padding * frame.unit)
  Patch {
    center: if @is_pointer { at + @heading.scale(length / 2) } else { at },
    along: @heading,
    half_size: vec2(length + padding, font_size * frame.unit + padding).scale(0.5),
  }
}

// It takes in the label and its nail.
pub fn Label.area(self, board: Board, frame: Frame) -> Area {
  (patch, nail) = (@patch(board, frame), board.nails[@nail].at)
  Area {
    low: Spot.of(nail.min(patch.center - patch.reach())),
    high: Spot.of(nail.max(patch.center + patch.reach())),
  }
}

// `origin` is the point of the board that's drawn at 0,0.
pub fn Label.draw(self, board: Board, origin: Point) -> Html {
  (at, text) = (@anchor(board) - origin, @text(board))
  (x, y) = (number(at.x), number(at.y))
  if not (@is_pointer or @has_name) { return "<text x=\"{x}\" y=\"{y}\">{text}</text>\n" }

  // One that would be upside down is turned around, and a pointer then ends at its nail.
  (anchor, along) = if @heading.x < 0 { ("end", @heading.scale(-1)) } else { ("start", @heading) }
  turn = "rotate({number(along.y.atan2(along.x).to_degrees())} {x} {y})"
  if not @is_pointer {
    return "<text x=\"{x}\" y=\"{y}\" transform=\"{turn}\">{text}</text>\n"
  }

  length = @squeezed_to
    else return "<text x=\"{x}\" y=\"{y}\" transform=\"{turn}\" text-anchor=\"{anchor}\">{text}</text>\n"

  """
    <text x="{x}" y="{y}" transform="{turn}" text-anchor="{anchor}" textLength="{number(length)}" lengthAdjust="spacingAndGlyphs">{text}</text>

    """
}
