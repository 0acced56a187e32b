// One label: its text, where it stands, and how it's drawn.
import markup
import vectors { vec2 }
import ../board { Board, NailId, Point }
import ../drawing { Frame, font_size, number }
import ../tiles { Area, Spot }
import ./patch { Patch }

// `gap` is how far a label's middle is from its nail, in the frame's units. A negative one is on
// the row's other side. A pointer has its near end there instead, and runs straight away from the
// nail, unless its label has a heading.
pub data Stance { gap: F64, is_pointer: Bool = false }

// The best comes first.
pub const stances: List<Stance> = [24.0, -24.0, 16.0, -16.0].map(gap => Stance { gap })

// A sheet has more numbers and less room at its edges, so it tries these too.
pub const pointers: List<Stance> = [10.0, -10.0].map(gap => Stance { gap, is_pointer: true })

// A label's text and position both come from its nail, so the two can't disagree. Unless it's a
// pointer, one that has its row's name runs along the row, and a number alone is level.
pub data Label {
  nail: NailId,
  side: Point,
  stance: Stance,
  has_name: Bool,
  heading: Point? = none,
  squeezed_to: F64? = none,  // its length in millimeters, if the picture is too small for it
}

// The way that a pointer runs from its near end.
pub fn Label.direction(self) -> Point {
  @heading else (if @stance.gap < 0 { @side.scale(-1) } else { @side })
}

pub fn Label.at(self, board: Board, frame: Frame) -> Point {
  board.nails[@nail].at + @side.scale(@stance.gap * frame.unit)
}

pub fn Label.text(self, board: Board) -> Text {
  // It's the nail's name in the instructions, or all of that after the dot.
  spec name = board.name_of(@nail)
  claim if @has_name { result == name } else { name.ends_with("." + result.bytes) }

  if @has_name { board.nail_name(@nail) } else { "{board.nails[@nail].places[0].number}" }
}

// In millimeters. The viewer chooses the font, so this allows for a wide one.
pub fn Label.length(self, board: Board, frame: Frame) -> F64 {
  ems = @text(board).bytes.sum(byte => if byte is 'm' | 'w' | 'A'..='Z' { 1.0 } else { 0.65 })
  @squeezed_to else (ems * font_size * frame.unit)
}

pub fn Label.patch(self, board: Board, frame: Frame) -> Patch {
  (at, length, padding) = (@at(board, frame), @length(board, frame), frame.padding * frame.unit)
  half_size = vec2(length + padding, font_size * frame.unit + padding).scale(0.5)
  if @stance.is_pointer {
    return Patch { center: at + @direction().scale(length / 2), along: @direction(), half_size }
  }

  Patch {
    center: at,
    along: if @has_name { @side.perpendicular() } else { vec2(1.0, 0.0) },
    half_size,
  }
}

// It takes in the label and its nail.
pub fn Label.area(self, board: Board, frame: Frame) -> Area {
  (patch, nail) = (@patch(board, frame), board.nails[@nail].at)
  Area {
    low: Spot.of(nail.min(patch.center - patch.reach())),
    high: Spot.of(nail.max(patch.center + patch.reach())),
  }
}

// `origin` is the point of the board that's drawn at 0,0.
pub fn Label.draw(self, board: Board, frame: Frame, origin: Point) -> Html {
  (at, text) = (@at(board, frame) - origin, @text(board))
  (x, y) = (number(at.x), number(at.y))
  if @stance.is_pointer { return @draw_pointer(x, y, text) }
  if not @has_name { return "<text x=\"{x}\" y=\"{y}\">{text}</text>\n" }

  turn = "rotate({number(upright_angle(@side))} {x} {y})"
  "<text x=\"{x}\" y=\"{y}\" transform=\"{turn}\">{text}</text>\n"
}

// It ends at its nail if it would be upside down starting there.
fn Label.draw_pointer(self, x: Str, y: Str, text: Str) -> Html {
  way = @direction()
  (anchor, along) = if way.x < 0 { ("end", way.scale(-1)) } else { ("start", way) }
  turn = "rotate({number(along.y.atan2(along.x).to_degrees())} {x} {y})"
  length = @squeezed_to
    else return "<text x=\"{x}\" y=\"{y}\" transform=\"{turn}\" text-anchor=\"{anchor}\">{text}</text>\n"

  """
    <text x="{x}" y="{y}" transform="{turn}" text-anchor="{anchor}" textLength="{number(length)}" lengthAdjust="spacingAndGlyphs">{text}</text>

    """
}

// The angle in degrees at which text on this side of a row runs along it, and isn't upside down.
fn upright_angle(side: Point) -> F64 {
  up = if side.y > 0 { side.scale(-1) } else { side }
  up.x.atan2(-up.y).to_degrees()
}
