// Draws the finished board as an SVG, at full size.
import markup
import vectors { vec2 }
import ./board { Board, NailId, Point }
import ./design { Color, Design, Thread }
import ./drawing { Frame, font_size, number }
import ./labels/in_preview { InPreview }
import ./labels/labels
import ./plan { Layer, Plan }
import ./winding { Winding }

const halo_width = 3.0  // of the outline that sets a label off from the threads
const nail_radius = 2.2
const margin_width = 60.0  // around the nails, for their labels

// A coordinate as it's written, to a thousandth of a millimeter.
spec fn written(x: F64) -> [u8] { "{(x * 1000).round() / 1000 + 0}".bytes.html_escaped() }

spec fn line_between(board: Board, from: NailId, to: NailId) -> [u8] {
  opaque

  (some(a), some(b)) =
    (board.nails.get(min(from, to)), board.nails.get(max(from, to))) else return []
  `<line x1="`
    + written(a.at.x)
    + `" y1="`
    + written(a.at.y)
    + `" x2="`
    + written(b.at.x)
    + `" y2="`
    + written(b.at.y)
    + "\"/>\n"
}

// A line for this step of a winding if it's of this kind, between its nail and the one before.
spec fn step_line(board: Board, winding: Winding, index: Int, is_hop: Bool) -> [u8] {
  step = winding.steps.get(index) else return []
  if step.is_hop != is_hop { return [] }

  line_between(board, winding.steps.get(index - 1)?.to else winding.start, step.to)
}

spec fn winding_lines(board: Board, winding: Winding, is_hop: Bool) -> [u8] {
  range_list(0, winding.steps.size).flat_map(index => step_line(board, winding, index, is_hop))
}

spec fn lines(board: Board, layer: Layer, is_hop: Bool) -> [u8] {
  layer.windings.flat_map(winding => winding_lines(board, winding, is_hop))
}

spec fn ring_around(board: Board, nail: NailId, unit: F64) -> [u8] {
  opaque

  at = board.nails.get(nail)?.at else return []
  `<circle cx="` + written(at.x) + `" cy="` + written(at.y) + `" r="` + written(6 * unit) + "\"/>\n"
}

// A ring around the first nail that the instructions list for a winding, and one around the last.
spec fn winding_knots(board: Board, winding: Winding, unit: F64) -> [u8] {
  last = winding.steps.last()?.to else winding.start
  ring_around(board, winding.start, unit) + ring_around(board, last, unit)
}

spec fn knot_rings(board: Board, layer: Layer, unit: F64) -> [u8] {
  layer.windings.flat_map(winding => winding_knots(board, winding, unit))
}

spec fn source(parts: [Html]) -> [u8] { parts.flat_map(part => part.text().bytes) }

pub fn draw(design: Design, plan: Plan) -> Text {
  // Only the layers depend on the plan.
  spec whole = frame_around(design.board)
  claim result
    == draw_backdrop(design, whole).text().bytes
      + source(draw_layers(design, plan, whole.unit))
      + draw_nails_and_labels(design, whole).text().bytes

  frame = frame_around(design.board)
  picture(
    draw_backdrop(design, frame),
    draw_layers(design, plan, frame.unit),
    draw_nails_and_labels(design, frame),
  )
}

fn picture(backdrop: Html, layers: [Html], nails: Html) -> Text {
  claim result == backdrop.text().bytes + source(layers) + nails.text().bytes

  svg: Html = "{backdrop}{layers}{nails}"
  svg.into_text()
}

// Opens the picture.
fn draw_backdrop(design: Design, frame: Frame) -> Html {
  (x, y) = (number(frame.corner.x), number(frame.corner.y))
  (width, height) = (number(frame.size.x), number(frame.size.y))
  """
    <svg xmlns="http://www.w3.org/2000/svg" width="{width}mm" height="{height}mm" viewBox="{x} {y} {width} {height}">
    <rect x="{x}" y="{y}" width="{width}" height="{height}" fill="{hex(design.background)}"/>

    """
}

// Draws the nails and their numbers, and closes the picture.
fn draw_nails_and_labels(design: Design, frame: Frame) -> Html {
  ink = hex(if is_dark(design.background) { 0xc9c7c0 } else { 0x3a3835 })
  """
    <g fill="{ink}">
    {draw_nails(design.board, frame.unit)}</g>
    <g fill="{ink}" font-family="sans-serif" font-size="{number(font_size * frame.unit)}" text-anchor="middle" dominant-baseline="central"
      stroke="{hex(design.background)}" stroke-width="{number(halo_width * frame.unit)}" stroke-linejoin="round" paint-order="stroke">
    {draw_numbers(design.board, frame)}</g>
    </svg>

    """
}

// Its unit goes by the board's size, so that a small board and a large one look alike on a screen.
fn frame_around(board: Board) -> Frame {
  var low = board.nails[0].at, high = low
  for nail in board.nails {
    low = low.min(nail.at)
    high = high.max(nail.at)
  }

  unit = (high - low).max_abs_component() / 1000
  margin = vec2(1.0, 1.0).scale(margin_width * unit)
  Frame {
    corner: low - margin,
    size: high - low + margin.scale(2),
    unit,
    mark_radius: nail_radius,
    padding: halo_width,
  }
}

fn draw_layers(design: Design, plan: Plan, unit: F64) -> List<Html> {
  claim result.size == plan.layers.size <= design.threads.size
  claim every index, layer in plan.layers {
    identical(result[index], draw_layer(design.board, design.threads[index], layer, unit))
  }

  var groups = List<Html>()
  for index, layer in plan.layers {
    groups.push(draw_layer(design.board, design.threads[index], layer, unit))
  }

  groups
}

fn draw_layer(board: Board, thread: Thread, layer: Layer, unit: F64) -> Html {
  // A color's group has a solid line for each of its chords, and a dashed one for each hop.
  claim result.text()
    == open_color(thread, unit).text().bytes
      + lines(board, layer, is_hop: false)
      + open_dashes(unit).text().bytes
      + lines(board, layer, is_hop: true)
      + "</g>\n"
      + draw_knots(board, layer, unit).text().bytes
      + "</g>\n"

  chords = draw_lines(board, layer, is_hop: false)
  hops = draw_lines(board, layer, is_hop: true)
  group(open_color(thread, unit), chords, open_dashes(unit), hops, draw_knots(board, layer, unit))
}

fn group(color: Html, chords: [Html], dashes: Html, hops: [Html], knots: Html) -> Html {
  claim result.text()
    == color.text().bytes
      + source(chords)
      + dashes.text().bytes
      + source(hops)
      + "</g>\n"
      + knots.text().bytes
      + "</g>\n"

  "{color}{chords}{dashes}{hops}</g>\n{knots}</g>\n"
}

// Each stretch is a slightly transparent line of its own, so that the color builds up where threads
// crowd together along an envelope.
fn open_color(thread: Thread, unit: F64) -> Html {
  """
    <g stroke="{hex(thread.color)}" stroke-width="{number(1.1 * unit)}" stroke-opacity="0.75" fill="none">
    <title>{thread.name}</title>

    """
}

fn open_dashes(unit: F64) -> Html {
  "<g stroke-dasharray=\"{number(3 * unit)} {number(2 * unit)}\">\n"
}

fn draw_lines(board: Board, layer: Layer, is_hop: Bool) -> List<Html> {
  claim source(result) == lines(board, layer, is_hop)

  var drawn = List<Html>()
  for winding in layer.windings {
    spec before = source(drawn)
    nails = winding.nails()
    for index, step in winding.steps {
      invariant source(drawn)
        == before + range_list(0, index).flat_map(each => step_line(board, winding, each, is_hop))

      if step.is_hop == is_hop { drawn.push(line(board, nails[index], step.to)) }
    }
  }

  drawn
}

fn open_knots(unit: F64) -> Html {
  "<g stroke-width=\"{number(2 * unit)}\" stroke-opacity=\"1\">\n"
}

// Knots are small rings.
fn draw_knots(board: Board, layer: Layer, unit: F64) -> Html {
  claim result.text() == open_knots(unit).text().bytes + knot_rings(board, layer, unit) + "</g>\n"

  closed(open_knots(unit), draw_rings(board, layer, unit))
}

fn closed(opening: Html, parts: [Html]) -> Html {
  claim result.text() == opening.text().bytes + source(parts) + "</g>\n"

  "{opening}{parts}</g>\n"
}

fn draw_rings(board: Board, layer: Layer, unit: F64) -> List<Html> {
  claim source(result) == knot_rings(board, layer, unit)

  var rings = List<Html>()
  for index, winding in layer.windings {
    invariant source(rings)
      == layer.windings[..index].flat_map(done => winding_knots(board, done, unit))

    rings.push(draw_knot(board, winding.start, unit))
    rings.push(draw_knot(board, winding.end(), unit))
  }

  rings
}

fn draw_knot(board: Board, nail: NailId, unit: F64) -> Html {
  claim result.text() == ring_around(board, nail, unit)

  circle(board.nails[nail].at, 6 * unit)
}

fn draw_nails(board: Board, unit: F64) -> List<Html> {
  board.nails.map(nail => circle(nail.at, nail_radius * unit))
}

fn draw_numbers(board: Board, frame: Frame) -> List<Html> {
  labels.choose(board, frame, InPreview {}).map(label => label.draw(board, Point.zero()))
}

// It starts at the same nail whichever way it's wound. Otherwise a hop there and back would fill
// its own spaces with dashes, and look like a chord.
fn line(board: Board, from: NailId, to: NailId) -> Html {
  claim result.text() == line_between(board, from, to)

  (a, b) = (board.nails[min(from, to)].at, board.nails[max(from, to)].at)
  "<line x1=\"{number(a.x)}\" y1=\"{number(a.y)}\" x2=\"{number(b.x)}\" y2=\"{number(b.y)}\"/>\n"
}

fn circle(at: Point, radius: F64) -> Html {
  "<circle cx=\"{number(at.x)}\" cy=\"{number(at.y)}\" r=\"{number(radius)}\"/>\n"
}

fn hex(color: Color) -> Text { "#{color.hex(6)}" }

fn is_dark(color: Color) -> Bool {
  (red, green, blue) = (color >> 16, (color >> 8) & 0xff, color & 0xff)
  299 * red + 587 * green + 114 * blue < 128_000
}
