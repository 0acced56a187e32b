// Draws the finished board as an SVG, at full size, so that it also serves as a nail template.
import markup
import vectors { vec2 }
import ./board { Board, Point, Row }
import ./design { Color, Design, Thread }
import ./plan { Layer, Plan }

// The part of the board that's shown. Sizes are multiples of `unit`, so that a small board and a
// large one look alike on a screen.
data Frame { corner: Point, size: Point, unit: F64 }

pub fn draw(design: Design, plan: Plan) -> Text {
  frame = frame_around(design.board)
  (x, y) = (number(frame.corner.x), number(frame.corner.y))
  (width, height) = (number(frame.size.x), number(frame.size.y))
  ink = hex(if is_dark(design.background) { 0xc9c7c0 } else { 0x3a3835 })

  var layers = List<Html>()
  for index, layer in plan.layers {
    layers.push(draw_layer(design.board, design.threads[index], layer, frame.unit))
  }

  svg: Html = """
    <svg xmlns="http://www.w3.org/2000/svg" width="{width}mm" height="{height}mm" viewBox="{x} {y} {width} {height}">
    <rect x="{x}" y="{y}" width="{width}" height="{height}" fill="{hex(design.background)}"/>
    {layers}<g fill="{ink}">
    {draw_nails(design.board, frame.unit)}</g>
    <g fill="{ink}" font-family="sans-serif" font-size="{number(14 * frame.unit)}" text-anchor="middle" dominant-baseline="central"
      stroke="{hex(design.background)}" stroke-width="{number(3 * frame.unit)}" stroke-linejoin="round" paint-order="stroke">
    {design.board.rows.flat_map(row => draw_numbers(design.board, row, frame))}</g>
    </svg>

    """
  svg.into_text()
}

fn frame_around(board: Board) -> Frame {
  var low = board.nails[0].at, high = low
  for nail in board.nails {
    low = low.min(nail.at)
    high = high.max(nail.at)
  }

  unit = (high - low).max_abs_component() / 1000
  margin = vec2(1.0, 1.0).scale(60 * unit)
  Frame { corner: low - margin, size: high - low + margin.scale(2), unit }
}

// Each stretch is a slightly transparent line of its own, so that the color builds up where threads
// crowd together along an envelope. Hops are dashed, and knots are small rings.
fn draw_layer(board: Board, thread: Thread, layer: Layer, unit: F64) -> Html {
  var chords = List<Html>(), hops = List<Html>(), knots = List<Html>()
  for winding in layer.windings {
    var from = board.nails[winding.start].at
    knots.push(circle(from, 6 * unit))
    for step in winding.steps {
      to = board.nails[step.to].at
      if step.is_hop { hops.push(line(from, to)) } else { chords.push(line(from, to)) }
      from = to
    }

    knots.push(circle(from, 6 * unit))
  }

  """
    <g stroke="{hex(thread.color)}" stroke-width="{number(1.1 * unit)}" stroke-opacity="0.75" fill="none">
    <title>{thread.name}</title>
    {chords}<g stroke-dasharray="{number(3 * unit)} {number(2 * unit)}">
    {hops}</g>
    <g stroke-width="{number(2 * unit)}" stroke-opacity="1">
    {knots}</g>
    </g>

    """
}

fn draw_nails(board: Board, unit: F64) -> List<Html> {
  board.nails.map(nail => circle(nail.at, 2.2 * unit))
}

// Numbers as many of a row's nails as there's room for, on the side that faces the board's edge.
// The first number has the row's name with it.
fn draw_numbers(board: Board, row: Row, frame: Frame) -> List<Html> {
  spacing = board.distance(row.nails[0], row.nails[1])
  var every_nth = 1
  while F64(every_nth) * spacing < 60 * frame.unit { every_nth = next_round_number(every_nth) }

  // A ring's last number keeps its distance from 0.
  end = if row.shape is :ring(_, _, _) { row.nails.size - every_nth + 1 } else { row.nails.size }
  var labels = List<Html>()
  for index in 0..max(end, 1) by every_nth {
    nail = board.nails[row.nails[index]]
    if nail.places.size > 1 { continue }  // Its rows' numbers would run into each other.

    side = outward(row, nail.at, frame)
    at = nail.at + side.scale(24 * frame.unit)
    (x, y) = (number(at.x), number(at.y))
    if labels.is_empty() {
      turn = "rotate({number(upright_angle(side))} {x} {y})"
      labels.push("<text x=\"{x}\" y=\"{y}\" transform=\"{turn}\">{row.name}.{index}</text>\n")
    } else {
      labels.push("<text x=\"{x}\" y=\"{y}\">{index}</text>\n")
    }
  }

  labels
}

// The angle in degrees at which text on this side of a row runs along it, and isn't upside down.
fn upright_angle(side: Point) -> F64 {
  up = if side.y > 0 { side.scale(-1) } else { side }
  up.x.atan2(-up.y).to_degrees()
}

// Counts 1, 5, 10, 50, 100 and so on.
fn next_round_number(n: Int) -> Int {
  if "{n}".starts_with("1") { n * 5 } else { n * 2 }
}

fn outward(row: Row, at: Point, frame: Frame) -> Point {
  match row.shape {
    :ring(center, _, _) => (at - center).normalize_or_zero()
    :line(from, to) => {
      side = (to - from).perpendicular().normalize_or_zero()
      from_middle = from.mix(to, 0.5) - (frame.corner + frame.size.scale(0.5))
      side.scale(if side.dot(from_middle) < -frame.unit { -1 } else { 1 })
    }
  }
}

fn line(from: Point, to: Point) -> Html {
  "<line x1=\"{number(from.x)}\" y1=\"{number(from.y)}\" x2=\"{number(to.x)}\" y2=\"{number(to.y)}\"/>\n"
}

fn circle(at: Point, radius: F64) -> Html {
  "<circle cx=\"{number(at.x)}\" cy=\"{number(at.y)}\" r=\"{number(radius)}\"/>\n"
}

// Adding zero turns -0 into 0.
fn number(x: F64) -> Text { "{(x * 1000).round() / 1000 + 0}" }

fn hex(color: Color) -> Text { "#{color.hex(6)}" }

fn is_dark(color: Color) -> Bool {
  (red, green, blue) = (color >> 16, (color >> 8) & 0xff, color & 0xff)
  299 * red + 587 * green + 114 * blue < 128_000
}
