// Draws the nail template, as full-size sheets to tape together, and says what's on them.
import markup
import ./board { Board }
import ./drawing { Frame, font_size }
import ./labels/label { Label }
import ./labels/labels
import ./labels/on_sheets { OnSheets }
import ./plan { Plan }
import ./tiles { Area, Grid, Microns, Spot, Tile, margin }

// A cross's arms end this far from its nail each way, and a ring has this radius.
const mark_size = 700

const type_size = 3.0  // in millimeters

// A nail that's wrapped is one to drive, and any other is spare.
data Mark { at: Spot, is_driven: Bool }

pub type Template { board: read Board, grid: Grid, marks: List<Mark>, labels: List<(Label, Area)> }

pub fn Template.new(board: Board, plan: Plan, grid: Grid) -> Template {
  claim result.grid == grid and result.marks.size == board.nails.size
  claim every nail, mark in result.marks {
    mark.at == Spot.of(board.nails[nail].at) and mark.is_driven == (plan.wraps_on(nail) > 0)
  }

  var marks = board.nails.map(nail => Mark { at: Spot.of(nail.at), is_driven: false })
  for nail in plan.wrapped_nails() { marks[nail].is_driven = true }

  frame = frame_of(grid)
  chosen = labels.choose(board, frame, OnSheets { grid })
  Template { board, grid, marks, labels: chosen.map(label => (label, label.area(board, frame))) }
}

// Its unit goes by the size of the type, and not of the board. A cross reaches 1 mm from its nail,
// and with this padding a pointer fits between numbers of four digits that are 6 mm to each side.
fn frame_of(grid: Grid) -> Frame {
  Area { low, high } = grid.area()
  unit = type_size / font_size
  Frame {
    corner: low.point(),
    size: high.point() - low.point(),
    unit,
    mark_radius: 1 / unit,
    padding: 2,
  }
}

pub fn file_name(grid: Grid, tile: Tile) -> Text { "sheet-{grid.sheet_number(tile)}.svg" }

// What's printed before the instructions. It ends with a blank line.
pub fn Template.summary(self) -> Text {
  Grid { paper, is_sideways, across, down } = @grid
  var counts = Map<Tile, Int>()
  for mark in @marks {
    if mark.is_driven { counts.increment(@grid.tile_at(mark.at)) }
  }

  driven = counts.values().sum()
  width = (across.high - across.low).ceil_div(1000)
  height = (down.high - down.low).ceil_div(1000)
  way = if is_sideways { "sideways" } else { "upright" }
  sheets =
    @grid.tiles().map(tile => "  {file_name(@grid, tile)}: {counts.get(tile) else 0} to drive\n")
  """
    Nails: {driven} to drive and {@marks.size - driven} spare, within {width} by {height} mm
    Template: {paper.name} {way}, {across.count} across and {down.count} down. Print at 100%.
    {sheets.join("")}

    """
}

spec fn written(length: Microns) -> [u8] { "{F64(length) / 1000}".bytes }

// What a sheet has for a nail that's up to 10 mm beyond its tile, which begins 20 mm into the
// paper.
spec fn drawn_mark(grid: Grid, tile: Tile, mark: Mark) -> [u8] {
  x = mark.at.x - (grid.across.start + tile.column * grid.across.tile)
  y = mark.at.y - (grid.down.start + tile.row * grid.down.tile)
  if not (-10_000 <= x <= grid.across.tile + 10_000 and -10_000 <= y <= grid.down.tile + 10_000) {
    return []
  }

  if mark.is_driven { cross_at(x + 20_000, y + 20_000) } else { ring_at(x + 20_000, y + 20_000) }
}

spec fn cross_at(x: Int, y: Int) -> [u8] {
  (left, right, top, bottom) =
    (written(x - 700), written(x + 700), written(y - 700), written(y + 700))
  `<path d="M `
    + left
    + " "
    + top
    + " L "
    + right
    + " "
    + bottom
    + " M "
    + left
    + " "
    + bottom
    + " L "
    + right
    + " "
    + top
    + "\"/>\n"
}

spec fn ring_at(x: Int, y: Int) -> [u8] {
  `<circle cx="` + written(x) + `" cy="` + written(y) + `" r="` + written(700) + "\"/>\n"
}

pub fn Template.draw(self, tile: Tile) -> Text {
  // The nails' marks are all that's between the sheet's fixed parts and its labels.
  claim result
    == open_sheet(@grid, tile).bytes
      + @marks.flat_map(mark => drawn_mark(@grid, tile, mark))
      + @draw_labels(tile).text().bytes

  open_sheet(@grid, tile) + @draw_marks(tile) + @draw_labels(tile).text()
}

// The sheet's place and the bar keep between the 6 mm that's left blank and the nails. Without the
// style, a browser would shrink the sheet to fit inside its own margins. Html can't hold that in an
// SVG, so this is plain text, with only numbers put into it.
fn open_sheet(grid: Grid, tile: Tile) -> Text {
  (width, height) = (mm(grid.across.paper()), mm(grid.down.paper()))
  place = "row {tile.row + 1}, column {tile.column + 1}"
  """
    <svg xmlns="http://www.w3.org/2000/svg" width="{width}mm" height="{height}mm" viewBox="0 0 {width} {height}">
    <style>@page \{ size: {width}mm {height}mm; margin: 0 }</style>
    <rect width="{width}" height="{height}" fill="#ffffff"/>
    <g fill="#000000" font-family="sans-serif" font-size="2.5">
    <text x="{mm(margin)}" y="8.6">sheet {grid.sheet_number(tile)} of {grid.sheet_count()}, {place}</text>
    <rect x="{mm(margin)}" y="{mm(grid.down.paper() - 8200)}" width="100" height="1"/>
    <text x="{mm(margin + 102_000)}" y="{mm(grid.down.paper() - 6800)}">100 mm</text>
    </g>
    <rect x="{mm(margin)}" y="{mm(margin)}" width="{mm(grid.across.tile)}" height="{mm(grid.down.tile)}" fill="none" stroke="#000000" stroke-width="0.1"/>
    <g fill="none" stroke="#000000" stroke-width="0.2">

    """
}

fn Template.draw_marks(self, tile: Tile) -> Text {
  claim result == @marks.flat_map(mark => drawn_mark(@grid, tile, mark))

  var drawn = ""
  for mark in @marks {
    if not @grid.shows(tile, mark.at) { continue }

    at = @grid.on_paper(tile, mark.at)
    drawn.add(if mark.is_driven { cross(at) } else { ring(at) })
  }

  drawn
}

// Ends the marks, draws the labels and closes the sheet. They have no halo, which could hide a
// cross.
fn Template.draw_labels(self, tile: Tile) -> Html {
  origin = @grid.paper_corner(tile).point()
  shown = @labels.filter(((_, area)) => @grid.shows_all(tile, area))
  """
    </g>
    <g fill="#000000" font-family="sans-serif" font-size="{type_size}" text-anchor="middle" dominant-baseline="central">
    {shown.map(((label, _)) => label.draw(@board, origin))}</g>
    </svg>

    """
}

// It's diagonal, so that it stands out where a nail is on the outline.
fn cross(at: Spot) -> Text {
  claim result == cross_at(at.x, at.y)

  (left, right) = (mm(at.x - mark_size), mm(at.x + mark_size))
  (top, bottom) = (mm(at.y - mark_size), mm(at.y + mark_size))
  "<path d=\"M {left} {top} L {right} {bottom} M {left} {bottom} L {right} {top}\"/>\n"
}

fn ring(at: Spot) -> Text {
  claim result == ring_at(at.x, at.y)

  "<circle cx=\"{mm(at.x)}\" cy=\"{mm(at.y)}\" r=\"{mm(mark_size)}\"/>\n"
}

fn mm(length: Microns) -> Text { "{F64(length) / 1000}" }
