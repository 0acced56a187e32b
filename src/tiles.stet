// Divides a board into the tiles of a template, one for each sheet of paper.
import vectors { vec2 }
import ./board { Board, Point }

// Thousandths of a millimeter. They're whole, so that no rounding error spoils an exact fit.
pub type Microns = Int

pub table Paper | width: Microns | height: Microns {
  a4            | 210_000        | 297_000
  letter        | 215_900        | 279_400
  a3            | 297_000        | 420_000
}

pub const margin = 20_000   // from a tile to the paper's edge
pub const overlap = 10_000  // how far beyond its tile a sheet shows the board

pub data Spot { x: Microns, y: Microns }

pub fn Spot.of(point: Point) -> Spot { Spot { x: measure(point.x), y: measure(point.y) } }

pub fn Spot.point(self) -> Point { vec2(F64(@x) / 1000, F64(@y) / 1000) }

// A level rectangle.
pub data Area { low: Spot, high: Spot }

pub fn measure(millimeters: F64) -> Microns {
  (millimeters * 1000).round().to_int() else panic("off the board")
}

// The grid's columns, or its rows. The nails are from `low` to `high`.
pub data Axis { low: Microns, high: Microns, start: Microns, tile: Microns, count: Int }
  where tile > 0 and count > 0

fn Axis.covering(low: Microns, high: Microns, paper: Microns) -> Axis {
  tile = paper - 2 * margin
  count = max((high - low).ceil_div(tile), 1)

  // An odd micron goes first, so that a nail in the very middle is never short of a line there.
  Axis { low, high, start: low - (count * tile - (high - low)).ceil_div(2), tile, count }
}

pub fn Axis.paper(self) -> Microns { @tile + 2 * margin }

// Where the tile with this index begins.
pub fn Axis.edge(self, index: Int) -> Microns { @start + index * @tile }

// The line between two tiles belongs to the later one. The outer tiles have all that's beyond them.
fn Axis.index_at(self, at: Microns) -> Int { (at - @start).floor_div(@tile).clamp(0, @count - 1) }

fn Axis.far_edge(self, at: Microns) -> Microns {
  before = @edge(@index_at(at))
  if at - before > @tile / 2 { before } else { before + @tile }
}

fn Axis.shows(self, index: Int, at: Microns) -> Bool {
  @edge(index) - overlap <= at <= @edge(index + 1) + overlap
}

// Counted from 0.
pub data Tile { row: Int, column: Int }

pub data Grid { paper: Paper, is_sideways: Bool, across: Axis, down: Axis }

pub fn Grid.around(board: Board, paper: Paper) -> Grid {
  var low = Spot.of(board.nails[0].at), high = low
  for nail in board.nails {
    at = Spot.of(nail.at)
    low = Spot { x: min(low.x, at.x), y: min(low.y, at.y) }
    high = Spot { x: max(high.x, at.x), y: max(high.y, at.y) }
  }

  upright = Grid.covering(low, high, paper, is_sideways: false)
  sideways = Grid.covering(low, high, paper, is_sideways: true)
  if sideways.sheet_count() < upright.sheet_count() { sideways } else { upright }
}

fn Grid.covering(low: Spot, high: Spot, paper: Paper, is_sideways: Bool) -> Grid {
  Grid {
    paper,
    is_sideways,
    across: Axis.covering(low.x, high.x, if is_sideways { paper.height } else { paper.width }),
    down: Axis.covering(low.y, high.y, if is_sideways { paper.width } else { paper.height }),
  }
}

pub fn Grid.sheet_count(self) -> Int { @across.count * @down.count }

// Lists the tiles in reading order.
pub fn Grid.tiles(self) -> List<Tile> {
  List.filled_by(@sheet_count(), index => Tile {
    row: index / @across.count,
    column: index % @across.count,
  })
}

// Sheets are numbered from 1.
pub fn Grid.sheet_number(self, tile: Tile) -> Int { tile.row * @across.count + tile.column + 1 }

pub fn Grid.tile_at(self, at: Spot) -> Tile {
  Tile { row: @down.index_at(at.y), column: @across.index_at(at.x) }
}

// The corner of a spot's tile that's farthest from it.
pub fn Grid.far_corner(self, at: Spot) -> Spot {
  Spot { x: @across.far_edge(at.x), y: @down.far_edge(at.y) }
}

// Whether a spot is in this tile, or near enough to be on its sheet.
pub fn Grid.shows(self, tile: Tile, at: Spot) -> Bool {
  @across.shows(tile.column, at.x) and @down.shows(tile.row, at.y)
}

pub fn Grid.shows_all(self, tile: Tile, area: Area) -> Bool {
  @shows(tile, area.low) and @shows(tile, area.high)
}

// Whether each sheet that has a part of this area in its tile shows all of it. Then it's whole both
// before and after the sheets are cut out and joined.
pub fn Grid.keeps_whole(self, area: Area) -> Bool {
  @shows_all(@tile_at(area.low), area) and @shows_all(@tile_at(area.high), area)
}

// The part of the board that the sheets show.
pub fn Grid.area(self) -> Area {
  Area {
    low: Spot { x: @across.start - overlap, y: @down.start - overlap },
    high: Spot { x: @across.edge(@across.count) + overlap, y: @down.edge(@down.count) + overlap },
  }
}

// Where the top left corner of this tile's sheet lies on the board.
pub fn Grid.paper_corner(self, tile: Tile) -> Spot {
  Spot { x: @across.edge(tile.column) - margin, y: @down.edge(tile.row) - margin }
}

// Measures a spot on the board from that corner.
pub fn Grid.on_paper(self, tile: Tile, at: Spot) -> Spot {
  corner = @paper_corner(tile)
  Spot { x: at.x - corner.x, y: at.y - corner.y }
}
