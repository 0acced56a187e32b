// Divides a board into the tiles of a template, one for each sheet of paper.
import vectors { vec2 }
import ./board { Board, Point }

// Thousandths of a millimeter. They're whole, so that no rounding error spoils an exact fit.
pub type Microns = Int

pub table Paper | width: Microns | height: Microns {
  a4            | 210_000        | 297_000
  letter        | 215_900        | 279_400
  a3            | 297_000        | 420_000
}

pub const margin = 20_000   // from a tile to the paper's edge
pub const overlap = 10_000  // how far beyond its tile a sheet shows the board

pub data Spot { x: Microns, y: Microns }

pub fn Spot.of(point: Point) -> Spot { Spot { x: measure(point.x), y: measure(point.y) } }

pub fn Spot.point(self) -> Point { vec2(F64(@x) / 1000, F64(@y) / 1000) }

// A level rectangle.
pub data Area { low: Spot, high: Spot }

pub fn measure(millimeters: F64) -> Microns {
  (millimeters * 1000).round().to_int() else panic("off the board")
}

// The grid's columns, or its rows. The nails are from `low` to `high`.
pub data Axis { low: Microns, high: Microns, start: Microns, tile: Microns, count: Int }
  where tile > 0 and count > 0

// Its tiles are the paper less 20 mm on each side. They cover the nails, one fewer wouldn't, and
// they leave the same room at both ends.
spec fn Axis.fits(self, paper: Microns) -> Bool {
  (before, after) = (@low - @start, @start + @count * @tile - @high)
  @tile == paper - 40_000
    and 0 <= after <= before <= after + 1
    and (@count == 1 or (@count - 1) * @tile < @high - @low)
}

fn Axis.covering(low: Microns, high: Microns, paper: Microns) -> Axis {
  require low <= high
  claim (result.low, result.high) == (low, high) and result.fits(paper)

  tile = paper - 2 * margin
  count = max((high - low).ceil_div(tile), 1)

  // An odd micron goes first, so that a nail in the very middle is never short of a line there.
  Axis { low, high, start: low - (count * tile - (high - low)).ceil_div(2), tile, count }
}

pub fn Axis.paper(self) -> Microns { @tile + 2 * margin }

// Where the tile with this index begins.
pub fn Axis.edge(self, index: Int) -> Microns { @start + index * @tile }

// The line between two tiles belongs to the later one. The outer tiles have all that's beyond them.
fn Axis.index_at(self, at: Microns) -> Int {
  claim @has_in_tile(result, at)

  (at - @start).floor_div(@tile).clamp(0, @count - 1)
}

spec fn Axis.has_in_tile(self, index: Int, at: Microns) -> Bool {
  0 <= index < @count
    and (index == 0 or @start + index * @tile <= at)
    and (index == @count - 1 or at < @start + (index + 1) * @tile)
}

fn Axis.far_edge(self, at: Microns) -> Microns {
  before = @edge(@index_at(at))
  if at - before > @tile / 2 { before } else { before + @tile }
}

fn Axis.shows(self, index: Int, at: Microns) -> Bool {
  @edge(index) - overlap <= at <= @edge(index + 1) + overlap
}

// Counted from 0.
pub data Tile { row: Int, column: Int }

pub data Grid { paper: Paper, is_sideways: Bool, across: Axis, down: Axis }

spec fn Grid.surrounds(self, at: Spot) -> Bool {
  @across.low <= at.x <= @across.high and @down.low <= at.y <= @down.high
}

spec fn Grid.fits(self) -> Bool {
  if @is_sideways {
    @across.fits(@paper.height) and @down.fits(@paper.width)
  } else {
    @across.fits(@paper.width) and @down.fits(@paper.height)
  }
}

pub fn Grid.around(board: Board, paper: Paper) -> Grid {
  claim result.paper == paper and result.fits()
  claim every nail in board.nails { result.surrounds(Spot.of(nail.at)) }

  var low = Spot.of(board.nails[0].at), high = low
  for index, nail in board.nails {
    invariant every done in board.nails[..index] {
      low.x <= Spot.of(done.at).x <= high.x and low.y <= Spot.of(done.at).y <= high.y
    }

    at = Spot.of(nail.at)
    low = Spot { x: min(low.x, at.x), y: min(low.y, at.y) }
    high = Spot { x: max(high.x, at.x), y: max(high.y, at.y) }
  }

  upright = Grid.covering(low, high, paper, is_sideways: false)
  sideways = Grid.covering(low, high, paper, is_sideways: true)
  if sideways.sheet_count() < upright.sheet_count() { sideways } else { upright }
}

fn Grid.covering(low: Spot, high: Spot, paper: Paper, is_sideways: Bool) -> Grid {
  Grid {
    paper,
    is_sideways,
    across: Axis.covering(low.x, high.x, if is_sideways { paper.height } else { paper.width }),
    down: Axis.covering(low.y, high.y, if is_sideways { paper.width } else { paper.height }),
  }
}

pub fn Grid.sheet_count(self) -> Int { @across.count * @down.count }

// Lists the tiles in reading order.
pub fn Grid.tiles(self) -> List<Tile> {
  claim result.size == @across.count * @down.count
  claim every index, tile in result {
    0 <= tile.column < @across.count and tile.row * @across.count + tile.column == index
  }

  List.filled_by(@sheet_count(), index => Tile {
    row: index / @across.count,
    column: index % @across.count,
  })
}

// Sheets are numbered from 1.
pub fn Grid.sheet_number(self, tile: Tile) -> Int { tile.row * @across.count + tile.column + 1 }

pub fn Grid.tile_at(self, at: Spot) -> Tile {
  claim @across.has_in_tile(result.column, at.x) and @down.has_in_tile(result.row, at.y)

  // No nail falls between the sheets, or outside the outline on its own.
  claim if @fits() and @surrounds(at) {
    0 <= at.x - (@across.start + result.column * @across.tile) <= @across.tile
      and 0 <= at.y - (@down.start + result.row * @down.tile) <= @down.tile
  }

  Tile { row: @down.index_at(at.y), column: @across.index_at(at.x) }
}

// The corner of a spot's tile that's farthest from it.
pub fn Grid.far_corner(self, at: Spot) -> Spot {
  Spot { x: @across.far_edge(at.x), y: @down.far_edge(at.y) }
}

// Whether a spot is in this tile, or near enough to be on its sheet.
pub fn Grid.shows(self, tile: Tile, at: Spot) -> Bool {
  @across.shows(tile.column, at.x) and @down.shows(tile.row, at.y)
}

pub fn Grid.shows_all(self, tile: Tile, area: Area) -> Bool {
  @shows(tile, area.low) and @shows(tile, area.high)
}

// Whether each sheet that has a part of this area in its tile shows all of it. Then it's whole both
// before and after the sheets are cut out and joined.
pub fn Grid.keeps_whole(self, area: Area) -> Bool {
  @shows_all(@tile_at(area.low), area) and @shows_all(@tile_at(area.high), area)
}

// The part of the board that the sheets show.
pub fn Grid.area(self) -> Area {
  Area {
    low: Spot { x: @across.start - overlap, y: @down.start - overlap },
    high: Spot { x: @across.edge(@across.count) + overlap, y: @down.edge(@down.count) + overlap },
  }
}

// Where the top left corner of this tile's sheet lies on the board.
pub fn Grid.paper_corner(self, tile: Tile) -> Spot {
  Spot { x: @across.edge(tile.column) - margin, y: @down.edge(tile.row) - margin }
}

// Measures a spot on the board from that corner.
pub fn Grid.on_paper(self, tile: Tile, at: Spot) -> Spot {
  corner = @paper_corner(tile)
  Spot { x: at.x - corner.x, y: at.y - corner.y }
}
