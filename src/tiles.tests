import ./design_file

fn grid_of(design: Str, paper: Paper = :a4) -> Grid {
  Grid.around(design_file.read_design(design).board, paper)
}

// Tells how the paper lies, and how many sheets there are across and down.
fn layout(width: Str, height: Str, paper: Paper = :a4) -> (Bool, Int, Int) {
  grid = grid_of("line row 2 from 0,0 to {width},{height}", paper)
  (grid.is_sideways, grid.across.count, grid.down.count)
}

test "an exact fit fits, and a thousandth of a millimeter more doesn't" {
  expect layout("170", "257") == (false, 1, 1)
  expect layout("170.0004", "257") == (false, 1, 1)
  expect layout("170.001", "257") == (false, 2, 1)
  expect layout("170", "257.001") == (false, 1, 2)
  expect layout("527.7", "718.2", :letter) == (false, 3, 3)
  expect layout("514", "760", :a3) == (false, 2, 2)
}

test "the paper lies sideways only if that takes fewer sheets" {
  expect layout("100", "100") == (false, 1, 1)
  expect layout("200", "200") == (false, 2, 1)
  expect layout("257", "170") == (true, 1, 1)
  expect layout("25700", "0") == (true, 100, 1)
}

test "the grid is centered on the nails" {
  grid = grid_of("ring rim 12 radius 100 at 1000,-40")
  expect (grid.across.start, grid.down.start) == (830_000, -168_500)
  expect grid.on_paper(Tile { row: 0, column: 1 }, Spot { x: 1_100_000, y: -40_000 })
    == Spot { x: 120_000, y: 148_500 }
}

test "a spot on a line is in the right-hand or lower tile, if there is one" {
  grid = grid_of("line row 2 from 0,0 to 340,514")
  sheets = [(0, 0), (169_999, 256_999), (170_000, 0), (0, 257_000), (340_000, 514_000)].map(
    ((x, y)) => grid.sheet_number(grid.tile_at(Spot { x, y }))
  )
  expect sheets == [1, 1, 2, 3, 4]
}

test "a nail in the very middle is on the line, wherever the ring is" (shift: i16) {
  board = design_file.read_design("ring rim 6 radius 100 at {F64(shift) / 10_000},0").board
  expect Grid.around(board, :a4).tile_at(Spot.of(board.nails[0].at)) == Tile { row: 0, column: 1 }
}

test "tiles are numbered in reading order" {
  grid = grid_of("line row 2 from 0,0 to 510,514")
  expect grid.tiles().map(tile => (grid.sheet_number(tile), tile.row, tile.column))
    == [(1, 0, 0), (2, 0, 1), (3, 0, 2), (4, 1, 0), (5, 1, 1), (6, 1, 2)]
}

test "a sheet shows 10 mm beyond its tile" {
  (grid, tile) = (grid_of("line row 2 from 0,0 to 340,514"), Tile { row: 1, column: 0 })
  expect grid.shows(tile, Spot { x: 180_000, y: 247_000 })
  expect not grid.shows(tile, Spot { x: 180_001, y: 247_000 })
  expect not grid.shows(tile, Spot { x: 180_000, y: 246_999 })
}
