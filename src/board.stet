// The board: rows of numbered nails, and where each nail stands. Lengths are in millimeters.
import math { tau }
import vectors { vec2 }
import ./page { is_word }

pub type Point = vectors.Vec2<F64>

// An index into `Board.nails`.
pub type NailId = Size

// Nails that are closer than this would be in the same hole, so they're one nail.
pub const same_hole = 0.5

// A row's nails are at least this far apart, so that no two of them are close to the same hole.
const least_spacing = 2 * same_hole

pub type Shape =
  | line(from: Point, to: Point)
  // Nail 0 is `turn` degrees clockwise from the top, and the numbers go on clockwise.
  | ring(center: Point, radius: F64, turn: F64)

pub type NailCount = Int where it >= 2

// The most wraps that a nail should take.
pub type WrapLimit = Int where it >= 0

// It has nothing that could be misread in a nail's name, such as ~rim.7.
pub type RowName = Text where it.bytes.all(byte => not byte.is_space() and byte is not '.' | '~')

pub data Row { name: RowName, shape: Shape, nails: List<NailId>, limit: WrapLimit? }
  where nails.size >= 2

// One of a nail's numbers. A nail where rows meet has a number in each.
pub data Place { row: Size, number: Size }

pub data Nail { at: Point, places: List<Place>, own_limit: WrapLimit? = none }

fn Nail.is_in(self, row: Size) -> Bool { @places.any(place => place.row == row) }

pub type Board {
  pub readonly rows: List<Row> = [],
  pub readonly nails: List<Nail> = [],
  nails_by_cell: Map<(Int, Int), List<NailId>> = Map(),
}
  claim places_match_rows(@rows, @nails)
  claim every row in @rows { stands_in_order(row, @nails) }
  claim every row in @rows { row.nails.all_distinct(nail => nail) }
  claim @rows.all_distinct(row => row.name)

// Every nail is in a row, and its places are just those where the rows list it.
spec fn places_match_rows(rows: [Row], nails: [Nail]) -> Bool {
  (every index, row in rows {
    every number, nail in row.nails {
      nail < nails.size and nails[nail].places.has(Place { row: index, number })
    }
  })
    and every id, nail in nails {
      nail.places.size > 0 and every place in nail.places { is_at(rows, place, id) }
    }
}

pub spec fn is_at(rows: [Row], place: Place, nail: NailId) -> Bool {
  place.row < rows.size
    and place.number < rows[place.row].nails.size
    and rows[place.row].nails[place.number] == nail
}

// Each of a row's nails stands where the row's shape puts its number. So nails that are next to
// each other in the list are neighbors on the board.
spec fn stands_in_order(row: Row, nails: [Nail]) -> Bool {
  every number, nail in row.nails {
    nail < nails.size and stands_at(nails[nail].at, row.shape.point(number, row.nails.size))
  }
}

spec fn stands_at(nail: Point, point: Point) -> Bool {
  identical(nail, point) or (nail - point).length() < 0.5
}

pub table RowError | message: Str {
  name_taken       | "there's already a row with this name"
  crowded          | "these nails would be less than 1 mm apart"
}

pub fn Board.new() -> Board { Board {} }

fn Shape.point(self, number: Int, count: NailCount) -> Point {
  match self {
    :line(from, to) => from.mix(to, F64(number) / F64(count - 1))
    :ring(center, radius, turn) => {
      angle = turn.to_radians() + tau * F64(number) / F64(count)
      center + vec2(angle.sin(), -angle.cos()).scale(radius)
    }
  }
}

// How far it is in a straight line to the nail that's this many along, where the shape puts them.
pub fn Row.spacing(self, step: Int) -> F64 {
  (@shape.point(step, @nails.size) - @shape.point(0, @nails.size)).length()
}

// Returns the nail with this number. Counting goes around a ring, but falls off the end of a line.
pub fn Row.nail(self, number: Int) -> NailId? {
  claim if 0 <= number < @nails.size { result == @nails[number] }
  claim (result is none) == (@shape is :line(_, _) and not (0 <= number < @nails.size))
  claim if @shape is :ring(_, _, _) { result == @nails[number.floor_mod(@nails.size)] }

  match @shape {
    :line(_, _) => @nails.get(number)
    :ring(_, _, _) => @nails[number.floor_mod(@nails.size)]
  }
}

pub fn Board.find_row(self, name: Str) -> Size? { @rows.find_where(row => row.name == name) }

pub fn Board.add_row(
  edit self,
  name: Str,
  shape: Shape,
  count: NailCount,
  limit: WrapLimit? = none,
) {
  claim if succeeds {
    row = @rows[@rows.size - 1]
    @rows.size == (old @rows).size + 1
      and identical(@rows[..@rows.size - 1], old @rows)
      and (row.name == name and identical(row.shape, shape))
      and (row.nails.size == count and row.limit == limit)
  }

  // No nail moves, or gains or loses a limit of its own.
  claim keeps_nails(old @nails, @nails)

  if @find_row(name) is not none { fail RowError.name_taken }

  // The margin keeps a rounding error from refusing a spacing of exactly 1 mm.
  spacing = (shape.point(1, count) - shape.point(0, count)).length()
  if spacing < least_spacing - 1e-9 { fail RowError.crowded }

  var nails = List<NailId>()
  for number in 0..count {
    invariant nails.size == number and keeps_nails(old @nails, @nails)
    invariant nails.all_distinct(nail => nail)
    invariant every i, nail in nails {
      nail < @nails.size
        and @nails[nail].places.has(Place { row: @rows.size, number: i })
        and stands_at(@nails[nail].at, shape.point(i, count))
    }

    nail =
      find_or_add_nail(edit @nails, edit @nails_by_cell, shape.point(number, count), @rows.size)
    @nails[nail].places.push(Place { row: @rows.size, number })
    nails.push(nail)
  }

  @rows.push(Row { name, shape, nails, limit })
}

spec fn keeps_nails(before: [Nail], after: [Nail]) -> Bool {
  before.size <= after.size
    and (every id, nail in before {
      identical(after[id].at, nail.at) and after[id].own_limit == nail.own_limit
    })
    and every id in before.size..after.size { after[id].own_limit is none }
}

// Which square millimeter a coordinate is in.
fn cell(coordinate: F64) -> Int { coordinate.floor().to_int() else panic("off the board") }

// A spot can be close to several nails. It takes the earliest, since later rows can't change which
// that is, and so every row that comes to this spot gets the same nail. It passes over those that
// `row` has already, which a rounding error can bring this close.
fn first_nail_near(
  nails: [Nail],
  nails_by_cell: Map<(Int, Int), List<NailId>>,
  at: Point,
  row: Size,
) -> NailId? {
  claim if result is some(nail) {
    nail < nails.size and stands_at(nails[nail].at, at) and not nails[nail].is_in(row)
  }

  var first: NailId? = none
  for x in cell(at.x - same_hole)..=cell(at.x + same_hole) {
    for y in cell(at.y - same_hole)..=cell(at.y + same_hole) {
      nearby = nails_by_cell.get((x, y)) else continue
      for nail in nearby {
        is_close = (nails[nail].at - at).length() < same_hole - 1e-9
        if is_close and not nails[nail].is_in(row) { first = min(first else nail, nail) }
      }
    }
  }

  first
}

fn find_or_add_nail(
  edit nails: List<Nail>,
  edit nails_by_cell: Map<(Int, Int), List<NailId>>,
  at: Point,
  row: Size,
) -> NailId {
  claim result < nails.size and stands_at(nails[result].at, at) and not nails[result].is_in(row)
  claim identical(nails, old nails)
    or (result == (old nails).size and identical(nails, old nails + [Nail { at, places: [] }]))

  if first_nail_near(nails, nails_by_cell, at, row) is some(found) { return found }

  nail = nails.size
  nails.push(Nail { at, places: [] })
  nails_by_cell.get_or_insert((cell(at.x), cell(at.y)), []).push(nail)
  nail
}

pub fn Board.limit_nail(edit self, nail: NailId, limit: WrapLimit) {
  claim identical(@rows, old @rows)
  claim identical(@nails, (old @nails).with_item_at(nail, Nail {
    ..(old @nails)[nail],
    own_limit: limit,
  }))

  @nails[nail].own_limit = limit
}

// Whether a nail can take this many wraps. Its own limit comes before its rows', and otherwise all
// of those hold.
pub spec fn Board.allows(self, nail: NailId, wraps: Int) -> Bool {
  if nail >= @nails.size { return false }
  if @nails[nail].own_limit is some(limit) { return wraps <= limit }

  every row in @rows {
    if row.nails.has(nail) and row.limit is some(limit) { wraps <= limit }
  }
}

pub fn Board.wrap_limit(self, nail: NailId) -> WrapLimit? {
  claim every wraps: Int {
    @allows(nail, wraps) == (result is not some(limit) or wraps <= limit)
  }

  @nails[nail].own_limit else @nails[nail].places.filter_map(place => @rows[place.row].limit).min()
}

pub fn Board.distance(self, a: NailId, b: NailId) -> F64 { (@nails[a].at - @nails[b].at).length() }

spec fn Board.spelled(self, place: Place) -> [u8] {
  row = @rows.get(place.row) else return []
  row.name.bytes + "." + signed_decimal(place.number)
}

pub fn Board.place_name(self, place: Place) -> Text {
  claim place.row < @rows.size and result == @spelled(place)

  "{@rows[place.row].name}.{place.number}"
}

// A nail that's in several rows is named after the first.
pub spec fn Board.name_of(self, nail: NailId) -> [u8] {
  if nail < @nails.size { @spelled(@nails[nail].places[0]) } else { [] }
}

pub fn Board.nail_name(self, nail: NailId) -> Text {
  claim result == @name_of(nail)
  claim is_word(result) and not result.bytes.has('~')

  // Whichever row and number a reader takes this name for, they lead to this nail.
  claim every index, row in @rows {
    every number, each in row.nails {
      if result == @spelled(Place { row: index, number }) { each == nail }
    }
  }

  @place_name(@nails[nail].places[0])
}
