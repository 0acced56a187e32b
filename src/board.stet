// The board: rows of numbered nails, and where each nail stands. Lengths are in millimeters.
import math { tau }
import vectors { vec2 }

pub type Point = vectors.Vec2<F64>

// An index into `Board.nails`.
pub type NailId = Size

// Nails that are closer than this would be in the same hole, so they're one nail.
const same_hole = 0.5

// A row's nails are at least this far apart, so that no two of them can share a hole.
const least_spacing = 2 * same_hole

pub type Shape =
  | line(from: Point, to: Point)
  // Nail 0 is `turn` degrees clockwise from the top, and the numbers go on clockwise.
  | ring(center: Point, radius: F64, turn: F64)

pub type NailCount = Int where it >= 2

// The most wraps that a nail should take.
pub type WrapLimit = Int where it >= 0

pub data Row { name: Text, shape: Shape, nails: List<NailId>, limit: WrapLimit? }
  where nails.size >= 2

// One of a nail's numbers. A nail where rows meet has a number in each.
pub data Place { row: Size, number: Size }

pub data Nail { at: Point, places: List<Place>, own_limit: WrapLimit? = none }

pub type Board {
  pub readonly rows: List<Row> = [],
  pub readonly nails: List<Nail> = [],
  nails_by_cell: Map<(Int, Int), List<NailId>> = Map(),
}

pub table RowError | message: Str {
  name_taken       | "there's already a row with this name"
  crowded          | "these nails would be less than 1 mm apart"
}

pub fn Board.new() -> Board { Board {} }

fn Shape.point(self, number: Int, count: NailCount) -> Point {
  match self {
    :line(from, to) => from.mix(to, F64(number) / F64(count - 1))
    :ring(center, radius, turn) => {
      angle = turn.to_radians() + tau * F64(number) / F64(count)
      center + vec2(angle.sin(), -angle.cos()).scale(radius)
    }
  }
}

// Returns the nail with this number. Counting goes around a ring, but falls off the end of a line.
pub fn Row.nail(self, number: Int) -> NailId? {
  claim if 0 <= number < @nails.size { result == @nails[number] }
  claim (result is none) == (@shape is :line(_, _) and not (0 <= number < @nails.size))

  match @shape {
    :line(_, _) => @nails.get(number)
    :ring(_, _, _) => @nails[number.floor_mod(@nails.size)]
  }
}

pub fn Board.find_row(self, name: Str) -> Size? { @rows.find_where(row => row.name == name) }

pub fn Board.add_row(
  edit self,
  name: Str,
  shape: Shape,
  count: NailCount,
  limit: WrapLimit? = none,
) {
  if @find_row(name) is not none { fail RowError.name_taken }

  // The margin keeps a rounding error from refusing a spacing of exactly 1 mm.
  spacing = (shape.point(1, count) - shape.point(0, count)).length()
  if spacing < least_spacing - 1e-9 { fail RowError.crowded }

  var nails = List<NailId>()
  for number in 0..count {
    nail = @find_or_add_nail(shape.point(number, count))
    @nails[nail].places.push(Place { row: @rows.size, number })
    nails.push(nail)
  }

  @rows.push(Row { name, shape, nails, limit })
}

// Which square millimeter a coordinate is in.
fn cell(coordinate: F64) -> Int { coordinate.floor().to_int() else panic("off the board") }

fn Board.find_or_add_nail(edit self, at: Point) -> NailId {
  for x in cell(at.x - same_hole)..=cell(at.x + same_hole) {
    for y in cell(at.y - same_hole)..=cell(at.y + same_hole) {
      nearby = @nails_by_cell.get((x, y)) else continue
      for nail in nearby {
        if (@nails[nail].at - at).length() < same_hole - 1e-9 { return nail }
      }
    }
  }

  nail = @nails.size
  @nails.push(Nail { at, places: [] })
  @nails_by_cell.get_or_insert((cell(at.x), cell(at.y)), []).push(nail)
  nail
}

pub fn Board.limit_nail(edit self, nail: NailId, limit: WrapLimit) {
  @nails[nail].own_limit = limit
}

// A nail's own limit comes before its rows', and otherwise the lowest of those holds.
pub fn Board.wrap_limit(self, nail: NailId) -> WrapLimit? {
  @nails[nail].own_limit else @nails[nail].places.filter_map(place => @rows[place.row].limit).min()
}

pub fn Board.distance(self, a: NailId, b: NailId) -> F64 { (@nails[a].at - @nails[b].at).length() }

pub fn Board.place_name(self, place: Place) -> Text { "{@rows[place.row].name}.{place.number}" }

// A nail that's in several rows is named after the first.
pub fn Board.nail_name(self, nail: NailId) -> Text { @place_name(@nails[nail].places[0]) }
