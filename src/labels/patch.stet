// The geometry of what labels and nails cover.
import vectors { vec2 }
import ../board { Point }

// The rectangle that a label or a nail covers. `half_size.x` is measured in the direction `along`.
pub data Patch { center: Point, along: Point, half_size: Point }

// How far it extends from its center in this direction.
fn Patch.extent(self, axis: Point) -> F64 {
  @half_size.dot(vec2(@along.dot(axis), @along.cross(axis)).abs())
}

// Half the size of the level rectangle around it.
pub fn Patch.reach(self) -> Point { vec2(@extent(vec2(1.0, 0.0)), @extent(vec2(0.0, 1.0))) }

pub fn Patch.overlaps(self, other: Patch) -> Bool {
  [@along, @along.perpendicular(), other.along, other.along.perpendicular()].all(axis => {
    (other.center - @center).dot(axis).abs() < @extent(axis) + other.extent(axis)
  })
}
