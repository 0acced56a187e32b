// Chooses the side of each row that its labels go on.
import ../board { Point, Shape, same_hole }
import ../drawing { Frame }
import ./label { usual_gap }

// A row that's flipped is numbered on its inward side.
pub data Side { is_flipped: Bool = false, lies_along_another: Bool = false }

// Returns a side for each row. Two that lie along each other are numbered on opposite sides.
pub fn choose(shapes: [Shape], frame: Frame) -> List<Side> {
  var sides = List.filled(shapes.size, Side {})
  var lines_along = List.filled(shapes.size, List<Size>())
  for later, shape in shapes {
    for earlier in 0..later {
      if not lie_along(shapes[earlier], shape, frame) { continue }

      sides[earlier].lies_along_another = true
      sides[later].lies_along_another = true
      match shape {
        :ring(_, _, _) => sides[later].is_flipped = true
        :line(_, _) => {
          lines_along[earlier].push(later)
          lines_along[later].push(earlier)
        }
      }
    }
  }

  flip_lines(edit sides, shapes, lines_along, frame)
  sides
}

// The first of a group of lines keeps its outward side, and each other takes the side opposite to
// one that it lies along. Near the board's middle, their outward sides needn't be the same.
fn flip_lines(edit sides: [Side], shapes: [Shape], lines_along: [List<Size>], frame: Frame) {
  // A line's outward side is the same wherever it's asked for.
  outwards = shapes.map(shape => outward(shape, Point.zero(), frame))
  var placed = Set<Size>(), queue = Deque<Size>()
  for first in 0..sides.size {
    if placed.add(first) { queue.push_back(first) }
    while queue.pop_front() is some(index) {
      taken = outwards[index].scale(if sides[index].is_flipped { -1 } else { 1 })
      for other in lines_along[index] {
        if not placed.add(other) { continue }

        sides[other].is_flipped = outwards[other].dot(taken) > 0
        queue.push_back(other)
      }
    }
  }
}

// The side of a row that faces the board's edge.
pub fn outward(shape: Shape, at: Point, frame: Frame) -> Point {
  match shape {
    :ring(center, _, _) => (at - center).normalize_or_zero()
    :line(from, to) => {
      side = (to - from).perpendicular().normalize_or_zero()
      from_middle = from.mix(to, 0.5) - (frame.corner + frame.size.scale(0.5))
      side.scale(if side.dot(from_middle) < -frame.unit { -1 } else { 1 })
    }
  }
}

// Whether two rows run so close together that a number alone could be of either. Lines do if the
// ends of each that are on the other mark out a stretch, and not just a corner.
fn lie_along(a: Shape, b: Shape, frame: Frame) -> Bool {
  near = max(usual_gap / 2 * frame.unit, same_hole)
  match (a, b) {
    (:ring(center_a, radius_a, _), :ring(center_b, radius_b, _)) =>
      (center_a - center_b).length() + (radius_a - radius_b).abs() < near
    (:line(from_a, to_a), :line(from_b, to_b)) => {
      // Most pairs are far apart, and this is a quick way to tell.
      apart = (from_a.min(to_a) - from_b.max(to_b)).max(from_b.min(to_b) - from_a.max(to_a))
      if apart.x > near or apart.y > near { return false }

      ends = [from_a, to_a].filter(end => distance_to_line(end, from_b, to_b) < near)
        + [from_b, to_b].filter(end => distance_to_line(end, from_a, to_a) < near)
      ends.any(end => ends.any(other => (end - other).length() > 2 * near))
    }
    else => false
  }
}

fn distance_to_line(at: Point, from: Point, to: Point) -> F64 {
  part = (at - from).dot(to - from) / (to - from).length_squared()
  (at - from.mix(to, part.clamp(0, 1))).length()
}
