// Counts how many of one color's threads meet at each nail. Where that's an odd number, the nail is
// a loose end, and a winding has to start or stop there.
import graph { UnionFind }
import ./board { NailId }
import ./wraps { Wraps }

// Each color keeps a count for every nail of the board, so the counts are kept small.
pub type Degrees { counts: List<i32> }

pub fn Degrees.new(nail_count: Size) -> Degrees {
  Degrees { counts: List.filled(nail_count, i32(0)) }
}

pub fn Degrees.nail_count(self) -> Size { @counts.size }

pub fn Degrees.at(self, nail: NailId) -> Int { @counts[nail] }

pub fn Degrees.has(self, nail: NailId) -> Bool { @counts[nail] > 0 }

pub fn Degrees.is_loose(self, nail: NailId) -> Bool { @counts[nail] % 2 != 0 }

// Adds threads between two nails, or takes them out if `count` is negative.
pub fn Degrees.add_between(edit self, a: NailId, b: NailId, count: i32 = 1) {
  @counts[a] += count
  @counts[b] += count
}

// Adds a thread that comes to this nail and goes on.
pub fn Degrees.add_passing(edit self, nail: NailId) { @counts[nail] += 2 }

// Counts the wraps that these threads need wherever the loops are tied. Each takes in two threads,
// or one thread and a knot.
pub fn Degrees.count_wraps(self, edit wraps: Wraps) {
  for nail, count in @counts { wraps.add(nail, Int(count).ceil_div(2)) }
}

// A run that ends at a loose end uses the wrap of the knot there. Anywhere else it needs a new one.
// That makes the nail a loose end, so the way back along the run needs no other.
pub fn Degrees.wraps_to_end_at(self, nail: NailId) -> Int {
  if @is_loose(nail) { 0 } else { 1 }
}

// Counts the wraps that one more pass along this run would need. `sign` is 1 to add them, or -1 to
// take them off.
pub fn Degrees.count_pass(self, path: [NailId], sign: Int, edit wraps: Wraps) {
  for nail in path[1..path.size - 1] { wraps.add(nail, sign) }
  for end in [path[0], path[path.size - 1]] { wraps.add(end, sign * @wraps_to_end_at(end)) }
}

// Joining two figures that both have loose ends saves no winding. So this joins every loose end to
// an imaginary nail, which makes all such figures count as joined already.
pub fn Degrees.connect_loose_ends(self, edit connected: UnionFind) {
  spool = @counts.size
  for nail in 0..spool {
    if @is_loose(nail) { _ = connected.union(nail, spool) }
  }
}
