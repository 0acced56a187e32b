// Counts the wraps on each nail, over all colors. A nail has one for each time that a winding
// meets it, so a knot is a wrap too.
import ./board { Board, NailId }

// A run passes a nail at most twice, so room beyond this opens no other.
pub const most_passes = 2

// The room on a nail that has no limit.
pub const unlimited = Int.max_value()

pub type Wraps { counts: List<Int>, limits: List<Int?> }

pub fn Wraps.new(board: Board) -> Wraps {
  Wraps {
    counts: List.filled(board.nails.size, 0),
    limits: List.filled_by(board.nails.size, nail => board.wrap_limit(nail)),
  }
}

// How many more wraps a nail can take. It's negative if the nail is already over its limit.
pub fn Wraps.room(self, nail: NailId) -> Int {
  if @limits[nail] is some(limit) { limit - @counts[nail] } else { unlimited }
}

// The nails that have more room now, and were too full for a run to pass there and back.
pub fn Wraps.eased_since(self, before: Wraps) -> List<NailId> {
  var eased = List<NailId>()
  for nail in 0..@counts.size {
    if before.room(nail) < most_passes and @room(nail) > before.room(nail) { eased.push(nail) }
  }

  eased
}

pub fn Wraps.add(edit self, nail: NailId, count: Int) { @counts[nail] += count }
