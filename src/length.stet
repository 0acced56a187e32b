// Works out how much thread to cut for a winding.
import ./board { Board }
import ./design { Design, Span }
import ./plan { stretches_of, wound_by }
import ./winding { Winding }

// Lengths are added up in whole picometers. A sum of floats drifts, and on a large board it can end
// up centimeters short. Dropping less than a picometer also keeps a rounding error from making a
// chord of exactly 20 cm into one of 21.
const picometers_per_millimeter = 1e9
const picometers_per_centimeter = 10_000_000_000

spec fn whole_picometers(millimeters: F64) -> Int { (millimeters * 1e9).floor().to_int() else 0 }

spec fn straight_length(board: Board, span: Span) -> Int {
  if span.high >= board.nails.size { return 0 }

  (a, b) = (board.nails[span.low].at, board.nails[span.high].at)
  whole_picometers(((a.x - b.x) * (a.x - b.x) + (a.y - b.y) * (a.y - b.y)).sqrt())
}

// The picometers that a winding uses up: its stretches, a wrap for each nail listed, and two knots.
pub spec fn thread_used(design: Design, winding: Winding) -> Int {
  wound_by(winding).sum(stretch => straight_length(design.board, stretch.span))
    + (winding.steps.size + 1) * whole_picometers(design.allowance.per_wrap)
    + 2 * whole_picometers(design.allowance.per_knot)
}

pub spec fn enough_centimeters(design: Design, winding: Winding) -> Int {
  // The thread never runs out, and less than a centimeter is left over.
  claim 0 <= result * 10_000_000_000 - thread_used(design, winding) < 10_000_000_000

  thread_used(design, winding).ceil_div(10_000_000_000)
}

pub fn centimeters_to_cut(design: Design, winding: Winding) -> Int {
  claim result == enough_centimeters(design, winding)

  var length = i128(winding.steps.size + 1) * picometers(design.allowance.per_wrap)
    + 2 * picometers(design.allowance.per_knot)
  stretches = stretches_of(winding)
  for stretch in stretches {
    length += picometers(design.board.distance(stretch.span.low, stretch.span.high))
  }

  Int((length + picometers_per_centimeter - 1) / picometers_per_centimeter)
}

fn picometers(millimeters: F64) -> i128 {
  claim result >= 0 and result == whole_picometers(millimeters)

  (millimeters * picometers_per_millimeter).floor().to_int(low: 0)
    else panic("a board's measures are bounded")
}
