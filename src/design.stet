// What the hobbyist wants to make: a board, and the chords of each color.
import ./board { Board, NailId }

// The straight stretch between two nails, whichever way it's wound.
pub data Span { low: NailId, high: NailId } where low <= high

pub fn Span.between(a: NailId, b: NailId) -> Span {
  claim (result.low, result.high) == (a, b) or (result.low, result.high) == (b, a)

  Span { low: min(a, b), high: max(a, b) }
}

// 0xRRGGBB.
pub type Color = Int where 0 <= it <= 0xffffff

pub type Thread {
  pub readonly name: Text,
  pub readonly color: Color,
  pub readonly chords: Set<Span>,
  pub readonly duplicate_count: Size,
  start_nail: NailId? = none,
}
  claim every chord in @chords { chord.low != chord.high }

pub fn Thread.new(name: Str, color: Color) -> Thread {
  claim result.chords.is_empty()

  Thread { name, color, chords: Set(), duplicate_count: 0 }
}

// Asks for a chord. Returns false if that would join a nail to itself, which takes no thread.
pub fn Thread.join(edit self, a: NailId, b: NailId) -> Bool {
  claim result == (a != b)

  // The chord is there afterward, whichever way round it's named, and no other comes or goes.
  claim every span: Span {
    is_asked_for = a != b and ((span.low, span.high) == (a, b) or (span.low, span.high) == (b, a))
    @chords.has(span) == (is_asked_for or (old @chords).has(span))
  }

  if a == b { return false }

  chord = Span.between(a, b)
  if @chords.has(chord) { @duplicate_count += 1 } else { @chords.add(chord) }

  true
}

// The nail where the hobbyist wants this color first tied on, if he chose one.
pub fn Thread.start(self) -> NailId? { @start_nail }

pub fn Thread.start_at(edit self, nail: NailId) { @start_nail = nail }

// The thread that's used besides the straight stretches, in millimeters.
pub data Allowance { per_wrap: F64 = 5, per_knot: F64 = 100 }

pub data Design {
  board: Board,
  threads: List<Thread> = [],  // The bottom layer comes first.
  reach: Int = 3,              // the most hops in one run
  allowance: Allowance = Allowance {},
  background: Color = 0x14141c,
}
