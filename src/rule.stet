// A counting rule, such as `join rim[n] to rim[2n]`, and the chords that it gives.
import ./board { Board, NailId }
import ./design { Span, Thread }
import ./formula { Formula, FormulaError }

// One side of a rule, such as rim[2n].
pub data Side { row: Size, formula: Formula }

// n counts from `first` by `step`, as far as `last`.
pub data Rule { from: Side, to: Side, first: Int, last: Int, step: Int }
  where first <= last and step >= 1

// One of a rule's formulas has no answer for this n.
pub data NoAnswer { is_from: Bool, n: Int, reason: FormulaError }

// Counting goes around a ring, and falls off the end of a line.
spec fn Side.names(self, board: Board, n: Int, nail: NailId) -> Bool {
  row = board.rows.get(@row) else return false
  number = @formula.value(n)
  match row.shape {
    :ring(_, _, _) => row.nails[number.floor_mod(row.nails.size)] == nail
    :line(_, _) => 0 <= number < row.nails.size and row.nails[number] == nail
  }
}

spec fn Rule.joins(self, board: Board, n: Int, chord: Span) -> Bool {
  chord.low != chord.high
    and ((@from.names(board, n, chord.low) and @to.names(board, n, chord.high))
      or (@from.names(board, n, chord.high) and @to.names(board, n, chord.low)))
}

pub spec fn Rule.gives(self, board: Board, chord: Span) -> Bool {
  any n in @first..=@last by @step { @joins(board, n, chord) }
}

spec fn Rule.gives_below(self, board: Board, end: Int, chord: Span) -> Bool {
  any n in @first..=@last by @step { n < end and @joins(board, n, chord) }
}

proof fn one_more_step(rule: Rule, board: Board, n: Int) {
  require rule.first <= n <= rule.last, (n - rule.first) % rule.step == 0
  claim every chord: Span {
    is_given = rule.gives_below(board, n, chord) or rule.joins(board, n, chord)
    rule.gives_below(board, n + rule.step, chord) == is_given
      and if n + rule.step > rule.last { rule.gives(board, chord) == is_given }
  }
}

// Returns false if the rule gives no chords.
pub fn Rule.add_chords(self, board: Board, edit thread: Thread) -> Bool {
  claim if succeeds {
    every chord: Span {
      thread.chords.has(chord) == ((old thread).chords.has(chord) or @gives(board, chord))
    }
  }

  claim if succeeds {
    result == any chord: Span { @gives(board, chord) }
  }

  var gives_chord = false
  for n in @first..=@last by @step {
    invariant every chord: Span {
      thread.chords.has(chord) == ((old thread).chords.has(chord) or @gives_below(board, n, chord))
    }

    invariant gives_chord == any chord: Span { @gives_below(board, n, chord) }

    proof one_more_step(self, board, n)

    from = @from.nail(board, n) catch reason { fail NoAnswer { is_from: true, n, reason } }
    to = @to.nail(board, n) catch reason { fail NoAnswer { is_from: false, n, reason } }
    if (from, to) is (some(a), some(b)) and thread.join(a, b) {
      prove @joins(board, n, Span.between(a, b))
      gives_chord = true
    }
  }

  gives_chord
}

fn Side.nail(self, board: Board, n: Int) -> NailId? {
  claim if succeeds {
    every nail: NailId { (result == nail) == @names(board, n, nail) }
  }

  board.rows[@row].nail(@formula.at(n))
}
