// The rules that a plan has to keep, and a check of each. The checks look only at the design and
// the finished windings, so they share none of the planner's bookkeeping.
import ./board { Board, NailId, Row }
import ./design { Design, Span }
import ./plan { Plan, Stretch, wound }
import ./thrift

// Each chord is wound once and isn't marked as a hop, and whatever else is wound is marked as one.
pub spec fn winds_each_chord_once(chords: Set<Span>, stretches: [Stretch]) -> Bool {
  (every chord in chords { stretches.count(stretch => stretch.span == chord) == 1 })
    and every stretch in stretches { stretch.is_hop == not chords.has(stretch.span) }
}

spec fn is_between(span: Span, a: NailId, b: NailId) -> Bool {
  (span.low, span.high) == (a, b) or (span.low, span.high) == (b, a)
}

spec fn joins_neighbors(row: Row, span: Span) -> Bool {
  (any i in 1..row.nails.size { is_between(span, row.nails[i - 1], row.nails[i]) })
    or (row.shape is :ring(_, _, _)
      and is_between(span, row.nails[row.nails.size - 1], row.nails[0]))
}

pub spec fn hops_only_to_neighbors(board: Board, stretches: [Stretch]) -> Bool {
  every stretch in stretches {
    if stretch.is_hop {
      any row in board.rows { joins_neighbors(row, stretch.span) }
    }
  }
}

pub spec fn hops_overload_no_nail(board: Board, plan: Plan, stretches: [Stretch]) -> Bool {
  every stretch in stretches {
    if stretch.is_hop {
      board.allows(stretch.span.low, plan.wraps_on(stretch.span.low))
        and board.allows(stretch.span.high, plan.wraps_on(stretch.span.high))
    }
  }
}

pub spec fn winds_the_design(design: Design, plan: Plan) -> Bool {
  plan.layers.size == design.threads.size and every index, layer in plan.layers {
    stretches = wound(layer.windings)
    winds_each_chord_once(design.threads[index].chords, stretches)
      and hops_only_to_neighbors(design.board, stretches)
      and hops_overload_no_nail(design.board, plan, stretches)
  }
}

pub spec fn keeps_rules(design: Design, plan: Plan) -> Bool {
  winds_the_design(design, plan) and every layer in plan.layers {
    thrift.has_no_needless_knot(layer.windings) and thrift.has_no_needless_hop(layer.windings)
  }
}

pub fn approves(design: Design, plan: Plan) -> Bool {
  claim if result { keeps_rules(design, plan) }

  is_sound(design, plan)
    and plan.layers.all(layer => thrift.is_thrifty(layer, design.board.nails.size))
}

// Checks the chords and the hops, but not whether it could do with fewer knots or hops.
fn is_sound(design: Design, plan: Plan) -> Bool {
  claim if result { winds_the_design(design, plan) }

  if plan.layers.size != design.threads.size { return false }

  counts = count_each(plan.wrapped_nails())
  for index, layer in plan.layers {
    stretches = layer.stretches()
    if not check_chords(design.threads[index].chords, stretches) { return false }

    for stretch in stretches {
      if stretch.is_hop and not check_hop(design.board, counts, stretch.span) { return false }
    }
  }

  true
}

pub fn count_each<T: Key + Copy + Owned>(items: [T]) -> Map<T, Int> {
  claim every item: T {
    (result.get(item) else 0) == items.count(each => each == item)
  }

  var counts = Map<T, Int>()
  for item in items { counts.increment(item) }
  counts
}

fn check_chords(chords: Set<Span>, stretches: [Stretch]) -> Bool {
  claim result == winds_each_chord_once(chords, stretches)

  counts = count_each(stretches.map(stretch => stretch.span))
  chords.all(chord => counts.get(chord) == 1)
    and stretches.all(stretch => stretch.is_hop != chords.has(stretch.span))
}

fn check_hop(board: Board, wrap_counts: Map<NailId, Int>, hop: Span) -> Bool {
  (is_followed_by(board, hop.low, hop.high) or is_followed_by(board, hop.high, hop.low))
    and has_room(board, wrap_counts, hop.low)
    and has_room(board, wrap_counts, hop.high)
}

fn is_followed_by(board: Board, a: NailId, b: NailId) -> Bool {
  claim if result {
    any row in board.rows { joins_neighbors(row, Span.between(a, b)) }
  }

  for place in board.nails[a].places {
    row = board.rows[place.row]
    is_last = place.number == row.nails.size - 1
    if is_last and row.shape is :line(_, _) { continue }

    next = if is_last { 0 } else { place.number + 1 }
    if row.nails[place.number] == a and row.nails[next] == b { return true }
  }

  false
}

fn has_room(board: Board, wrap_counts: Map<NailId, Int>, nail: NailId) -> Bool {
  board.wrap_limit(nail) is not some(limit) or (wrap_counts.get(nail) else 0) <= limit
}
