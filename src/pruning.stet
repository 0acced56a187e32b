// Leaves out the hops that save no knot. A run saves one when it's chosen, but later runs may
// join the same figures, or cross the same gaps.
//
// A color takes a winding for every two loose ends, and one for each loop. So a hop can go if that
// makes no more loose ends and cuts off no loop. Asking that of one hop at a time would search the
// board for each, so this takes out many at once, and puts back the ones that a loop needs.
import graph { UnionFind }
import ./board { Board, NailId }
import ./degrees { Degrees }
import ./design { Span }
import ./figures { Figures }

// One color's threads, as its hops are taken out.
type Pruner {
  board: read Board,
  figures: read Figures,           // just the chords
  degrees: Degrees,                // of chords and hops together
  passes: Map<Span, Int> = Map(),  // how many hops cross each gap
}

// The nails along the hops that a winding could begin with, from its loose end. If the last nail is
// a loose end too, these hops could be a winding by themselves.
data Tail { nails: List<NailId>, is_loose_at_both_ends: Bool }

// Returns the parts of the runs that are needed, in order. `figures` has just the chords.
pub fn needed_parts(board: Board, figures: Figures, runs: [List<NailId>]) -> List<List<NailId>> {
  var pruner = Pruner { board, figures, degrees: figures.degrees }
  for path in runs { pruner.add_path(path) }

  // Losing one hop can make another needless.
  loop {
    count_before = pruner.hop_count()
    pruner.drop_round_trips()
    pruner.trim_ends()
    if pruner.hop_count() == count_before { break }
  }

  var parts = List<List<NailId>>()
  for path in runs {
    var start = 0
    for end in 1..=path.size {
      if end < path.size and pruner.take_hop(path[end - 1], path[end]) { continue }
      if end - start > 1 { parts.push(copy path[start..end]) }
      start = end
    }
  }

  parts
}

fn Pruner.hop_count(self) -> Int { @passes.values().sum() }

fn Pruner.add(edit self, gap: Span, count: Int) {
  @passes.get_or_insert(gap, 0) += count
  @degrees.add_between(gap.low, gap.high, i32(count))
}

fn Pruner.add_path(edit self, path: [NailId]) {
  for i in 1..path.size { @add(Span.between(path[i - 1], path[i]), 1) }
}

fn Pruner.passes_between(self, a: NailId, b: NailId) -> Int {
  @passes.get(Span.between(a, b)) else 0
}

// Takes out one hop between two nails. Returns false if there's none.
fn Pruner.take_hop(edit self, a: NailId, b: NailId) -> Bool {
  if @passes_between(a, b) == 0 { return false }

  @add(Span.between(a, b), -1)
  true
}

// Returns a nail that's joined to this one by a hop, other than across the gaps in `except`.
fn Pruner.next_by_hop(self, nail: NailId, except: Set<Span> = Set()) -> NailId? {
  for place in @board.nails[nail].places {
    for direction in [1, -1] {
      next = @board.rows[place.row].nail(place.number + direction) else continue
      if @passes_between(nail, next) > 0 and not except.has(Span.between(nail, next)) {
        return next
      }
    }
  }

  none
}

fn Pruner.connections(self) -> UnionFind {
  var connected = @figures.connected
  for gap, count in @passes {
    if count > 0 { _ = connected.union(gap.low, gap.high) }
  }

  connected
}

// Two passes across a gap move no loose end, so they're only needed as the way to a loop.
fn Pruner.drop_round_trips(edit self) {
  var round_trips = List<Span>()
  for gap, count in copy @passes {
    if count < 2 { continue }

    @add(gap, count % 2 - count)
    if count % 2 == 0 { round_trips.push(gap) }
  }

  if round_trips.is_empty() { return }

  var connected = @connections()
  @degrees.connect_loose_ends(edit connected)
  for gap in round_trips {
    if connected.union(gap.low, gap.high) { @add(gap, 2) }
  }

  for gap in round_trips {
    @drop_dead_end(gap.low)
    @drop_dead_end(gap.high)
  }
}

// Takes back a round trip that turns around at a bare nail.
fn Pruner.drop_dead_end(edit self, end: NailId) {
  var nail = end
  while @degrees.at(nail) == 2
      and @next_by_hop(nail) is some(next)
      and @passes_between(nail, next) == 2 {
    @add(Span.between(nail, next), -2)
    nail = next
  }
}

// A winding needn't begin or end with a hop, unless that's all that keeps a loop on it.
fn Pruner.trim_ends(edit self) {
  var tails = List<Tail>(), crossed = Set<Span>()
  for nail in 0..@degrees.nail_count() {
    if @degrees.is_loose(nail) and @next_by_hop(nail, crossed) is not none {
      tails.push(@take_tail(nail, edit crossed))
    }
  }

  var holds = Holds { connected: @connections(), counts: List.filled(@degrees.nail_count(), 0) }
  for nail in 0..@degrees.nail_count() {
    if @degrees.is_loose(nail) { holds.add(nail, 1) }
  }

  for tail in tails {
    for nail in tail.nails { holds.add(nail, 1) }
  }

  for tail in tails {
    var nails = @trimmed(tail.nails, edit holds)
    if tail.is_loose_at_both_ends { nails = @trimmed(nails.reversed(), edit holds) }
    @add_path(nails)
  }

  // A loop takes one winding with or without one of its hops, and the next round trims the ends.
  for gap, count in copy @passes {
    if count > 0 and holds.count(gap.low) == 0 {
      @add(gap, -1)
      holds.add(gap.low, 2)
    }
  }
}

// Takes out hops from a loose end onward, as far as they go or to another loose end. No gap is
// crossed twice, so that a tail follows a long round trip to its end, and doesn't turn back.
fn Pruner.take_tail(edit self, end: NailId, edit crossed: Set<Span>) -> Tail {
  var nails: List<NailId> = [end], nail = end
  while @degrees.is_loose(nail) and @next_by_hop(nail, crossed) is some(next) {
    @add(Span.between(nail, next), -1)
    crossed.add(Span.between(nail, next))
    nails.push(next)
    nail = next
  }

  Tail { nails, is_loose_at_both_ends: not @degrees.is_loose(nail) }
}

// Returns the tail from its first nail that a loop depends on, or else just its last nail.
fn Pruner.trimmed(edit self, tail: [NailId], edit holds: Holds) -> List<NailId> {
  for index, nail in tail[..tail.size - 1] {
    if @degrees.has(nail) and holds.count(nail) == 1 {
      // The winding ends by going around this loop, so it can stop short of a last hop in it.
      if @next_by_hop(nail) is some(next) { @add(Span.between(nail, next), -1) }
      return copy tail[index..]
    }

    holds.add(nail, -1)
  }

  copy tail[tail.size - 1..]
}

// With the tails out, what keeps each figure from being a loop on its own: it has a hold for each
// of its loose ends, and for each time that a tail meets it.
type Holds { connected: UnionFind, counts: List<Int> }

fn Holds.count(edit self, nail: NailId) -> Int { @counts[@connected.find(nail)] }

fn Holds.add(edit self, nail: NailId, count: Int) { @counts[@connected.find(nail)] += count }
