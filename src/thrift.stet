// Checks that one color's windings have no needless knot or hop. Like the other checks, it looks
// only at the finished windings.
//
// Each end of a winding has to be forced. It's forced at a nail where no other winding ends, since
// an odd number of threads meet there. Both are forced where the winding is a loop that meets no
// other. A hop is needed if leaving it out would force two more ends. src/proofs/thrift.stet shows
// that no other order could then do with fewer windings.
part proofs/thrift

import ./audit { count_each }
import ./board { NailId }
import ./design { Span }
import ./plan { Layer, Stretch, wound, wound_by }
import ./winding { Winding }

// However these stretches are wound, in any order and direction, they take at least `count`
// windings, even without the ones that are left out.
pub spec fn need_windings(stretches: [Stretch], left_out: [Stretch], count: Int) -> Bool {
  opaque

  every other: List<Winding> {
    if is_permutation(wound(other) + left_out, stretches) { other.size >= count }
  }
}

pub spec fn has_no_needless_knot(windings: [Winding]) -> Bool {
  need_windings(wound(windings), [], windings.size)
}

// Without any one hop, or two across the same gap, it would take more windings.
pub spec fn has_no_needless_hop(windings: [Winding]) -> Bool {
  every hop in wound(windings) {
    if hop.is_hop {
      need_windings(wound(windings), [hop], windings.size + 1)
        and need_windings(wound(windings), [hop, hop], windings.size + 1)
    }
  }
}

pub fn is_thrifty(layer: Layer, nail_count: Size) -> Bool {
  claim if result {
    has_no_needless_knot(layer.windings) and has_no_needless_hop(layer.windings)
  }

  survey = Survey.new(layer, nail_count)
  if not survey.ends.all(nail => survey.is_forced_end(nail)) { return false }

  if survey.ends.any(nail => survey.ties_loop_with_hop(nail)) { return false }
  if not survey.needs_every_hop() { return false }

  proof knots_are_needed(survey, layer.windings)
  proof hops_are_needed(survey, layer.windings)
  true
}

// How one color uses a nail. `first` and `last` are indexes of the stretches that meet it.
data Use { first: Size, last: Size, degree: Int = 0, end_count: Int = 0 }

// `stretches` is in the order of winding, and `ends` has each winding's first and last nail.
type Survey { stretches: List<Stretch>, ends: List<NailId>, uses: List<Use> }
  claim every nail in @ends { nail < @uses.size }
  claim every index, stretch in @stretches {
    brackets(@uses, stretch.span.low, index) and brackets(@uses, stretch.span.high, index)
  }
  claim every nail, use in @uses {
    use.degree == degree(@stretches, nail) and use.end_count == @ends.count_of(nail)
  }

fn Survey.new(layer: Layer, nail_count: Size) -> Survey {
  claim result.stretches == wound(layer.windings) and result.ends == ends_of(layer.windings)

  stretches = layer.stretches()
  var uses = List.filled(nail_count, Use { first: stretches.size, last: 0 })
  for index, stretch in stretches {
    invariant every nail, use in uses {
      use.degree == degree(stretches[..index], nail) and use.end_count == 0 and use.last <= index
    }

    uses[stretch.span.low].meet(index)
    uses[stretch.span.high].meet(index)
  }

  ends = layer.windings.flat_map(winding => [winding.start, winding.end()])
  for index, end in ends {
    invariant every nail, use in uses {
      use.degree == degree(stretches, nail) and use.end_count == ends[..index].count_of(nail)
    }

    uses[end].end_count += 1
  }

  Survey { stretches, ends, uses }
}

fn Use.meet(edit self, index: Size) {
  @first = min(@first, index)
  @last = index
  @degree += 1
}

fn Survey.is_forced_end(self, nail: NailId) -> Bool {
  claim if result { @forces_end(nail) }

  use = @uses[nail]
  use.end_count == 1 or (use.end_count == 2 and use.degree > 0 and @is_cut_off(nail, [], Map()))
}

// Whether `nail` is `gate`, or else has no knot and is met only between the gate's first stretch
// and its last.
fn Survey.is_behind(self, gate: NailId, nail: NailId) -> Bool {
  claim result == @encloses(gate, nail)

  (outer, inner) = (@uses[gate], @uses[nail])
  nail == gate or (inner.end_count == 0 and outer.first <= inner.first and inner.last <= outer.last)
}

// The gates that are known to be cut off but for their first stretch, by that stretch's index.
type Gates = Map<Size, NailId>

// Whether nothing but `exits` leads out from the nails behind `gate`. It passes over what's behind
// the known gates, or loops that are nested in each other would take quadratic time.
fn Survey.is_cut_off(self, gate: NailId, exits: [Stretch], known: Gates) -> Bool {
  proved require @are_sealed(known)
  claim if result { @seals(gate, exits) }

  var index = @uses[gate].first
  while index <= @uses[gate].last {
    invariant @seals_before(gate, exits, index)

    stretch = @stretches[index]
    stays = @is_behind(gate, stretch.span.low) and @is_behind(gate, stretch.span.high)
    if not (stays or exits.has(stretch)) { return false }

    if known.get(index) is some(inner) and inner != gate and @is_behind(gate, inner) {
      index = @uses[inner].last + 1
    } else {
      index += 1
    }
  }

  true
}

// A loop takes one winding with or without one of its hops.
fn Survey.ties_loop_with_hop(self, nail: NailId) -> Bool {
  claim result or @ties_no_hop(nail)

  use = @uses[nail]
  use.end_count == 2 and any index in use.first..use.last + 1 { @stretches[index].is_hop }
}

fn Survey.needs_every_hop(self) -> Bool {
  claim if result {
    every hop in @stretches {
      if hop.is_hop { @needs(hop) }
    }
  }

  passes = count_each(@stretches.filter(stretch => stretch.is_hop))
  hops = passes.keys()
  prove every hop in @stretches {
    if hop.is_hop {
      passes.get(hop) == @stretches.count_of(hop) and hops.has(hop)
    }
  }

  // The last come first, so that a loop is known before the one that it's nested in.
  var known = Gates()
  for done, hop in reverse hops {
    invariant every each in hops[done..] {
      if passes.get(each) == @stretches.count_of(each) { @needs(each) }
    }

    if not @needs_hop(hop, passes[hop], edit known) { return false }
  }

  true
}

fn Survey.needs_hop(self, hop: Stretch, passes: Int, edit known: Gates) -> Bool {
  proved require @are_sealed(known)
  claim @are_sealed(known)
  claim if result and passes == @stretches.count_of(hop) { @needs(hop) }

  Span { low, high } = hop.span
  (low_ends, high_ends) = (@uses[low].end_count > 0, @uses[high].end_count > 0)
  if low == high { return false }

  // Cutting the thread makes an end at each nail. Where there's one already, the two would be
  // joined, unless they close a loop.
  if passes == 1 {
    return (not low_ends or @leads_to_loop(hop, passes, high, low, known))
      and (not high_ends or @leads_to_loop(hop, passes, low, high, known))
  }

  // Two passes move no end, so they have to be the way to a loop and back.
  if passes != 2 or low_ends or high_ends { return false }

  (from, gate) = if @uses[low].first < @uses[high].first { (low, high) } else { (high, low) }
  if not @leads_to_loop(hop, passes, from, gate, known) { return false }

  if @stretches[@uses[gate].first] == hop { known[@uses[gate].first] = gate }
  true
}

// Whether the hop is all that joins `from` to a loop at `gate`.
fn Survey.leads_to_loop(
  self,
  hop: Stretch,
  passes: Int,
  from: NailId,
  gate: NailId,
  known: Gates,
) -> Bool {
  proved require @are_sealed(known)
  claim if result { @holds_loop(hop, passes, from, gate) }

  @uses[gate].degree > passes and not @is_behind(gate, from) and @is_cut_off(gate, [hop], known)
}
