// Why windings that pass the check can't be bettered. The argument counts ends: it lists those that
// any other windings would have to have, and there are two to a winding.
part of thrift

spec fn ends_of(windings: [Winding]) -> [NailId] {
  windings.flat_map(winding => [winding.start, winding.end()])
}

proof fn two_ends_each(windings: [Winding]) {
  claim ends_of(windings).size == 2 * windings.size

  if windings.last() is some(last) {
    before = windings[..windings.size - 1]
    two_ends_each(before)
  }
}

// How many threads meet at a nail.
spec fn degree(stretches: [Stretch], nail: NailId) -> Int {
  stretches.sum(stretch => Int(stretch.span.low == nail) + Int(stretch.span.high == nail))
}

spec fn brackets(uses: [Use], nail: NailId, index: Int) -> Bool {
  nail < uses.size and uses[nail].first <= index <= uses[nail].last
}

spec fn Survey.encloses(self, gate: NailId, nail: NailId) -> Bool {
  if gate >= @uses.size or nail >= @uses.size { return false }

  (outer, inner) = (@uses[gate], @uses[nail])
  nail == gate or (inner.end_count == 0 and outer.first <= inner.first and inner.last <= outer.last)
}

// Apart from `exits`, the gate's stretches and all those between them stay behind it.
spec fn Survey.seals(self, gate: NailId, exits: [Stretch]) -> Bool {
  gate < @uses.size and @seals_before(gate, exits, @uses[gate].last + 1)
}

spec fn Survey.seals_before(self, gate: NailId, exits: [Stretch], end: Int) -> Bool {
  every index, stretch in @stretches {
    if index < end and brackets(@uses, gate, index) and not exits.has(stretch) {
      @encloses(gate, stretch.span.low) and @encloses(gate, stretch.span.high)
    }
  }
}

spec fn Survey.are_sealed(self, gates: Gates) -> Bool {
  every index, gate in gates {
    index < @stretches.size and @seals(gate, [@stretches[index]]) and @uses[gate].first == index
  }
}

spec fn Survey.forces_end(self, nail: NailId) -> Bool {
  @ends.count_of(nail) == 1
    or (@ends.count_of(nail) == 2 and degree(@stretches, nail) > 0 and @seals(nail, []))
}

// Threads meet in pairs, except where a winding ends.
proof fn ends_are_odd(windings: [Winding], nail: NailId) {
  claim (degree(wound(windings), nail) + ends_of(windings).count_of(nail)) % 2 == 0

  if windings.last() is some(last) {
    before = windings[..windings.size - 1]
    ends_are_odd(before, nail)
    walk_is_even(last, last.steps.size, nail)
  }
}

spec fn nail_after(winding: Winding, count: Int) -> NailId {
  if 0 < count <= winding.steps.size { winding.steps[count - 1].to } else { winding.start }
}

proof fn walk_is_even(winding: Winding, count: Int, nail: NailId) {
  require 0 <= count <= winding.steps.size
  decreases count
  claim (
    degree(wound_by(winding)[..count], nail) + Int(winding.start == nail)
      + Int(nail_after(winding, count) == nail)
  ) % 2 == 0

  if count > 0 { walk_is_even(winding, count - 1, nail) }
}

// A winding that meets a part of the board that no stretch leaves has both of its ends there.
proof fn island_has_two_ends(windings: [Winding], is_inside: fn(NailId) -> Bool, nail: NailId) {
  require every stretch in wound(windings) {
    is_inside(stretch.span.low) == is_inside(stretch.span.high)
  }

  require is_inside(nail), degree(wound(windings), nail) > 0
  claim ends_of(windings).count(is_inside) >= 2

  if windings.last() is some(last) {
    before = windings[..windings.size - 1]
    prove ends_of(windings) == ends_of(before) + [last.start, last.end()]
    if degree(wound(before), nail) > 0 {
      island_has_two_ends(before, is_inside, nail)
    } else {
      prove every stretch in wound_by(last) {
        is_inside(stretch.span.low) == is_inside(stretch.span.high)
      }

      prove every count in 0..last.steps.size + 1 {
        is_inside(nail_after(last, count)) == is_inside(last.start)
      } by {
        walk_stays(last, count, is_inside)
      }

      prove any stretch in wound_by(last) { stretch.span.low == nail or stretch.span.high == nail }
      prove is_inside(last.start)
    }
  }
}

proof fn walk_stays(winding: Winding, count: Int, is_inside: fn(NailId) -> Bool) {
  require 0 <= count <= winding.steps.size
  require every stretch in wound_by(winding) {
    is_inside(stretch.span.low) == is_inside(stretch.span.high)
  }

  decreases count
  claim is_inside(nail_after(winding, count)) == is_inside(winding.start)

  if count > 0 { walk_stays(winding, count - 1, is_inside) }
}

proof fn sublist_is_no_longer(few: [NailId], many: [NailId]) {
  require every nail in few { few.count_of(nail) <= many.count_of(nail) }
  decreases few.size
  claim few.size <= many.size

  if few.last() is some(last) {
    if many.find(last) is some(index) {
      sublist_is_no_longer(few[..few.size - 1], many.without(index))
    }
  }
}

// Whether these stretches have to have an end at `nail`, or else two ends behind it that no other
// nail in `needed` accounts for.
spec fn Survey.demands(self, stretches: [Stretch], needed: [NailId], nail: NailId) -> Bool {
  if needed.count_of(nail) == 1 { return degree(stretches, nail) % 2 == 1 }

  needed.count_of(nail) == 2
    and degree(stretches, nail) > 0
    and @encloses(nail, nail)
    and (every other in needed { other == nail or not @encloses(nail, other) })
    and every stretch in stretches {
      @encloses(nail, stretch.span.low) == @encloses(nail, stretch.span.high)
    }
}

// The nail in `needed` that an end at `nail` is counted toward.
spec fn Survey.charge(self, needed: [NailId], nail: NailId) -> NailId {
  needed.first_where(gate => needed.count_of(gate) == 2 and @encloses(gate, nail)) else nail
}

proof fn demands_are_met(survey: Survey, other: [Winding], needed: [NailId]) {
  require every nail in needed { survey.demands(wound(other), needed, nail) }
  claim needed.size <= 2 * other.size

  charged = ends_of(other).map(end => survey.charge(needed, end))
  prove every nail in needed { needed.count_of(nail) <= charged.count_of(nail) } by {
    demand_is_met(survey, other, needed, nail)
  }

  sublist_is_no_longer(needed, charged)
  two_ends_each(other)
}

proof fn demand_is_met(survey: Survey, other: [Winding], needed: [NailId], nail: NailId) {
  require every each in needed { survey.demands(wound(other), needed, each) }
  require needed.has(nail)
  claim needed.count_of(nail)
    <= ends_of(other).map(end => survey.charge(needed, end)).count_of(nail)

  prove survey.demands(wound(other), needed, nail)

  if needed.count_of(nail) == 1 {
    ends_are_odd(other, nail)
  } else {
    island_has_two_ends(other, end => survey.charge(needed, end) == nail, nail)
  }
}

// `survey` is of these windings, and each of their ends is forced.
spec fn Survey.forces_ends_of(self, windings: [Winding]) -> Bool {
  @stretches == wound(windings)
    and @ends == ends_of(windings)
    and every nail in @ends { @forces_end(nail) }
}

// An end is still forced after some stretches are left out, if they don't meet it.
proof fn end_stays_forced(
  survey: Survey,
  windings: [Winding],
  kept: [Stretch],
  left_out: [Stretch],
  added: [NailId],
  nail: NailId,
) {
  require survey.forces_ends_of(windings), is_permutation(kept + left_out, survey.stretches)
  require survey.ends.has(nail), degree(left_out, nail) == 0, not added.has(nail)
  require survey.ends.count_of(nail) == 1
    or every other in added { not survey.encloses(nail, other) }
  claim survey.demands(kept, survey.ends + added, nail)

  ends_are_odd(windings, nail)
  prove survey.forces_end(nail)
}

proof fn encloses_no_end(survey: Survey, gate: NailId) {
  claim every end in survey.ends { end == gate or not survey.encloses(gate, end) }
}

proof fn knots_are_needed(survey: Survey, windings: [Winding]) {
  require survey.forces_ends_of(windings)
  claim has_no_needless_knot(windings)

  two_ends_each(windings)
  prove every other: List<Winding> {
    if is_permutation(wound(other) + [], survey.stretches) { other.size >= windings.size }
  } by {
    prove every nail in survey.ends { survey.demands(wound(other), survey.ends, nail) } by {
      end_stays_forced(survey, windings, wound(other), [], [], nail)
    }

    demands_are_met(survey, other, survey.ends)
  }
}

spec fn Survey.ties_no_hop(self, nail: NailId) -> Bool {
  @ends.count_of(nail) != 2
    or every index, stretch in @stretches { not (stretch.is_hop and brackets(@uses, nail, index)) }
}

spec fn Survey.holds_loop(self, hop: Stretch, passes: Int, from: NailId, gate: NailId) -> Bool {
  degree(@stretches, gate) > passes and not @encloses(gate, from) and @seals(gate, [hop])
}

// What the check finds out about a hop.
spec fn Survey.needs(self, hop: Stretch) -> Bool {
  (low, high) = (hop.span.low, hop.span.high)
  if low == high { return false }

  if @stretches.count_of(hop) == 1 {
    return (@ends.count_of(low) == 0 or @holds_loop(hop, 1, high, low))
      and (@ends.count_of(high) == 0 or @holds_loop(hop, 1, low, high))
  }

  @stretches.count_of(hop) == 2
    and @ends.count_of(low) == 0
    and @ends.count_of(high) == 0
    and (@holds_loop(hop, 2, high, low) or @holds_loop(hop, 2, low, high))
}

// The hop is needed, and isn't in a winding that's a loop.
spec fn Survey.depends_on(self, hop: Stretch) -> Bool {
  @stretches.has(hop) and @needs(hop) and every end in @ends {
    @ends.count_of(end) == 1 or not (@encloses(end, hop.span.low) or @encloses(end, hop.span.high))
  }
}

// With all of a hop's passes left out, the loop that it held has to have two ends.
proof fn loop_is_cut_off(
  survey: Survey,
  kept: [Stretch],
  left_out: [Stretch],
  hop: Stretch,
  from: NailId,
  gate: NailId,
  added: [NailId],
) {
  require is_permutation(kept + left_out, survey.stretches)
  require left_out.count_of(hop) == survey.stretches.count_of(hop)
  require survey.holds_loop(hop, degree(left_out, gate), from, gate)
  require (survey.ends + added).count_of(gate) == 2,
    every end in added { end == gate or end == from }
  claim survey.demands(kept, survey.ends + added, gate)

  count_of_positive(kept, hop)
  encloses_no_end(survey, gate)
}

proof fn cut_makes_end(
  survey: Survey,
  windings: [Winding],
  kept: [Stretch],
  hop: Stretch,
  from: NailId,
  nail: NailId,
) {
  require survey.forces_ends_of(windings), survey.depends_on(hop)
  require is_permutation(kept + [hop], survey.stretches)
  require (hop.span.low, hop.span.high) == (from, nail)
    or (hop.span.low, hop.span.high) == (nail, from)
  claim survey.demands(kept, survey.ends + [hop.span.low, hop.span.high], nail)

  added = [hop.span.low, hop.span.high]
  if survey.ends.count_of(nail) == 0 {
    ends_are_odd(windings, nail)
  } else {
    loop_is_cut_off(survey, kept, [hop], hop, from, nail, added)
  }
}

proof fn one_pass_is_needed(survey: Survey, windings: [Winding], hop: Stretch, other: [Winding]) {
  require survey.forces_ends_of(windings), survey.depends_on(hop)
  require is_permutation(wound(other) + [hop], survey.stretches)
  claim other.size > windings.size

  (low, high) = (hop.span.low, hop.span.high)
  needed = survey.ends + [low, high]
  cut_makes_end(survey, windings, wound(other), hop, low, high)
  cut_makes_end(survey, windings, wound(other), hop, high, low)
  prove every nail in survey.ends {
    if nail != low and nail != high { survey.demands(wound(other), needed, nail) }
  } by {
    end_stays_forced(survey, windings, wound(other), [hop], [low, high], nail)
  }

  demands_are_met(survey, other, needed)
  two_ends_each(windings)
}

proof fn two_passes_are_needed(
  survey: Survey,
  windings: [Winding],
  hop: Stretch,
  other: [Winding],
) {
  require survey.forces_ends_of(windings), survey.depends_on(hop)
  require is_permutation(wound(other) + [hop, hop], survey.stretches)
  claim other.size > windings.size

  (low, high) = (hop.span.low, hop.span.high)
  (from, gate) = if survey.holds_loop(hop, 2, low, high) { (low, high) } else { (high, low) }
  needed = survey.ends + [gate, gate]
  loop_is_cut_off(survey, wound(other), [hop, hop], hop, from, gate, [gate, gate])
  prove every nail in survey.ends { survey.demands(wound(other), needed, nail) } by {
    end_stays_forced(survey, windings, wound(other), [hop, hop], [gate, gate], nail)
  }

  demands_are_met(survey, other, needed)
  two_ends_each(windings)
}

proof fn hop_is_needed(survey: Survey, windings: [Winding], hop: Stretch) {
  require survey.forces_ends_of(windings), survey.depends_on(hop)
  claim need_windings(wound(windings), [hop], windings.size + 1)
  claim need_windings(wound(windings), [hop, hop], windings.size + 1)

  prove every other: List<Winding> {
    if is_permutation(wound(other) + [hop], survey.stretches) { other.size > windings.size }
  } by {
    one_pass_is_needed(survey, windings, hop, other)
  }

  prove every other: List<Winding> {
    if is_permutation(wound(other) + [hop, hop], survey.stretches) { other.size > windings.size }
  } by {
    two_passes_are_needed(survey, windings, hop, other)
  }
}

proof fn hops_are_needed(survey: Survey, windings: [Winding]) {
  require survey.forces_ends_of(windings), every nail in survey.ends { survey.ties_no_hop(nail) }
  require every hop in survey.stretches {
    if hop.is_hop { survey.needs(hop) }
  }

  claim has_no_needless_hop(windings)

  prove every hop in survey.stretches {
    if hop.is_hop {
      need_windings(wound(windings), [hop], windings.size + 1)
        and need_windings(wound(windings), [hop, hop], windings.size + 1)
    }
  } by {
    hop_is_needed(survey, windings, hop)
  }
}
