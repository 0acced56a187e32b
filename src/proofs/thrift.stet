// Why windings that pass the check can't be bettered. The argument counts ends: it lists those that
// any other windings would have to have, and there are two to a winding.
part of thrift

spec fn ends_of(windings: [Winding]) -> [NailId] {
  windings.flat_map(winding => [winding.start, winding.end()])
}

proof fn two_ends_each(windings: [Winding]) {
  claim ends_of(windings).size == 2 * windings.size

  if windings.last() is some(last) {
    before = windings[..windings.size - 1]
    two_ends_each(before)
    prove ends_of(windings) == ends_of(before) + [last.start, last.end()]
  }
}

// How many threads meet at a nail.
spec fn degree(stretches: [Stretch], nail: NailId) -> Int {
  stretches.sum(stretch => Int(stretch.span.low == nail) + Int(stretch.span.high == nail))
}

spec fn brackets(uses: [Use], nail: NailId, index: Int) -> Bool {
  nail < uses.size and uses[nail].first <= index <= uses[nail].last
}

spec fn Survey.encloses(self, gate: NailId, nail: NailId) -> Bool {
  if gate >= @uses.size or nail >= @uses.size { return false }

  (outer, inner) = (@uses[gate], @uses[nail])
  nail == gate or (inner.end_count == 0 and outer.first <= inner.first and inner.last <= outer.last)
}

// Apart from `exits`, the gate's stretches and all those between them stay behind it.
spec fn Survey.seals(self, gate: NailId, exits: [Stretch]) -> Bool {
  every index, stretch in @stretches {
    if brackets(@uses, gate, index) and not exits.has(stretch) {
      @encloses(gate, stretch.span.low) and @encloses(gate, stretch.span.high)
    }
  }
}

spec fn Survey.forces_end(self, nail: NailId) -> Bool {
  @ends.count_of(nail) == 1
    or (@ends.count_of(nail) == 2 and degree(@stretches, nail) > 0 and @seals(nail, []))
}

// Threads meet in pairs, except where a winding ends.
proof fn ends_are_odd(windings: [Winding], nail: NailId) {
  claim (degree(wound(windings), nail) + ends_of(windings).count_of(nail)) % 2 == 0

  if windings.last() is some(last) {
    before = windings[..windings.size - 1]
    ends_are_odd(before, nail)
    walk_is_even(last, last.steps.size, nail)
    prove wound(windings) == wound(before) + wound_by(last)
    prove ends_of(windings) == ends_of(before) + [last.start, last.end()]
  }
}

spec fn nail_after(winding: Winding, count: Int) -> NailId {
  if 0 < count <= winding.steps.size { winding.steps[count - 1].to } else { winding.start }
}

proof fn walk_is_even(winding: Winding, count: Int, nail: NailId) {
  require 0 <= count <= winding.steps.size
  decreases count
  claim (
    degree(wound_by(winding)[..count], nail) + Int(winding.start == nail)
      + Int(nail_after(winding, count) == nail)
  ) % 2 == 0

  if count > 0 { walk_is_even(winding, count - 1, nail) }
}

// A winding that meets a part of the board that no stretch leaves has both of its ends there.
proof fn island_has_two_ends(windings: [Winding], is_inside: fn(NailId) -> Bool, nail: NailId) {
  require every stretch in wound(windings) {
    is_inside(stretch.span.low) == is_inside(stretch.span.high)
  }

  require is_inside(nail), degree(wound(windings), nail) > 0
  claim ends_of(windings).count(is_inside) >= 2

  if windings.last() is some(last) {
    before = windings[..windings.size - 1]
    prove wound(windings) == wound(before) + wound_by(last)
    prove ends_of(windings) == ends_of(before) + [last.start, last.end()]
    if degree(wound(before), nail) > 0 {
      island_has_two_ends(before, is_inside, nail)
    } else {
      prove every stretch in wound_by(last) {
        is_inside(stretch.span.low) == is_inside(stretch.span.high)
      }

      prove every count in 0..last.steps.size + 1 {
        is_inside(nail_after(last, count)) == is_inside(last.start)
      } by {
        walk_stays(last, count, is_inside)
      }

      prove any stretch in wound_by(last) { stretch.span.low == nail or stretch.span.high == nail }
      prove is_inside(last.start)
      prove last.end() == nail_after(last, last.steps.size)
    }
  }
}

proof fn walk_stays(winding: Winding, count: Int, is_inside: fn(NailId) -> Bool) {
  require 0 <= count <= winding.steps.size
  require every stretch in wound_by(winding) {
    is_inside(stretch.span.low) == is_inside(stretch.span.high)
  }

  decreases count
  claim is_inside(nail_after(winding, count)) == is_inside(winding.start)

  if count > 0 {
    walk_stays(winding, count - 1, is_inside)
    stretch = wound_by(winding)[count - 1]
    prove is_inside(stretch.span.low) == is_inside(stretch.span.high)
  }
}

proof fn sublist_is_no_longer(few: [NailId], many: [NailId]) {
  require every nail in few { few.count_of(nail) <= many.count_of(nail) }
  decreases few.size
  claim few.size <= many.size

  if few.last() is some(last) {
    count_of_positive(many, last)
    if many.find(last) is some(index) {
      sublist_is_no_longer(few[..few.size - 1], many.without(index))
    }
  }
}

// Whether these stretches have to have an end at `nail`, or else two ends behind it that no other
// nail in `needed` accounts for.
spec fn Survey.demands(self, stretches: [Stretch], needed: [NailId], nail: NailId) -> Bool {
  if needed.count_of(nail) == 1 { return degree(stretches, nail) % 2 == 1 }

  needed.count_of(nail) == 2
    and degree(stretches, nail) > 0
    and @encloses(nail, nail)
    and (every other in needed { other == nail or not @encloses(nail, other) })
    and every stretch in stretches {
      @encloses(nail, stretch.span.low) == @encloses(nail, stretch.span.high)
    }
}

// The nail in `needed` that an end at `nail` is counted toward.
spec fn Survey.charge(self, needed: [NailId], nail: NailId) -> NailId {
  needed.first_where(gate => needed.count_of(gate) == 2 and @encloses(gate, nail)) else nail
}

proof fn demands_are_met(survey: Survey, other: [Winding], needed: [NailId]) {
  require every nail in needed { survey.demands(wound(other), needed, nail) }
  claim needed.size <= 2 * other.size

  charged = ends_of(other).map(end => survey.charge(needed, end))
  prove every nail in needed { needed.count_of(nail) <= charged.count_of(nail) } by {
    demand_is_met(survey, other, needed, nail)
  }

  sublist_is_no_longer(needed, charged)
  two_ends_each(other)
}

proof fn demand_is_met(survey: Survey, other: [Winding], needed: [NailId], nail: NailId) {
  require every each in needed { survey.demands(wound(other), needed, each) }
  require needed.has(nail)
  claim needed.count_of(nail)
    <= ends_of(other).map(end => survey.charge(needed, end)).count_of(nail)

  prove survey.demands(wound(other), needed, nail)
  prove survey.charge(needed, nail) == nail
  prove ends_of(other).map(end => survey.charge(needed, end)).count_of(nail)
    == ends_of(other).count(end => survey.charge(needed, end) == nail)

  if needed.count_of(nail) == 1 {
    ends_are_odd(other, nail)
    count_of_positive(ends_of(other), nail)
  } else {
    prove every stretch in wound(other) {
      (survey.charge(needed, stretch.span.low) == nail)
        == (survey.charge(needed, stretch.span.high) == nail)
    }

    island_has_two_ends(other, end => survey.charge(needed, end) == nail, nail)
  }
}

// A gate that's sealed has to have two ends behind it, once its exits are gone.
proof fn sealed_is_island(survey: Survey, gate: NailId, exits: [Stretch], stretches: [Stretch]) {
  require survey.seals(gate, exits)
  require every stretch in stretches { survey.stretches.has(stretch) and not exits.has(stretch) }
  claim every stretch in stretches {
    survey.encloses(gate, stretch.span.low) == survey.encloses(gate, stretch.span.high)
  }

  prove every index, stretch in survey.stretches {
    exits.has(stretch)
      or survey.encloses(gate, stretch.span.low) == survey.encloses(gate, stretch.span.high)
  } by {
    cases brackets(survey.uses, gate, index)
  }
}

// `survey` is of these windings, and each of their ends is forced.
spec fn Survey.forces_ends_of(self, windings: [Winding]) -> Bool {
  @stretches == wound(windings)
    and @ends == ends_of(windings)
    and every nail in @ends { @forces_end(nail) }
}

// An end is still forced after some stretches are left out, if they don't meet it.
proof fn end_stays_forced(
  survey: Survey,
  windings: [Winding],
  kept: [Stretch],
  left_out: [Stretch],
  added: [NailId],
  nail: NailId,
) {
  require survey.forces_ends_of(windings), is_permutation(kept + left_out, survey.stretches)
  require survey.ends.has(nail), degree(left_out, nail) == 0, not added.has(nail)
  require survey.ends.count_of(nail) == 1
    or every other in added { not survey.encloses(nail, other) }
  claim survey.demands(kept, survey.ends + added, nail)

  keeps_the_rest(kept, left_out, survey.stretches, nail)
  ends_are_odd(windings, nail)
  prove (survey.ends + added).count_of(nail) == survey.ends.count_of(nail)
  prove survey.forces_end(nail)
  if survey.ends.count_of(nail) == 2 {
    sealed_is_island(survey, nail, [], kept)
    encloses_no_end(survey, nail)
  }
}

proof fn encloses_no_end(survey: Survey, gate: NailId) {
  claim every end in survey.ends { end == gate or not survey.encloses(gate, end) }

  prove every end in survey.ends { survey.uses[end].end_count > 0 } by {
    count_of_positive(survey.ends, end)
  }
}

proof fn keeps_the_rest(kept: [Stretch], left_out: [Stretch], whole: [Stretch], nail: NailId) {
  require is_permutation(kept + left_out, whole)
  claim degree(kept, nail) + degree(left_out, nail) == degree(whole, nail)
  claim every stretch in kept { whole.has(stretch) }
}

proof fn knots_are_needed(survey: Survey, windings: [Winding]) {
  require survey.forces_ends_of(windings)
  claim has_no_needless_knot(windings)

  two_ends_each(windings)
  prove every other: List<Winding> {
    if is_permutation(wound(other) + [], survey.stretches) { other.size >= windings.size }
  } by {
    prove every nail in survey.ends { survey.demands(wound(other), survey.ends, nail) } by {
      end_stays_forced(survey, windings, wound(other), [], [], nail)
    }

    demands_are_met(survey, other, survey.ends)
  }
}
