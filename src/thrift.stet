// Checks that one color's windings have no needless knot. Like the other checks, it looks only at
// the finished windings.
//
// Each end of a winding has to be forced. It's forced at a nail where no other winding ends, since
// an odd number of threads meet there. Both are forced where the winding is a loop that meets no
// other. src/proofs/thrift.stet shows that no other order could then do with fewer.
part proofs/thrift

import ./board { NailId }
import ./plan { Layer, Stretch, wound, wound_by }
import ./winding { Winding }

// However these stretches are wound, in any order and direction, they take at least `count`
// windings, even without the ones that are left out.
pub spec fn need_windings(stretches: [Stretch], left_out: [Stretch], count: Int) -> Bool {
  opaque

  every other: List<Winding> {
    if is_permutation(wound(other) + left_out, stretches) { other.size >= count }
  }
}

pub spec fn has_no_needless_knot(windings: [Winding]) -> Bool {
  need_windings(wound(windings), [], windings.size)
}

pub fn is_thrifty(layer: Layer, nail_count: Size) -> Bool {
  claim if result { has_no_needless_knot(layer.windings) }

  survey = Survey.new(layer, nail_count)
  if not survey.ends.all(nail => survey.is_forced_end(nail)) { return false }

  proof knots_are_needed(survey, layer.windings)
  true
}

// How one color uses a nail. `first` and `last` are indexes of the stretches that meet it.
data Use { first: Size, last: Size, degree: Int = 0, end_count: Int = 0 }

// `stretches` is in the order of winding, and `ends` has each winding's first and last nail.
type Survey { stretches: List<Stretch>, ends: List<NailId>, uses: List<Use> }
  claim every nail in @ends { nail < @uses.size }
  claim every index, stretch in @stretches {
    brackets(@uses, stretch.span.low, index) and brackets(@uses, stretch.span.high, index)
  }
  claim every nail, use in @uses {
    use.degree == degree(@stretches, nail) and use.end_count == @ends.count_of(nail)
  }

fn Survey.new(layer: Layer, nail_count: Size) -> Survey {
  claim result.stretches == wound(layer.windings) and result.ends == ends_of(layer.windings)

  stretches = layer.stretches()
  var uses = List.filled(nail_count, Use { first: stretches.size, last: 0 })
  for index, stretch in stretches {
    invariant uses.size == nail_count
    invariant every done, each in stretches[..index] {
      brackets(uses, each.span.low, done) and brackets(uses, each.span.high, done)
    }

    invariant every nail, use in uses {
      use.degree == degree(stretches[..index], nail) and use.end_count == 0 and use.last <= index
    }

    uses[stretch.span.low].meet(index)
    uses[stretch.span.high].meet(index)
  }

  ends = layer.windings.flat_map(winding => [winding.start, winding.end()])
  for index, end in ends {
    invariant every nail in ends[..index] { nail < uses.size }
    invariant every done, each in stretches {
      brackets(uses, each.span.low, done) and brackets(uses, each.span.high, done)
    }

    invariant every nail, use in uses {
      use.degree == degree(stretches, nail) and use.end_count == ends[..index].count_of(nail)
    }

    uses[end].end_count += 1
  }

  Survey { stretches, ends, uses }
}

fn Use.meet(edit self, index: Size) {
  @first = min(@first, index)
  @last = index
  @degree += 1
}

fn Survey.is_forced_end(self, nail: NailId) -> Bool {
  claim if result { @forces_end(nail) }

  use = @uses[nail]
  use.end_count == 1 or (use.end_count == 2 and use.degree > 0 and @is_cut_off(nail))
}

// Whether `nail` is `gate`, or else has no knot and is met only between the gate's first stretch
// and its last.
fn Survey.is_behind(self, gate: NailId, nail: NailId) -> Bool {
  claim result == @encloses(gate, nail)

  (outer, inner) = (@uses[gate], @uses[nail])
  nail == gate or (inner.end_count == 0 and outer.first <= inner.first and inner.last <= outer.last)
}

// Whether nothing leads out from the nails behind `gate`.
fn Survey.is_cut_off(self, gate: NailId) -> Bool {
  claim if result { @seals(gate, []) }

  for index in @uses[gate].first..@uses[gate].last + 1 {
    span = @stretches[index].span
    if not (@is_behind(gate, span.low) and @is_behind(gate, span.high)) { return false }
  }

  true
}
