// Links chords and runs into continuous windings.
import ./board { NailId }
import ./design { Span }
import ./plan { wound_by }

pub data Step { to: NailId, is_hop: Bool }

// One piece of thread. It's tied on at `start`, and tied off after the last step.
pub data Winding { start: NailId, steps: List<Step> }

pub fn Winding.end(self) -> NailId { @steps.last()?.to else @start }

pub spec fn Winding.wraps_on(self, nail: NailId) -> Int {
  Int(@start == nail) + @steps.count(step => step.to == nail)
}

// Lists the nails in the order that the thread meets them.
pub fn Winding.nails(self) -> List<NailId> {
  claim result.size == @steps.size + 1 and result[0] == @start
  claim every index, step in @steps { result[index + 1] == step.to }
  claim every nail: NailId { result.count(each => each == nail) == @wraps_on(nail) }

  [@start] + @steps.map(step => step.to)
}

// The same stretches, from the other end.
pub fn Winding.backwards(self) -> Winding {
  claim result.start == @end() and wound_by(result) == wound_by(self).reversed()

  nails = @nails()
  steps = List.filled_by(@steps.size, index => Step { ..@steps[index], to: nails[index] })
  Winding { start: @end(), steps: steps.reversed() }
}

// If this is a loop that comes to the nail, returns how many steps it first takes to get there.
pub fn Winding.steps_around_to(self, nail: NailId) -> Size? {
  if @start == @end() { @nails().find(nail) } else { none }
}

// The same loop, the same way round, begun this many steps later.
pub fn Winding.turned(self, count: Size) -> Winding {
  require @start == @end(), count <= @steps.size
  claim wound_by(result) == wound_by(self)[count..] + wound_by(self)[..count]

  Winding { start: @nails()[count], steps: @steps[count..] + @steps[..count] }
}

// A graph whose edges are used up as they're walked.
type Graph { edges: List<Span> = [], is_walked: List<Bool> = [], edges_at: List<List<Size>> }

// The node that a walk reaches, and the edge that it came by.
data Arrival { node: Size, edge: Size }

fn Graph.add(edit self, a: Size, b: Size) {
  @edges_at[a].push(@edges.size)
  @edges_at[b].push(@edges.size)
  @edges.push(Span.between(a, b))
  @is_walked.push(false)
}

fn Graph.leave(edit self, node: Size) -> Arrival? {
  loop {
    edge = try @edges_at[node].pop()
    if replace(edit @is_walked[edge], true) { continue }

    ends = @edges[edge]
    return Arrival { node: if node == ends.low { ends.high } else { ends.low }, edge }
  }
}

// Walks every edge that can be reached from `start`, and ends there again. This is Hierholzer's
// algorithm, which needs an even number of edges at each node.
fn Graph.circuit(edit self, start: Size) -> List<Arrival> {
  var trail = List<Arrival>(), circuit = List<Arrival>()
  loop {
    if @leave(trail.last()?.node else start) is some(next) {
      trail.push(next)
    } else {
      circuit.push(trail.pop() else break)
    }
  }

  circuit.reverse()
  circuit
}

// Returns the fewest windings that take in each chord and each run once. A closed loop starts at
// its nail in `ties`, if it has one.
pub fn link(
  nail_count: Size,
  chords: Set<Span>,
  runs: [List<NailId>],
  ties: [NailId],
) -> List<Winding> {
  // A winding has to end at each nail that has an odd number of those. Joining those nails to an
  // imaginary one lets a single circuit take in all such windings, with a visit to it between each.
  spool = nail_count
  var graph = Graph { edges_at: List.filled(nail_count + 1, []) }

  // The runs come first, so that each one's edge has the same index as it does.
  for path in runs { graph.add(path[0], path[path.size - 1]) }
  for chord in chords { graph.add(chord.low, chord.high) }
  for nail in 0..nail_count {
    if graph.edges_at[nail].size % 2 == 1 { graph.add(nail, spool) }
  }

  // Edges are taken from the end of each list, and this keeps windings close to the rules' order.
  for edit edges in graph.edges_at { edges.reverse() }

  var windings = List<Winding>()
  open = graph.circuit(spool)
  for walk in open.split_where(arrival => arrival.node == spool) {
    if walk.first() is some(first) { windings.push(winding_along(first.node, walk[1..], runs)) }
  }

  // What's left is closed loops.
  for nail in ties + List.filled_by(nail_count, nail => nail) {
    circuit = graph.circuit(nail)
    if not circuit.is_empty() { windings.push(winding_along(nail, circuit, runs)) }
  }

  windings
}

fn winding_along(start: NailId, arrivals: [Arrival], runs: [List<NailId>]) -> Winding {
  var steps = List<Step>()
  for arrival in arrivals {
    if runs.get(arrival.edge) is some(path) {
      nails = if path[0] == arrival.node { path.reversed() } else { copy path }
      for nail in nails[1..] { steps.push(Step { to: nail, is_hop: true }) }
    } else {
      steps.push(Step { to: arrival.node, is_hop: false })
    }
  }

  Winding { start, steps }
}
