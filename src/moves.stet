// Moving a loop's knot from one of its nails to another, and searching for a chain of such moves,
// in which each knot takes the place of the next.
import ./board { NailId }

// A color's loops share no nail, so `from` says which of them it is.
pub data Move { color: Size, from: NailId, to: NailId }

// The last step of the shortest chain to some nail, and the nail that it goes from.
data Link<Step> { before: NailId, step: Step }

// The shortest chains from one nail, as a breadth-first search finds them. The caller takes each
// `next_nail`, and offers the steps from there to `reach`, until it comes to a nail that will do.
pub type Chains<Step> {
  origin: NailId,
  links: Map<NailId, Link<Step>> = Map(),
  queue: Deque<NailId> = Deque(),
}

pub fn Chains.new(origin: NailId) -> Chains<Step> {
  var chains = Chains<Step> { origin }
  chains.queue.push_back(origin)
  chains
}

pub fn Chains.next_nail(edit self) -> NailId? { @queue.pop_front() }

// Returns false if there's already a chain to that nail.
pub fn Chains.reach(edit self, before: NailId, take step: Step, nail: NailId) -> Bool {
  if nail == @origin or @links.has(nail) { return false }

  @links[nail] = Link { before, step }
  @queue.push_back(nail)
  true
}

// Lists the steps that lead to a nail, with the last one first.
pub fn Chains.steps_to<Step: Copy>(self, end: NailId) -> List<Step> {
  var steps = List<Step>(), nail = end
  while @links.get(nail) is some(link) {
    steps.push(link.step)
    nail = link.before
  }

  steps
}

pub fn Chains.nails_reached(self) -> List<NailId> { @links.keys() + [@origin] }
