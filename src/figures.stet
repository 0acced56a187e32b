// Sorts one color's threads into figures, which are the sets of threads that are connected.
//
// A figure takes one winding for every two loose ends. One that has none is a loop, which takes one
// winding, tied on and off at any one of its nails.
import graph { UnionFind }
import ./board { NailId }
import ./degrees { Degrees }
import ./design { Span }
import ./wraps { Wraps, unlimited }

pub data Loop { nails: List<NailId>, tie: NailId }

// The nails along a run of hops, and how often the thread goes along it.
pub data Run { path: List<NailId>, passes: Size }

pub fn Run.ends(self) -> [NailId; 2] { [@path[0], @path[@path.size - 1]] }

// A figure is known by its root in `connected`.
pub type Figures {
  pub readonly degrees: Degrees,
  pub readonly connected: UnionFind,
  loose_end_counts: List<i32>,
  loops: Map<Size, Loop> = Map(),
}

pub fn Figures.new(nail_count: Size, chords: Set<Span>) -> Figures {
  var degrees = Degrees.new(nail_count), connected = UnionFind.new()
  for chord in chords {
    degrees.add_between(chord.low, chord.high)
    _ = connected.union(chord.low, chord.high)
  }

  var loose_end_counts = List.filled(nail_count, i32(0)), loops = Map<Size, Loop>()
  for nail in 0..nail_count {
    if degrees.is_loose(nail) { loose_end_counts[connected.find(nail)] += 1 }
  }

  for nail in 0..nail_count {
    if not degrees.has(nail) { continue }

    root = connected.find(nail)
    if loose_end_counts[root] == 0 {
      loops.get_or_insert(root, Loop { nails: [], tie: nail }).nails.push(nail)
    }
  }

  Figures { degrees, connected, loose_end_counts, loops }
}

// The figure that a nail is in, and how many loose ends that has.
pub data Figure { root: Size, loose_end_count: Int }

pub fn Figure.is_loop(self) -> Bool { @loose_end_count == 0 }

pub fn Figures.at(edit self, nail: NailId) -> Figure? {
  if not @degrees.has(nail) { return none }

  root = @connected.find(nail)
  Figure { root, loose_end_count: @loose_end_counts[root] }
}

// A loop comes back to its first nail for one more wrap, so this picks the one with the most room.
fn Loop.choose_tie(edit self, wraps: Wraps) {
  for nail in @nails {
    if wraps.room(nail) > wraps.room(@tie) { @tie = nail }
  }
}

pub fn Figures.tie_loops(edit self, edit wraps: Wraps) {
  for _, edit figure in @loops {
    figure.choose_tie(wraps)
    wraps.add(figure.tie, 1)
  }
}

// Returns the ties of the loops that no run meets. Those among `ties` stay where they are, and
// come first.
pub fn Figures.retie_loops(
  edit self,
  ties: [NailId],
  runs: [List<NailId>],
  wraps: Wraps,
) -> List<NailId> {
  var is_settled = List.filled(@degrees.nail_count(), false), kept = List<NailId>()
  for path in runs {
    for nail in path { is_settled[@connected.find(nail)] = true }
  }

  for tie in ties {
    if not replace(edit is_settled[@connected.find(tie)], true) { kept.push(tie) }
  }

  for root, edit figure in @loops {
    if is_settled[root] { continue }

    figure.choose_tie(wraps)
    kept.push(figure.tie)
  }

  kept
}

// The nails of the loop that this nail is in.
pub fn Figures.loop_nails(edit self, nail: NailId) -> List<NailId> {
  root = @connected.find(nail)
  @loops[root].nails
}

// Moves the tie of this nail's loop to it.
pub fn Figures.move_tie(edit self, nail: NailId, edit wraps: Wraps) {
  root = @connected.find(nail)
  wraps.add(replace(edit @loops[root].tie, nail), -1)
  wraps.add(nail, 1)
}

pub fn Figures.ties(self) -> List<NailId> { @loops.map((_, figure) => figure.tie) }

// Where the loop that this nail is in is tied.
pub inline fn Figures.tie_of(edit self, nail: NailId) -> NailId? {
  @loops.get(@connected.find(nail))?.tie
}

// Takes this nail's loop to have no knot, as when that's on its way to another nail.
pub fn Figures.untie(edit self, nail: NailId) { _ = @loops.swap_remove(@connected.find(nail)) }

pub fn Figures.winding_count(self) -> Int { @loops.size + Int(@loose_end_counts.sum()) / 2 }

// The wraps that a run could add to a nail. If it comes to a loop's knot, it does away with that.
pub inline fn Figures.room(edit self, nail: NailId, wraps: Wraps) -> Int {
  room = wraps.room(nail)
  if room < unlimited and @tie_of(nail) == nail { room + 1 } else { room }
}

// The searches ask this at every nail, so it and what it calls are inline.
pub inline fn Figures.can_end_run(edit self, nail: NailId, wraps: Wraps) -> Bool {
  // Most nails have room as they are, and that's quicker to tell.
  needed = @degrees.wraps_to_end_at(nail)
  wraps.room(nail) >= needed or @room(nail, wraps) >= needed
}

// Adds a thread through these nails, which makes their figures one. Returns the loops among those.
pub fn Figures.join(edit self, nails: [NailId]) -> List<Loop> {
  (first, last) = (nails[0], nails[nails.size - 1])
  var opened = List<Loop>(), loose_ends = i32(0)
  for nail in nails {
    root = @connected.find(nail)
    if @loops.swap_remove(root) is some(figure) { opened.push(figure) }
    loose_ends += replace(edit @loose_end_counts[root], 0)
    _ = @connected.union(first, nail)
  }

  @degrees.add_between(first, last)
  for nail in nails[1..nails.size - 1] { @degrees.add_passing(nail) }
  for end in [first, last] {
    loose_ends += if @degrees.is_loose(end) { 1 } else { -1 }
  }

  @loose_end_counts[@connected.find(first)] = loose_ends
  opened
}

// Joins the figures at the nails in `stops`, which are the run's ends and may be those between.
// Counts the wraps that this adds and frees, and returns the loops that lose their knots.
pub fn Figures.add_run(edit self, run: Run, stops: [NailId], edit wraps: Wraps) -> List<Loop> {
  var opened = List<Loop>()
  for _ in 0..run.passes {
    @degrees.count_pass(run.path, 1, edit wraps)
    opened.append(@join(stops))
  }

  for figure in opened { wraps.add(figure.tie, -1) }
  opened
}
