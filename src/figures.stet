// Sorts one color's chords into figures, which are the sets of chords that are connected.
//
// A figure takes one winding for every two loose ends. One that has none is a loop, which takes one
// winding, tied on and off at any one of its nails.
import graph { UnionFind }
import ./board { NailId }
import ./degrees { Degrees }
import ./design { Span }
import ./wraps { Wraps, unlimited }

pub data Loop { nails: List<NailId>, tie: NailId }

// The ways in which a run between two nails saves a winding. `passes` is how often the thread
// goes along it. Joining two loops ranks last, because it makes two loose ends that may never be
// paired, while a loop that's joined to any other figure makes none.
pub table Purpose | rank: Int | passes: Size {
  pair_ends       | 0         | 1  // from a loose end to another
  end_in_loop     | 1         | 1  // from a loose end to a loop, where the end then is
  visit_loop      | 1         | 2  // from the middle of a winding to a loop, around it, and back
  join_loops      | 2         | 1  // from a loop to another
}

pub type Figures {
  pub readonly degrees: Degrees,
  pub readonly connected: UnionFind,

  // Each figure is in one of these, by its root in `connected`.
  loops: Map<Size, Loop> = Map(),
  loose_end_counts: Map<Size, Int> = Map(),
}

pub fn Figures.new(nail_count: Size, chords: Set<Span>) -> Figures {
  var figures = Figures { degrees: Degrees.new(nail_count), connected: UnionFind.new() }
  for chord in chords {
    figures.degrees.add_between(chord.low, chord.high)
    _ = figures.connected.union(chord.low, chord.high)
  }

  var members = Map<Size, List<NailId>>()
  for nail in 0..nail_count {
    if figures.degrees.has(nail) {
      members.get_or_insert(figures.connected.find(nail), []).push(nail)
    }
  }

  for root, nails in members {
    match nails.count(nail => figures.degrees.is_loose(nail)) {
      0 => figures.loops[root] = Loop { nails, tie: nails[0] }
      count => figures.loose_end_counts[root] = count
    }
  }

  figures
}

// A loop comes back to its first nail for one more wrap, so this picks the one with the most room.
fn Loop.choose_tie(edit self, wraps: Wraps) {
  for nail in @nails {
    if wraps.room(nail) > wraps.room(@tie) { @tie = nail }
  }
}

pub fn Figures.tie_loops(edit self, edit wraps: Wraps) {
  for _, edit figure in @loops {
    figure.choose_tie(wraps)
    wraps.add(figure.tie, 1)
  }
}

// Returns the ties of the loops that no run meets. Those among `ties` stay where they are, and
// come first.
pub fn Figures.retie_loops(
  edit self,
  ties: [NailId],
  runs: [List<NailId>],
  wraps: Wraps,
) -> List<NailId> {
  var is_settled = List.filled(@degrees.nail_count(), false), kept = List<NailId>()
  for path in runs {
    for nail in path { is_settled[@connected.find(nail)] = true }
  }

  for tie in ties {
    if not replace(edit is_settled[@connected.find(tie)], true) { kept.push(tie) }
  }

  for root, edit figure in @loops {
    if is_settled[root] { continue }

    figure.choose_tie(wraps)
    kept.push(figure.tie)
  }

  kept
}

// The nails of the loop that this nail is in.
pub fn Figures.loop_nails(edit self, nail: NailId) -> List<NailId> {
  root = @connected.find(nail)
  @loops[root].nails
}

// Moves the tie of this nail's loop to it.
pub fn Figures.tie_at(edit self, nail: NailId) {
  root = @connected.find(nail)
  @loops[root].tie = nail
}

pub fn Figures.ties(self) -> List<NailId> { @loops.map((_, figure) => figure.tie) }

pub fn Figures.winding_count(self) -> Int { @loops.size + @loose_end_counts.values().sum() / 2 }

// Returns how a run between these nails would save a winding, or none if it wouldn't.
pub fn Figures.purpose(edit self, a: NailId, b: NailId) -> Purpose? {
  if not (@degrees.has(a) and @degrees.has(b)) { return none }

  (root_a, root_b) = (@connected.find(a), @connected.find(b))
  if @degrees.is_loose(a) and @degrees.is_loose(b) {
    // Pairing a figure's last two ends would only close it into a loop.
    return if root_a == root_b and @loose_end_counts.get(root_a) == 2 { none } else { :pair_ends }
  }

  if root_a == root_b { return none }

  match (@loops.has(root_a), @loops.has(root_b)) {
    (false, false) => none
    (true, true) => :join_loops
    else => if @degrees.is_loose(a) or @degrees.is_loose(b) { :end_in_loop } else { :visit_loop }
  }
}

// The wraps that a run could add to a nail. If it comes to a loop's knot, it does away with that.
pub fn Figures.room(edit self, nail: NailId, wraps: Wraps) -> Int {
  room = wraps.room(nail)
  if room < unlimited and @loops.get(@connected.find(nail))?.tie == nail { room + 1 } else { room }
}

pub fn Figures.can_end_run(edit self, nail: NailId, wraps: Wraps) -> Bool {
  @room(nail, wraps) >= @degrees.wraps_to_end_at(nail)
}

// Joins the figures at the ends of `path`, and counts the wraps that this adds and frees. Returns
// the nails that may now have a better run than before.
pub fn Figures.add_run(
  edit self,
  path: [NailId],
  purpose: Purpose,
  edit wraps: Wraps,
) -> List<NailId> {
  (first, last) = (path[0], path[path.size - 1])
  var changed: List<NailId> = [first, last], loose_ends = 0
  for end in [first, last] {
    root = @connected.find(end)
    if @loose_end_counts.swap_remove(root) is some(count) { loose_ends += count }
    if @loops.swap_remove(root) is some(opened) {
      wraps.add(opened.tie, -1)
      changed.extend(opened.nails)
    }

    if @degrees.is_loose(end) { loose_ends -= 1 }
  }

  for _ in 0..purpose.passes {
    @degrees.count_pass(path, 1, edit wraps)
    @degrees.add_between(first, last)
  }

  loose_ends += [first, last].count(end => @degrees.is_loose(end))
  _ = @connected.union(first, last)
  root = @connected.find(first)
  @loose_end_counts[root] = loose_ends
  changed
}
