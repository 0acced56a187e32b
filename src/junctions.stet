// A run is wound in one go, past the nails between its ends. Where one of those nails is the way
// into a loop, the thread has to turn off there, or the loop would take a winding of its own.
import ./board { NailId }
import ./figures { Figures }

// Cuts the runs at such nails, and nowhere else. `figures` has just the chords.
pub fn split(figures: Figures, runs: [List<NailId>]) -> List<List<NailId>> {
  junctions = find_junctions(figures, runs)
  var pieces = List<List<NailId>>()
  for path in runs {
    var start = 0
    for end in 1..path.size {
      if end == path.size - 1 or junctions.has(path[end]) {
        pieces.push(copy path[start..=end])
        start = end
      }
    }
  }

  pieces
}

fn find_junctions(figures: Figures, runs: [List<NailId>]) -> Set<NailId> {
  var connected = figures.connected, degrees = figures.degrees
  for path in runs {
    (first, last) = (path[0], path[path.size - 1])
    _ = connected.union(first, last)
    degrees.add_between(first, last)
  }

  degrees.connect_loose_ends(edit connected)

  var junctions = Set<NailId>()
  for path in runs {
    for nail in path[1..path.size - 1] {
      if connected.union(path[0], nail) and degrees.has(nail) { junctions.add(nail) }
      degrees.add_passing(nail)
    }
  }

  junctions
}
