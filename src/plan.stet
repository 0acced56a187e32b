// Works out how to wind a whole design.
import ./design { Design }
import ./figures { Figures }
import ./hops
import ./winding { Winding }
import ./wraps { Wraps }

// The windings of one color.
pub data Layer { windings: List<Winding>, knots_saved: Int }

// There's a layer for each of the design's threads, in the same order.
pub data Plan { layers: List<Layer> }

pub fn make_plan(design: Design) -> Plan {
  nail_count = design.board.nails.size
  var colors = design.threads.map(thread => Figures.new(nail_count, thread.chords))

  // Every color's chords get their room on the nails first, since they can't be refused.
  var wraps = Wraps.new(design.board)
  for figures in colors { figures.count_wraps(edit wraps) }
  for edit figures in colors { figures.tie_loops(edit wraps) }

  var layers = List<Layer>()
  for index, thread in design.threads {
    edit figures = colors[index]
    count_without_hops = figures.winding_count()
    detours = hops.choose(design.board, thread.chords, design.reach, edit figures, edit wraps)
    windings = winding.link(nail_count, thread.chords, detours, figures.ties())
    layers.push(Layer { windings, knots_saved: 2 * (count_without_hops - windings.size) })
  }

  Plan { layers }
}

// Counts how often the windings meet each nail.
pub fn Plan.wrap_counts(self, nail_count: Size) -> List<Int> {
  var counts = List.filled(nail_count, 0)
  for layer in @layers {
    for winding in layer.windings {
      for nail in winding.nails() { counts[nail] += 1 }
    }
  }

  counts
}
