// Works out how to wind a whole design.
import ./design { Design }
import ./winding { Winding }

// The windings of one color.
pub data Layer { windings: List<Winding> }

// There's a layer for each of the design's threads, in the same order.
pub data Plan { layers: List<Layer> }

pub fn make_plan(design: Design) -> Plan {
  nail_count = design.board.nails.size
  Plan {
    layers: design.threads.map(thread => Layer {
      windings: winding.link(nail_count, thread.chords),
    }),
  }
}
