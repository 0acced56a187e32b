// Has each color begin at the nail that its `start` names. This comes after the search, and only
// changes the order in which a color's stretches are wound.
import ./board { NailId }
import ./design { Design }
import ./plan { Plan }
import ./winding { Winding }

pub fn apply(design: Design, edit plan: Plan) {
  for color, thread in design.threads {
    if thread.start() is some(nail) { begin_at(edit plan.layers[color].windings, nail) }
  }
}

// Leaves the windings as they are if none of them can begin there.
fn begin_at(edit windings: List<Winding>, nail: NailId) {
  if windings.find_where(winding => winding.start == nail) is some(index) {
    first = windings.remove(index)
    windings.insert(0, first)
  } else if windings.find_where(winding => winding.end() == nail) is some(index) {
    first = windings.remove(index).backwards()
    windings.insert(0, first)
  }
}
