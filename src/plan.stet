// Works out how to wind a whole design.
import ./audit
import ./board { NailId }
import ./design { Design, Span }
import ./figures { Figures }
import ./hops
import ./junctions
import ./winding { Winding }
import ./wraps { Wraps }

// The windings of one color.
pub data Layer { windings: List<Winding>, knots_saved: Int }

// There's a layer for each of the design's threads, in the same order.
pub data Plan { layers: List<Layer> }

// The thread from one nail to the next.
pub data Stretch { span: Span, is_hop: Bool }

pub fn make_plan(design: Design) -> Plan {
  claim audit.is_sound(design, result)

  plan = propose(design)
  if not audit.is_sound(design, plan) { panic("the plan breaks a rule of winding") }

  plan
}

fn propose(design: Design) -> Plan {
  nail_count = design.board.nails.size
  var colors = design.threads.map(thread => Figures.new(nail_count, thread.chords))

  // Every color's chords get their room on the nails first, since they can't be refused.
  var wraps = Wraps.new(design.board)
  for figures in colors { figures.count_wraps(edit wraps) }
  for edit figures in colors { figures.tie_loops(edit wraps) }

  var layers = List<Layer>()
  for index, thread in design.threads {
    var figures = copy colors[index]
    count_without_hops = figures.winding_count()
    detours = hops.choose(design.board, thread.chords, design.reach, edit figures, edit wraps)
    pieces = junctions.split(colors[index], detours)
    windings = winding.link(nail_count, thread.chords, pieces, figures.ties())
    layers.push(Layer { windings, knots_saved: 2 * (count_without_hops - windings.size) })
  }

  Plan { layers }
}

pub fn Layer.stretches(self) -> List<Stretch> { @windings.flat_map(stretches_of) }

fn stretches_of(winding: Winding) -> List<Stretch> {
  claim result.size == winding.steps.size
  claim every index, step in winding.steps {
    from = if index == 0 { winding.start } else { winding.steps[index - 1].to }
    result[index] == Stretch { span: Span.between(from, step.to), is_hop: step.is_hop }
  }

  nails = winding.nails()
  List.filled_by(winding.steps.size, index => Stretch {
    span: Span.between(nails[index], nails[index + 1]),
    is_hop: winding.steps[index].is_hop,
  })
}

// Lists a nail once for each time that a winding meets it.
pub fn Plan.wrapped_nails(self) -> List<NailId> {
  @layers.flat_map(layer => layer.windings.flat_map(winding => winding.nails()))
}
