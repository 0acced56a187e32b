// Works out how to wind a whole design. `search` finds the hops and the windings, starts/ then has
// each color begin where it's asked to, and audit.stet checks the result.
import ./audit
import ./board { NailId }
import ./design { Design, Span, Thread }
import ./figures { Figures }
import ./further
import ./route { Route }
import ./starts/starts
import ./ties
import ./winding { Winding }
import ./wraps { Wraps }

// The windings of one color.
pub data Layer { windings: List<Winding>, knots_saved: Int }

// There's a layer for each of the design's threads, in the same order.
pub data Plan { layers: List<Layer> }

// The plan that a design would have without its starts, and what that was made from.
data Found { plan: Plan, routes: List<Route>, wraps: Wraps }

// The thread from one nail to the next.
pub data Stretch { span: Span, is_hop: Bool }

pub fn make_plan(design: Design) -> Plan {
  claim audit.keeps_rules(design, result)

  // A start costs no knot or thread, and changes no other color.
  claim every color, layer in result.layers {
    usual = search(design).plan.layers[color]
    starts.costs_the_same(design, layer.windings, usual.windings)
      and if design.threads[color].start() is none { layer == usual }
  }

  plan = propose(design)
  if not audit.approves(design, plan) { panic("the plan breaks a rule of winding") }

  plan
}

fn propose(design: Design) -> Plan {
  var found = search(design)
  starts.apply(design, found.routes, found.wraps, edit found.plan)
  found.plan
}

// Each pass works on all of the colors, in order, and keeps the count of wraps in step.
fn search(design: Design) -> Found {
  claim never uses Thread.start

  var wraps = Wraps.new(design.board)

  // 1. The chords and the loops' knots get their room on the nails, since they can't be refused.
  var routes = routes_without_hops(design, edit wraps)

  // 2. Each color takes the cheapest runs that save it a winding, judging each by its two ends.
  // That's quick and finds most of them, but a later run can make an earlier one needless.
  for edit route in routes { route.choose_hops(design, edit wraps) }

  // 3. The hops that save no knot are left out.
  offered = drop_needless_hops(design, edit routes, edit wraps)

  // 4. A color that now has more room chooses again. That waits until all have chosen once, so that
  // it can't leave any of them with more knots.
  for color in offered { routes[color].try_other_hops(design, edit wraps) }

  // 5. Any open run that would still save a winding is added, counting all that it passes.
  further.add_runs(design, edit routes, edit wraps)

  // 6. Each color's chords and runs are linked into the fewest windings.
  plan = Plan { layers: routes.map(layer_of) }
  Found { plan, routes, wraps }
}

fn routes_without_hops(design: Design, edit wraps: Wraps) -> List<Route> {
  from design

  var colors = design.threads.map(thread => Figures.new(design.board.nails.size, thread.chords))
  for figures in colors { figures.degrees.count_wraps(edit wraps) }
  for edit figures in colors { figures.tie_loops(edit wraps) }
  ties.make_room(edit colors, edit wraps)

  var routes = List<Route>()
  for color, figures in take colors {
    routes.push(Route.new(design.threads[color].chords, figures))
  }

  routes
}

// Returns the colors that come after one that freed some room.
fn drop_needless_hops(design: Design, edit routes: [Route], edit wraps: Wraps) -> List<Size> {
  as_chosen = copy wraps
  var offered = List<Size>()
  for color, edit route in routes {
    if not wraps.eased_since(as_chosen).is_empty() { offered.push(color) }
    route.drop_needless_hops(design.board, edit wraps)
  }

  offered
}

fn layer_of(route: Route) -> Layer {
  windings = route.windings()
  Layer { windings, knots_saved: 2 * (route.winding_count_without_hops() - windings.size) }
}

// The stretch that a winding's step winds.
pub spec fn stretch_at(winding: Winding, index: Int) -> Stretch {
  require 0 <= index < winding.steps.size

  step = winding.steps[index]
  from = if index == 0 { winding.start } else { winding.steps[index - 1].to }
  Stretch { span: Span { low: min(from, step.to), high: max(from, step.to) }, is_hop: step.is_hop }
}

pub spec fn wound_by(winding: Winding) -> [Stretch] {
  claim result.size == winding.steps.size
  claim every index, stretch in result { stretch == stretch_at(winding, index) }

  range_list(0, winding.steps.size).map(index => stretch_at(winding, index))
}

// A stretch for each step of these windings.
pub spec fn wound(windings: [Winding]) -> [Stretch] { windings.flat_map(wound_by) }

pub fn Layer.stretches(self) -> List<Stretch> {
  claim result == wound(@windings)

  @windings.flat_map(stretches_of)
}

pub fn stretches_of(winding: Winding) -> List<Stretch> {
  claim result == wound_by(winding)

  nails = winding.nails()
  List.filled_by(winding.steps.size, index => Stretch {
    span: Span.between(nails[index], nails[index + 1]),
    is_hop: winding.steps[index].is_hop,
  })
}

// A nail has a wrap for each time that a winding of any color starts there or steps to it.
pub spec fn Plan.wraps_on(self, nail: NailId) -> Int {
  @layers.sum(layer => layer.windings.sum(winding => winding.wraps_on(nail)))
}

// Lists a nail once for each time that a winding meets it.
pub fn Plan.wrapped_nails(self) -> List<NailId> {
  claim every nail: NailId { result.count(each => each == nail) == @wraps_on(nail) }

  @layers.flat_map(layer => layer.wrapped_nails())
}

fn Layer.wrapped_nails(self) -> List<NailId> {
  claim every nail: NailId {
    result.count(each => each == nail) == @windings.sum(winding => winding.wraps_on(nail))
  }

  @windings.flat_map(winding => winding.nails())
}
