// Counts knots on drawn designs, against a model that sees only the stretches that are wound. The
// designs are small and sparse, with loops, crossing rows and full nails, so that hops meet.
import random
import ./audit
import ./board { Board, NailId }
import ./design { Design }
import ./design_file
import ./figures { Figures }
import ./further
import ./helpers { every_hop_saves_a_knot, expect_no_run_would_save, fewest_windings }
import ./junctions
import ./plan { Layer, Plan }
import ./pruning
import ./route { Route }
import ./thrift
import ./ties
import ./winding
import ./wraps { Wraps }

fn draw_designs(seed: u32) -> List<Design> {
  var rng = random.new(seed), designs = List<Design>()
  for _ in 0..20 { designs.push(design_file.read_design(draw_design(edit rng))) }
  designs
}

fn draw_design(edit rng: random.Rng) -> Text {
  size = 7 + rng.below(18)
  far = 10 * (size - 1)
  rows: List<Text> = match rng.below(3) {
    0 => ["line r0 {size} from 0,0 to {far},0"]
    1 => ["ring r0 {size} radius 100"]
    else => [
      "line r0 {size} from 0,20 to {far},20",
      "line r1 {size} from 20,0 to 20,{far}",
      "line r2 {size} from 0,40 to {far},40",
      "line r3 {size} from 40,0 to 40,{far}",
    ]
  }

  limit = if rng.below(4) == 0 { "" } else { " wraps {2 + rng.below(3)}" }
  var text = "hops {1 + rng.below(8)}\n" + rows.map(row => "{row}{limit}\n").join("")
  for color in 0..=rng.below(3) {
    text.add("thread c{color} #ffffff\n")
    for _ in 0..=rng.below(6) { text.add(draw_figure(edit rng, rows.size, size)) }
  }

  text
}

// A chord or a triangle. Rows cross at their nails 2 and 4, so to keep its nails distinct, it takes
// those numbers from the first row alone.
fn draw_figure(edit rng: random.Rng, row_count: Int, size: Int) -> Text {
  var numbers = List.filled_by(size, number => number)
  rng.shuffle(edit numbers)
  var nails = List<Text>()
  for number in numbers[..2 + rng.below(2)] {
    row = if number is 2 | 4 { 0 } else { rng.below(row_count) }
    nails.push("r{row}[{number}]")
  }

  List.filled_by(nails.size, i => "join {nails[i]} to {nails[(i + 1) % nails.size]}\n").join("")
}

test "a color has the fewest windings that its chords and hops allow" (seed: u32) {
  for design in draw_designs(seed) {
    for layer in plan.make_plan(design).layers {
      expect layer.windings.size == fewest_windings(layer.stretches())
    }
  }
}

test "every hop saves a knot" (seed: u32) {
  for design in draw_designs(seed) {
    for layer in plan.make_plan(design).layers { expect every_hop_saves_a_knot(layer) }
  }
}

test "no open run would save a knot" (seed: u32) {
  for design in draw_designs(seed) { expect_no_run_would_save(design, plan.make_plan(design)) }
}

type RingSize = Int where 13 <= it <= 60
type Factor = Int where 2 <= it <= 12

test "every hop in a times table saves a knot" (size: RingSize, factor: Factor) {
  text = "ring r {size} radius 100\nthread red #ff0000\njoin r[n] to r[{factor}n]"
  expect every_hop_saves_a_knot(plan.make_plan(design_file.read_design(text)).layers[0])
}

test "no open run would save a knot in layered times tables" (size: RingSize, seed: u32) {
  var rng = random.new(seed)
  var text = "hops {1 + rng.below(5)}\nring r {size} radius 100 wraps {2 + rng.below(8)}\n"
  for color in 0..=rng.below(4) {
    text.add("thread c{color} #ffffff\njoin r[n] to r[{2 + rng.below(11)}n + {rng.below(4)}]\n")
  }

  design = design_file.read_design(text)
  expect_no_run_would_save(design, plan.make_plan(design))
}

// Returns each color's route as it's first chosen, with any needless hops.
fn first_choices(design: Design, edit wraps: Wraps) -> List<Route> {
  var colors = design.threads.map(thread => Figures.new(design.board.nails.size, thread.chords))
  for figures in colors { figures.degrees.count_wraps(edit wraps) }
  for edit figures in colors { figures.tie_loops(edit wraps) }
  ties.make_room(edit colors, edit wraps)

  var routes = List<Route>()
  for index, figures in colors {
    routes.push(Route.new(design.threads[index].chords, figures))
  }

  for edit route in routes { route.choose_hops(design, edit wraps) }

  routes
}

test "losing needless hops costs no color a knot" (seed: u32) {
  for design in draw_designs(seed) {
    var wraps = Wraps.new(design.board)
    routes = first_choices(design, edit wraps)
    for index, layer in plan.make_plan(design).layers {
      expect layer.windings.size <= routes[index].windings().size
    }
  }
}

fn expect_wraps_as_wound(board: Board, routes: [Route], wraps: Wraps) {
  var wound = Wraps.new(board)
  for each in routes.flat_map(route => route.windings()) {
    for nail in each.nails() { wound.add(nail, 1) }
  }

  expect wraps == wound
}

test "a hop or a knot that's left out takes no room" (seed: u32) {
  for design in draw_designs(seed) {
    var wraps = Wraps.new(design.board), routes = first_choices(design, edit wraps)
    for edit route in routes { route.drop_needless_hops(design.board, edit wraps) }
    expect_wraps_as_wound(design.board, routes, wraps)

    for edit route in routes { route.try_other_hops(design, edit wraps) }
    expect_wraps_as_wound(design.board, routes, wraps)
  }
}

// Some colors start with no hops, so that many runs are left to add.
test "further runs keep the rules, and only change a color to save it a knot" (seed: u32) {
  var rng = random.new(seed)
  for design in draw_designs(seed) {
    var wraps = Wraps.new(design.board)
    var routes = first_choices(Design { ..design, reach: 0 }, edit wraps)
    for edit route in routes {
      if rng.chance(0.5) { route.choose_hops(design, edit wraps) }
      route.drop_needless_hops(design.board, edit wraps)
    }

    before = routes.map(route => route.windings())
    further.add_runs(design, edit routes, edit wraps)
    expect_wraps_as_wound(design.board, routes, wraps)

    after = Plan {
      layers: routes.map(route => Layer { windings: route.windings(), knots_saved: 0 }),
    }

    expect audit.approves(design, after)
    expect_no_run_would_save(design, after)
    for index, layer in after.layers {
      expect layer.windings == before[index] or layer.windings.size < before[index].size
      expect routes[index].runs.all(path => path.size - 1 <= design.reach)
    }
  }
}

// Runs along the rows from anywhere, some of them there and back. They tangle far more than the
// planner's do.
fn draw_runs(edit rng: random.Rng, board: Board) -> List<List<NailId>> {
  var runs = List<List<NailId>>()
  for _ in 0..rng.below(16) {
    row = board.rows[rng.below(board.rows.size)]
    start = rng.below(row.nails.size - 1)
    path = List.filled_by(2 + rng.below(6), steps => start + steps).filter_map(n => row.nail(n))
    runs.grow_by(1 + rng.below(2), path)
  }

  runs
}

fn link(design: Design, runs: [List<NailId>]) -> Layer {
  windings = winding.link(design.board.nails.size, design.threads[0].chords, runs, ties: [])
  Layer { windings, knots_saved: 0 }
}

test "any hops are cut down to ones that each save a knot, and no knot is added" (seed: u32) {
  var rng = random.new(seed)
  for design in draw_designs(seed) {
    figures = Figures.new(design.board.nails.size, design.threads[0].chords)
    runs = draw_runs(edit rng, design.board)
    needed = pruning.needed_parts(design.board, figures, runs)
    (before, after) = (link(design, runs), link(design, junctions.split(figures, needed)))

    expect every_hop_saves_a_knot(after)
    expect after.windings.size == fewest_windings(after.stretches())
    expect after.windings.size <= fewest_windings(before.stretches())

    // The check on every run tells the tangles that need cutting down from those that don't.
    expect thrift.is_thrifty(after, design.board.nails.size)
    expect thrift.is_thrifty(before, design.board.nails.size)
      == (before.windings.size == fewest_windings(before.stretches())
        and every_hop_saves_a_knot(before))

    var unused = before.stretches()
    for stretch in after.stretches() {
      _ = unused.swap_remove(unused.find(stretch) else panic("this stretch is new"))
    }

    // Hops that are all needed, and wound in the fewest windings, stay just as they are.
    expect pruning.needed_parts(design.board, figures, needed) == needed
    if unused.is_empty() and after.windings.size == before.windings.size { expect after == before }
  }
}
