// Compares where loops are tied with trying every choice, on small boards that are nearly full.
import random
import ./board { Board, NailId }
import ./design_file
import ./helpers { draw_tight_ring }
import ./plan { Plan }
import ./winding { Winding }

// Each color is a triangle or two. A nail has room for its chords, and seldom for more than a knot.
fn draw_triangles(edit rng: random.Rng) -> Text {
  (size, color_count) = (rng.between(6, 10), rng.between(2, 4))
  extra_wraps = [-1, 0, 0, 0, 1, 1, 1, 2]
  draw_tight_ring(edit rng, size, color_count, fewest_corners: 3, extra_wraps)
}

fn excess_wraps(board: Board, wrapped: [NailId]) -> Int {
  var excess = 0
  for nail in 0..board.nails.size {
    limit = board.wrap_limit(nail) else continue
    excess += max(wrapped.count(each => each == nail) - limit, 0)
  }

  excess
}

// A winding that ends where it starts could start at any of its nails.
fn least_excess(board: Board, windings: [Winding], wrapped: [NailId]) -> Int {
  winding = windings.first() else return excess_wraps(board, wrapped)
  passed = winding.steps.map(step => step.to)
  starts: List<NailId> = if winding.start == winding.end() { passed } else { [winding.start] }
  starts.map(start => least_excess(board, windings[1..], wrapped + passed + [start])).min()
    else panic("a winding has a start")
}

test "no other choice of knots puts fewer wraps over the nails' limits" (seed: u32) {
  var rng = random.new(seed)
  for _ in 0..5 {
    design = design_file.read_design(draw_triangles(edit rng) + "hops {rng.below(3)}")
    made = plan.make_plan(design)
    expect excess_wraps(design.board, made.wrapped_nails())
      == least_excess(design.board, made.layers.flat_map(layer => copy layer.windings), [])
  }
}

fn excess_in(text: Str) -> Int {
  design = design_file.read_design(text)
  excess_wraps(design.board, plan.make_plan(design).wrapped_nails())
}

test "hops don't take the room that a knot needs" (seed: u32) {
  var rng = random.new(seed)
  for _ in 0..20 {
    text = draw_triangles(edit rng)
    expect excess_in(text + "hops 3") <= excess_in(text + "hops 0")
  }
}
