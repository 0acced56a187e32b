// Compares where loops are tied with trying every choice, on small boards that are nearly full.
import random
import ./board { Board, NailId }
import ./design_file
import ./plan { Plan }
import ./winding { Winding }

// Each color is a triangle or two. A nail has room for its chords, and seldom for more than a knot.
fn draw_design(edit rng: random.Rng) -> Text {
  size = rng.between(6, 10)
  var text = "ring r {size} radius 100\n", wraps = List.filled(size, 0)
  for color in 0..rng.between(2, 4) {
    text.add("thread c{color} #ffffff\n")
    var nails = List.filled_by(size, nail => nail)
    rng.shuffle(edit nails)
    for corners in nails[..3 * rng.between(1, 2)].chunks(3) {
      for i, nail in corners {
        text.add("join r[{nail}] to r[{corners[(i + 1) % 3]}]\n")
        wraps[nail] += 1
      }
    }
  }

  for nail, count in wraps {
    text.add("nail r[{nail}] wraps {max(count + [-1, 0, 0, 0, 1, 1, 1, 2][rng.below(8)], 0)}\n")
  }

  text
}

fn excess_wraps(board: Board, wrapped: [NailId]) -> Int {
  var excess = 0
  for nail in 0..board.nails.size {
    limit = board.wrap_limit(nail) else continue
    excess += max(wrapped.count(each => each == nail) - limit, 0)
  }

  excess
}

// A winding that ends where it starts could start at any of its nails.
fn least_excess(board: Board, windings: [Winding], wrapped: [NailId]) -> Int {
  winding = windings.first() else return excess_wraps(board, wrapped)
  passed = winding.steps.map(step => step.to)
  starts: List<NailId> = if winding.start == winding.end() { passed } else { [winding.start] }
  starts.map(start => least_excess(board, windings[1..], wrapped + passed + [start])).min()
    else panic("a winding has a start")
}

test "no other choice of knots puts fewer wraps over the nails' limits" (seed: u32) {
  var rng = random.new(seed)
  for _ in 0..5 {
    design = design_file.read_design(draw_design(edit rng) + "hops {rng.below(3)}")
    made = plan.make_plan(design)
    expect excess_wraps(design.board, made.wrapped_nails())
      == least_excess(design.board, made.layers.flat_map(layer => copy layer.windings), [])
  }
}

fn excess_in(text: Str) -> Int {
  design = design_file.read_design(text)
  excess_wraps(design.board, plan.make_plan(design).wrapped_nails())
}

test "hops don't take the room that a knot needs" (seed: u32) {
  var rng = random.new(seed)
  for _ in 0..20 {
    text = draw_design(edit rng)
    expect excess_in(text + "hops 3") <= excess_in(text + "hops 0")
  }
}
