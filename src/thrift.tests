// It's proved that the check passes nothing wasteful. These tests also show that it refuses nothing
// else, which would stop the program on a good plan.
import random
import ./helpers { fewest_windings, read_layer }
import ./winding { Step }

fn passes(windings: Str) -> Bool { is_thrifty(read_layer(windings), nail_count: 20) }

test "windings that can't be joined pass" {
  expect passes("0 1 2 | 3 4")
  expect passes("0 1 2 | 3 1 4")
  expect passes("0 1 2 | 1 3")
  expect passes("0 1 2 0 | 3 4 5 3")
}

test "a knot is needless where another winding ends, or on a loop that meets another" {
  expect not passes("0 1 | 1 2")
  expect not passes("0 1 | 2 1")
  expect not passes("0 1 2 0 | 3 2 4")
  expect not passes("3 0 4 | 0 1 2 0")
  expect not passes("0 1 2 0 | 3 4 2 5 3")
  expect not passes("0 1 | 2")
}

// Up to three walks, which often meet themselves and each other.
fn draw_layer(edit rng: random.Rng, nail_count: Size) -> Layer {
  var windings = List<Winding>()
  for _ in 0..=rng.below(3) {
    var winding = Winding { start: rng.below(nail_count), steps: [] }
    for _ in 0..=rng.below(9) {
      to = if rng.chance(0.3) {
        winding.nails()[rng.below(winding.steps.size + 1)]
      } else {
        rng.below(nail_count)
      }

      if to != winding.end() { winding.steps.push(Step { to, is_hop: false }) }
    }

    windings.push(winding)
  }

  Layer { windings, knots_saved: 0 }
}

test "the check agrees with counting the fewest windings" (seed: u32) {
  var rng = random.new(seed)
  for _ in 0..200 {
    nail_count = rng.between(3, 40)
    layer = draw_layer(edit rng, nail_count)
    expect is_thrifty(layer, nail_count)
      == (layer.windings.size == fewest_windings(layer.stretches()))
  }
}
