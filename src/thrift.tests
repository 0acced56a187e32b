// It's proved that the check passes nothing wasteful. These tests also show that it refuses nothing
// else, which would stop the program on a good plan.
import random
import ./helpers { every_hop_saves_a_knot, fewest_windings, read_layer }
import ./winding { Step }

fn passes(windings: Str) -> Bool { is_thrifty(read_layer(windings), nail_count: 20) }

test "windings that can't be joined pass" {
  expect passes("0 1 2 | 3 4")
  expect passes("0 1 2 | 3 1 4")
  expect passes("0 1 2 | 1 3")
  expect passes("0 1 2 0 | 3 4 5 3")
}

test "a knot is needless where another winding ends, or on a loop that meets another" {
  expect not passes("0 1 | 1 2")
  expect not passes("0 1 | 2 1")
  expect not passes("0 1 2 0 | 3 2 4")
  expect not passes("3 0 4 | 0 1 2 0")
  expect not passes("0 1 2 0 | 3 4 2 5 3")
  expect not passes("0 1 | 2")
}

test "hops that join two windings, or lead to a loop, pass" {
  expect passes("0 5 ~6 ~7 9")
  expect passes("0 1 2 0 ~3 4")
  expect passes("0 1 2 0 ~3 ~4 5 6 4")
  expect passes("0 1 ~2 ~3 4 5 3 ~2 ~1 6")
  expect passes("0 1 ~2 3 ~4 5 6 4 ~3 7 2 ~1 8")
}

test "a hop is needless at a bare end, in a loop, or toward a loop that's met elsewhere" {
  expect not passes("0 5 ~6")
  expect not passes("0 ~1")
  expect not passes("0 5 ~6 0")
  expect not passes("0 1 ~2 ~1 3")
  expect not passes("0 1 2 0 ~3 4 | 5 1 6")
  expect not passes("0 1 ~2 3 4 2 ~1 5 | 6 4 7")
  expect not passes("0 1 ~2 3 4 2 ~1 5 3 6")
  expect not passes("1 ~2 3 4 2 ~1 5")
  expect not passes("0 1 ~2 3 4 2 ~1 5 6 1 ~2 7")
}

// Up to three walks, which often meet themselves and each other.
fn draw_layer(edit rng: random.Rng, nail_count: Size) -> Layer {
  var windings = List<Winding>(), marks = Map<Span, Bool>()
  for _ in 0..=rng.below(3) {
    var winding = Winding { start: rng.below(nail_count), steps: [] }
    for _ in 0..=rng.below(9) {
      to = if rng.chance(0.3) {
        winding.nails()[rng.below(winding.steps.size + 1)]
      } else {
        rng.below(nail_count)
      }

      gap = Span.between(winding.end(), to)
      is_hop = marks.get_or_insert(gap, rng.chance(0.3))
      if gap.low != gap.high { winding.steps.push(Step { to, is_hop }) }
    }

    windings.push(winding)
  }

  Layer { windings, knots_saved: 0 }
}

test "the check agrees with counting the fewest windings" (seed: u32) {
  var rng = random.new(seed)
  for _ in 0..200 {
    nail_count = rng.between(3, 40)
    layer = draw_layer(edit rng, nail_count)
    expect is_thrifty(layer, nail_count)
      == (layer.windings.size == fewest_windings(layer.stretches())
        and every_hop_saves_a_knot(layer))
  }
}

// Goes on from the winding's end to new nails, and now and then out to a loop like this and back.
fn draw_nested(edit rng: random.Rng, edit winding: Winding, depth: Int) {
  for _ in 0..rng.below(4) {
    (from, to) = (winding.end(), winding.steps.size + 1)
    is_round_trip = depth > 0 and rng.chance(0.4)
    winding.steps.push(Step { to, is_hop: is_round_trip })
    if is_round_trip {
      draw_nested(edit rng, edit winding, depth - 1)
      if winding.end() != to { winding.steps.push(Step { to, is_hop: false }) }
      winding.steps.push(Step { to: from, is_hop: true })
    }
  }
}

test "the check agrees on loops within loops, which another winding may cross" (seed: u32) {
  var rng = random.new(seed)
  for _ in 0..50 {
    var winding = Winding { start: 0, steps: [Step { to: 1, is_hop: false }] }
    draw_nested(edit rng, edit winding, depth: 3)
    far_end = winding.steps.size + 1
    winding.steps.push(Step { to: far_end, is_hop: false })

    var layer = read_layer("{2 * far_end} {rng.below(2 * far_end)} {2 * far_end + 1}")
    layer.windings.insert(rng.below(2), winding)
    expect is_thrifty(layer, 2 * far_end + 2)
      == (layer.windings.size == fewest_windings(layer.stretches())
        and every_hop_saves_a_knot(layer))
  }
}

test "loops that are nested 100,000 deep are checked quickly" {
  var winding = Winding { start: 0, steps: [Step { to: 1, is_hop: false }] }
  for to in 2..=100_000 { winding.steps.push(Step { to, is_hop: true }) }
  for to in [100_001, 100_002, 100_000] { winding.steps.push(Step { to, is_hop: false }) }
  for to in reverse 1..100_000 { winding.steps.push(Step { to, is_hop: true }) }
  winding.steps.push(Step { to: 100_003, is_hop: false })
  expect is_thrifty(Layer { windings: [winding], knots_saved: 0 }, nail_count: 100_004)
}
