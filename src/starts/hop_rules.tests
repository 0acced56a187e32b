// Gives drawn designs starts, and compares their plans with a model that works from the windings
// that they have without any. The boards are small and nearly full, so that knots and hops meet.
import random
import ../design_file
import ../helpers { draw_tight_ring, runs_that_would_save }
import ../plan { Layer, Plan }
import ../winding { Step, Winding }

// Each color has a few chords and triangles. A nail has room for those, and for little more.
fn draw_design(edit rng: random.Rng) -> Design {
  (size, reach, color_count) = (rng.between(7, 14), rng.below(5), rng.between(2, 6))
  extra_wraps = [0, 0, 1, 1, 1, 2]
  ring = draw_tight_ring(edit rng, size, color_count, fewest_corners: 2, extra_wraps)
  design_file.read_design("hops {reach}\n{ring}")
}

// Several colors have triangles on the same few nails, which have little room, so their knots
// compete. A color has figures on both sides of each of those nails, so that its hops pass there,
// or would if a knot left.
fn draw_crowd(edit rng: random.Rng) -> Design {
  crowded = rng.sample([2, 3, 8, 9, 14], rng.between(3, 5))
  var colors: List<Text> = List.filled(rng.between(5, 9), ""), wraps = List.filled(18, 0)
  for edit joins in colors[2..] {
    corners = rng.sample(crowded, 3)
    for i, nail in corners {
      joins.add("join r[{nail}] to r[{corners[(i + 1) % 3]}]\n")
      wraps[nail] += 1
    }
  }

  var text = "ring r 18 radius 100\nline far 36 from 0,0 to 50,0 wraps 0\n"
  for nail in crowded {
    text.add("nail r[{nail}] wraps {wraps[nail] + rng.between(0, 3)}\n")
    if crowded.has(nail - 1) { continue }

    edit joins = colors[rng.below(if rng.chance(0.7) { 2 } else { colors.size })]
    after = if crowded.has(nail + 1) { nail + 2 } else { nail + 1 }
    for end in [nail - 1, after] { joins.add(draw_figure_at(edit rng, end)) }
    if rng.chance(0.5) { joins.add(draw_figure_at(edit rng, after + 1)) }
  }

  text.add("hops {rng.between(3, 4)}\n")
  rng.shuffle(edit colors)
  for color, joins in colors.filter(joins => not joins.is_empty()) {
    text.add("thread c{color} #ffffff\n{joins}")
  }

  design_file.read_design(text)
}

// One that ends at this nail, turns there, or is a loop. No hop can touch its other nails.
fn draw_figure_at(edit rng: random.Rng, nail: Int) -> Text {
  (near, a, b) = ("r[{nail}]", "far[{2 * nail}]", "far[{2 * nail + 1}]")
  joins: List<Text> = ["join {near} to {a}\n", "join {near} to {b}\n", "join {a} to {b}\n"]
  joins[..[1, 1, 2, 3][rng.below(4)]].join("")
}

// Most are on a nail that the color wraps.
fn draw_starts(edit rng: random.Rng, take design: Design, usual: Plan) -> Design {
  for color, edit thread in design.threads {
    nails = usual.layers[color].windings.flat_map(winding => winding.nails())
    match rng.below(8) {
      0 => {}
      1 => thread.start_at(rng.below(design.board.nails.size))
      else => thread.start_at(nails[rng.below(nails.size)])
    }
  }

  design
}

// `marks` says of each stretch between the nails whether it's a hop.
fn winding_of(nails: [NailId], marks: [Bool]) -> Winding {
  Winding {
    start: nails[0],
    steps: List.filled_by(marks.size, i => Step { to: nails[i + 1], is_hop: marks[i] }),
  }
}

// Begins at a nail in the first of these ways that can, without regard to the other colors.
fn begun_at(layer: Layer, nail: NailId) -> Layer {
  for way in ["as it is", "backwards", "around"] {
    for index, winding in layer.windings {
      var nails = winding.nails(), marks = winding.steps.map(step => step.is_hop)
      if way == "backwards" {
        nails.reverse()
        marks.reverse()
      } else if way == "around" and nails.first() == nails.last() and nails.has(nail) {
        while nails[0] != nail {
          nails = nails[1..] + [nails[1]]
          marks = marks[1..] + [marks[0]]
        }
      }

      if nails[0] == nail {
        others = layer.windings[..index] + layer.windings[index + 1..]
        return Layer { ..layer, windings: [winding_of(nails, marks)] + others }
      }
    }
  }

  layer
}

// Rule 3 in NOTES.md, and what rule 5 says of open runs.
fn keeps_rules_on_hops(design: Design, plan: Plan) -> Bool {
  wrapped = plan.wrapped_nails()
  for color, layer in plan.layers {
    if not runs_that_would_save(design, plan, color).is_empty() { return false }

    for hop in layer.stretches().filter(stretch => stretch.is_hop) {
      for nail in [hop.span.low, hop.span.high] {
        limit = design.board.wrap_limit(nail) else continue
        if wrapped.count(each => each == nail) > limit { return false }
      }
    }
  }

  true
}

test "a color begins at its start, unless that would break a rule about hops" (seed: u32) {
  var rng = random.new(seed)
  for _ in 0..20 {
    plain = draw_design(edit rng)
    usual = plan.make_plan(plain)
    design = draw_starts(edit rng, plain, usual)
    var wished = copy usual
    for color, thread in design.threads {
      if thread.start() is some(nail) { wished.layers[color] = begun_at(usual.layers[color], nail) }
    }

    made = plan.make_plan(design)
    expect keeps_rules_on_hops(design, made)
    if keeps_rules_on_hops(design, wished) { expect made == wished }

    for color, layer in made.layers {
      if layer == wished.layers[color] { continue }

      var granted = copy made
      granted.layers[color] = wished.layers[color]
      expect layer == usual.layers[color] and not keeps_rules_on_hops(design, granted)
    }
  }
}

// Tries every choice among the starts from this color on, and returns the first that keeps the
// rules.
fn best_plan(design: Design, plan: Plan, color: Size) -> Plan? {
  if color == plan.layers.size {
    return if keeps_rules_on_hops(design, plan) { plan } else { none }
  }

  if design.threads[color].start() is some(nail) {
    var granted = copy plan
    granted.layers[color] = begun_at(plan.layers[color], nail)
    if granted != plan and best_plan(design, granted, color + 1) is some(best) { return best }
  }

  best_plan(design, plan, color + 1)
}

test "each color in turn gets its start, if any choice among the later ones allows it" (seed: u32) {
  var rng = random.new(seed)
  for _ in 0..20 {
    plain = draw_crowd(edit rng)
    usual = plan.make_plan(plain)
    design = draw_starts(edit rng, plain, usual)
    expect plan.make_plan(design) == best_plan(design, usual, color: 0)
  }
}

test "a refused start costs no other color its own" (seed: u32) {
  var rng = random.new(seed)
  for _ in 0..20 {
    plain = draw_crowd(edit rng)
    design = draw_starts(edit rng, plain, plan.make_plan(plain))
    made = plan.make_plan(design)
    for color, layer in made.layers {
      if design.threads[color].start() is some(nail) and layer.windings[0].start != nail {
        var without = copy design
        without.threads[color] = plain.threads[color]
        expect plan.make_plan(without) == made
      }
    }
  }
}
