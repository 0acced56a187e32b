import random
import ./board { NailId }
import ./design { Design, Span }
import ./plan { Layer, Plan, Stretch }
import ./winding { Step, Winding }

pub fn read_number(text: Str) -> Int { text.to_int() else panic("not a number") }

// Reads windings such as "0 4 ~3 | 5 6".
pub fn read_layer(windings: Str) -> Layer {
  Layer { windings: windings.split('|').map(read_winding), knots_saved: 0 }
}

fn read_winding(text: Str) -> Winding {
  steps = text.words().map(word => Step {
    to: word.trim_prefix("~").to_int() else panic("not a nail"),
    is_hop: word.starts_with("~"),
  })

  Winding { start: steps[0].to, steps: copy steps[1..] }
}

// Draws a ring where each color has one or two figures, of from `fewest_corners` to three nails. A
// nail's limit is the wraps of its chords, plus one of `extra_wraps`.
pub fn draw_tight_ring(
  edit rng: random.Rng,
  size: Int,
  color_count: Int,
  fewest_corners: Int,
  extra_wraps: [Int],
) -> Text {
  var text = "ring r {size} radius 100\n", wraps = List.filled(size, 0)
  for color in 0..color_count {
    text.add("thread c{color} #ffffff\n")
    var nails = List.filled_by(size, nail => nail)
    rng.shuffle(edit nails)
    corner_count = rng.between(fewest_corners, 3)
    for corners in nails[..corner_count * rng.between(1, 2)].chunks(corner_count) {
      for i, nail in corners {
        text.add("join r[{nail}] to r[{corners[(i + 1) % corner_count]}]\n")
        wraps[nail] += 1
      }
    }
  }

  for nail, count in wraps {
    text.add("nail r[{nail}] wraps {max(count + extra_wraps[rng.below(extra_wraps.size)], 0)}\n")
  }

  text
}

// By Euler, each connected figure takes a winding for every two odd nails, and at least one.
pub fn fewest_windings(stretches: [Stretch]) -> Int {
  var figure_of = Map<Size, Size>(), degrees = Map<Size, Int>()
  for Stretch { span, .. } in stretches {
    degrees.increment(span.low)
    degrees.increment(span.high)
    kept = figure_of.get_or_insert(span.low, span.low)
    merged = figure_of.get_or_insert(span.high, span.high)
    for _, edit figure in figure_of {
      if figure == merged { figure = kept }
    }
  }

  var odd_counts = Map<Size, Int>()
  for nail, figure in figure_of { odd_counts.get_or_insert(figure, 0) += degrees[nail] % 2 }

  odd_counts.values().sum(odd_count => max(odd_count / 2, 1))
}

// Whether the color would need more windings without any one hop, or two across the same gap.
pub fn every_hop_saves_a_knot(layer: Layer) -> Bool {
  stretches = layer.stretches()
  for hop in stretches.filter(stretch => stretch.is_hop) {
    var rest = copy stretches
    for _ in 0..2 {
      _ = rest.swap_remove(rest.find(hop) else break)
      if fewest_windings(rest) <= layer.windings.size { return false }
    }
  }

  true
}

// Lists the nails of each run of hops along one row, from one nail of these chords to another, that
// is within `hops N` and lies along none of the chords.
fn runs_between(design: Design, chords: Set<Span>) -> List<List<NailId>> {
  ends = Set.of(chords.map(chord => chord.low) + chords.map(chord => chord.high))
  var runs = List<List<NailId>>()
  for row in design.board.rows {
    for number, start in row.nails {
      var run: List<NailId> = [start]
      while run.size <= design.reach and row.nail(number + run.size) is some(next) {
        if next == start or chords.has(Span.between(run[run.size - 1], next)) { break }

        run.push(next)
        if ends.has(start) and ends.has(next) { runs.push(run) }
      }
    }
  }

  runs
}

// Tries every run, once and there and back, and lists the open ones that would leave this color
// with fewer windings.
pub fn runs_that_would_save(design: Design, plan: Plan, color: Size) -> List<List<NailId>> {
  layer = plan.layers[color]
  others = Plan { layers: plan.layers[..color] + plan.layers[color + 1..] }.wrapped_nails()
  runs_between(design, design.threads[color].chords).filter(run => [1, 2].any(passes => {
    var stretches = layer.stretches()
    for i in 1..run.size {
      stretches.grow_by(passes, Stretch { span: Span.between(run[i - 1], run[i]), is_hop: true })
    }

    // A wrap takes in two stretches, or one and a knot.
    has_room = run.all(nail => {
      own = stretches.count(each => each.span.low == nail or each.span.high == nail).ceil_div(2)
      design.board.wrap_limit(nail) is not some(limit)
        or own + others.count(each => each == nail) <= limit
    })

    has_room and fewest_windings(stretches) < layer.windings.size
  }))
}

pub fn expect_no_run_would_save(design: Design, plan: Plan) {
  for color, layer in plan.layers {
    if layer.windings.size > 1 { expect runs_that_would_save(design, plan, color) == [] }
  }
}
