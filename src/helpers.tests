import ./plan { Layer, Stretch }
import ./winding { Step, Winding }

// Reads windings such as "0 4 ~3 | 5 6".
pub fn read_layer(windings: Str) -> Layer {
  Layer { windings: windings.split('|').map(read_winding), knots_saved: 0 }
}

fn read_winding(text: Str) -> Winding {
  steps = text.words().map(word => Step {
    to: word.trim_prefix("~").to_int() else panic("not a nail"),
    is_hop: word.starts_with("~"),
  })

  Winding { start: steps[0].to, steps: copy steps[1..] }
}

// By Euler, each connected figure takes a winding for every two odd nails, and at least one.
pub fn fewest_windings(stretches: [Stretch]) -> Int {
  var figure_of = Map<Size, Size>(), degrees = Map<Size, Int>()
  for Stretch { span, .. } in stretches {
    degrees.increment(span.low)
    degrees.increment(span.high)
    kept = figure_of.get_or_insert(span.low, span.low)
    merged = figure_of.get_or_insert(span.high, span.high)
    for _, edit figure in figure_of {
      if figure == merged { figure = kept }
    }
  }

  var odd_counts = Map<Size, Int>()
  for nail, figure in figure_of { odd_counts.get_or_insert(figure, 0) += degrees[nail] % 2 }

  odd_counts.values().sum(odd_count => max(odd_count / 2, 1))
}

// Whether the color would need more windings without any one hop, or two across the same gap.
pub fn every_hop_saves_a_knot(layer: Layer) -> Bool {
  stretches = layer.stretches()
  for hop in stretches.filter(stretch => stretch.is_hop) {
    var rest = copy stretches
    for _ in 0..2 {
      _ = rest.swap_remove(rest.find(hop) else break)
      if fewest_windings(rest) <= layer.windings.size { return false }
    }
  }

  true
}
