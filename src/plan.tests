import ./design_file

// Returns the windings of every color, as in "0 1 2 | 3 4", for a design with one row.
fn wound(text: Str) -> Text {
  plan = make_plan(design_file.read_design(text))
  plan.layers.flat_map(layer => layer.windings.map(written)).join(" | ")
}

fn written(winding: Winding) -> Text { winding.nails().map(nail => "{nail}").join(" ") }

test "a loop is tied where there's room, counting later colors" {
  expect wound("""
    ring r 3 radius 50 wraps 2
    thread red #ff0000
      join r[n] to r[n + 1]
    thread blue #0000ff
      join r[0] to r[1]
    """)
    == "2 1 0 2 | 0 1"
}
