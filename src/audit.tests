import ./design_file
import ./plan { Layer }
import ./winding { Step, Winding }

// The ring's nails are 0 to 7, and the line's are 8 to 10.
const design_text = """
  ring r 8 radius 50
  line a 3 from 0,0 to 20,0
  thread red #ff0000
    join r[0] to r[4]
    join r[2] to r[7]
    join a[0] to a[1]

  """

// Reads windings such as "0 4 ~3 | 5 6", and checks them as the design's one color.
fn passes(windings: Str, more: Str = "") -> Bool {
  layer = Layer { windings: windings.split('|').map(read_winding), knots_saved: 0 }
  is_sound(design_file.read_design(design_text + more), Plan { layers: [layer] })
}

fn read_winding(text: Str) -> Winding {
  steps = text.words().map(word => Step {
    to: word.trim_prefix("~").to_int() else panic("not a nail"),
    is_hop: word.starts_with("~"),
  })

  Winding { start: steps[0].to, steps: copy steps[1..] }
}

test "good plans pass" {
  expect passes("0 4 | 2 7 | 8 9")
  expect passes("0 4 ~3 ~2 7 | 9 8")
  expect passes("4 0 ~7 2 | 8 9")
}

test "a chord that's missing, repeated or made up is caught" {
  expect not passes("0 4 | 2 7")
  expect not passes("0 4 0 | 2 7 | 8 9")
  expect not passes("0 4 2 7 | 8 9")
}

test "a hop that's unmarked, too long, across rows or along a chord is caught" {
  expect not passes("4 0 7 2 | 8 9")
  expect not passes("0 4 ~2 7 | 8 9")
  expect not passes("0 4 | 2 7 ~8 9")
  expect not passes("0 4 | 2 7 | 10 ~8 9")
  expect not passes("0 4 | 2 7 | 8 9 ~8")
  expect not passes("0 4 | 2 7 | 8 ~9")
}

test "a hop at an overloaded nail is caught, and a chord there isn't" {
  expect passes("0 4 ~3 ~2 7 | 8 9", "nail r[3] wraps 1\nnail r[0] wraps 0")
  expect not passes("0 4 ~3 ~2 7 | 8 9", "nail r[3] wraps 0")
  expect not passes("0 4 ~3 ~2 7 | 8 9", "nail r[4] wraps 0")
}

test "a missing color is caught" {
  expect not passes("0 4 | 2 7 | 8 9", "thread blue #0000ff\njoin r[1] to r[5]")
}
