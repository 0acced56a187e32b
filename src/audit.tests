import ./design_file
import ./helpers { read_layer }

// The ring's nails are 0 to 7, and the line's are 8 to 10.
const design_text = """
  ring r 8 radius 50
  line a 3 from 0,0 to 20,0
  thread red #ff0000
    join r[0] to r[4]
    join r[2] to r[7]
    join a[0] to a[1]

  """

// Checks these windings as the design's one color.
fn passes(windings: Str, more: Str = "") -> Bool {
  is_sound(design_file.read_design(design_text + more), Plan { layers: [read_layer(windings)] })
}

test "good plans pass" {
  expect passes("0 4 | 2 7 | 8 9")
  expect passes("0 4 ~3 ~2 7 | 9 8")
  expect passes("4 0 ~7 2 | 8 9")
}

test "a chord that's missing, repeated or made up is caught" {
  expect not passes("0 4 | 2 7")
  expect not passes("0 4 0 | 2 7 | 8 9")
  expect not passes("0 4 2 7 | 8 9")
}

test "a hop that's unmarked, too long, across rows or along a chord is caught" {
  expect not passes("4 0 7 2 | 8 9")
  expect not passes("0 4 ~2 7 | 8 9")
  expect not passes("0 4 | 2 7 ~8 9")
  expect not passes("0 4 | 2 7 | 10 ~8 9")
  expect not passes("0 4 | 2 7 | 8 9 ~8")
  expect not passes("0 4 | 2 7 | 8 ~9")
}

test "a hop at an overloaded nail is caught, and a chord there isn't" {
  expect passes("0 4 ~3 ~2 7 | 8 9", "nail r[3] wraps 1\nnail r[0] wraps 0")
  expect not passes("0 4 ~3 ~2 7 | 8 9", "nail r[3] wraps 0")
  expect not passes("0 4 ~3 ~2 7 | 8 9", "nail r[4] wraps 0")
}

test "a missing color is caught" {
  expect not passes("0 4 | 2 7 | 8 9", "thread blue #0000ff\njoin r[1] to r[5]")
}

test "a plan is approved only if it's sound, and has no needless knot or hop" {
  design = design_file.read_design(design_text + "join r[4] to r[6]")
  (windings, is_good) =
    each(("0 4 6 | 2 7 | 8 9", true), ("0 4 6 | 2 7", false), ("0 4 | 4 6 | 2 7 | 8 9", false))
  expect approves(design, Plan { layers: [read_layer(windings)] }) == is_good
}
