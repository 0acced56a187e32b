import ./design_file

// Returns the windings of every color, as in "0 1 2 | 3 4", for a design with one row.
fn wound(text: Str) -> Text {
  plan = make_plan(design_file.read_design(text))
  plan.layers.flat_map(layer => layer.windings.map(written)).join(" | ")
}

fn written(winding: Winding) -> Text {
  steps = winding.steps.map(step => if step.is_hop { " ~{step.to}" } else { " {step.to}" })
  "{winding.start}{steps.join("")}"
}

// A color with these chords in row r.
fn thread_of(name: Str, chords: [(Int, Int)]) -> Text {
  "thread {name} #ffffff\n" + chords.map(((a, b)) => "join r[{a}] to r[{b}]\n").join("")
}

// A design with a line of nails from 0 to 19, and these chords in red.
fn on_a_line(chords: [(Int, Int)]) -> Text {
  "line r 20 from 0,0 to 190,0\n" + thread_of("red", chords)
}

test "a loop is tied where there's room, counting later colors" {
  expect wound("""
    ring r 3 radius 50 wraps 2
    thread red #ff0000
      join r[n] to r[n + 1]
    thread blue #0000ff
      join r[0] to r[1]
    """)
    == "2 1 0 2 | 0 1"
}

test "a run goes from nail to nail, and no farther than it may" {
  design = on_a_line([(0, 5), (8, 15)])
  expect wound(design) == "0 5 ~6 ~7 ~8 15"
  expect wound(design + "hops 2") == "0 5 | 8 15"
}

test "a ring's last nail is next to its first, and a line's isn't" {
  expect wound(on_a_line([(0, 5), (12, 19)])) == "0 5 | 12 19"
  expect wound(
    on_a_line([(0, 5), (12, 19)]).replace("line", "ring").replace("from 0,0 to 190,0", "radius 50")
  ) == "5 0 ~19 12"
}

test "there's no hop where it saves nothing" {
  expect wound(on_a_line([(0, 9), (9, 1)])) == "0 9 1"
}

test "a hop never runs along a chord of its own color" {
  design = on_a_line([(0, 5), (8, 12), (19, 6)])
  expect wound(design + "join r[6] to r[16]").contains("~7")
  expect not wound(design + "join r[6] to r[7]\njoin r[7] to r[16]").contains("~7")
}

test "a hop is refused at a full nail, even if it's a later color that fills it" {
  design = on_a_line([(0, 5), (7, 15)]) + "thread blue #0000ff\njoin r[6] to r[19]\n"
  expect wound(design + "nail r[6] wraps 2") == "0 5 ~6 ~7 15 | 6 19"
  expect wound(design + "nail r[6] wraps 1") == "0 5 | 7 15 | 6 19"
}

test "one color's hops leave less room for the next one's" {
  blue = "thread blue #0000ff\njoin r[0] to r[5]\njoin r[7] to r[15]\n"
  expect wound(on_a_line([(0, 5), (7, 15)]) + blue + "nail r[6] wraps 1")
    == "0 5 ~6 ~7 15 | 0 5 | 7 15"
}

test "a hop can take a knot's wrap, but not on a nail that's over its limit" {
  design = on_a_line([(0, 5), (6, 15)])
  expect wound(design + "nail r[5] wraps 1") == "0 5 ~6 15"
  expect wound(design + "nail r[5] wraps 0") == "0 5 | 6 15"
}

test "loops are chained by one hop each" {
  expect wound("ring r 9 radius 50 wraps 2\nthread red #ff0000\njoin r[n] to r[n + 3]")
    == "1 4 7 1 ~0 3 6 0 ~8 5 2 8"
}

test "a winding goes out to a loop and back, if there's room for both passes" {
  design = on_a_line([(0, 8), (8, 4), (10, 14), (14, 19), (19, 10)]) + "hops 2\n"
  expect wound(design + "nail r[9] wraps 2") == "0 8 ~9 ~10 14 19 10 ~9 ~8 4"
  expect wound(design + "nail r[9] wraps 1") == "0 8 4 | 10 14 19 10"
}

test "a near pair of ends doesn't strand the ones beside it" {
  expect wound(on_a_line([(0, 12), (3, 7), (4, 19)])) == "12 0 ~1 ~2 ~3 7 ~6 ~5 ~4 19"
}

test "pairing whole rows isn't used where it only adds hops" {
  windings = wound("ring r 180 radius 200\nthread red #ff0000\njoin r[n] to r[3n]")
  expect not windings.contains("|") and windings.count("~") == 60
}

// Two chords whose ends are two hops apart, and a loop through the nail between them.
fn loop_on_the_way() -> Text { on_a_line([(0, 5), (7, 19), (6, 12), (12, 14), (14, 6)]) }

test "a loop that the hops pass through is wound on the way" {
  expect wound(loop_on_the_way() + "nail r[6] wraps 2") == "0 5 ~6 12 14 6 ~7 19"
  expect wound(loop_on_the_way() + "nail r[6] wraps 1") == "0 5 | 7 19 | 12 6 14 12"
}

test "hops that the later ones make needless are left out" {
  expect wound("ring r 18 radius 100\nthread gold #e8b84a\njoin r[n] to r[5n]")
    == "12 6 ~5 1 11 13 17 7 5 ~4 2 10 14 16 8 4 ~3 15"

  windings = wound("ring r 240 radius 100\nthread gold #e8b84a\njoin r[n] to r[11n]")
  expect windings.count("~") == 105 and windings.count("|") == 4
}

test "a gap isn't crossed three times where once is enough" {
  expect wound(loop_on_the_way()) == "0 5 ~6 12 14 6 ~7 19"
}

test "a later color can use the room that needless hops took" {
  blue = "thread blue #2244cc\njoin r[1] to r[4]\njoin r[8] to r[17]\n"
  expect wound(loop_on_the_way() + blue + "hops 4\nnail r[6] wraps 3")
    == "0 5 ~6 12 14 6 ~7 19 | 1 4 ~5 ~6 ~7 ~8 17"
}

test "a later color can use the room of a knot that's saved" {
  blue = "thread blue #2244cc\njoin r[1] to r[11]\njoin r[13] to r[17]\n"
  limits = "nail r[6] wraps 2\nnail r[12] wraps 2\nnail r[14] wraps 1"
  expect wound(loop_on_the_way() + blue + limits) == "0 5 ~6 12 14 6 ~7 19 | 1 11 ~12 ~13 17"
}

// Blue's search would end with three windings if it began with the room that red frees.
test "more room doesn't cost a later color a knot" {
  plan = make_plan(design_file.read_design("""
    ring r 32 radius 100 wraps 4
    thread red #ff0000
      join r[n] to r[7n]
    thread blue #0000ff
      join r[n] to r[11n]
    """))
  expect plan.layers.map(layer => layer.windings.size) == [1, 2]
}

test "freed room lets a later color go out to a loop and back" {
  blue = "thread blue #2244cc\njoin r[0] to r[4]\njoin r[4] to r[17]\n"
    + "join r[8] to r[12]\njoin r[12] to r[11]\njoin r[11] to r[8]\n"
  expect wound(loop_on_the_way() + blue + "hops 4\nnail r[6] wraps 4")
    == "0 5 ~6 12 14 6 ~7 19 | 0 4 ~5 ~6 ~7 ~8 12 11 8 ~7 ~6 ~5 ~4 17"
}

// Rounding leaves r.236 and r.237 a hair under 1 mm apart, and a.0 is midway between them.
test "two of a row's nails don't share a hole, even at the least spacing" {
  design = design_file.read_design("""
    line a 2 from -9360.587192129486,-1890.6479202225682 to 0,0
    ring r 60002 radius 9549.61477703161 turn 1000000
    thread red #ff0000
      join r[235] to r[9000]
      join r[238] to r[19000]
    """)
  expect make_plan(design).layers[0].windings.map(winding => winding.steps.size) == [5]
  expect Set.of(design.board.rows[1].nails).size == 60002
}

// Blue only has room for its knot on nail 0, and red could as well be tied on 1 or 2.
test "a loop's knot makes way for another that has nowhere else to go" {
  expect wound("""
    ring r 5 radius 50 wraps 2
    nail r[0] wraps 3
    nail r[3] wraps 1
    nail r[4] wraps 1
    hops 0
    thread red #ff0000
      join r[n] to r[(n + 1) % 3] for 0..2
    thread blue #0000ff
      join r[0] to r[n] for 3..4
      join r[3] to r[4]
    """)
    == "1 0 2 1 | 0 3 4 0"
}

test "a run that passes a winding on its way saves a knot" {
  windings = wound("ring r 18 radius 200\nthread t #ff0000\njoin r[n] to r[5n + 1]")
  expect windings.count("|") == 1
}

// One winding's ends are on either side of nail 5, where another turns.
const passing = [(0, 5), (5, 10), (4, 15), (15, 6)]

test "an earlier color has first choice of the room for a further run" {
  design = on_a_line(passing) + thread_of("blue", passing) + "nail r[5] wraps 3"
  expect wound(design) == "0 5 ~4 15 6 ~5 10 | 0 5 10 | 4 15 6"
}

// Colors a and c both want nail 5, where b's loop is tied. The way into that loop is through nail
// 21, where d's loop is tied until d has its hop.
test "room that a further run frees is offered from the first color on" {
  limits = [(5, 4), (20, 2), (21, 2), (30, 2), (35, 1), (38, 1)]
  design = "line r 40 from 0,0 to 390,0\nhops 2\n"
    + limits.map(((nail, limit)) => "nail r[{nail}] wraps {limit}\n").join("")
    + thread_of("a", passing)
    + thread_of("b", [(5, 20), (20, 38), (38, 5), (22, 26)])
    + thread_of("c", passing)
    + thread_of("d", [(21, 30), (30, 35), (35, 21), (31, 39)])
  expect make_plan(design_file.read_design(design)).layers.map(layer => layer.windings.size)
    == [1, 1, 2, 1]
}

// Color b first visits its loop through nail 5, which a wants. Once c's knots have left nails 21
// and 23, b has a run from 20 to 24 that takes in the loop. No hop can touch nails 40 and up.
test "an earlier color gets the room of hops that a further run makes needless" {
  limits = [(5, 3), (21, 2), (23, 2), (30, 2), (36, 2)] + List.filled_by(12, n => (40 + n, 0))
  design = "line r 52 from 0,0 to 510,0\nhops 4\n"
    + limits.map(((nail, limit)) => "nail r[{nail}] wraps {limit}\n").join("")
    + thread_of("a", [(45, 5), (5, 46), (4, 47), (47, 6)])
    + thread_of("b", [(40, 4), (4, 41), (6, 22), (22, 42), (42, 6), (43, 20), (44, 24)])
    + thread_of("c", [
      (21, 30),
      (30, 48),
      (48, 21),
      (23, 36),
      (36, 49),
      (49, 23),
      (31, 50),
      (37, 51),
    ])
  expect make_plan(design_file.read_design(design)).layers.map(layer => layer.windings.size)
    == [1, 2, 2]
}

// A color with a loop around these three nails, and a start.
fn triangle(name: Str, a: Int, b: Int, c: Int, start: Int) -> Text {
  thread_of(name, [(a, b), (b, c), (c, a)]) + "start r[{start}]\n"
}

// Red's two chords are joined by hops through nail 6, if it has room.
fn hops_past_six() -> Text { on_a_line([(0, 5), (7, 19)]) }

test "a start doesn't overload a nail that another color's hop touches" {
  design = hops_past_six() + triangle("blue", 6, 12, 14, start: 6)
  expect wound(design + "nail r[6] wraps 3") == "0 5 ~6 ~7 19 | 6 14 12 6"
  expect wound(design + "nail r[6] wraps 2") == "0 5 ~6 ~7 19 | 12 6 14 12"
}

test "a start may overload a nail that no hop touches" {
  design = hops_past_six() + triangle("blue", 10, 12, 14, start: 14)
  expect wound(design + "nail r[14] wraps 1") == "0 5 ~6 ~7 19 | 14 10 12 14"
}

test "a start doesn't leave another color tying off where a run would save it" {
  design = hops_past_six()
    + triangle("blue", 6, 12, 14, start: 12)
    + "nail r[6] wraps 2\nnail r[12] wraps 2\nnail r[14] wraps 2\n"
  expect wound(design + "hops 1") == "0 5 | 7 19 | 12 14 6 12"
  expect wound(design + "hops 2") == "0 5 | 7 19 | 6 12 14 6"
}

test "an earlier color has first choice of the room for its start" {
  design = hops_past_six() + triangle("a", 6, 12, 14, start: 6) + triangle("b", 6, 13, 15, start: 6)
  expect wound(design + "nail r[6] wraps 4") == "0 5 ~6 ~7 19 | 6 14 12 6 | 13 6 15 13"
}

// Nails 5 and 7 each have room for one knot beside red's hops, and nail 12 has none.
test "two knots can change places, though neither could move alone" {
  limits = "nail r[5] wraps 4\nnail r[7] wraps 4\nnail r[12] wraps 2\n"
  (a, b, expected) = each(
    (7, 5, "7 12 5 7 | 5 12 7 5"),
    (7, 7, "5 7 12 5 | 7 5 12 7"),
    (5, 5, "5 7 12 5 | 7 5 12 7"),
  )
  loops = triangle("a", 5, 7, 12, start: a) + triangle("b", 5, 7, 12, start: b)
  expect wound(hops_past_six() + loops + limits) == "0 5 ~6 ~7 19 | {expected}"
}
