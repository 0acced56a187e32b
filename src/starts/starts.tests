import server/scenarios { run_command }
import ../command { expect_instructions, heart, legend, with_tool }
import ../helpers { read_layer }

fn expect_begun(windings: Str, nail: NailId, expected: Str) {
  var layer = read_layer(windings)
  begin_at(edit layer.windings, nail)
  expect layer == read_layer(expected)
}

test "the winding that begins at the nail comes first, and the others keep their order" {
  expect_begun("0 1 | 2 3 | 4 ~5 6 | 7 8", 4, "4 ~5 6 | 0 1 | 2 3 | 7 8")
}

test "one that ends there is wound backwards, with its hops on the same stretches" {
  expect_begun("0 1 | 2 3 | 4 ~5 9 6 | 7 8", 6, "6 9 5 ~4 | 0 1 | 2 3 | 7 8")
}

test "an end counts even where a winding also passes its nail" {
  expect_begun("0 5 1 | 2 5 3 4 5", 5, "5 4 3 5 2 | 0 5 1")
}

test "a loop goes the same way round, from where it first lists the nail" {
  expect_begun("7 8 | 0 1 2 3 4 2 5 0", 2, "2 3 4 2 5 0 1 2 | 7 8")
  expect_begun("7 8 | 0 1 2 0 3 4 0", 0, "0 1 2 0 3 4 0 | 7 8")
}

test "nothing changes for a nail that's midway along a winding, or on none" {
  expect_begun("0 1 | 2 3 4", each(3, 9), "0 1 | 2 3 4")
}

// The rest of these tests run the whole command.

// Gold has two ends, and red is a loop.
fn gold_and_red(gold_start: Int, red_start: Int) -> Text {
  """
    ring rim 12 radius 100
    thread gold #e8b84a
      start rim[{gold_start}]
      join rim[n] to rim[2n]
    thread red #c03030
      join rim[2n] to rim[2n + 2] for 0..5
      start rim[{red_start}]
    """
}

const gold_and_red_totals = """
  color  length  chords  merged  hops  knots  knots saved
  gold   1.83 m      10       1     4      2            8
  red    0.84 m       6       0     0      2            0
  """

const gold_and_red_windings = """
  gold, winding 1 of 1: cut 1.83 m
      1:   rim.7   rim.2  ~rim.3   rim.6   ~rim.5    rim.10  ~rim.9   rim.6   rim.0  ~rim.1
     11:   rim.2   rim.4   rim.8   rim.10   rim.11

  red, winding 1 of 1: cut 0.84 m
      1:   rim.0   rim.2   rim.4   rim.6   rim.8   rim.10   rim.0
  """

test "a winding that begins at its color's start stays as it is" with scenarios {
  expect_instructions(gold_and_red(7, 0), [gold_and_red_totals, legend, gold_and_red_windings])
}

test "a color can't start midway along a winding, or on a nail that it never wraps" with scenarios {
  notes = "Note: gold can't start at rim.6.\nNote: red can't start at rim.3."
  expect_instructions(gold_and_red(6, 3), [
    gold_and_red_totals,
    notes,
    legend,
    gold_and_red_windings,
  ])
}

test "a color with no chords can't start anywhere" with scenarios {
  with_tool(() => {
    printed = run_command("-", input: heart + "\nthread red #c03030\nstart rim[1]").stdout
    expect printed.contains("\n\nNote: red can't start at rim.1.\n\nTie on")
  })
}

test "a loop is tied at its color's start" with scenarios {
  design = """
    ring rim 5 radius 100
    thread gold #e8b84a
      start rim[3]
      join rim[n] to rim[n + 2]
    """
  preface = """
    color  length  chords  merged  hops  knots  knots saved
    gold   1.19 m       5       0     0      2            0
    """
  windings = """
    gold, winding 1 of 1: cut 1.19 m
        1:   rim.3   rim.0   rim.2   rim.4   rim.1   rim.3
    """
  expect_instructions(design, [preface, legend, windings])
}

test "a winding that ends at its color's start is wound backwards" with scenarios {
  windings = """
    gold, winding 1 of 1: cut 1.83 m
        1:   rim.11   rim.10   rim.8   rim.4   rim.2   rim.1  ~rim.0   rim.6   rim.9  ~rim.10
       11:   rim.5   ~rim.6    rim.3  ~rim.2   rim.7

    red, winding 1 of 1: cut 0.84 m
        1:   rim.6   rim.8   rim.10   rim.0   rim.2   rim.4   rim.6
    """
  expect_instructions(gold_and_red(11, 6), [gold_and_red_totals, legend, windings])
}

test "the loop through a start comes first, and another color is unchanged" with scenarios {
  design = """
    ring rim 9 radius 100
    hops 0
    thread gold #e8b84a
      start rim[8]
      join rim[n] to rim[n + 3]
    thread red #c03030
      join rim[n] to rim[n + 4]
    """
  preface = """
    color  length  chords  merged  hops  knots  knots saved
    gold   2.22 m       9       0     0      6            0
    red    2.03 m       9       0     0      2            0
    """
  windings = """
    gold, winding 1 of 3: cut 0.74 m
        1:   rim.8   rim.2   rim.5   rim.8

    gold, winding 2 of 3: cut 0.74 m
        1:   rim.0   rim.3   rim.6   rim.0

    gold, winding 3 of 3: cut 0.74 m
        1:   rim.1   rim.4   rim.7   rim.1

    red, winding 1 of 1: cut 2.03 m
        1:   rim.0   rim.4   rim.8   rim.3   rim.7   rim.2   rim.6   rim.1   rim.5   rim.0
    """
  expect_instructions(design, [preface, legend, windings])
}

test "the last start holds, and a note names a shared nail as the instructions do" with scenarios {
  design = """
    ring rim 5 radius 100
    line stem 2 from 0,0 to 58.779,80.902
    thread gold #e8b84a
      start rim[4]
      start stem[1]
      join rim[n] to rim[n + 2]
      join rim[n] to rim[n + 1]
    thread red #c03030
      start stem[1]
      join stem[0] to rim[1]
      join rim[1] to rim[2]
      join rim[2] to rim[4]
    """
  preface = """
    color  length  chords  merged  hops  knots  knots saved
    gold   1.80 m      10       0     0      2            0
    red    0.63 m       3       0     0      2            0

    Nail rim.2 is also stem.1.

    Note: red can't start at rim.2.
    """
  windings = """
    gold, winding 1 of 1: cut 1.80 m
        1:   rim.2   rim.4   rim.1   rim.3   rim.0   rim.1   rim.2   rim.3   rim.4   rim.0
       11:   rim.2

    red, winding 1 of 1: cut 0.63 m
        1:   rim.4   rim.2   rim.1   stem.0
    """
  expect_instructions(design, [preface, legend, windings])
}

test "a start that overloads a nail is followed, with a warning" with scenarios {
  design = """
    ring rim 5 radius 100 wraps 1
    nail rim[0] wraps 2
    thread gold #e8b84a
      join rim[n] to rim[n + 2]
      start rim[3]
    """
  preface = """
    color  length  chords  merged  hops  knots  knots saved
    gold   1.19 m       5       0     0      2            0

    Warning: chords put 2 wraps on rim.3, whose limit is 1.
    """
  windings = """
    gold, winding 1 of 1: cut 1.19 m
        1:   rim.3   rim.0   rim.2   rim.4   rim.1   rim.3
    """
  expect_instructions(design, [preface, legend, windings])
}

test "a start that would open a run for another color gets a note" with scenarios {
  design = """
    line row 20 from 0,0 to 203,0 wraps 2
    hops 2
    thread red #cc2233
      join row[0] to row[5]
      join row[7] to row[19]
    thread blue #2244cc
      join row[6] to row[12]
      join row[12] to row[14]
      join row[14] to row[6]
      start row[12]
    """
  preface = """
    color  length  chords  merged  hops  knots  knots saved
    red    0.61 m       2       0     0      4            0
    blue   0.40 m       3       0     0      2            0

    Note: blue can't start at row.12.
    """
  windings = """
    red, winding 1 of 2: cut 0.27 m
        1:   row.0   row.5

    red, winding 2 of 2: cut 0.34 m
        1:   row.7   row.19

    blue, winding 1 of 1: cut 0.40 m
        1:   row.6   row.12   row.14   row.6
    """
  expect_instructions(design, [preface, legend, windings])
}

// Red comes last, and hops past rim.2 and rim.10. `limits` are those of rim.2, rim.10 and rim.18.
fn expect_starts(limits: [Int], teal: Str, blue: Str, instructions: Str) {
  design = """
    ring rim 24 radius 100
    hops 2
    nail rim[2] wraps {limits[0]}
    nail rim[10] wraps {limits[1]}
    nail rim[18] wraps {limits[2]}
    thread gold #e8b84a
      join rim[2] to rim[n] for 5..7 by 2
      join rim[5] to rim[7]
      start rim[2]
    thread teal #30d0c0
      {teal}
    thread blue #6a6cf0
      {blue}
    thread red #c03030
      join rim[1] to rim[15]
      join rim[3] to rim[9]
      join rim[11] to rim[19]
    """
  red = """
    red, winding 1 of 1: cut 0.86 m
        1:   rim.15   rim.1  ~rim.2  ~rim.3   rim.9  ~rim.10  ~rim.11   rim.19
    """
  expect_instructions(design, [instructions, red])
}

const thirds = "join rim[n] to rim[n + 8] for 2..18 by 8"

test "a start that can't be followed doesn't stop two knots from changing places" with scenarios {
  expect_starts(
    [5, 4, 2],
    teal: "{thirds}\nstart rim[10]",
    blue: "{thirds}\nstart rim[2]",
    instructions: """
      color  length  chords  merged  hops  knots  knots saved
      gold   0.48 m       3       0     0      2            0
      teal   0.74 m       3       0     0      2            0
      blue   0.74 m       3       0     0      2            0
      red    0.86 m       3       0     4      2            4

      Note: gold can't start at rim.2.

      {legend}

      gold, winding 1 of 1: cut 0.48 m
          1:   rim.5   rim.2   rim.7   rim.5

      teal, winding 1 of 1: cut 0.74 m
          1:   rim.10   rim.18   rim.2   rim.10

      blue, winding 1 of 1: cut 0.74 m
          1:   rim.2   rim.18   rim.10   rim.2
      """,
  )
}

test "the last room on a nail goes to the earlier color" with scenarios {
  expect_starts(
    [6, 2, 1],
    teal: "{thirds}\nstart rim[10]",
    blue: "join rim[2] to rim[n] for 20..22 by 2\njoin rim[20] to rim[22]\nstart rim[2]",
    instructions: """
      color  length  chords  merged  hops  knots  knots saved
      gold   0.48 m       3       0     0      2            0
      teal   0.74 m       3       0     0      2            0
      blue   0.52 m       3       0     0      2            0
      red    0.86 m       3       0     4      2            4

      Note: teal can't start at rim.10.
      Note: blue can't start at rim.2.

      {legend}

      gold, winding 1 of 1: cut 0.48 m
          1:   rim.2   rim.7   rim.5   rim.2

      teal, winding 1 of 1: cut 0.74 m
          1:   rim.2   rim.10   rim.18   rim.2

      blue, winding 1 of 1: cut 0.52 m
          1:   rim.20   rim.2   rim.22   rim.20
      """,
  )
}

test "a later color gets the room that it needs to make way for the first" with scenarios {
  expect_starts(
    [4, 4, 1],
    teal: "join rim[6] to rim[n] for 10..13 by 3\njoin rim[10] to rim[13]\nstart rim[10]",
    blue: "{thirds}\nstart rim[10]",
    instructions: """
      color  length  chords  merged  hops  knots  knots saved
      gold   0.48 m       3       0     0      2            0
      teal   0.56 m       3       0     0      2            0
      blue   0.74 m       3       0     0      2            0
      red    0.86 m       3       0     4      2            4

      Note: teal can't start at rim.10.

      {legend}

      gold, winding 1 of 1: cut 0.48 m
          1:   rim.2   rim.7   rim.5   rim.2

      teal, winding 1 of 1: cut 0.56 m
          1:   rim.6   rim.10   rim.13   rim.6

      blue, winding 1 of 1: cut 0.74 m
          1:   rim.10   rim.18   rim.2   rim.10
      """,
  )
}
