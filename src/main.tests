// These tests run the real main on a simulated machine.
import server/scenarios { CommandResult, read_file, run_command, write_file }

const corner = """
  line a 4 from 0,0 to 120,0
  line b 4 from 0,0 to 0,90
  thread red #cc2233
    join a[n] to b[4 - n]
  thread blue #2233cc
    join a[n] to b[3] for 0..3 by 3
    join b[n] to a[3] for 0..3 by 3
  """

fn with_tool(scene: fn()) {
  scenarios.run(main, autostart: false, files: [("corner", corner)], scene)
}

const key = """
  Tie on at the first nail of each winding, wrap the others in order, and tie off at the last.
  A ~ marks a hop: reach that nail along the row, from its neighbor.
  """

// Expects a run that succeeds, and prints just these paragraphs.
fn expect_printed(arguments: Str, paragraphs: [Str], input: Str = "") {
  expect run_command(arguments, input: input)
    == CommandResult { stdout: "{paragraphs.join("\n\n")}\n" }
}

fn expect_instructions(design: Str, paragraphs: [Str]) {
  with_tool(() => expect_printed("-", paragraphs, input: design))
}

// Expects a run that fails, and prints just this message.
fn expect_error(arguments: Str, exit_code: Int, message: Str, input: Str = "") {
  expect run_command(arguments, input: input)
    == CommandResult { exit_code, stderr: "rosette: {message}\n" }
}

// Blue is a triangle of 90, 120 and 150 mm, with four wraps of 5 mm and two knots of 100 mm.
const corner_instructions = """
  color  length  chords  merged  hops  knots  knots saved
  red    0.63 m       3       0     2      2            4
  blue   0.58 m       3       1     0      2            0

  Nail a.0 is also b.0.

  {key}

  red, winding 1 of 1: cut 0.63 m
      1:   a.3   b.1  ~b.2   a.2  ~a.1   b.3

  blue, winding 1 of 1: cut 0.58 m
      1:   a.0   b.3   a.3   a.0
  """

test "prints the instructions for a file or standard input" with scenarios {
  with_tool(() => {
    expect_printed("corner", [corner_instructions])
    expect_printed("-", [corner_instructions], input: corner)
  })
}

test "the allowances count toward the length" with scenarios {
  with_tool(() => {
    printed = run_command("-", input: corner + "\nallow 10 per wrap\nallow 0.5 per knot").stdout
    expect printed.contains("blue, winding 1 of 1: cut 0.41 m")
  })
}

test "a mistake, a missing file and help" with scenarios {
  with_tool(() => {
    expect_error("-", 1, "-:2:10: expected 2 or more", input: "\nring rim 1")
    expect_error("x", 2, "\"x\": no such file or folder")
    expect run_command("--help").stdout.contains("usage")
  })
}

test "saves a preview, but never over the design" with scenarios {
  with_tool(() => {
    expect_printed("corner --svg out.svg", [corner_instructions])
    expect read_file("out.svg") is some(svg) and svg.count("<line") == 8

    design = design_file.read_design(corner)
    expect read_file("out.svg") == preview.draw(design, plan.make_plan(design))

    expect_error("corner --svg ./corner", 2, "the preview would replace the design")
    expect read_file("corner") == corner
    expect run_command("corner --svg nowhere/out.svg").exit_code == 3
  })
}

test "chords that overload a nail are still wound, with a warning" with scenarios {
  warning = "Warning: chords put 2 wraps on a.3, whose limit is 1.\n"
  design = corner + "\nnail a[3] wraps 1\nnail b[3] wraps 2"
  expect_instructions(design, [corner_instructions.replace("Nail a.0", "{warning}\nNail a.0")])
}

const five_times = """
  ring rim 18 radius 100
  thread gold #e8b84a
    join rim[n] to rim[5n]
  """

const five_times_instructions = """
  color  length  chords  merged  hops  knots  knots saved
  gold   2.32 m      14       2     3      2            6

  {key}

  gold, winding 1 of 1: cut 2.32 m
      1:   rim.12   rim.6   ~rim.5    rim.1    rim.11   rim.13   rim.17   rim.7    rim.5  ~rim.4
     11:   rim.2    rim.10   rim.14   rim.16   rim.8    rim.4   ~rim.3    rim.15
  """

test "the totals, the lengths and the preview leave out needless hops" with scenarios {
  with_tool(() => {
    expect_printed("- --svg out.svg", [five_times_instructions], input: five_times)
    expect read_file("out.svg") is some(svg) and svg.count("<line") == 14 + 3
  })
}

const cardioid: [u8] = embed "../examples/cardioid.nails"
const rosette: [u8] = embed "../examples/rosette.nails"
const star: [u8] = embed "../examples/star.nails"

test "the examples need few knots" with scenarios {
  with_tool(() => {
    for (design, knots) in [(cardioid, "2 2"), (rosette, "6 2 6"), (star, "2 2")] {
      write_file("design", design)
      summary = run_command("design --svg out.svg").stdout.cut_text("\n\n").0
      expect summary.lines()[1..].map(line => line.words().list()[6]).join(" ") == knots
    }
  })
}

test "the rosette's indigo has only the hops that it needs" with scenarios {
  with_tool(() => {
    write_file("design", rosette)
    expect run_command("design").stdout.lines()[1].words().list()[5] == "66"
  })
}

test "a range of more than ten million values is a mistake" with scenarios {
  design = "ring rim 4 radius 101\nthread red #cc2233\n  join rim[n] to rim[n + 2] for "
  message = "-:3:36: the range gives n more than ten million values"
  with_tool(() => expect_error("-", 1, message, input: design + "0..20000000 by 2\n"))
}

// The ends of one winding are two hops apart, and another winding turns at the nail between them.
const passing_red = """
  thread red #cc2233
    join row[0] to row[5]
    join row[5] to row[10]
    join row[4] to row[15]
    join row[15] to row[6]

  """

test "a run joins the winding that it passes, if its nails have just enough room" with scenarios {
  limits = each("", " wraps 1\nnail row[5] wraps 2")
  design = "line row 20 from 0,0 to 200,0{limits}\n{passing_red}"
  totals = """
    color  length  chords  merged  hops  knots  knots saved
    red    0.58 m       4       0     2      2            2
    """
  windings = """
    red, winding 1 of 1: cut 0.58 m
        1:   row.0   row.5  ~row.4   row.15   row.6  ~row.5   row.10
    """
  expect_instructions(design, [totals, key, windings])
}

const red_in_two = """
  red, winding 1 of 2: cut 0.33 m
      1:   row.0   row.5   row.10

  red, winding 2 of 2: cut 0.43 m
      1:   row.4   row.15   row.6
  """

test "a run isn't made through a full nail, or out of reach" with scenarios {
  setting = each("nail row[5] wraps 1", "hops 1")
  design = "line row 20 from 0,0 to 200,0\n{setting}\n{passing_red}"
  totals = """
    color  length  chords  merged  hops  knots  knots saved
    red    0.76 m       4       0     0      4            0
    """
  expect_instructions(design, [totals, key, red_in_two])
}

test "a further run doesn't push out a later color's hops" with scenarios {
  blue = "thread blue #2244cc\njoin row[0] to row[4]\njoin row[6] to row[12]\n"
  design = "line row 20 from 0,0 to 200,0\nnail row[5] wraps 2\n{passing_red}{blue}"
  totals = """
    color  length  chords  merged  hops  knots  knots saved
    red    0.76 m       4       0     0      4            0
    blue   0.36 m       2       0     2      2            2
    """
  blue_in_one = """
    blue, winding 1 of 1: cut 0.36 m
        1:   row.0   row.4  ~row.5  ~row.6   row.12
    """
  expect_instructions(design, [totals, key, red_in_two, blue_in_one])
}

const heart = """
  ring rim 12 radius 100 wraps 4
  thread gold #e8b84a
    join rim[n] to rim[2n]
  """

// Expects the summary, a blank line and the usual instructions, and just the sheets that it lists.
fn expect_template(text: Str, folder: Str, options: Str, summary: Str) {
  write_file("design", text)
  usual = run_command("design").stdout.trim_suffix("\n")
  expect_printed("design --template {folder} {options}", [summary, usual])

  sheets = summary.lines()[2..]
  for index, _ in sheets {
    expect read_file("{folder}/sheet-{index + 1}.svg") is some(svg)
      and svg.contains(">sheet {index + 1} of {sheets.size},")
  }

  expect read_file("{folder}/sheet-{sheets.size + 1}.svg") is none
}

test "saves a template, and says what's on each sheet" with scenarios {
  with_tool(() => {
    expect_template(
      heart,
      "sheets",
      "",
      """
        Nails: 12 to drive and 0 spare, within 200 by 200 mm
        Template: a4 upright, 2 across and 1 down. Print at 100%.
          sheet-1.svg: 5 to drive
          sheet-2.svg: 7 to drive
        """,
    )

    design = design_file.read_design(heart)
    template = Template(design.board, plan.make_plan(design), Grid.around(design.board, :a4))
    expect read_file("sheets/sheet-2.svg") == template.draw(Tile { row: 0, column: 1 })
  })
}

test "a nail that only a hop uses is driven, and a shared nail counts once" with scenarios {
  design = """
    line top 6 from 0,0 to 257,0
    line side 5 from 0,0 to 0,170
    thread red #cc2233
      join side[4] to top[1]
      join top[3] to side[1]
    thread blue #2233cc
      join top[5] to side[0]
    """
  with_tool(() => {
    expect_template(
      design,
      "sheets",
      "",
      """
        Nails: 7 to drive and 3 spare, within 257 by 170 mm
        Template: a4 sideways, 1 across and 1 down. Print at 100%.
          sheet-1.svg: 7 to drive
        """,
    )
  })
}

test "empty tiles are saved too, along with the usual preview" with scenarios {
  design = """
    ring rim 12 radius 300 at 1000,-40
    thread gold #e8b84a
      join rim[n] to rim[n + 5]
    """
  with_tool(() => {
    expect_template(
      design,
      "print/sheets",
      "--paper letter --svg preview.svg",
      """
        Nails: 12 to drive and 0 spare, within 600 by 600 mm
        Template: letter upright, 4 across and 3 down. Print at 100%.
          sheet-1.svg: 1 to drive
          sheet-2.svg: 1 to drive
          sheet-3.svg: 2 to drive
          sheet-4.svg: 1 to drive
          sheet-5.svg: 1 to drive
          sheet-6.svg: 0 to drive
          sheet-7.svg: 0 to drive
          sheet-8.svg: 1 to drive
          sheet-9.svg: 1 to drive
          sheet-10.svg: 1 to drive
          sheet-11.svg: 2 to drive
          sheet-12.svg: 1 to drive
        """,
    )
    _ = run_command("design --svg alone.svg")
    expect read_file("preview.svg") is some(svg) and read_file("alone.svg") == svg
  })
}

test "a nail where four tiles meet is in the lower right one" with scenarios {
  design = """
    line across 3 from -200.1,0 to 200.1,0
    line down 5 from 0,-250 to 0,250
    thread red #cc2233
      join across[0] to down[n] for 0..2
      join across[2] to down[4]
    """
  with_tool(() => {
    expect_template(
      design,
      "sheets",
      "--paper a3",
      """
        Nails: 6 to drive and 1 spare, within 401 by 500 mm
        Template: a3 upright, 2 across and 2 down. Print at 100%.
          sheet-1.svg: 0 to drive
          sheet-2.svg: 2 to drive
          sheet-3.svg: 1 to drive
          sheet-4.svg: 3 to drive
        """,
    )
  })
}

test "sheets replace those of their names, and leave other files alone" with scenarios {
  with_tool(() => {
    for name in ["sheet-1.svg", "sheet-3.svg"] { write_file("out/{name}", "old") }
    expect run_command("- --template out", input: heart).exit_code == 0
    expect read_file("out/sheet-1.svg") is some(svg) and svg.starts_with("<svg")
    expect read_file("out/sheet-3.svg") == "old"
  })
}

test "the preview can go in the template's new folder" with scenarios {
  with_tool(() => {
    expect run_command("corner --template out --svg out/preview.svg").exit_code == 0
    expect read_file("out/preview.svg") is some(svg) and svg.count("<line") == 8
  })
}

fn expect_refused(arguments: Str, exit_code: Int, message: Str) {
  result = run_command(arguments)
  expect (result.exit_code, result.stdout) == (exit_code, "") and result.stderr.contains(message)
  expect ["preview.svg", "out/sheet-1.svg"].all(name => read_file(name) is none)
}

test "a wrong paper or more than 100 sheets saves nothing" with scenarios {
  with_tool(() => {
    expect_refused("corner --svg preview.svg --template out --paper a5", 2, "a4")
    expect_refused("corner --svg preview.svg --paper a4", 2, "--paper needs --template")

    write_file("long", "line row 3 from 0,0 to 25700.001,0")
    expect_refused("long --svg preview.svg --template out", 2, "101 sheets")
  })
}

test "a sheet never replaces the design or the preview" with scenarios {
  with_tool(() => {
    expect_refused("corner --template out --svg ./out/sheet-1.svg", 2, "replace the preview")

    write_file("out/sheet-2.svg", heart)
    expect_refused("out/sheet-2.svg --template out --svg preview.svg", 2, "replace the design")
    expect read_file("out/sheet-2.svg") == heart
  })
}

test "if a sheet can't be saved, no instructions are printed" with scenarios {
  with_tool(() => {
    write_file("taken", "This is a file.")
    expect_refused("corner --template taken", 3, "the template wasn't saved")

    write_file("full/sheet-1.svg/notes", "This makes a folder.")
    expect_refused("corner --template full", 3, "the template is incomplete")
  })
}

// Gold has two ends, and red is a loop.
fn gold_and_red(gold_start: Int, red_start: Int) -> Text {
  """
    ring rim 12 radius 100
    thread gold #e8b84a
      start rim[{gold_start}]
      join rim[n] to rim[2n]
    thread red #c03030
      join rim[2n] to rim[2n + 2] for 0..5
      start rim[{red_start}]
    """
}

const gold_and_red_totals = """
  color  length  chords  merged  hops  knots  knots saved
  gold   1.83 m      10       1     4      2            8
  red    0.84 m       6       0     0      2            0
  """

const gold_and_red_windings = """
  gold, winding 1 of 1: cut 1.83 m
      1:   rim.7   rim.2  ~rim.3   rim.6   ~rim.5    rim.10  ~rim.9   rim.6   rim.0  ~rim.1
     11:   rim.2   rim.4   rim.8   rim.10   rim.11

  red, winding 1 of 1: cut 0.84 m
      1:   rim.0   rim.2   rim.4   rim.6   rim.8   rim.10   rim.0
  """

test "a winding that begins at its color's start stays as it is" with scenarios {
  expect_instructions(gold_and_red(7, 0), [gold_and_red_totals, key, gold_and_red_windings])
}

test "a color can't start midway along a winding, or on a nail that it never wraps" with scenarios {
  notes = "Note: gold can't start at rim.6.\nNote: red can't start at rim.3."
  expect_instructions(gold_and_red(6, 3), [gold_and_red_totals, notes, key, gold_and_red_windings])
}

test "a color with no chords can't start anywhere" with scenarios {
  with_tool(() => {
    printed = run_command("-", input: heart + "\nthread red #c03030\nstart rim[1]").stdout
    expect printed.contains("\n\nNote: red can't start at rim.1.\n\nTie on")
  })
}

test "a start with no thread above it, or with no such nail, is a mistake" with scenarios {
  (lines, message) = each(
    ("start rim[3]\nthread gold #e8b84a", "2:1: a start needs a thread above it"),
    ("thread gold #e8b84a\n  start rim[5]", "3:13: there's no such nail"),
  )
  design = "ring rim 5 radius 100\n{lines}\n  join rim[n] to rim[n + 2]\n"
  with_tool(() => expect_error("-", 1, "-:{message}", input: design))
}

test "a loop is tied at its color's start" with scenarios {
  design = """
    ring rim 5 radius 100
    thread gold #e8b84a
      start rim[3]
      join rim[n] to rim[n + 2]
    """
  preface = """
    color  length  chords  merged  hops  knots  knots saved
    gold   1.19 m       5       0     0      2            0
    """
  windings = """
    gold, winding 1 of 1: cut 1.19 m
        1:   rim.3   rim.0   rim.2   rim.4   rim.1   rim.3
    """
  expect_instructions(design, [preface, key, windings])
}

test "a winding that ends at its color's start is wound backwards" with scenarios {
  windings = """
    gold, winding 1 of 1: cut 1.83 m
        1:   rim.11   rim.10   rim.8   rim.4   rim.2   rim.1  ~rim.0   rim.6   rim.9  ~rim.10
       11:   rim.5   ~rim.6    rim.3  ~rim.2   rim.7

    red, winding 1 of 1: cut 0.84 m
        1:   rim.6   rim.8   rim.10   rim.0   rim.2   rim.4   rim.6
    """
  expect_instructions(gold_and_red(11, 6), [gold_and_red_totals, key, windings])
}

test "the loop through a start comes first, and another color is unchanged" with scenarios {
  design = """
    ring rim 9 radius 100
    hops 0
    thread gold #e8b84a
      start rim[8]
      join rim[n] to rim[n + 3]
    thread red #c03030
      join rim[n] to rim[n + 4]
    """
  preface = """
    color  length  chords  merged  hops  knots  knots saved
    gold   2.22 m       9       0     0      6            0
    red    2.03 m       9       0     0      2            0
    """
  windings = """
    gold, winding 1 of 3: cut 0.74 m
        1:   rim.8   rim.2   rim.5   rim.8

    gold, winding 2 of 3: cut 0.74 m
        1:   rim.0   rim.3   rim.6   rim.0

    gold, winding 3 of 3: cut 0.74 m
        1:   rim.1   rim.4   rim.7   rim.1

    red, winding 1 of 1: cut 2.03 m
        1:   rim.0   rim.4   rim.8   rim.3   rim.7   rim.2   rim.6   rim.1   rim.5   rim.0
    """
  expect_instructions(design, [preface, key, windings])
}

test "the last start holds, and a note names a shared nail as the instructions do" with scenarios {
  design = """
    ring rim 5 radius 100
    line stem 2 from 0,0 to 58.779,80.902
    thread gold #e8b84a
      start rim[4]
      start stem[1]
      join rim[n] to rim[n + 2]
      join rim[n] to rim[n + 1]
    thread red #c03030
      start stem[1]
      join stem[0] to rim[1]
      join rim[1] to rim[2]
      join rim[2] to rim[4]
    """
  preface = """
    color  length  chords  merged  hops  knots  knots saved
    gold   1.80 m      10       0     0      2            0
    red    0.63 m       3       0     0      2            0

    Nail rim.2 is also stem.1.

    Note: red can't start at rim.2.
    """
  windings = """
    gold, winding 1 of 1: cut 1.80 m
        1:   rim.2   rim.4   rim.1   rim.3   rim.0   rim.1   rim.2   rim.3   rim.4   rim.0
       11:   rim.2

    red, winding 1 of 1: cut 0.63 m
        1:   rim.4   rim.2   rim.1   stem.0
    """
  expect_instructions(design, [preface, key, windings])
}

const two_chords = """
  gold, winding 1 of 1: cut 0.54 m
      1:   rim.0   rim.5   rim.12
  """

test "a comment ends at a lone carriage return" with scenarios {
  design = "ring rim 20 radius 100\nthread gold #e8b84a // on top\r"
    + "  join rim[0] to rim[5]\n  join rim[5] to rim[12] for 0..0\r\n  start rim[0]\n"
  totals = """
    color  length  chords  merged  hops  knots  knots saved
    gold   0.54 m       2       0     0      2            0
    """
  expect_instructions(design, [totals, key, two_chords])
}

test "a mistake's line number counts each kind of line end once" with scenarios {
  design = "ring rim 20 radius 100 // the frame\rthread gold #e8b84a\r\n"
    + "  join rim[n] to rim[2n]\r  jion rim[n] to rim[3n]\r"
  with_tool(() => {
    write_file("design.nails", design)
    expect_refused("design.nails", 1, "design.nails:4:3: expected ring")
  })
}

test "a join with no n and no for asks for its chord once" with scenarios {
  design = """
    ring rim 20 radius 100
    thread gold #e8b84a
      join rim[0] to rim[5]
      join rim[5] to rim[12]
      start rim[0]
    thread red #c03030
      join rim[1] to rim[8]
      join rim[8] to rim[1]
      start rim[1]
    thread blue #2244cc
      join rim[2] to rim[9] for 0..3
      start rim[2]
    """
  totals = """
    color  length  chords  merged  hops  knots  knots saved
    gold   0.54 m       2       0     0      2            0
    red    0.39 m       1       1     0      2            0
    blue   0.39 m       1       3     0      2            0
    """
  red = "red, winding 1 of 1: cut 0.39 m\n    1:   rim.1   rim.8"
  blue = "blue, winding 1 of 1: cut 0.39 m\n    1:   rim.2   rim.9"
  expect_instructions(design, [totals, key, two_chords, red, blue])
}

// Red comes last, and hops past rim.2 and rim.10. `limits` are those of rim.2, rim.10 and rim.18.
fn expect_starts(limits: [Int], teal: Str, blue: Str, instructions: Str) {
  design = """
    ring rim 24 radius 100
    hops 2
    nail rim[2] wraps {limits[0]}
    nail rim[10] wraps {limits[1]}
    nail rim[18] wraps {limits[2]}
    thread gold #e8b84a
      join rim[2] to rim[n] for 5..7 by 2
      join rim[5] to rim[7]
      start rim[2]
    thread teal #30d0c0
      {teal}
    thread blue #6a6cf0
      {blue}
    thread red #c03030
      join rim[1] to rim[15]
      join rim[3] to rim[9]
      join rim[11] to rim[19]
    """
  red = """
    red, winding 1 of 1: cut 0.86 m
        1:   rim.15   rim.1  ~rim.2  ~rim.3   rim.9  ~rim.10  ~rim.11   rim.19
    """
  expect_instructions(design, [instructions, red])
}

const thirds = "join rim[n] to rim[n + 8] for 2..18 by 8"

test "a start that can't be followed doesn't stop two knots from changing places" with scenarios {
  expect_starts(
    [5, 4, 2],
    teal: "{thirds}\nstart rim[10]",
    blue: "{thirds}\nstart rim[2]",
    instructions: """
      color  length  chords  merged  hops  knots  knots saved
      gold   0.48 m       3       0     0      2            0
      teal   0.74 m       3       0     0      2            0
      blue   0.74 m       3       0     0      2            0
      red    0.86 m       3       0     4      2            4

      Note: gold can't start at rim.2.

      {key}

      gold, winding 1 of 1: cut 0.48 m
          1:   rim.5   rim.2   rim.7   rim.5

      teal, winding 1 of 1: cut 0.74 m
          1:   rim.10   rim.18   rim.2   rim.10

      blue, winding 1 of 1: cut 0.74 m
          1:   rim.2   rim.18   rim.10   rim.2
      """,
  )
}

test "the last room on a nail goes to the earlier color" with scenarios {
  expect_starts(
    [6, 2, 1],
    teal: "{thirds}\nstart rim[10]",
    blue: "join rim[2] to rim[n] for 20..22 by 2\njoin rim[20] to rim[22]\nstart rim[2]",
    instructions: """
      color  length  chords  merged  hops  knots  knots saved
      gold   0.48 m       3       0     0      2            0
      teal   0.74 m       3       0     0      2            0
      blue   0.52 m       3       0     0      2            0
      red    0.86 m       3       0     4      2            4

      Note: teal can't start at rim.10.
      Note: blue can't start at rim.2.

      {key}

      gold, winding 1 of 1: cut 0.48 m
          1:   rim.2   rim.7   rim.5   rim.2

      teal, winding 1 of 1: cut 0.74 m
          1:   rim.2   rim.10   rim.18   rim.2

      blue, winding 1 of 1: cut 0.52 m
          1:   rim.20   rim.2   rim.22   rim.20
      """,
  )
}

test "a later color gets the room that it needs to make way for the first" with scenarios {
  expect_starts(
    [4, 4, 1],
    teal: "join rim[6] to rim[n] for 10..13 by 3\njoin rim[10] to rim[13]\nstart rim[10]",
    blue: "{thirds}\nstart rim[10]",
    instructions: """
      color  length  chords  merged  hops  knots  knots saved
      gold   0.48 m       3       0     0      2            0
      teal   0.56 m       3       0     0      2            0
      blue   0.74 m       3       0     0      2            0
      red    0.86 m       3       0     4      2            4

      Note: teal can't start at rim.10.

      {key}

      gold, winding 1 of 1: cut 0.48 m
          1:   rim.2   rim.7   rim.5   rim.2

      teal, winding 1 of 1: cut 0.56 m
          1:   rim.6   rim.10   rim.13   rim.6

      blue, winding 1 of 1: cut 0.74 m
          1:   rim.10   rim.18   rim.2   rim.10
      """,
  )
}
