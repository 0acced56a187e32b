// Runs the whole command, for the totals, the lengths and the warnings that it prints.
import server/scenarios { read_file, run_command, write_file }
import ./command {
  corner, corner_instructions, expect_instructions, expect_printed, heart, legend, with_tool,
}

test "README.md's first design prints what it shows" with scenarios {
  totals = """
    color  length  chords  merged  hops  knots  knots saved
    gold   1.83 m      10       1     4      2            8
    """
  windings = """
    gold, winding 1 of 1: cut 1.83 m
        1:   rim.7   rim.2  ~rim.3   rim.6   ~rim.5    rim.10  ~rim.9   rim.6   rim.0  ~rim.1
       11:   rim.2   rim.4   rim.8   rim.10   rim.11
    """
  expect_instructions(heart, [totals, legend, windings])
}

test "the allowances count toward the length" with scenarios {
  with_tool(() => {
    printed = run_command("-", input: corner + "\nallow 10 per wrap\nallow 0.5 per knot").stdout
    expect printed.contains("blue, winding 1 of 1: cut 0.41 m")
  })
}

test "chords that overload a nail are still wound, with a warning" with scenarios {
  warning = "Warning: chords put 2 wraps on a.3, whose limit is 1.\n"
  design = corner + "\nnail a[3] wraps 1\nnail b[3] wraps 2"
  expect_instructions(design, [corner_instructions.replace("Nail a.0", "{warning}\nNail a.0")])
}

test "a shared nail has the lower of its rows' limits, and one name" with scenarios {
  design = """
    line a 4 from 0,0 to 123,0 wraps 3
    line b 4 from 0,0 to 0,93 wraps 1
    hops 1
    thread red #cc2233
      join a[3] to b[0]
      start a[3]
    thread blue #2244cc
      join b[0] to b[3]
      join a[1] to b[1]
      start b[3]
    """
  preface = """
    color  length  chords  merged  hops  knots  knots saved
    red    0.34 m       1       0     0      2            0
    blue   0.58 m       2       0     0      4            0

    Warning: chords put 2 wraps on a.0, whose limit is 1.

    Nail a.0 is also b.0.
    """
  windings = """
    red, winding 1 of 1: cut 0.34 m
        1:   a.3   a.0

    blue, winding 1 of 2: cut 0.31 m
        1:   b.3   a.0

    blue, winding 2 of 2: cut 0.27 m
        1:   a.1   b.1
    """
  expect_instructions(design, [preface, legend, windings])
}

const five_times = """
  ring rim 18 radius 100
  thread gold #e8b84a
    join rim[n] to rim[5n]
  """

const five_times_instructions = """
  color  length  chords  merged  hops  knots  knots saved
  gold   2.32 m      14       2     3      2            6

  {legend}

  gold, winding 1 of 1: cut 2.32 m
      1:   rim.12   rim.6   ~rim.5    rim.1    rim.11   rim.13   rim.17   rim.7    rim.5  ~rim.4
     11:   rim.2    rim.10   rim.14   rim.16   rim.8    rim.4   ~rim.3    rim.15
  """

test "the totals, the lengths and the preview leave out needless hops" with scenarios {
  with_tool(() => {
    expect_printed("- --svg out.svg", [five_times_instructions], input: five_times)
    expect read_file("out.svg") is some(svg) and svg.count("<line") == 14 + 3
  })
}

const cardioid: [u8] = embed "../examples/cardioid.nails"
const rosette: [u8] = embed "../examples/rosette.nails"
const star: [u8] = embed "../examples/star.nails"

test "the examples need few knots" with scenarios {
  with_tool(() => {
    for (design, knots) in [(cardioid, "2 2"), (rosette, "6 2 6"), (star, "2 2")] {
      write_file("design", design)
      summary = run_command("design --svg out.svg").stdout.cut_text("\n\n").0
      expect summary.lines()[1..].map(line => line.words().list()[6]).join(" ") == knots
    }
  })
}

test "the rosette's indigo has only the hops that it needs" with scenarios {
  with_tool(() => {
    write_file("design", rosette)
    expect run_command("design").stdout.lines()[1].words().list()[5] == "66"
  })
}
