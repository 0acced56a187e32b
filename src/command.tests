// Helps tests to run the real main on a simulated machine, and to compare all that it prints.
import server/scenarios { CommandResult, run_command }
import ./main

pub const corner = """
  line a 4 from 0,0 to 120,0
  line b 4 from 0,0 to 0,90
  thread red #cc2233
    join a[n] to b[4 - n]
  thread blue #2233cc
    join a[n] to b[3] for 0..3 by 3
    join b[n] to a[3] for 0..3 by 3
  """

pub const legend = """
  Tie on at the first nail of each winding, wrap the others in order, and tie off at the last.
  A ~ marks a hop: reach that nail along the row, from its neighbor.
  """

// Blue is a triangle of 90, 120 and 150 mm, with four wraps of 5 mm and two knots of 100 mm.
pub const corner_instructions = """
  color  length  chords  merged  hops  knots  knots saved
  red    0.63 m       3       0     2      2            4
  blue   0.58 m       3       1     0      2            0

  Nail a.0 is also b.0.

  {legend}

  red, winding 1 of 1: cut 0.63 m
      1:   a.3   b.1  ~b.2   a.2  ~a.1   b.3

  blue, winding 1 of 1: cut 0.58 m
      1:   a.0   b.3   a.3   a.0
  """

const heart_file: [u8] = embed "../examples/heart.nails"
pub const heart = heart_file.utf8_lossy()

// The machine starts with one file, named corner.
pub fn with_tool(scene: fn()) {
  scenarios.run(main.main, autostart: false, files: [("corner", corner)], scene)
}

// Expects a run that succeeds, and prints just these paragraphs.
pub fn expect_printed(arguments: Str, paragraphs: [Str], input: Str = "") {
  expect run_command(arguments, input: input)
    == CommandResult { stdout: "{paragraphs.join("\n\n")}\n" }
}

pub fn expect_instructions(design: Str, paragraphs: [Str]) {
  with_tool(() => expect_printed("-", paragraphs, input: design))
}

// Expects a run that fails, and prints just this message.
pub fn expect_error(arguments: Str, exit_code: Int, message: Str, input: Str = "") {
  expect run_command(arguments, input: input)
    == CommandResult { exit_code, stderr: "rosette: {message}\n" }
}
