// Runs the whole command on designs that the first search leaves with a run to add.
import server/scenarios
import ./command { expect_instructions, legend }

// The ends of one winding are two hops apart, and another winding turns at the nail between them.
const passing_red = """
  thread red #cc2233
    join row[0] to row[5]
    join row[5] to row[10]
    join row[4] to row[15]
    join row[15] to row[6]

  """

test "a run joins the winding that it passes, if its nails have just enough room" with scenarios {
  limits = each("", " wraps 1\nnail row[5] wraps 2")
  design = "line row 20 from 0,0 to 200,0{limits}\n{passing_red}"
  totals = """
    color  length  chords  merged  hops  knots  knots saved
    red    0.58 m       4       0     2      2            2
    """
  windings = """
    red, winding 1 of 1: cut 0.58 m
        1:   row.0   row.5  ~row.4   row.15   row.6  ~row.5   row.10
    """
  expect_instructions(design, [totals, legend, windings])
}

const red_in_two = """
  red, winding 1 of 2: cut 0.33 m
      1:   row.0   row.5   row.10

  red, winding 2 of 2: cut 0.43 m
      1:   row.4   row.15   row.6
  """

test "a run isn't made through a full nail, or out of reach" with scenarios {
  setting = each("nail row[5] wraps 1", "hops 1")
  design = "line row 20 from 0,0 to 200,0\n{setting}\n{passing_red}"
  totals = """
    color  length  chords  merged  hops  knots  knots saved
    red    0.76 m       4       0     0      4            0
    """
  expect_instructions(design, [totals, legend, red_in_two])
}

test "a further run doesn't push out a later color's hops" with scenarios {
  blue = "thread blue #2244cc\njoin row[0] to row[4]\njoin row[6] to row[12]\n"
  design = "line row 20 from 0,0 to 200,0\nnail row[5] wraps 2\n{passing_red}{blue}"
  totals = """
    color  length  chords  merged  hops  knots  knots saved
    red    0.76 m       4       0     0      4            0
    blue   0.36 m       2       0     2      2            2
    """
  blue_in_one = """
    blue, winding 1 of 1: cut 0.36 m
        1:   row.0   row.4  ~row.5  ~row.6   row.12
    """
  expect_instructions(design, [totals, legend, red_in_two, blue_in_one])
}
