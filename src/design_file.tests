import server/scenarios { write_file }
import ./command { expect_error, expect_instructions, legend, with_tool }

const rows = """
  ring r 6 radius 100
  line a 4 from 0,0 to 30,0
  line b 4 from 0,0 to 0,30
  thread red #ff0000

  """

fn chords_of(rules: Str) -> Text {
  Design { board, threads, .. } = read_design(rows + rules)
  names =
    threads[0].chords.map(chord => "{board.nail_name(chord.low)}-{board.nail_name(chord.high)}")
  names.join(" ")
}

fn mistake_in(text: Str) -> Text {
  _ = read_design(text) catch e { return "{e.line}:{e.column} {e.message}" }
  "none"
}

test "a design with every kind of statement" {
  design = read_design("""
    // A comment, and a blank line.

    ring rim 4 radius 50 at 10,-2.5 turn 90 wraps 6  // Another comment.
    line spoke-1 3 from -5,0 to 5.5,0
    nail rim[1] wraps 2
    board #ffffff
    hops 2
    allow 2.5 per wrap
    allow 80 per knot
    thread gold #E8b84a
      join rim[n] to spoke-1[2(n - 1) % 3] for -1..3 by 2
    thread teal #008080
      join rim[n] to rim[n + 1]
    """)
  expect design.board.rows.map(row => row.shape)
    == [:ring(vec2(10.0, -2.5), 50, 90), :line(vec2(-5.0, 0.0), vec2(5.5, 0.0))]
  expect design.threads.map(thread => (thread.color, thread.chords.size))
    == [(0xe8b84a, 3), (0x008080, 4)]
  expect [0, 1, 4].map(nail => design.board.wrap_limit(nail)) == [6, 2, none]
  expect design.reach == 2 and design.background == 0xffffff
  expect design.allowance == Allowance { per_wrap: 2.5, per_knot: 80 }
}

test "of a setting that's given twice, the last holds" {
  first = "hops 5\nallow 9 per wrap\nallow 9 per knot\nboard #111111\n"
  design = read_design(first + rows + "hops 4\nallow 7 per wrap\nallow 70 per knot\nboard #222222")
  expect design.reach == 4 and design.background == 0x222222
  expect design.allowance == Allowance { per_wrap: 7, per_knot: 70 }
}

test "a start is for the thread above it, by any of the nail's names, and the last holds" {
  design = read_design(rows + "start r[1]\nstart b[0]\nthread tan #ccaa88")
  expect design.threads.map(thread => thread.start()) == [design.board.rows[1].nails[0], none]
}

test "doubling goes around a ring, skips the nail that's its own double, and merges duplicates" {
  expect chords_of("join r[n] to r[2n]") == "r.1-r.2 r.2-r.4 r.0-r.3 r.4-r.5"
  expect read_design(rows + "join r[n] to r[2n]").threads[0].duplicate_count == 1
}

test "an n counts along the first row, even if it makes no difference" {
  rule = each("join r[1 + 0n] to a[2]", "join r[1] to a[2 + n - n]")
  expect read_design(rows + rule).threads[0].duplicate_count == 5
}

test "a chord that would fall off a line is skipped" {
  expect chords_of("join a[n] to b[2n]") == "a.1-b.2"
}

test "duplicates merge across rules, and across a shared nail's names" {
  expect chords_of("join a[0] to r[1]\njoin r[1] to b[0]") == "r.1-a.0"
}

test "a range includes its last number" {
  expect chords_of("join r[n] to a[1] for 0..0") == "r.0-a.1"
  expect chords_of("join r[n] to a[1] for 1..5 by 2") == "r.1-a.1 r.3-a.1 r.5-a.1"
  expect chords_of("join r[n] to a[1] for 9223372036854775807..9223372036854775807") == "r.1-a.1"
}

type Step = Int where 1 <= it <= 1_000_000

// The formula has no answer for the first n, which shows that counting began, and ends it there.
test "a range is only counted if it gives at most ten million values" (first: i32, step: Step) {
  count = each(1, 9_999_999, 10_000_000, 10_000_001, 99_999_999_999)
  last = Int(first) + (count - 1) * step + each(0, step - 1)
  mistake = mistake_in(rows + "join r[1 / 0] to r[1] for {first}..{last} by {step}")
  if count <= 10_000_000 {
    expect mistake == "5:6 this divides by zero when n is {first}"
  } else {
    expect mistake.starts_with("5:") and mistake.contains("range")
  }
}

test "each mistake is reported where it is" {
  (line, expected) = each(
    ("ring s 1 radius 5", "5:8 expected 2 or more"),
    ("ring s 100 radius 5", "5:6 these nails would be less than 1 mm apart"),
    ("ring r 3 radius 5", "5:6 there's already a row with this name"),
    ("ring s 3 radius -5", "5:17 a length can't be negative"),
    ("ring s 3 radius 1000001", "5:17 the number is over a million"),
    ("ring s 3 radius 5cm", "5:18 expected the end of the line"),
    ("ring 3 radius 5", "5:6 expected a name that begins with a letter"),
    ("line s 3 from 0,0 9,9", "5:19 expected \"to\""),
    ("line s 3 from 0,x", "5:17 expected a number"),
    ("thread red #00ff00", "5:8 there's already a thread named red, so put its joins together"),
    ("thread tan #00ff0", "5:12 expected a color such as #e8b84a"),
    ("ring s 3 radius 5 wraps -1", "5:25 expected 0 or more"),
    ("nail r[6] wraps 2", "5:8 there's no such nail"),
    ("start r[6]", "5:9 there's no such nail"),
    ("start r[-1]", "5:9 there's no such nail"),
    ("start r[n]", "5:9 expected a whole number"),
    ("start s[0]", "5:7 there's no row named s above"),
    ("start r[0] r[1]", "5:12 expected the end of the line"),
    ("allow 5 per nail", "5:13 expected wrap or knot"),
    ("join r[n] to s[n]", "5:14 there's no row named s above"),
    ("join r[n] to r[6 / n]", "5:14 this divides by zero when n is 0"),
    ("join r[6 % (n - 2)] to r[n]", "5:6 this divides by zero when n is 2"),
    ("join r[n] to r[n + 6]", "5:6 this rule gives no chords"),
    ("join r[n] to r[2n] for 3..1", "5:27 expected 3 or more"),
    ("join r[n] to r[1] for -1..9223372036854775807", "5:27 the range is too long to count"),
    ("join r[n] to r[1] for 0..9223372036854775807", "5:26 the range is too long to count"),
    (
      "join r[n] to r[1] for 0..9223372036854775807 by 9223372036854775807",
      "5:26 the range is too long to count",
    ),
    ("join r[n] to r[1] for 0..99999999999", "5:26 the range gives n more than ten million values"),
    ("join r[n] to r[2n] for 1..3 by 0", "5:32 expected 1 or more"),
  )
  expect mistake_in(rows + line) == expected
}

test "a design needs nails, and a rule needs a thread" {
  expect mistake_in("") == "1:1 expected a ring or a line of nails"
  expect mistake_in("ring r 6 radius 9\njoin r[n] to r[2n]") == "2:1 a join needs a thread above it"
  expect mistake_in("rign r 6").starts_with("1:1 expected ring, line, ")
}

// The rest of these tests run the whole command.

test "the last hops and allowances hold for the threads above them" with scenarios {
  design = """
    line row 20 from 0,0 to 190,0
    hops 0
    allow 9 per wrap
    thread red #cc2233
      join row[0] to row[5]
      join row[7] to row[15]
      start row[15]
    hops 2
    allow 2.5 per wrap
    allow 40 per knot
    """
  totals = """
    color  length  chords  merged  hops  knots  knots saved
    red    0.25 m       2       0     2      2            2
    """
  windings = """
    red, winding 1 of 1: cut 0.25 m
        1:   row.15   row.7  ~row.6  ~row.5   row.0
    """
  expect_instructions(design, [totals, legend, windings])
}

test "a product with no sign binds first, and division rounds down" with scenarios {
  design = """
    line a 7 from 0,0 to 60,0
    line b 7 from 0,40 to 60,40
    thread gold #e8b84a
      join a[n] to b[12/2n] for 1..3
      join a[n] to b[(n - 3)/2 + 1] for 0..2
      join a[3] to b[-4 % 7]
      start b[6]
    """
  totals = """
    color  length  chords  merged  hops  knots  knots saved
    gold   0.51 m       6       0     0      2            0
    """
  windings = """
    gold, winding 1 of 1: cut 0.51 m
        1:   b.6   a.1   b.0   a.2   b.3   a.3   b.2
    """
  expect_instructions(design, [totals, legend, windings])
}

test "counting goes both ways around a ring that's moved and turned" with scenarios {
  design = """
    ring rim 4 radius 50 at 100,0 turn 90
    line stem 3 from 0,0 to 50,0
    thread gold #e8b84a
      join stem[0] to rim[1]
      join rim[5] to stem[2]
      join rim[2] to rim[-1]
      start stem[0]
    """
  preface = """
    color  length  chords  merged  hops  knots  knots saved
    gold   0.48 m       3       0     0      2            0

    Nail rim.2 is also stem.2.
    """
  windings = """
    gold, winding 1 of 1: cut 0.48 m
        1:   stem.0   rim.1   rim.2   rim.3
    """
  expect_instructions(design, [preface, legend, windings])
}

test "a division by zero says where it is, and for which n" with scenarios {
  design = "ring rim 6 radius 100\nthread gold #e8b84a\n  join rim[n] to rim[6 / (n - 2)]\n"
  with_tool(() => {
    write_file("design.nails", design)
    expect_error("design.nails", 1, "design.nails:3:18: this divides by zero when n is 2")
  })
}

test "a range of more than ten million values is a mistake" with scenarios {
  design = "ring rim 4 radius 101\nthread red #cc2233\n  join rim[n] to rim[n + 2] for "
  message = "-:3:36: the range gives n more than ten million values"
  with_tool(() => expect_error("-", 1, message, input: design + "0..20000000 by 2\n"))
}

test "a start with no thread above it, or with no such nail, is a mistake" with scenarios {
  (lines, message) = each(
    ("start rim[3]\nthread gold #e8b84a", "2:1: a start needs a thread above it"),
    ("thread gold #e8b84a\n  start rim[5]", "3:13: there's no such nail"),
  )
  design = "ring rim 5 radius 100\n{lines}\n  join rim[n] to rim[n + 2]\n"
  with_tool(() => expect_error("-", 1, "-:{message}", input: design))
}

const two_chords = """
  gold, winding 1 of 1: cut 0.54 m
      1:   rim.0   rim.5   rim.12
  """

test "a comment ends at a lone carriage return" with scenarios {
  design = "ring rim 20 radius 100\nthread gold #e8b84a // on top\r"
    + "  join rim[0] to rim[5]\n  join rim[5] to rim[12] for 0..0\r\n  start rim[0]\n"
  totals = """
    color  length  chords  merged  hops  knots  knots saved
    gold   0.54 m       2       0     0      2            0
    """
  expect_instructions(design, [totals, legend, two_chords])
}

test "a mistake's line number counts each kind of line end once" with scenarios {
  design = "ring rim 20 radius 100 // the frame\rthread gold #e8b84a\r\n"
    + "  join rim[n] to rim[2n]\r  jion rim[n] to rim[3n]\r"
  with_tool(() => {
    write_file("design.nails", design)
    message = "expected ring, line, nail, thread, join, start, hops, allow or board"
    expect_error("design.nails", 1, "design.nails:4:3: {message}")
  })
}

test "a join with no n and no for asks for its chord once" with scenarios {
  design = """
    ring rim 20 radius 100
    thread gold #e8b84a
      join rim[0] to rim[5]
      join rim[5] to rim[12]
      start rim[0]
    thread red #c03030
      join rim[1] to rim[8]
      join rim[8] to rim[1]
      start rim[1]
    thread blue #2244cc
      join rim[2] to rim[9] for 0..3
      start rim[2]
    """
  totals = """
    color  length  chords  merged  hops  knots  knots saved
    gold   0.54 m       2       0     0      2            0
    red    0.39 m       1       1     0      2            0
    blue   0.39 m       1       3     0      2            0
    """
  red = "red, winding 1 of 1: cut 0.39 m\n    1:   rim.1   rim.8"
  blue = "blue, winding 1 of 1: cut 0.39 m\n    1:   rim.2   rim.9"
  expect_instructions(design, [totals, legend, two_chords, red, blue])
}
