// Reads a design file, which has one statement on each line. README.md lists them.
import scan { Scanner }
import vectors { vec2 }
import ./board { Board, NailCount, NailId, Point, Shape }
import ./design { Allowance, Color, Design, Thread }
import ./formula
import ./rule { Rule, Side }

pub data Mistake { line: Int, column: Int, message: Text }

// The values that a rule gives n.
data Range { first: Int, last: Int, step: Int }

const name_bytes = ascii_set_where(c => c is 'a'..='z' | 'A'..='Z' | '0'..='9' | '_' | '-')
const letters = ascii_set_where(c => c is 'a'..='z' | 'A'..='Z')
const digits = ascii_set("0123456789")

// No board is a kilometer wide, and this keeps all the geometry finite and accurate.
const largest_measure = 1_000_000.0

// A longer `for` is taken for a slip, since stepping through it would look like a hang.
const most_range_values = 10_000_000

pub fn read_design(text: Str) -> Design {
  // Chords come from rules alone.
  claim never uses Thread.join except [Rule.add_chords]

  var design = Design { board: Board.new() }

  // `lines` doesn't take a lone carriage return for a line's end.
  with_line_feeds = text.trim_prefix("\u{feff}").replace("\r\n", "\n").replace("\r", "\n")
  lines = with_line_feeds.lines()
  for index, line in lines {
    var input = scan.new(line, scan.Comments { line: "//" })
    if input.skip_to_token() is none { continue }

    read_statement(edit input, edit design) catch e {
      fail Mistake { line: index + 1, column: e.column, message: e.message }
    }
  }

  if design.board.rows.is_empty() {
    fail Mistake { line: lines.size + 1, column: 1, message: "expected a ring or a line of nails" }
  }

  design
}

fn read_statement(edit input: Scanner, edit design: Design) {
  start = next_offset(edit input)
  match input.eat_word(name_bytes) {
    "ring" => read_row(edit input, edit design.board, read_ring)
    "line" => read_row(edit input, edit design.board, read_line)
    "nail" => read_nail_limit(edit input, edit design.board)
    "thread" => read_thread(edit input, edit design.threads)
    "join" => {
      if design.threads.is_empty() { fail input.error_at(start, "a join needs a thread above it") }
      read_rule(edit input, design.board, edit design.threads[design.threads.size - 1])
    }
    "start" => {
      if design.threads.is_empty() {
        fail input.error_at(start, "a start needs a thread above it")
      }

      design.threads[design.threads.size - 1].start_at(read_nail(edit input, design.board))
    }
    "hops" => design.reach = read_at_least(edit input, 0)
    "allow" => read_allowance(edit input, edit design.allowance)
    "board" => design.background = read_color(edit input)
    else => fail input.error_at(
      start,
      "expected ring, line, nail, thread, join, start, hops, allow or board",
    )
  }

  expect_line_end(edit input)
}

// NAME COUNT SHAPE [wraps LIMIT]
fn read_row(
  edit input: Scanner,
  edit board: Board,
  read_shape: fn(edit Scanner) -> Shape fails scan.ParseError,
) {
  start = next_offset(edit input)
  name = read_name(edit input)
  count: NailCount = read_at_least(edit input, 2)
  shape = read_shape(edit input)
  limit = if eat_keyword(edit input, "wraps") { some(read_at_least(edit input, 0)) } else { none }
  board.add_row(name, shape, count, limit) catch e { fail input.error_at(start, e.message) }
}

// radius R [at X,Y] [turn DEGREES]
fn read_ring(edit input: Scanner) -> Shape {
  expect_keyword(edit input, "radius")
  radius = read_length(edit input)
  center = if eat_keyword(edit input, "at") { read_point(edit input) } else { Point.zero() }
  turn = if eat_keyword(edit input, "turn") { read_measure(edit input) } else { 0.0 }
  :ring(center, radius, turn)
}

// from X,Y to X,Y
fn read_line(edit input: Scanner) -> Shape {
  expect_keyword(edit input, "from")
  from = read_point(edit input)
  expect_keyword(edit input, "to")
  :line(from, read_point(edit input))
}

// ROW[NUMBER] wraps LIMIT
fn read_nail_limit(edit input: Scanner, edit board: Board) {
  nail = read_nail(edit input, board)
  expect_keyword(edit input, "wraps")
  board.limit_nail(nail, read_at_least(edit input, 0))
}

// ROW[NUMBER]
fn read_nail(edit input: Scanner, board: Board) -> NailId {
  row = read_row_name(edit input, board)
  input.expect_token("[")
  start = next_offset(edit input)
  number = read_whole(edit input)
  nail = board.rows[row].nails.get(number) else fail input.error_at(start, "there's no such nail")
  input.expect_token("]")
  nail
}

// NAME #RRGGBB
fn read_thread(edit input: Scanner, edit threads: List<Thread>) {
  start = next_offset(edit input)
  name = read_name(edit input)
  if threads.any(thread => thread.name == name) {
    fail input.error_at(start, "there's already a thread named {name}, so put its joins together")
  }

  threads.push(Thread.new(name, read_color(edit input)))
}

// LENGTH per wrap, or LENGTH per knot
fn read_allowance(edit input: Scanner, edit allowance: Allowance) {
  length = read_length(edit input)
  expect_keyword(edit input, "per")
  start = next_offset(edit input)
  match input.eat_word(name_bytes) {
    "wrap" => allowance.per_wrap = length
    "knot" => allowance.per_knot = length
    else => fail input.error_at(start, "expected wrap or knot")
  }
}

// SIDE to SIDE [for FIRST..LAST [by STEP]]
fn read_rule(edit input: Scanner, board: Board, edit thread: Thread) {
  from_offset = next_offset(edit input)
  from = read_side(edit input, board)
  expect_keyword(edit input, "to")
  to_offset = next_offset(edit input)
  to = read_side(edit input, board)
  range = if eat_keyword(edit input, "for") {
    read_range(edit input)
  } else {
    usual_range(board, from, to)
  }

  expect_line_end(edit input)

  rule = Rule { from, to, first: range.first, last: range.last, step: range.step }
  gives_chord = rule.add_chords(board, edit thread) catch e {
    offset = if e.is_from { from_offset } else { to_offset }
    fail input.error_at(offset, "{e.reason.message} when n is {e.n}")
  }

  if not gives_chord {
    fail input.error_at(from_offset, "this rule gives no chords")
  }
}

// FIRST..LAST [by STEP]
fn read_range(edit input: Scanner) -> Range {
  first = read_whole(edit input)
  input.expect_token("..")
  start = next_offset(edit input)
  last = read_at_least(edit input, first)

  // Counting goes by the distance from the first to the last, so that has to fit in an Int. A large
  // step doesn't help, though it may leave only a few values.
  if i128(last) - i128(first) >= i128(Int.max_value()) {
    fail input.error_at(start, "the range is too long to count")
  }

  // The number of values is what takes time, and that's only known once the step is read.
  step = if eat_keyword(edit input, "by") { read_at_least(edit input, 1) } else { 1 }
  if (last - first) / step >= most_range_values {
    fail input.error_at(start, "the range gives n more than ten million values")
  }

  Range { first, last, step }
}

// Without a `for`, n takes each number of the first row. A rule that has no n is followed once.
fn usual_range(board: Board, from: Side, to: Side) -> Range {
  has_n = from.formula.has_n() or to.formula.has_n()
  Range { first: 0, last: if has_n { board.rows[from.row].nails.size - 1 } else { 0 }, step: 1 }
}

fn read_side(edit input: Scanner, board: Board) -> Side {
  row = read_row_name(edit input, board)
  input.expect_token("[")
  side = Side { row, formula: formula.parse(edit input) }
  input.expect_token("]")
  side
}

fn read_row_name(edit input: Scanner, board: Board) -> Size {
  start = next_offset(edit input)
  name = read_name(edit input)
  board.find_row(name) else fail input.error_at(start, "there's no row named {name} above")
}

fn read_name(edit input: Scanner) -> Text {
  if not (input.skip_to_token() is some(first) and letters.has(first)) {
    fail input.error("expected a name that begins with a letter")
  }

  input.eat_while(name_bytes)
}

fn read_color(edit input: Scanner) -> Color {
  start = next_offset(edit input)
  written = if input.eat("#") { input.eat_while(name_bytes) } else { "" }
  if written.size == 6 and written.parse_digits(16) is some(value) { return Color(value) }

  fail input.error_at(start, "expected a color such as #e8b84a")
}

fn read_whole(edit input: Scanner) -> Int {
  start = next_offset(edit input)
  _ = input.eat("-")
  if input.eat_while(digits).is_empty() { fail input.error_at(start, "expected a whole number") }

  input.text_since(start).to_int() else fail input.error_at(start, "the number is too large")
}

fn read_at_least(edit input: Scanner, least: Int) -> Int {
  start = next_offset(edit input)
  number = read_whole(edit input)
  if number < least { fail input.error_at(start, "expected {least} or more") }

  number
}

// Reads a coordinate or an angle.
fn read_measure(edit input: Scanner) -> F64 {
  start = next_offset(edit input)
  _ = input.eat("-")
  input.skip_while(digits)
  if input.eat(".") { input.skip_while(digits) }

  number = input.text_since(start).to_float() else fail input.error_at(start, "expected a number")
  if number.abs() > largest_measure { fail input.error_at(start, "the number is over a million") }

  number
}

fn read_length(edit input: Scanner) -> F64 {
  start = next_offset(edit input)
  length = read_measure(edit input)
  if length < 0 { fail input.error_at(start, "a length can't be negative") }

  length
}

fn read_point(edit input: Scanner) -> Point {
  x = read_measure(edit input)
  input.expect_token(",")
  vec2(x, read_measure(edit input))
}

fn next_offset(edit input: Scanner) -> Size {
  _ = input.skip_to_token()
  input.offset()
}

fn eat_keyword(edit input: Scanner, word: Str) -> Bool { input.eat_keyword(word, name_bytes) }

fn expect_keyword(edit input: Scanner, word: Str) {
  if not eat_keyword(edit input, word) { fail input.error("expected \"{word}\"") }
}

fn expect_line_end(edit input: Scanner) {
  if input.skip_to_token() is not none { fail input.error("expected the end of the line") }
}
