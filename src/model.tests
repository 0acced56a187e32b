// A model of a design, which works from README's words and calls none of the program's code.
import math { tau }
import random

pub type Spot = (F64, F64)

pub fn distance(a: Spot, b: Spot) -> F64 { (a.0 - b.0).hypot(a.1 - b.1) }

// A row's index and a number in it. It's written as r1.7.
pub type Name = (Int, Int)

pub type Pair = (Name, Name)

pub fn in_order(a: Name, b: Name) -> Pair {
  if a < b { (a, b) } else { (b, a) }
}

type Layout = line(from: Spot, to: Spot) | ring(radius: F64, at: Spot?, turn: F64?)

data Row { layout: Layout, size: Int, limit: Int? }

table Operator | sign: Str | binding: Int {
  plus         | "+"       | 1
  minus        | "-"       | 1
  times        | "*"       | 2
  over         | "/"       | 2
  remainder    | "%"       | 2
}

type Formula =
  | number(Int)
  | n
  | negative(Formula)
  | multiple(Int, Formula)  // as in 2n or 2(n + 1)
  | operation(Formula, Operator, Formula)

data Side { row: Int, formula: Formula }

data Range { first: Int, last: Int, step: Int? }

pub data Rule { from: Side, to: Side, range: Range? }

pub data Sketch {
  rows: List<Row>,
  own_limits: List<(Name, Int)> = [],
  reach: Int? = none,
  per_wrap: F64? = none,
  per_knot: F64? = none,
  colors: List<List<Rule>> = [],
  starts: Map<Int, Name> = Map(),  // by color

  // A shared nail's other names, each with the one that it goes by.
  aliases: Map<Name, Name> = Map(),
}

// Lines that spread out from these spots, and meet nowhere else.
pub fn Sketch.fan(starts: [Spot]) -> Sketch {
  Sketch {
    rows: List.filled_by(starts.size, index => Row {
      layout: :line(starts[index], (10 * F64(index), 100.0)),
      size: 2,
      limit: none,
    }),
  }
}

pub fn Sketch.line(from: Spot, to: Spot, size: Int) -> Sketch {
  Sketch { rows: [Row { layout: :line(from, to), size, limit: none }] }
}

// Lists every name, in the order of the rows.
pub fn Sketch.names(self) -> List<Name> {
  var names = List<Name>()
  for index, row in @rows {
    for number in 0..row.size { names.push((index, number)) }
  }

  names
}

// Lists each nail, by its name in the instructions.
pub fn Sketch.nails(self) -> List<Name> { @names().filter(name => not @aliases.has(name)) }

pub fn Sketch.spot(self, name: Name) -> Spot {
  (row, number) = (@rows[name.0], F64(name.1))
  match row.layout {
    :line(from, to) => {
      part = number / F64(row.size - 1)
      (from.0 + part * (to.0 - from.0), from.1 + part * (to.1 - from.1))
    }
    :ring(radius, at, turn) => {
      (x, y) = at else (0.0, 0.0)
      angle = tau * ((turn else 0.0) / 360 + number / F64(row.size))
      (x + radius * angle.sin(), y - radius * angle.cos())
    }
  }
}

// The margin keeps a rounding error from merging nails that are exactly 0.5 mm apart.
fn Sketch.find_aliases(self) -> Map<Name, Name> {
  var aliases = Map<Name, Name>(), nails = List<Name>()
  for name in @names() {
    if nails.first_where(nail => distance(@spot(nail), @spot(name)) < 0.5 - 1e-9) is some(nail) {
      aliases[name] = nail
    } else {
      nails.push(name)
    }
  }

  aliases
}

fn Sketch.nail(self, row: Int, number: Int) -> Name? {
  size = @rows[row].size
  if @rows[row].layout is :line(_, _) and not (0 <= number < size) { return none }

  name = (row, (number % size + size) % size)
  @aliases.get(name) else name
}

pub fn Sketch.are_neighbors(self, a: Name, b: Name) -> Bool {
  @names().any(((row, number)) => {
    ends = (@nail(row, number), @nail(row, number + 1))
    ends == (some(a), some(b)) or ends == (some(b), some(a))
  })
}

pub fn Sketch.limit(self, nail: Name) -> Int? {
  if @own_limits.last_where(((name, _)) => @nail(name.0, name.1) == nail) is some((_, limit)) {
    return limit
  }

  names = @names().filter(((row, number)) => @nail(row, number) == nail)
  names.filter_map(((row, _)) => @rows[row].limit).min()
}

// Returns none if it divides by zero.
fn Formula.at(self, n: Int) -> Int? {
  match self {
    :number(number) => number
    :n => n
    :negative(inner) => -(try inner.at(n))
    :multiple(times, inner) => times * (try inner.at(n))
    :operation(left, operator, right) => {
      (a, b) = (try left.at(n), try right.at(n))
      match operator {
        :plus => a + b
        :minus => a - b
        :times => a * b
        :over => try rounded_down(a, b)
        :remainder => a - b * (try rounded_down(a, b))
      }
    }
  }
}

fn rounded_down(a: Int, b: Int) -> Int? { (F64(a) / F64(b)).floor().to_int() }

// Lists a chord once for each time that the rule asks for it. A rule that divides by zero has none.
pub fn Sketch.chords(self, rule: Rule) -> List<Pair> {
  range = rule.range else Range { first: 0, last: @rows[rule.from.row].size - 1, step: none }
  var chords = List<Pair>(), n = range.first
  while n <= range.last {
    from = @nail(rule.from.row, rule.from.formula.at(n) else return [])
    to = @nail(rule.to.row, rule.to.formula.at(n) else return [])
    if (from, to) is (some(a), some(b)) and a != b { chords.push(in_order(a, b)) }
    n += range.step else 1
  }

  is_single = rule.range is none and not "{rule.from.text()}{rule.to.text()}".has('n')
  if is_single { chords.truncate(1) }

  chords
}

// The settings come last, since they hold for the whole design wherever they are.
pub fn Sketch.text(self) -> Text {
  var text = ""
  for index, row in @rows { text.add("{row.text(index)}\n") }
  for index, rules in @colors {
    text.add("thread c{index} #{(0x1a2b3c * (index + 1)).hex(6)}\n")
    if @starts.get(index) is some((row, number)) { text.add("start r{row}[{number}]\n") }
    for rule in rules { text.add("{rule.text()}\n") }
  }

  for ((row, number), limit) in @own_limits { text.add("nail r{row}[{number}] wraps {limit}\n") }
  if @reach is some(reach) { text.add("hops {reach}\n") }
  if @per_wrap is some(length) { text.add("allow {length} per wrap\n") }
  if @per_knot is some(length) { text.add("allow {length} per knot\n") }

  text
}

// `prefix` goes before each row's name.
pub fn Sketch.text_with(self, prefix: Str) -> Text {
  var text = @text()
  for row in 0..@rows.size { text = text.replace(" r{row}", " {prefix}r{row}") }
  text
}

fn Row.text(self, index: Int) -> Text {
  var text = ""
  match @layout {
    :line(from, to) => text.add("line r{index} {@size} from {from.0},{from.1} to {to.0},{to.1}")
    :ring(radius, at, turn) => {
      text.add("ring r{index} {@size} radius {radius}")
      if at is some((x, y)) { text.add(" at {x},{y}") }
      if turn is some(degrees) { text.add(" turn {degrees}") }
    }
  }

  if @limit is some(limit) { text.add(" wraps {limit}") }

  text
}

pub fn Rule.text(self) -> Text {
  var text = "join {@from.text()} to {@to.text()}"
  if @range is some(range) {
    text.add(" for {range.first}..{range.last}")
    if range.step is some(step) { text.add(" by {step}") }
  }

  text
}

fn Side.text(self) -> Text { "r{@row}[{@formula.text(0)}]" }

// Has parentheses only if its operator binds less tightly than `binding`.
fn Formula.text(self, binding: Int) -> Text {
  match self {
    :number(number) => "{number}"
    :n => "n"
    :negative(inner) => "-{inner.text(3)}"
    :multiple(times, inner) => if inner is :n { "{times}n" } else { "{times}({inner.text(0)})" }
    :operation(left, operator, right) => {
      text = "{left.text(operator.binding)} {operator.sign} {right.text(operator.binding + 1)}"
      if operator.binding < binding { "({text})" } else { text }
    }
  }
}

fn pick<T: Copy>(edit rng: random.Rng, choices: [T]) -> T { choices[rng.below(choices.size)] }

// Draws up to four rows, with their limits and the settings. It has no colors yet.
pub fn draw_board(edit rng: random.Rng) -> Sketch {
  var sketch = Sketch { rows: [] }
  for _ in 0..=rng.below(4) { sketch.rows.push(draw_row(edit rng, sketch)) }
  sketch.aliases = sketch.find_aliases()

  names = sketch.names()
  for _ in 0..rng.below(6) {
    name = pick(edit rng, names)
    for _ in 0..=rng.below(2) { sketch.own_limits.push((name, rng.below(8))) }
  }

  if rng.chance(0.8) { sketch.reach = rng.below(8) }
  if rng.chance(0.5) { sketch.per_wrap = F64(rng.below(200)) / 10 }
  if rng.chance(0.5) { sketch.per_knot = F64(rng.below(2000)) / 10 }

  sketch
}

// Draws some whole designs.
pub fn draw_sketches(seed: u32) -> List<Sketch> {
  var rng = random.new(seed), sketches = List<Sketch>()
  for _ in 0..8 {
    var sketch = draw_board(edit rng)
    for _ in 0..=rng.below(3) {
      var rules = List<Rule>()
      for _ in 0..rng.below(6) {
        // The program refuses a rule that gives no chords, as readback.tests checks.
        rule = draw_rule(edit rng, sketch)
        if not sketch.chords(rule).is_empty() { rules.push(rule) }
      }

      sketch.colors.push(rules)
    }

    sketches.push(sketch)
  }

  for edit sketch in sketches {
    for color in 0..sketch.colors.size {
      if rng.chance(0.5) { sketch.starts[color] = pick(edit rng, sketch.names()) }
    }
  }

  sketches
}

// Draws rows that all lie on one circle or one line, with nails at its quarters and between them.
pub fn draw_overlay(edit rng: random.Rng, row_count: Int) -> Sketch {
  (is_ring, gaps) = (rng.chance(0.5), 4 * rng.between(1, 12))
  end = pick(edit rng, [(400.0, 0.0), (0.0, -400.0), (300.0, 200.0)])
  var sketch = Sketch { rows: [] }
  for _ in 0..row_count {
    size = gaps * rng.between(1, 4)
    sketch.rows.push(
      if is_ring {
        Row { layout: :ring(150, none, none), size, limit: none }
      } else {
        Row { layout: :line((0.0, 0.0), end), size: size + 1, limit: none }
      }
    )
  }

  sketch.aliases = sketch.find_aliases()
  sketch
}

pub fn Sketch.first_row_alone(self) -> Sketch { Sketch { rows: [@rows[0]] } }

// Rows often meet, cross or run along each other, since they're laid out on a coarse grid.
fn draw_row(edit rng: random.Rng, earlier: Sketch) -> Row {
  limit = if rng.chance(0.6) { some(rng.below(8)) } else { none }
  if rng.chance(0.5) {
    radius = pick(edit rng, [20.0, 40.0, 62.5, 100.0])
    at = if rng.chance(0.5) { some(draw_spot(edit rng, earlier)) } else { none }
    turn = if rng.chance(0.5) { some(7.5 * F64(rng.between(-60, 60))) } else { none }
    return Row { layout: :ring(radius, at, turn), size: rng.between(2, 24), limit }
  }

  size = rng.between(2, 9)
  from = draw_spot(edit rng, earlier)
  (right, down) = pick(edit rng, [(1.0, 0.0), (0.0, 1.0), (-1.0, 0.0), (0.0, -1.0), (1.0, -2.0)])
  length = pick(edit rng, [130.0, 20 * F64(size - 1), 10 * F64(size - 1), F64(size - 1)])
  Row { layout: :line(from, (from.0 + right * length, from.1 + down * length)), size, limit }
}

// A point of the grid, or one that's on or near an earlier nail.
fn draw_spot(edit rng: random.Rng, earlier: Sketch) -> Spot {
  if earlier.rows.is_empty() or rng.chance(0.4) {
    return (20 * F64(rng.between(-2, 2)), 20 * F64(rng.between(-2, 2)))
  }

  (x, y) = earlier.spot(pick(edit rng, earlier.names()))
  offsets = [0.0, 0.0, 0.0, 0.25, -0.375, 0.5, -0.75]
  ((x * 8).round() / 8 + pick(edit rng, offsets), (y * 8).round() / 8 + pick(edit rng, offsets))
}

pub fn draw_rule(edit rng: random.Rng, sketch: Sketch) -> Rule {
  first = rng.between(-12, 12)
  step = if rng.chance(0.5) { some(rng.between(1, 5)) } else { none }
  range = Range { first, last: first + rng.below(25), step }
  Rule {
    from: draw_side(edit rng, sketch),
    to: draw_side(edit rng, sketch),
    range: if rng.chance(0.5) { some(range) } else { none },
  }
}

// Half are like 2n + 1, as most real rules are.
fn draw_side(edit rng: random.Rng, sketch: Sketch) -> Side {
  usual: Formula = :operation(:multiple(rng.below(8), :n), :plus, :number(rng.below(8)))
  formula = if rng.chance(0.5) { usual } else { draw_formula(edit rng, depth: 3) }
  Side { row: rng.below(sketch.rows.size), formula }
}

fn draw_formula(edit rng: random.Rng, depth: Int) -> Formula {
  match rng.below(if depth == 0 { 2 } else { 8 }) {
    0 => :n
    1 => :number(rng.below(12))
    2 => :negative(draw_formula(edit rng, depth - 1))
    3 => :multiple(rng.below(6), draw_formula(edit rng, depth - 1))
    else => {
      left = draw_formula(edit rng, depth - 1)
      :operation(left, pick(edit rng, Operator.all), draw_formula(edit rng, depth - 1))
    }
  }
}
