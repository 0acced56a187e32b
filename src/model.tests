// Runs generated designs, and reads what comes out as the hobbyist would. The model works from the
// rules' own numbers, and calls none of the program's code.
import math { tau }
import ./design_file
import ./plan
import ./preview
import ./sheet

type Small = Int where 0 <= it <= 7
type RingSize = Int where 3 <= it <= 24
type LineSize = Int where 2 <= it <= 9
type RowName = r | a
type ColorName = red | green | blue

// A nail's name in the instructions.
type Name = (RowName, Int)

// ROW[times * n + plus]
data Side { row: RowName, times: Small, plus: Small }

data Rule { color: ColorName, from: Side, to: Side }

// A ring named r, and a line named a that hangs from its top nail.
data Sketch {
  ring_size: RingSize,
  line_size: LineSize,
  ring_limit: Small?,
  line_limit: Small?,
  reach: Small,
  rules: List<Rule>,
}

fn Sketch.size(self, row: RowName) -> Int {
  if row is :r { @ring_size } else { @line_size }
}

fn Sketch.nail(self, side: Side, n: Int) -> Name? {
  number = side.times * n + side.plus
  if side.row is :r { return (:r, number % @ring_size) }
  if number == 0 { return (:r, 0) }
  if number < @line_size { (:a, number) } else { none }
}

fn in_order(a: Name, b: Name) -> (Name, Name) {
  if (Int(a.0), a.1) < (Int(b.0), b.1) { (a, b) } else { (b, a) }
}

fn Sketch.chords(self, rule: Rule) -> List<(Name, Name)> {
  var chords = List<(Name, Name)>()
  for n in 0..@size(rule.from.row) {
    if (@nail(rule.from, n), @nail(rule.to, n)) is (some(a), some(b)) and a != b {
      chords.push(in_order(a, b))
    }
  }

  chords
}

fn Sketch.are_neighbors(self, a: Name, b: Name) -> Bool {
  RowName.all.any(row => {
    rule = Rule {
      color: :red,
      from: Side { row, times: 1, plus: 0 },
      to: Side { row, times: 1, plus: 1 },
    }

    @chords(rule).has(in_order(a, b))
  })
}

fn Sketch.has_room(self, nail: Name, wraps: Int) -> Bool {
  (nail.0 is :a or wraps <= (@ring_limit else wraps))
    and (nail.0 is :r and nail.1 > 0 or wraps <= (@line_limit else wraps))
}

fn Sketch.point(self, nail: Name) -> (F64, F64) {
  if nail.0 is :a { return (0, -100 + 130 * F64(nail.1) / F64(@line_size - 1)) }

  angle = tau * F64(nail.1) / F64(@ring_size)
  (100 * angle.sin(), -100 * angle.cos())
}

fn Sketch.text(self) -> Text {
  var text = "hops {@reach}\nring r {@ring_size} radius 100{limit_text(@ring_limit)}\n"
  text.add("line a {@line_size} from 0,-100 to 0,30{limit_text(@line_limit)}\n")
  for color in ColorName.all {
    text.add("thread {color} #ffffff\n")
    for rule in @rules {
      // The program refuses a rule that gives no chords.
      if rule.color == color and not @chords(rule).is_empty() {
        text.add("join {side_text(rule.from)} to {side_text(rule.to)}\n")
      }
    }
  }

  text
}

fn limit_text(limit: Small?) -> Text {
  if limit is some(wraps) { " wraps {wraps}" } else { "" }
}

fn side_text(side: Side) -> Text { "{side.row}[{side.times}n + {side.plus}]" }

data Visit { nail: Name, is_marked: Bool }
data Printed { color: Text, centimeters: Int, visits: List<Visit> }

fn centimeters(meters: Str) -> Int { meters.replace(".", "").to_int() else panic("not a length") }

fn read_windings(instructions: Str) -> List<Printed> {
  var windings = List<Printed>()
  for line in instructions.lines() {
    words = line.words().list()
    if words is [color, "winding", _, "of", _, "cut", meters, "m"] {
      windings.push(Printed {
        color: color.trim_suffix(","),
        centimeters: centimeters(meters),
        visits: [],
      })
    } else if line.starts_with(" ") {
      for word in words[1..] { windings[windings.size - 1].visits.push(read_visit(word)) }
    }
  }

  windings
}

fn read_visit(word: Str) -> Visit {
  (row, some(number)) = word.trim_prefix("~").cut('.') else panic("not a nail")
  nail =
    (RowName.from_name(row) else panic("not a row"), number.to_int() else panic("not a number"))
  Visit { nail, is_marked: word.starts_with("~") }
}

fn Sketch.instructions(self) -> Text {
  design = design_file.read_design(@text())
  sheet.instructions(design, plan.make_plan(design))
}

test "every chord is wound once in its color, and the rest is marked hops" (sketch: Sketch) {
  windings = read_windings(sketch.instructions())
  for color in ColorName.all {
    rules = sketch.rules.filter(rule => rule.color == color)
    asked_for = Set.of(rules.flat_map(rule => sketch.chords(rule)))

    var wound = List<(Name, Name)>()
    for Printed { visits, .. } in windings.filter(winding => winding.color == color.name) {
      for i in 1..visits.size {
        pair = in_order(visits[i - 1].nail, visits[i].nail)
        if visits[i].is_marked {
          expect sketch.are_neighbors(pair.0, pair.1) and not asked_for.has(pair)
        } else {
          wound.push(pair)
        }
      }
    }

    expect wound.size == asked_for.size and Set.of(wound) == asked_for
  }
}

test "a nail that's over its limit has a warning, and no hop" (sketch: Sketch) {
  instructions = sketch.instructions()
  visits = read_windings(instructions).flat_map(winding => winding.visits)
  for i, visit in visits {
    has_room = sketch.has_room(visit.nail, visits.count(other => other.nail == visit.nail))
    has_hop = visit.is_marked or visits.get(i + 1)?.is_marked == true
    expect has_room or not has_hop
    expect instructions.contains(" on {visit.nail.0}.{visit.nail.1}, whose limit") != has_room
  }
}

test "each length is enough, by less than a centimeter, and the totals add up" (sketch: Sketch) {
  instructions = sketch.instructions()
  windings = read_windings(instructions)
  for Printed { visits, centimeters: printed, .. } in windings {
    var needed = 200 + 5 * F64(visits.size)
    for i in 1..visits.size {
      (a, b) = (sketch.point(visits[i - 1].nail), sketch.point(visits[i].nail))
      needed += (a.0 - b.0).hypot(a.1 - b.1)
    }

    expect -1e-6 < F64(10 * printed) - needed < 10 + 1e-6
  }

  without_hops = read_windings(Sketch { ..sketch, reach: 0 }.instructions())
  for line in instructions.lines()[1..4] {
    [color, meters, "m", _, _, hops, knots, saved] = line.words().list() else panic("not a total")
    own = windings.filter(winding => winding.color == color)
    expect centimeters(meters) == own.sum(winding => winding.centimeters)
    expect hops.to_int() == own.sum(winding => winding.visits.count(visit => visit.is_marked))
    expect knots.to_int() == 2 * own.size
    expect saved.to_int() == 2 * (without_hops.count(winding => winding.color == color) - own.size)
  }
}

test "the preview has the same threads as the instructions" (sketch: Sketch) {
  design = design_file.read_design(sketch.text())
  svg = preview.draw(design, plan.make_plan(design))
  windings = read_windings(sketch.instructions())
  for layer in svg.split_text("<title>").list()[1..] {
    color = layer.cut('<').0
    var expected = List<List<F64>>()
    for is_hop in [false, true] {
      for Printed { visits, .. } in windings.filter(winding => winding.color == color) {
        for i in 1..visits.size {
          (a, b) = (sketch.point(visits[i - 1].nail), sketch.point(visits[i].nail))
          if visits[i].is_marked == is_hop { expected.push([a.0, a.1, b.0, b.1]) }
        }
      }
    }

    drawn = layer.split_text("<line")
      .list()[1..]
      .map(line => line.cut('>').0.split('"').filter_map(part => part.to_float()))
    expect drawn.size == expected.size
    for i, ends in expected {
      for j, coordinate in ends { expect (drawn[i][j] - coordinate).abs() < 0.001 }
    }
  }
}
