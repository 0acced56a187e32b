// Runs drawn designs, reads what comes out as the hobbyist would, and compares that with the model
// in model.tests.
import random
import unicode
import ./design_file
import ./helpers {
  every_hop_saves_a_knot, expect_no_run_would_save, fewest_windings, read_layer, read_number,
}
import ./instructions
import ./model { Name, Pair, Sketch, distance, draw_rule, draw_sketches, in_order }
import ./plan
import ./svg { preview_of, read_elements }

fn instructions_for(sketch: Sketch) -> Text {
  design = design_file.read_design(sketch.text())
  instructions.write(design, plan.make_plan(design))
}

data Visit { nail: Name, is_marked: Bool }
data Printed { color: Int, centimeters: Int, visits: List<Visit> }

fn read_centimeters(meters: Str) -> Int { read_number(meters.replace(".", "")) }

fn read_name(word: Str) -> Name {
  (row, some(number)) = word.trim_chars(ascii_set("~r,.")).cut('.') else panic("not a nail")
  (read_number(row), read_number(number))
}

fn read_aliases(instructions: Str) -> Map<Name, Name> {
  var aliases = Map<Name, Name>()
  for line in instructions.lines().filter(line => line.starts_with("Nail ")) {
    words = line.words().list()
    for word in words[4..] { aliases[read_name(word)] = read_name(words[1]) }
  }

  aliases
}

fn read_windings(instructions: Str) -> List<Printed> {
  var windings = List<Printed>()
  for line in instructions.lines() {
    words = line.words().list()
    if words is [color, "winding", _, "of", _, "cut", meters, "m"] {
      windings.push(Printed {
        color: read_number(color.trim_chars(ascii_set("c,"))),
        centimeters: read_centimeters(meters),
        visits: [],
      })
    } else if line.starts_with(" ") {
      edit visits = windings[windings.size - 1].visits
      expect words[0] == "{visits.size + 1}:"
      for word in words[1..] {
        visits.push(Visit { nail: read_name(word), is_marked: word.starts_with("~") })
      }
    }
  }

  windings
}

// Lists one color's marked or unmarked stretches, each in the direction that it's wound.
fn stretches(windings: [Printed], color: Int, is_marked: Bool) -> List<Pair> {
  var pairs = List<Pair>()
  for Printed { visits, .. } in windings.filter(winding => winding.color == color) {
    for i in 1..visits.size {
      if visits[i].is_marked == is_marked { pairs.push((visits[i - 1].nail, visits[i].nail)) }
    }
  }

  pairs
}

test "nails under 0.5 mm apart are one, which goes by its first name" (seed: u32) {
  for sketch in draw_sketches(seed) {
    expect read_aliases(instructions_for(sketch)) == sketch.aliases
    for alias, name in sketch.aliases {
      expect name.0 < alias.0 and not sketch.aliases.has(name)
      expect distance(sketch.spot(name), sketch.spot(alias)) < 0.5 - 1e-10
    }

    spots = sketch.nails().map(n => sketch.spot(n))
    for i, spot in spots {
      expect spots[..i].all(other => distance(spot, other) > 0.5 - 1e-8)
    }
  }
}

test "rows that meet at one spot share a nail, wherever the design is moved to" (seed: u32) {
  var rng = random.new(seed)
  starts = List.filled_by(12, _ => (F64(rng.below(6)) / 4, F64(rng.below(3)) / 4))
  aliases = read_aliases(instructions_for(Sketch.fan(starts)))
  nails = List.filled_by(starts.size, row => aliases.get((row, 0)) else (row, 0))
  for row, start in starts {
    for other in 0..row {
      if starts[other] == start { expect nails[other] == nails[row] }
    }
  }

  (right, down) = (F64(rng.between(-40, 40)) / 8, F64(rng.between(-40, 40)) / 8)
  moved = Sketch.fan(starts.map(((x, y)) => (x + right, y + down)))
  expect read_aliases(instructions_for(moved)) == aliases
}

test "a rule is refused just when it gives no chords, or divides by zero" (seed: u32) {
  var rng = random.new(seed)
  for sketch in draw_sketches(seed) {
    for _ in 0..10 {
      rule = draw_rule(edit rng, sketch)
      text = Sketch { ..sketch, colors: [[rule]] }.text()
      if sketch.chords(rule).is_empty() {
        expect design_file.read_design(text) fails mistake
          and text.lines()[mistake.line - 1] == rule.text()
      } else {
        expect design_file.read_design(text) succeeds
      }
    }
  }
}

// The instructions, or else the mistake and where it is.
fn outcome_of(text: Str) -> Text {
  design = design_file.read_design(text) catch e { return "{e.line}:{e.column} {e.message}" }
  instructions.write(design, plan.make_plan(design))
}

test "a design means the same, whichever line ends it's saved with" (seed: u32) {
  var rng = random.new(seed)
  for sketch in draw_sketches(seed) {
    var lines = sketch.text().lines().map(line => copy line)
    for extra in ["", "", "// hops 0", "jion"] {
      if rng.chance(0.4) { lines.insert(rng.below(lines.size + 1), extra) }
    }

    for edit line in lines {
      if rng.chance(0.3) { line.add(" // a comment") }
    }

    var mixed = ""
    for line in lines {
      mixed.add(line)

      // After a carriage return, a line feed would make a pair, and not an empty line.
      mixed.add(["\r", "\r\n", "\n"][rng.below(if mixed.ends_with("\r") { 2 } else { 3 })])
    }

    expected = outcome_of(lines.join("\n"))
    for text in [lines.join("\r"), lines.join("\r\n"), mixed] {
      expect outcome_of(text) == expected
    }
  }
}

test "every chord is wound once in its color, and the rest is marked hops" (seed: u32) {
  for sketch in draw_sketches(seed) {
    windings = read_windings(instructions_for(sketch))
    expect windings.all(winding => not winding.visits[0].is_marked)
    for color, rules in sketch.colors {
      asked_for = Set.of(rules.flat_map(rule => sketch.chords(rule)))
      wound = stretches(windings, color, is_marked: false).map(((a, b)) => in_order(a, b))
      expect wound.size == asked_for.size and Set.of(wound) == asked_for

      for (a, b) in stretches(windings, color, is_marked: true) {
        expect sketch.are_neighbors(a, b) and not asked_for.has(in_order(a, b))
      }
    }
  }
}

test "each winding's nails line up in a table" (seed: u32) {
  for sketch in draw_sketches(seed) {
    for section in instructions_for(sketch).split_text("\n\n") {
      (title, some(lines)) = section.cut('\n') else continue
      if not title.contains(": cut ") { continue }

      rows = lines.lines().map(line => line.words().map(word => {
        if word.ends_with(":") {
          word.pad_start(6)
        } else if word.starts_with("~") {
          copy word
        } else {
          " {word}"
        }
      }))

      expect lines.trim_end() == unicode.format_table(rows, [:right]).trim_end()
    }
  }
}

test "a nail that's over its limit has a warning, and no hop" (seed: u32) {
  for sketch in draw_sketches(seed) {
    instructions = instructions_for(sketch)
    visits = read_windings(instructions).flat_map(winding => winding.visits)
    var warnings = List<Text>()
    for nail in sketch.names() {
      wraps = visits.count(visit => visit.nail == nail)
      limit = sketch.limit(nail) else continue
      if wraps <= limit { continue }

      counted = wraps.with_noun("wrap", "wraps")
      warnings.push("Warning: chords put {counted} on r{nail.0}.{nail.1}, whose limit is {limit}.")
      for i, visit in visits {
        if visit.is_marked { expect visit.nail != nail and visits[i - 1].nail != nail }
      }
    }

    expect instructions.lines().filter(line => line.starts_with("Warning")).join("\n")
      == warnings.join("\n")
  }
}

test "the instructions have no needless knot or hop" (seed: u32) {
  for sketch in draw_sketches(seed) {
    (windings, names) = (read_windings(instructions_for(sketch)), sketch.names())
    for _, own in windings.group_by(winding => winding.color) {
      numbered = own.map(winding => winding.visits.map(visit => {
        "{if visit.is_marked { "~" } else { "" }}{names.find(visit.nail) else panic("not a nail")}"
      }))

      layer = read_layer(numbered.map(nails => nails.join(" ")).join("|"))
      expect own.size == fewest_windings(layer.stretches())
      expect every_hop_saves_a_knot(layer)
    }
  }
}

test "no open run would save a knot where rows meet or overlap" (seed: u32) {
  for sketch in draw_sketches(seed) {
    design = design_file.read_design(sketch.text())
    expect_no_run_would_save(design, plan.make_plan(design))
  }
}

test "each length is enough, by less than a centimeter" (seed: u32) {
  for sketch in draw_sketches(seed) {
    for Printed { visits, centimeters, .. } in read_windings(instructions_for(sketch)) {
      var needed = 2 * (sketch.per_knot else 100.0) + F64(visits.size) * (sketch.per_wrap else 5.0)
      for i in 1..visits.size {
        needed += distance(sketch.spot(visits[i - 1].nail), sketch.spot(visits[i].nail))
      }

      expect -1e-6 < F64(10 * centimeters) - needed < 10 - 1e-11
    }
  }
}

test "the totals add up" (seed: u32) {
  for sketch in draw_sketches(seed) {
    instructions = instructions_for(sketch)
    windings = read_windings(instructions)
    without_hops = read_windings(instructions_for(Sketch { ..sketch, reach: 0 }))
    for color, rules in sketch.colors {
      [name, meters, "m", chords, merged, hops, knots, saved] =
        instructions.lines()[1 + color].words().list() else panic("not a total")
      own = windings.filter(winding => winding.color == color)
      asked_for = rules.flat_map(rule => sketch.chords(rule))
      expect name == "c{color}"
      expect read_centimeters(meters) == own.sum(winding => winding.centimeters)
      expect read_number(chords) == Set.of(asked_for).size
      expect read_number(merged) == asked_for.size - Set.of(asked_for).size
      expect read_number(hops) == stretches(windings, color, is_marked: true).size
      expect read_number(knots) == 2 * own.size
      expect read_number(saved) == 2 * (without_hops.count(each => each.color == color) - own.size)
    }
  }
}

test "a color is first tied on at its start, or else has a note, and never both" (seed: u32) {
  for sketch in draw_sketches(seed) {
    instructions = instructions_for(sketch)
    windings = read_windings(instructions)
    var notes = ""
    for color, name in sketch.starts {
      nail = sketch.aliases.get(name) else name
      if windings.first_where(winding => winding.color == color) is some(first)
          and first.visits[0].nail == nail {
        continue
      }

      notes.add("Note: c{color} can't start at r{nail.0}.{nail.1}.\n")
    }

    expect instructions.count("Note:") == notes.count("Note:")
    expect instructions.contains("\n{notes}\nTie on")
  }
}

test "starts change no total, and no color that has none" (seed: u32) {
  for sketch in draw_sketches(seed) {
    (chosen, usual) =
      (instructions_for(sketch), instructions_for(Sketch { ..sketch, starts: Map() }))
    expect chosen.cut_text("\n\n").0 == usual.cut_text("\n\n").0
    expect read_windings(chosen).filter(winding => not sketch.starts.has(winding.color))
      == read_windings(usual).filter(winding => not sketch.starts.has(winding.color))
  }
}

// Checks that the elements of one kind begin with these numbers, in this order.
fn expect_drawn(svg: Str, tag: Str, expected: [List<F64>]) {
  drawn = read_elements(svg, tag)
  expect drawn.size == expected.size
  for i, numbers in expected {
    for j, number in numbers { expect (drawn[i][j] - number).abs() < 0.001 }
  }
}

fn coordinates(sketch: Sketch, nails: [Name]) -> List<F64> {
  nails.flat_map(nail => [sketch.spot(nail).0, sketch.spot(nail).1])
}

test "the preview has the same threads and knots as the instructions" (seed: u32) {
  for sketch in draw_sketches(seed) {
    layers = preview_of(sketch.text()).split_text("<g stroke=").list()[1..]
    windings = read_windings(instructions_for(sketch))
    expect layers.size == sketch.colors.size
    for color, layer in layers {
      expect layer.starts_with("\"#{(0x1a2b3c * (color + 1)).hex(6)}\"")
      expect layer.contains("<title>c{color}</title>")

      (solid, some(rest)) = layer.cut_text("<g stroke-dasharray") else panic("nothing is dashed")
      parts = rest.split_text("</g>").list()
      for (part, is_marked) in [(solid, false), (parts[0], true)] {
        pairs = stretches(windings, color, is_marked).map(((a, b)) => in_order(a, b))
        expect_drawn(part, "<line", pairs.map(((a, b)) => coordinates(sketch, [a, b])))
      }

      knots = windings
        .filter(winding => winding.color == color)
        .flat_map(winding => [winding.visits[0].nail, winding.visits[winding.visits.size - 1].nail])
      expect_drawn(parts[1], "<circle", knots.map(nail => coordinates(sketch, [nail])))
      expect parts[1..].all(part => not part.contains("<line"))
    }
  }
}

test "a hop's spaces show, however often the thread crosses that gap" (seed: u32) {
  for sketch in draw_sketches(seed) {
    svg = preview_of(sketch.text())
    for group in svg.split_text("stroke-dasharray=\"").list()[1..] {
      [dash, space] = group.cut('"').0.words().filter_map(word => word.to_float())
        else panic("not a dash pattern")
      hops = read_elements(group.cut_text("</g>").0, "<line")
        .map(numbers => ((numbers[0], numbers[1]), (numbers[2], numbers[3])))
      for (from, to) in hops {
        // A line's pattern begins at its first end.
        first_space = dash + space / 2
        if first_space > distance(from, to) { continue }

        for (start, _) in hops.filter(hop => hop == (from, to) or hop == (to, from)) {
          along = if start == from { first_space } else { distance(from, to) - first_space }
          expect along % (dash + space) > dash
        }
      }
    }
  }
}

test "the preview shows every nail in its place, and no thread outside the colors" (seed: u32) {
  for sketch in draw_sketches(seed) {
    svg = preview_of(sketch.text())
    (threads, some(rest)) = svg.cut_text("<g fill=") else panic("there are no nails")
    expect not threads.cut_text("<g ").0.contains("<line") and not rest.contains("<line")

    nails = sketch.nails()
    expect_drawn(rest, "<circle", nails.map(nail => coordinates(sketch, [nail])))

    [left, top, width, height] = svg.split('"')
        .list()[7]
        .words()
        .filter_map(word => word.to_float())
      else panic("not a viewBox")
    for (x, y) in nails.map(nail => sketch.spot(nail)) {
      expect left < x < left + width and top < y < top + height
    }
  }
}
