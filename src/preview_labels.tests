// Reads the numbers in the previews of drawn boards, and compares them with the model in
// model.tests.
import random
import ./helpers { read_number }
import ./model { Name, Sketch, Spot, distance, draw_board, draw_overlay }
import ./svg { Written, preview_of, read_labels, read_measure }

// A number alone is taken to be of the row that was last named.
data Label { nail: Name, has_name: Bool, at: Spot, font_size: F64 }

fn labels_of(sketch: Sketch) -> List<Label> {
  var labels = List<Label>()
  for Written { text, at, font_size, .. } in read_labels(preview_of(sketch.text())) {
    (first, number) = text.trim_prefix("r").cut('.')
    nail = match number {
      some(digits) => (read_number(first), read_number(digits))
      none => (labels.last()?.nail.0 else panic("no row is named"), read_number(first))
    }

    labels.push(Label { nail, has_name: number is not none, at, font_size })
  }

  labels
}

fn draw_boards(seed: u32) -> List<Sketch> {
  var rng = random.new(seed), boards = List<Sketch>()
  for _ in 0..8 { boards.push(draw_board(edit rng)) }
  boards.push(draw_overlay(edit rng, row_count: 3))
  boards
}

fn nearest(sketch: Sketch, nails: [Name], at: Spot) -> Name? {
  try nails.min_by(nail => distance(sketch.spot(nail), at))
}

test "every label stands beside the nail that the instructions call by it" (seed: u32) {
  for sketch in draw_boards(seed) {
    for Label { nail, at, font_size, .. } in labels_of(sketch) {
      expect nearest(sketch, sketch.nails().filter(each => each.0 == nail.0), at) == nail
      expect distance(sketch.spot(nail), at) < 2 * font_size
    }
  }
}

test "every row that the instructions name has a label with its name" (seed: u32) {
  for sketch in draw_boards(seed) {
    named = labels_of(sketch).filter(label => label.has_name)
    expect Set.of(named.map(label => label.nail.0)) == Set.of(sketch.nails().map(nail => nail.0))
  }
}

test "a row keeps its numbers when a later row shares its nails" (seed: u32) {
  var rng = random.new(seed)
  sketch = draw_overlay(edit rng, row_count: 2)
  expect Set.of(labels_of(sketch).map(label => label.nail).filter(nail => nail.0 == 0))
    == Set.of(labels_of(sketch.first_row_alone()).map(label => label.nail))
}

test "where rows that lie along each other both have numbers, each says its row" (seed: u32) {
  var rng = random.new(seed)
  sketch = draw_overlay(edit rng, row_count: each(2, 3))
  if sketch.nails().any(nail => nail.0 > 0) {
    expect labels_of(sketch).all(label => label.has_name)
  }
}

test "no other nail is nearer to a label than its own" (seed: u32) {
  for sketch in draw_boards(seed) {
    for Label { nail, at, .. } in labels_of(sketch) {
      // The preview's coordinates are rounded to a thousandth.
      gap = distance(sketch.spot(nail), at) - 0.002
      expect sketch.nails().all(other => distance(sketch.spot(other), at) > gap)
    }
  }
}

// Lists each label that hides a nail or another label, with the other's text or "a nail".
fn hidden_in(design: Str) -> List<(Text, Text)> {
  svg = preview_of(design)
  nails = svg.split_text("<g fill=").list()[1].split_text("<circle").list()
  labels = read_labels(svg)
  var hidden = List<(Text, Text)>()
  for label in labels {
    for nail in nails[1..] {
      spot = (read_measure(nail, "cx"), read_measure(nail, "cy"))
      if label.covers(spot, margin: read_measure(nail, "r")) { hidden.push((label.text, "a nail")) }
    }

    for other in labels {
      if other != label and other.corners().any(corner => label.covers(corner, margin: 0)) {
        hidden.push((label.text, other.text))
      }
    }
  }

  hidden
}

const star: [u8] = embed "../examples/star.nails"

test "no label hides another or a nail on the star, or on a ring that lies along another" {
  expect hidden_in(star.utf8_lossy()) == []
  expect hidden_in("ring coarse 36 radius 150\nring fine 72 radius 150") == []
  expect hidden_in("ring a-very-long-name 36 radius 150\nring MMMMMMMM 72 radius 150") == []
}

test "no label hides another or a nail where rows are close, but share none" {
  expect hidden_in("ring outer 100 radius 200\nring inner 90 radius 190") == []
}

test "only a row's first label may hide anything" (seed: u32) {
  for sketch in draw_boards(seed) {
    var firsts = labels_of(sketch).map(label => label.nail)
    firsts.dedup_by(nail => nail.0)
    names = firsts.map(((row, number)) => "r{row}.{number}")
    expect hidden_in(sketch.text()).all(((label, other)) => names.has(label) or names.has(other))
  }
}

test "a short row's long name is whole, and beside its nail 0, in the picture's corner" {
  svg = preview_of("""
    line base 21 from 0,200 to 200,200
    line top-right-corner-anchors 4 from 200,0 to 185,0
    thread gold #e8b84a
      join base[0] to top-right-corner-anchors[0]
      join base[0] to top-right-corner-anchors[3]
      start top-right-corner-anchors[0]
    """)
  label = read_labels(svg).last() else panic("there are no labels")
  expect label.text == "top-right-corner-anchors.0"
  expect label.is_inside(svg) and distance(label.at, (200.0, 0.0)) < 2.5
}

test "every label is wholly inside the picture and beside its nail, however long the names" (
  seed: u32,
  length: u8,
) {
  prefix = "n".repeat(length)
  for sketch in draw_boards(seed) {
    (svg, nails) = (preview_of(sketch.text_with(prefix)), sketch.nails())
    var named = Set<Int>()
    for label in read_labels(svg) {
      nail = nearest(sketch, nails, label.at) else panic("there are no nails")
      expect label.is_inside(svg) and distance(sketch.spot(nail), label.at) < 2 * label.font_size
      if label.text != "{nail.1}" {
        expect label.text == "{prefix}r{nail.0}.{nail.1}"
        named.add(nail.0)
      }
    }

    expect named == Set.of(nails.map(nail => nail.0))
  }
}

test "a name that would leave the picture hides nothing where there's room" {
  name = "n".repeat(each(14, 60, 300))
  expect hidden_in("line {name} 2 from 0,0 to {each("100,0", "0,-100", "70,70")}") == []
  expect hidden_in("line a 21 from 0,0 to 200,0\nline {name} 4 from 220,0 to 205,0") == []
}

test "a name is only squeezed if it's too long to run across the picture" {
  board = "line a 21 from 0,0 to 200,0\nline NAME 3 from 203,3 to 206,6"
  expect not preview_of(board.replace("NAME", "n".repeat(100))).contains("textLength")
  expect preview_of(board.replace("NAME", "n".repeat(120))).contains("textLength")
}

// The labels of a row that's along y = 0, and those of them that are below it.
fn count_below(labels: [Written], row: Str) -> (Int, Int) {
  own = labels.filter(label => label.text.starts_with("{row}."))
  (own.size, own.count(label => label.at.1 > 0))
}

test "two lines that run opposite ways are numbered on opposite sides" {
  ring = each("", "ring rim 12 radius 150 at 100,0")
  labels = read_labels(
    preview_of("line out 11 from 0,0 to 200,0\nline back 10 from 190,0 to 10,0\n{ring}")
  )
  expect (count_below(labels, "out"), count_below(labels, "back")) == ((11, 11), (10, 0))
}
