// Reads the numbers in the previews of drawn boards, and compares them with the model in
// sketch.tests.
import random
import ./design_file
import ./plan
import ./preview
import ./sketch { Name, Sketch, Spot, distance, draw_board, draw_overlay }

// A number alone is taken to be of the row that was last named.
data Label { nail: Name, has_name: Bool, at: Spot, font_size: F64 }

fn read_attribute(element: Str, name: Str) -> Text? {
  (try element.cut_text(" {name}=\"").1).cut('"').0
}

fn read_measure(element: Str, name: Str) -> F64 {
  read_attribute(element, name)?.to_float() else panic("not a measure")
}

fn read_number(text: Str) -> Int { text.to_int() else panic("not a number") }

fn labels_of(sketch: Sketch) -> List<Label> {
  design = design_file.read_design(sketch.text())
  svg = preview.draw(design, plan.make_plan(design))
  var labels = List<Label>()
  for element in svg.split_text("<text").list()[1..] {
    text = element.cut('>').1?.cut('<').0 else panic("not a label")
    (first, number) = text.trim_prefix("r").cut('.')
    nail = match number {
      some(digits) => (read_number(first), read_number(digits))
      none => (labels.last()?.nail.0 else panic("no row is named"), read_number(first))
    }

    at = (read_measure(element, "x"), read_measure(element, "y"))
    font_size = read_measure(svg, "font-size")
    labels.push(Label { nail, has_name: number is not none, at, font_size })
  }

  labels
}

fn draw_boards(seed: u32) -> List<Sketch> {
  var rng = random.new(seed), boards = List<Sketch>()
  for _ in 0..8 { boards.push(draw_board(edit rng)) }
  boards.push(draw_overlay(edit rng, row_count: 3))
  boards
}

// Each nail, by its name in the instructions.
fn nails_of(sketch: Sketch) -> List<Name> {
  sketch.names().filter(name => not sketch.aliases.has(name))
}

fn nearest(sketch: Sketch, nails: [Name], at: Spot) -> Name? {
  try nails.min_by(nail => distance(sketch.spot(nail), at))
}

test "every label stands beside the nail that the instructions call by it" (seed: u32) {
  for sketch in draw_boards(seed) {
    for Label { nail, at, font_size, .. } in labels_of(sketch) {
      expect nearest(sketch, nails_of(sketch).filter(each => each.0 == nail.0), at) == nail
      expect distance(sketch.spot(nail), at) < 2 * font_size
    }
  }
}

test "every row that the instructions name has a label with its name" (seed: u32) {
  for sketch in draw_boards(seed) {
    named = labels_of(sketch).filter(label => label.has_name)
    expect Set.of(named.map(label => label.nail.0)) == Set.of(nails_of(sketch).map(nail => nail.0))
  }
}

test "a row keeps its numbers when a later row shares its nails" (seed: u32) {
  var rng = random.new(seed)
  sketch = draw_overlay(edit rng, row_count: 2)
  expect Set.of(labels_of(sketch).map(label => label.nail).filter(nail => nail.0 == 0))
    == Set.of(labels_of(sketch.first_row_alone()).map(label => label.nail))
}

test "where rows that lie along each other both have numbers, each says its row" (seed: u32) {
  var rng = random.new(seed)
  sketch = draw_overlay(edit rng, row_count: each(2, 3))
  if nails_of(sketch).any(nail => nail.0 > 0) {
    expect labels_of(sketch).all(label => label.has_name)
  }
}
