// Reads the templates of drawn designs as the hobbyist would, by joining the sheets along their
// outlines, and compares that with the model in model.tests.
import random
import ./design_file
import ./helpers { read_number }
import ./instructions
import ./model { Name, Sketch, Spot, distance, draw_sketches }
import ./plan
import ./preview
import ./svg { Written, read_attribute, read_labels, read_measure }
import ./template { Template }
import ./tiles { Grid, Paper }

// `corner` is where the paper's top left corner lies on the board, once the sheets are joined.
data Printed { svg: Text, paper: Spot, corner: Spot }

data Printout { summary: Text, instructions: Text, sheets: List<Printed> }

fn upright_size(paper: Paper) -> Spot {
  match paper {
    :a4 => (210.0, 297.0)
    :letter => (215.9, 279.4)
    :a3 => (297.0, 420.0)
  }
}

// The top left and bottom right corners of the rectangle around the nails.
fn bounds(sketch: Sketch) -> (Spot, Spot) {
  spots = sketch.nails().map(nail => sketch.spot(nail))
  var low = spots[0], high = spots[0]
  for (x, y) in spots {
    low = (min(low.0, x), min(low.1, y))
    high = (max(high.0, x), max(high.1, y))
  }

  (low, high)
}

// `prefix` goes before each row's name.
fn print_out(sketch: Sketch, paper: Paper, prefix: Str = "") -> Printout {
  design = design_file.read_design(sketch.text_with(prefix))
  (made, grid) = (plan.make_plan(design), Grid.around(design.board, paper))
  template = Template(design.board, made, grid)
  (summary, (low, high)) = (template.summary(), bounds(sketch))
  layout = summary.lines()[1].words().list()
  (across, down) = (read_number(layout[3]), read_number(layout[6]))
  (short, long) = upright_size(paper)
  (width, height) = if layout[2] == "sideways," { (long, short) } else { (short, long) }

  var sheets = List<Printed>()
  for index, tile in grid.tiles() {
    (svg, row, column) = (template.draw(tile), index / across, index % across)
    expect svg.contains(
      "width=\"{width}mm\" height=\"{height}mm\" viewBox=\"0 0 {width} {height}\""
    )
    expect svg.contains(
      ">sheet {index + 1} of {across * down}, row {row + 1}, column {column + 1}<"
    )

    left = (low.0 + high.0) / 2 + (F64(column) - F64(across) / 2) * (width - 40)
    top = (low.1 + high.1) / 2 + (F64(row) - F64(down) / 2) * (height - 40)
    sheets.push(Printed { svg, paper: (width, height), corner: (left - 20, top - 20) })
  }

  expect sheets.size == across * down
  Printout { summary, instructions: instructions.write(design, made), sheets }
}

// How far a spot on the board is beyond this sheet's tile. It's negative inside the tile.
fn Printed.beyond(self, spot: Spot) -> F64 {
  (x, y) = (spot.0 - @corner.0, spot.1 - @corner.1)
  20 - min(min(x, @paper.0 - x), min(y, @paper.1 - y))
}

fn Printed.on_board(self, spot: Spot) -> Spot { (@corner.0 + spot.0, @corner.1 + spot.1) }

fn Printed.crosses(self) -> List<Spot> {
  @svg.split_text("<path").list()[1..].map(element => {
    ends = (read_attribute(element, "d") else "").words().filter_map(word => word.to_float())
    [left, top, right, bottom, _, _, _, _] = ends else panic("not a cross")
    expect ends[4..] == [left, bottom, right, top] and 1 < right - left < 3
    @on_board(((left + right) / 2, (top + bottom) / 2))
  })
}

fn Printed.rings(self) -> List<Spot> {
  @svg.split_text("<circle")
    .list()[1..]
    .map(element => @on_board((read_measure(element, "cx"), read_measure(element, "cy"))))
}

// Whether a winding in the instructions lists this nail.
fn Printout.wraps(self, nail: Name) -> Bool {
  @instructions.lines().any(line => {
    line.starts_with(" ")
      and line.words().any(word => word.trim_prefix("~") == "r{nail.0}.{nail.1}")
  })
}

// A sheet has one mark for each of these nails that's up to 10 mm beyond its tile, and no others.
fn Printed.expect_marks(self, marks: [Spot], nails: [Spot]) {
  for mark in marks {
    expect @beyond(mark) < 10.002 and nails.any(nail => distance(nail, mark) < 0.003)
  }

  for nail in nails.filter(nail => @beyond(nail) < 9.998) {
    expect marks.count(mark => distance(nail, mark) < 0.003) == 1
  }
}

test "joined sheets have a cross on each nail that's wrapped, and a ring on the rest" (
  seed: u32,
  paper: Paper,
) {
  for sketch in draw_sketches(seed) {
    (printout, nails) = (print_out(sketch, paper), sketch.nails())
    driven = nails.filter(nail => printout.wraps(nail)).map(nail => sketch.spot(nail))
    spare = nails.filter(nail => not printout.wraps(nail)).map(nail => sketch.spot(nail))
    expect printout.summary.starts_with("Nails: {driven.size} to drive and {spare.size} spare,")
    expect (driven + spare).all(nail => printout.sheets.any(each => each.beyond(nail) < 0.002))
    for index, each in printout.sheets {
      each.expect_marks(each.crosses(), driven)
      each.expect_marks(each.rings(), spare)

      // tiles.tests has the nails that are on a line.
      [name, count, "to", "drive"] =
        printout.summary.lines()[2 + index].words().list() else panic("not a sheet")
      expect name == "sheet-{index + 1}.svg:"
      expect driven.count(nail => each.beyond(nail) < -0.002) <= read_number(count)
      expect driven.count(nail => each.beyond(nail) < 0.002) >= read_number(count)
    }
  }
}

// The labels come after the marks. Their spots are on the paper.
fn Printed.labels(self) -> List<Written> {
  read_labels(@svg.split_text("<g ").last() else panic("there are no labels"))
}

// The nail that a reader takes a label for, which is the nearest.
fn Printed.nail_beside(self, label: Written, sketch: Sketch) -> Name {
  at = @on_board(label.at)
  sketch.nails().min_by(nail => distance(sketch.spot(nail), at)) else panic("there are no nails")
}

fn expect_good_labels(sketch: Sketch, paper: Paper, prefix: Str = "") {
  for each in print_out(sketch, paper, prefix).sheets {
    var named = Set<Int>()
    for label in each.labels() {
      nail = each.nail_beside(label, sketch)
      expect label.font_size == 3 and distance(sketch.spot(nail), each.on_board(label.at)) < 5.2
      expect each.beyond(sketch.spot(nail)) < 10.002
      expect label.corners().all(corner => each.beyond(each.on_board(corner)) < 10.002)
      if label.text != "{nail.1}" {
        expect label.text == "{prefix}r{nail.0}.{nail.1}"
        named.add(nail.0)
      }
    }

    for nail in sketch.nails() {
      if each.beyond(sketch.spot(nail)) < -0.002 { expect named.has(nail.0) }
    }
  }
}

test "each sheet names its rows, and its labels are whole and beside their nails" (
  seed: u32,
  paper: Paper,
) {
  for sketch in draw_sketches(seed) { expect_good_labels(sketch, paper) }
}

test "a sheet's labels are whole and beside their nails, however long the names" (
  seed: u32,
  paper: Paper,
  length: u8,
) {
  for sketch in draw_sketches(seed) { expect_good_labels(sketch, paper, "n".repeat(length)) }
}

test "a sheet's labels are whole and beside their nails, even in the very corners of a tile" {
  expect_good_labels(
    Sketch.line((0.0, 0.0), (340.0, 514.0), each(2, 3, 41)),
    :a4,
    "n".repeat(each(0, 12, 60, 300)),
  )
  expect_good_labels(
    Sketch.line((0.0, 0.0), (257.0, 0.0), each(2, 200)),
    :a4,
    "n".repeat(each(12, 300)),
  )
}

test "a label across a cut is in the same place on both sheets" (seed: u32) {
  for sketch in draw_sketches(seed) {
    sheets = print_out(sketch, :a4, "n".repeat(seed % 20)).sheets
    for each in sheets {
      for label in each.labels() {
        for other in sheets {
          if label.corners().all(corner => other.beyond(each.on_board(corner)) > 0) { continue }

          expect other.labels().any(same => {
            same.text == label.text
              and distance(other.on_board(same.at), each.on_board(label.at)) < 0.003
          })
        }
      }
    }
  }
}

test "only a row's name may hide a nail or a label" (seed: u32) {
  for sketch in draw_sketches(seed) {
    for each in print_out(sketch, :a4).sheets {
      (labels, marks) = (each.labels(), each.crosses() + each.rings())
      for label in labels.filter(label => not label.text.has('.')) {
        expect not marks.any(
          ((x, y)) => label.covers((x - each.corner.0, y - each.corner.1), margin: 0.8)
        )
        expect labels.count(
          other => other.corners().any(corner => label.covers(corner, margin: 0.01))
        ) == 1
      }
    }
  }
}

// Draws two or three lines that go this way or the opposite, in any order. Each lies along the next
// by name, with room for all of its labels. Another row may put them off the board's middle.
fn draw_overlapping_lines(edit rng: random.Rng, way: Spot) -> Text {
  stretches: List<(F64, F64)> = [(0.0, 100.0), (50.0, 170.0), (140.0, 240.0)]
  var rows = List<Text>()
  for index, (low, high) in stretches[..rng.between(2, 3)] {
    var ends = [low, high].map(along => "{along * way.0},{along * way.1}")
    rng.shuffle(edit ends)
    rows.push("line r{index} {(high - low) / 20 + 1} from {ends[0]} to {ends[1]}")
  }

  aside = F64(rng.between(-1, 1)) * 60
  if aside != 0 {
    rows.push("ring other 3 radius 10 at {80 * way.0 - aside * way.1},{80 * way.1 + aside * way.0}")
  } else if rng.chance(0.5) {
    rows.push("ring other 3 radius 128 at {120 * way.0},{120 * way.1} turn 15")
  }

  rng.shuffle(edit rows)
  rows.join("\n")
}

test "lines that lie along each other keep to opposite sides, whichever way each runs" (seed: u32) {
  var rng = random.new(seed)
  for way in [(1.0, 0.0), (0.0, 1.0), (0.6, -0.8)] {
    design = design_file.read_design(draw_overlapping_lines(edit rng, way))
    (made, grid) = (plan.make_plan(design), Grid.around(design.board, :a3))
    on_sheet = Template(design.board, made, grid).draw(grid.tiles()[0])
    for svg in [preview.draw(design, made), on_sheet] {
      var before: F64? = none
      for name in ["r0", "r1", "r2"] {
        row = design.board.rows[design.board.find_row(name) else break]
        offsets = read_labels(svg)
          .filter(label => label.text.starts_with(name))
          .map(label => label.at.1 * way.0 - label.at.0 * way.1)
        expect offsets.size == row.nails.size
        expect offsets.all(offset => (offset - offsets[0]).abs() < 0.01)
        if before is some(other) { expect (offsets[0] - other).abs() > 5 }
        before = offsets[0]
      }
    }
  }
}
