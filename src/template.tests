import ./design_file
import ./helpers { read_number }
import ./svg { read_labels }

test "a sheet has its outline, its place, a bar, and a mark and a label for each nail" {
  design = design_file.read_design("""
    line row 3 from 0,0 to 100,0
    thread red #cc2233
      join row[0] to row[2]
    """)
  template = Template(design.board, plan.make_plan(design), Grid.around(design.board, :letter))
  expect template.draw(Tile { row: 0, column: 0 }) == """
    <svg xmlns="http://www.w3.org/2000/svg" width="215.9mm" height="279.4mm" viewBox="0 0 215.9 279.4">
    <style>@page \{ size: 215.9mm 279.4mm; margin: 0 }</style>
    <rect width="215.9" height="279.4" fill="#ffffff"/>
    <g fill="#000000" font-family="sans-serif" font-size="2.5">
    <text x="20" y="8.6">sheet 1 of 1, row 1, column 1</text>
    <rect x="20" y="271.2" width="100" height="1"/>
    <text x="122" y="272.6">100 mm</text>
    </g>
    <rect x="20" y="20" width="175.9" height="239.4" fill="none" stroke="#000000" stroke-width="0.1"/>
    <g fill="none" stroke="#000000" stroke-width="0.2">
    <path d="M 57.25 139 L 58.65 140.4 M 57.25 140.4 L 58.65 139"/>
    <circle cx="107.95" cy="139.7" r="0.7"/>
    <path d="M 157.25 139 L 158.65 140.4 M 157.25 140.4 L 158.65 139"/>
    </g>
    <g fill="#000000" font-family="sans-serif" font-size="3" text-anchor="middle" dominant-baseline="central">
    <text x="57.95" y="144.843" transform="rotate(0 57.95 144.843)">row.0</text>
    <text x="107.95" y="144.843">1</text>
    <text x="157.95" y="144.843">2</text>
    </g>
    </svg>

    """
}

// Lists the labels on each sheet.
fn labels_on_sheets(text: Str) -> List<List<Text>> {
  design = design_file.read_design(text)
  grid = Grid.around(design.board, :a4)
  template = Template(design.board, plan.make_plan(design), grid)
  grid.tiles().map(tile => read_labels(template.draw_labels(tile).text()).map(label => label.text))
}

fn numbers_on_sheets(text: Str) -> List<Int> {
  var numbers = labels_on_sheets(text)
    .flat_map(labels => labels.map(label => { read_number(label.cut_last('.').1 else label) }))
    .sorted()
  numbers.dedup()
  numbers
}

test "a row is numbered at the first round step that's at least 6 mm" {
  expect numbers_on_sheets("line a 21 from 0.1,0 to 120.1,0") == List.filled_by(21, n => n)
  expect numbers_on_sheets("line a 21 from 0,0 to 119.9,0") == [0, 5, 10, 15, 20]
  expect numbers_on_sheets("line a 21 from 0,0 to 24,0") == [0, 5, 10, 15, 20]
  expect numbers_on_sheets("line a 21 from 0,0 to 23.9,0") == [0, 10, 20]
  expect numbers_on_sheets("ring a 180 radius 200") == List.filled_by(180, n => n)

  // Five gaps along this ring make 6.06 mm, but the straight line is 5.8 mm.
  expect numbers_on_sheets("ring a 30 radius 5.8") == [0, 10, 20]
  expect numbers_on_sheets("ring a 6 radius 2") == [0]
}

test "a ring's last round number stays if it's 6 mm from 0" {
  expect numbers_on_sheets("ring hub 108 radius 84").last() == 105
  expect numbers_on_sheets("ring hub 106 radius 84").last() == 100
}

test "a row's spacing isn't changed by a shared nail that's a little off" {
  expect labels_on_sheets("line a 2 from 0.4,0 to 0.4,50\nline b 4 from 0,0 to 18,0")
    == [["a.0", "1", "b.1", "2", "3"]]
}

test "a tile with none of a row's round numbers names it at another nail" {
  sheets = labels_on_sheets("line a 2 from 0,0 to 340,257\nline b 4 from 165,100 to 171,100")
  expect sheets[0].has("b.0") and sheets[1].has("b.3")
}

test "long numbers that are 6 mm apart all find room" {
  end = each("7200,0", "0,7200", "4320,5760")
  expect numbers_on_sheets("line across 1201 from 0,0 to {end}") == List.filled_by(1201, n => n)
}

test "a name runs along its row if any numbered nail in the tile has room for that" {
  design =
    design_file.read_design("line a-long-name 35 from 0,0 to 340,0\nline b 2 from 5,99 to 9,99")
  template = Template(design.board, plan.make_plan(design), Grid.around(design.board, :a4))
  names = template.labels.map(((label, _)) => label).filter(label => label.has_name)
  expect names[..2].map(label => (label.text(design.board), label.is_pointer))
    == [("a-long-name.1", false), ("a-long-name.19", false)]
}
