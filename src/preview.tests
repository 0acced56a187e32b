import ./svg { preview_of, read_labels }

const cross = """
  ring rim 4 radius 50
  thread red #cc2233
    join rim[0] to rim[2]
  thread blue #0033cc
    join rim[1] to rim[3]

  """

test "the preview is at full size, with a margin" {
  expect preview_of(cross).contains(`width="112mm" height="112mm" viewBox="-56 -56 112 112"`)
}

test "later colors lie on top of earlier ones" {
  (under, some(over)) = preview_of(cross).cut_text(`stroke="#0033cc"`) else panic("there's no blue")
  expect under.contains(`stroke="#cc2233"`)
  expect under.count("<line") == 1 and under.contains(`<line x1="0" y1="-50" x2="0" y2="50"/>`)
  expect over.count("<line") == 1 and over.contains(`<line x1="50" y1="0" x2="-50" y2="0"/>`)
}

test "every nail and knot is drawn" { expect preview_of(cross).count("<circle") == 4 + 4 }

test "nails stand out from the board" {
  expect preview_of(cross).contains(`<g fill="#c9c7c0">`)
  light = preview_of(cross + "board #f4ecd8")
  expect light.contains(`fill="#f4ecd8"/>`) and light.contains(`<g fill="#3a3835">`)
}

test "a crowded row has only its round numbers" {
  names = names_in("ring rim 200 radius 100")
  expect names.size == 40 and names.has("rim.0") and names.has("195")
}

test "a ring's last number doesn't run into its first" {
  names = names_in("ring rim 216 radius 100")
  expect names.has("210") and not names.has("215")
}

test "hops are dashed" {
  svg = preview_of("ring rim 4 radius 50\nthread red #cc2233\njoin rim[n] to rim[n + 2]")
  (solid, some(dashed)) = svg.cut_text("stroke-dasharray") else panic("nothing is dashed")
  expect solid.count("<line") == 2 and dashed.count("<line") == 1
}

test "a hop there and back has its dashes in the same places both ways" {
  svg = preview_of("""
    ring r 25 radius 100
    thread red #cc2233
      join r[8] to r[0]
      join r[8] to r[16]
      join r[10] to r[12]
      join r[12] to r[20]
      join r[20] to r[10]
    hops 2
    """)
  (_, some(dashed)) = svg.cut_text("stroke-dasharray") else panic("nothing is dashed")
  hops = dashed.lines().filter(line => line.starts_with("<line"))
  expect hops.size == 4 and hops == hops.reversed()
}

fn markup_of_labels(text: Str) -> List<Text> {
  read_labels(preview_of(text)).map(label => label.markup)
}

fn names_in(text: Str) -> List<Text> { read_labels(preview_of(text)).map(label => label.text) }

// The line's name would run into the ring's, so it moves to the line's other side.
test "a ring is numbered clockwise on its outside, and a line from its start" {
  expect markup_of_labels("ring rim 4 radius 50\nline a 3 from 0,-49 to 40,-49") == [
    `<text x="0" y="-52.4" transform="rotate(0 0 -52.4)">rim.0</text>`,
    `<text x="52.4" y="0">1</text>`,
    `<text x="0" y="52.4">2</text>`,
    `<text x="-52.4" y="0">3</text>`,
    `<text x="0" y="-46.6" transform="rotate(0 0 -46.6)">a.0</text>`,
    `<text x="20" y="-51.4">1</text>`,
    `<text x="40" y="-51.4">2</text>`,
  ]
}

test "a row that lies wholly on a later one is numbered" {
  labels = markup_of_labels("ring coarse 4 radius 100\nring fine 8 radius 100")
  expect labels.has(`<text x="0" y="-104.8" transform="rotate(0 0 -104.8)">coarse.0</text>`)
  expect labels.any(label => label.contains(">fine.1<"))

  expect names_in("ring coarse 36 radius 150\nring fine 72 radius 150")
    == List.filled_by(36, n => "coarse.{n}") + List.filled_by(7, n => "fine.{10 * n + 5}")
}

test "a row whose round numbers are all another's is numbered at its next nails" {
  names = names_in("ring coarse 180 radius 150\nring fine 360 radius 150")
  expect names.filter(name => name.starts_with("fine"))
    == List.filled_by(36, n => "fine.{10 * n + 1}")
}

test "rows that only meet keep their plain numbers, and the nail that they share has one" {
  expect names_in("line a 3 from 0,0 to 100,0\nline b 3 from 0,0 to 0,100")
    == ["a.0", "1", "2", "b.1", "2"]
  expect names_in("line a 3 from 0,0 to 100,0\nline b 3 from 100,0 to 200,0")
    == ["a.0", "1", "2", "b.1", "2"]
}

test "lines that overlap are told apart, even if they share just one nail" {
  expect names_in("line a 3 from 0,0 to 100,0\nline b 3 from 0,0 to 140,0")
    == ["a.0", "a.1", "a.2", "b.1", "b.2"]
}

test "a row that's hemmed in is still named, beside its own nail" {
  svg = preview_of("""
    line a 1001 from 0,0 to 1000,0
    line b 1001 from 0,20 to 1000,20
    line c 2 from 500,0 to 500,10
    """)
  expect read_labels(svg).last() is some(label) and (label.text, label.at) == ("c.1", (494.0, 10.0))
}
