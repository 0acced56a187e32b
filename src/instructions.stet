// Writes the instructions: how much thread each color takes, and the nails to wind it around.
import unicode
import ./audit
import ./board { Board }
import ./design { Design, Thread }
import ./length { centimeters_to_cut }
import ./page { Page }
import ./plan { Layer, Plan }
import ./winding { Winding }

const nails_per_line = 10

const key = """
  Tie on at the first nail of each winding, wrap the others in order, and tie off at the last.
  A ~ marks a hop: reach that nail along the row, from its neighbor.
  """

// What's listed for a winding's nail at this index: its name, with a ~ if a hop reaches it. Before
// the first of each ten is its count, for keeping your place.
spec fn nail_words(board: Board, winding: Winding, index: Int) -> [List<u8>] {
  count: [List<u8>] = if index % 10 == 0 { [signed_decimal(index + 1) + ":"] } else { [] }
  step = winding.steps.get(index - 1) else return count + [board.name_of(winding.start)]
  count + [if step.is_hop { "~" + board.name_of(step.to) } else { board.name_of(step.to) }]
}

spec fn sequence_words(board: Board, winding: Winding) -> [List<u8>] {
  range_list(0, winding.steps.size + 1).flat_map(index => nail_words(board, winding, index))
}

// As in 1.05 m.
spec fn in_meters(centimeters: Int) -> [u8] {
  signed_decimal(centimeters / 100) + "." + zero_padded(centimeters % 100, 2) + " m"
}

// A winding's title, with the length to cut, and then its nails.
spec fn winding_words(design: Design, name: [u8], windings: [Winding], index: Int) -> [List<u8>] {
  winding = windings.get(index) else return []
  title = name
    + ", winding "
    + signed_decimal(index + 1)
    + " of "
    + signed_decimal(windings.size)
    + ": cut "
    + in_meters(length.enough_centimeters(design, winding))
  title.word_list() + sequence_words(design.board, winding)
}

spec fn layer_words(design: Design, plan: Plan, index: Int) -> [List<u8>] {
  (some(thread), some(layer)) = (design.threads.get(index), plan.layers.get(index)) else return []
  range_list(0, layer.windings.size)
    .flat_map(number => winding_words(design, thread.name.bytes, layer.windings, number))
}

// A color has its note just if it has a start, and that isn't the first nail of its first winding.
spec fn note_for(design: Design, plan: Plan, index: Int) -> [u8] {
  (some(thread), some(layer)) = (design.threads.get(index), plan.layers.get(index)) else return []
  nail = thread.start() else return []
  if layer.windings.size > 0 and layer.windings[0].start == nail { return [] }

  "Note: " + thread.name.bytes + " can't start at " + design.board.name_of(nail) + ".\n"
}

spec fn notes_before(design: Design, plan: Plan, end: Int) -> [u8] {
  range_list(0, end).flat_map(index => note_for(design, plan, index))
}

spec fn paragraph(lines: [u8]) -> [u8] {
  if lines.size == 0 { [] } else { lines + "\n" }
}

pub fn write(design: Design, plan: Plan) -> Text {
  // After the preface, a reader finds each winding of the plan in turn, and nothing else.
  claim result.bytes.word_list()
    == preface(design, plan).bytes.word_list()
      + range_list(0, plan.layers.size).flat_map(index => layer_words(design, plan, index))

  var page = Page.new()
  page.add_line(preface(design, plan))
  spec before = page.words()
  for index in 0..plan.layers.size {
    invariant page.words()
      == before + range_list(0, index).flat_map(done => layer_words(design, plan, done))

    add_layer(edit page, design, plan, index)
  }

  page.text
}

fn preface(design: Design, plan: Plan) -> Text {
  claim result
    == paragraph(summary(design, plan))
      + paragraph(overloaded_nails(design.board, plan))
      + paragraph(shared_nails(design.board))
      + paragraph(notes_before(design, plan, design.threads.size))
      + key.bytes

  as_paragraph(summary(design, plan))
    + as_paragraph(overloaded_nails(design.board, plan))
    + as_paragraph(shared_nails(design.board))
    + as_paragraph(missed_starts(design, plan))
    + key
}

fn as_paragraph(lines: Str) -> Text {
  claim result == paragraph(lines)

  if lines.is_empty() { "" } else { "{lines}\n" }
}

fn add_layer(edit page: Page, design: Design, plan: Plan, index: Size) {
  claim page.words() == (old page).words() + layer_words(design, plan, index)

  (name, windings) = (design.threads[index].name, plan.layers[index].windings)
  for number in 0..windings.size { add_winding(edit page, design, name, windings, number) }
}

fn add_winding(edit page: Page, design: Design, name: Str, windings: [Winding], index: Size) {
  claim page.words() == (old page).words() + winding_words(design, name.bytes, windings, index)

  cut = meters(centimeters_to_cut(design, windings[index]))
  page.add_line("")
  page.add_line("{name}, winding {index + 1} of {windings.size}: cut {cut}")
  add_sequence(edit page, design.board, windings[index])
}

fn meters(centimeters: Int) -> Text {
  claim result == in_meters(centimeters)

  "{centimeters / 100}.{(centimeters % 100).zero_pad(2)} m"
}

fn summary(design: Design, plan: Plan) -> Text {
  var rows: List<List<Text>> = [
    ["color", "length", "chords", "merged", "hops", "knots", "knots saved"],
  ]
  for index, layer in plan.layers { rows.push(summary_row(design, design.threads[index], layer)) }

  unicode.format_table(rows, [:left, :right, :right, :right, :right, :right, :right])
}

fn summary_row(design: Design, thread: Thread, layer: Layer) -> List<Text> {
  [
    thread.name,
    meters(layer.windings.sum(winding => centimeters_to_cut(design, winding))),
    "{thread.chords.size}",
    "{thread.duplicate_count}",
    "{layer.windings.sum(winding => winding.steps.count(step => step.is_hop))}",
    "{2 * layer.windings.size}",
    "{layer.knots_saved}",
  ]
}

fn overloaded_nails(board: Board, plan: Plan) -> Text {
  var text = ""
  counts = audit.count_each(plan.wrapped_nails())
  for nail in 0..board.nails.size {
    count = counts.get(nail) else continue
    if board.wrap_limit(nail) is some(limit) and count > limit {
      wraps = count.with_noun("wrap", "wraps")
      text.add("Warning: chords put {wraps} on {board.nail_name(nail)}, whose limit is {limit}.\n")
    }
  }

  text
}

fn shared_nails(board: Board) -> Text {
  var text = ""
  for nail in board.nails {
    if nail.places.size == 1 { continue }

    names = nail.places.map(place => board.place_name(place))
    text.add("Nail {names[0]} is also {names[1..].join(", ")}.\n")
  }

  text
}

fn missed_starts(design: Design, plan: Plan) -> Text {
  claim result == notes_before(design, plan, design.threads.size)

  var text = ""
  for index, thread in design.threads {
    invariant text == notes_before(design, plan, index)

    nail = thread.start() else continue
    if plan.layers[index].windings.first()?.start != nail {
      text.add("Note: {thread.name} can't start at {design.board.nail_name(nail)}.\n")
    }
  }

  text
}

// The names line up in columns, and a ~ stands in the gap before its name.
fn add_sequence(edit page: Page, board: Board, winding: Winding) {
  claim page.words() == (old page).words() + sequence_words(board, winding)

  nails = winding.nails()
  var widths = [0; nails_per_line]
  for index, nail in nails {
    widths[index % nails_per_line] = max(widths[index % nails_per_line], board.nail_name(nail).size)
  }

  last = nails.size - 1
  count_width = max(6, "{last - last % nails_per_line + 1}:".size)
  for index, nail in nails {
    invariant page.words()
      == (old page).words()
        + range_list(0, index).flat_map(done => nail_words(board, winding, done))

    spec before = page.words()
    column = index % nails_per_line
    if column == 0 {
      count = "{index + 1}:"
      page.add_word(count_width - count.size, count, gap: 2)
    }

    name = board.nail_name(nail)
    (indent, word) = if index > 0 and winding.steps[index - 1].is_hop {
      (0, "~{name}")
    } else {
      (1, copy name)
    }

    if index == last or column == nails_per_line - 1 {
      page.add_last_word(indent, word)
    } else {
      page.add_word(indent, word, gap: widths[column] - name.size + 2)
    }

    prove page.words() == before + nail_words(board, winding, index)
  }
}
