// Writes the instructions: how much thread each color takes, and the nails to wind it around.
import unicode
import ./audit
import ./board { Board }
import ./design { Design, Thread }
import ./length { centimeters_to_cut }
import ./plan { Layer, Plan }
import ./winding { Winding }

const nails_per_line = 10

const key = """
  Tie on at the first nail of each winding, wrap the others in order, and tie off at the last.
  A ~ marks a hop: reach that nail along the row, from its neighbor.

  """

pub fn instructions(design: Design, plan: Plan) -> Text {
  var sections: List<Text> = [
    summary(design, plan),
    overloaded_nails(design.board, plan),
    shared_nails(design.board),
    key,
  ]
  for index, layer in plan.layers {
    for number, winding in layer.windings {
      title = "{design.threads[index].name}, winding {number + 1} of {layer.windings.size}"
      cut = meters(centimeters_to_cut(design, winding))
      sections.push("{title}: cut {cut}\n{sequence(design.board, winding)}")
    }
  }

  sections.filter(section => not section.is_empty()).join("\n")
}

fn meters(centimeters: Int) -> Text { "{centimeters / 100}.{(centimeters % 100).zero_pad(2)} m" }

fn summary(design: Design, plan: Plan) -> Text {
  var rows: List<List<Text>> = [
    ["color", "length", "chords", "merged", "hops", "knots", "knots saved"],
  ]
  for index, layer in plan.layers { rows.push(summary_row(design, design.threads[index], layer)) }

  unicode.format_table(rows, [:left, :right, :right, :right, :right, :right, :right])
}

fn summary_row(design: Design, thread: Thread, layer: Layer) -> List<Text> {
  [
    thread.name,
    meters(layer.windings.sum(winding => centimeters_to_cut(design, winding))),
    "{thread.chords.size}",
    "{thread.duplicate_count}",
    "{layer.windings.sum(winding => winding.steps.count(step => step.is_hop))}",
    "{2 * layer.windings.size}",
    "{layer.knots_saved}",
  ]
}

fn overloaded_nails(board: Board, plan: Plan) -> Text {
  var text = ""
  counts = audit.count_each(plan.wrapped_nails())
  for nail in 0..board.nails.size {
    count = counts.get(nail) else continue
    if board.wrap_limit(nail) is some(limit) and count > limit {
      wraps = count.with_noun("wrap", "wraps")
      text.add("Warning: chords put {wraps} on {board.nail_name(nail)}, whose limit is {limit}.\n")
    }
  }

  text
}

fn shared_nails(board: Board) -> Text {
  var text = ""
  for nail in board.nails {
    if nail.places.size == 1 { continue }

    names = nail.places.map(place => board.place_name(place))
    text.add("Nail {names[0]} is also {names[1..].join(", ")}.\n")
  }

  text
}

// Each line begins with the count of its first nail, for keeping your place.
fn sequence(board: Board, winding: Winding) -> Text {
  var names: List<Text> = [" {board.nail_name(winding.start)}"]
  for step in winding.steps {
    names.push("{if step.is_hop { '~' } else { ' ' }}{board.nail_name(step.to)}")
  }

  var rows = List<List<Text>>()
  for line in names.chunks(nails_per_line) {
    var row: List<Text> = ["{rows.size * nails_per_line + 1}:".pad_start(6)]
    row.extend(line)
    rows.push(row)
  }

  unicode.format_table(rows, [:right])
}
