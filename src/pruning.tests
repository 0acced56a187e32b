import ./design_file

// This would take a round for each loop, and run out of time, if a tail turned back.
test "a round trip past thousands of loops is cut to one way, if the winding can end there" {
  design = design_file.read_design("""
    ring r 40000 radius 10000
    thread red #ff0000
      join r[0] to r[30000]
      join r[n] to r[n + 10000] for 1..9999
      join r[n + 10000] to r[n + 20000] for 1..9999
      join r[n + 20000] to r[n] for 1..9999
    """)
  figures = Figures.new(design.board.nails.size, design.threads[0].chords)
  path: List<NailId> = List.filled_by(10000, nail => nail)
  expect needed_parts(design.board, figures, [path, path]) == [path]
}
