import ./design_file

test "a loop that's tied again doesn't go back to a nail that has filled up" {
  design = design_file.read_design("""
    ring r 6 radius 50 wraps 2
    thread red #ff0000
      join r[2n] to r[2n + 2]
    """)
  var figures = Figures.new(6, design.threads[0].chords), wraps = Wraps.new(design.board)
  figures.degrees.count_wraps(edit wraps)
  figures.tie_loops(edit wraps)
  expect figures.ties() == [0]
  expect figures.retie_loops(ties: [0], runs: [], wraps) == [0]
  expect figures.retie_loops(ties: [0], runs: [[1, 2, 3]], wraps) == []

  // The wrap that's counted on nail 0 now stands for another color's hop.
  expect figures.retie_loops(ties: [], runs: [], wraps) == [2]
}
