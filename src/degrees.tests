import ./design_file

test "a run shares the wrap of a loose end's knot, and going back adds none at its ends" {
  board = design_file.read_design("line r 5 from 0,0 to 40,0 wraps 9").board
  var degrees = Degrees.new(5), wraps = Wraps.new(board)
  degrees.add_between(0, 4)
  degrees.count_wraps(edit wraps)
  degrees.count_pass([0, 1, 2], 1, edit wraps)
  expect List.filled_by(5, nail => 9 - wraps.room(nail)) == [1, 1, 1, 0, 1]

  degrees.count_pass([0, 1, 2], -1, edit wraps)
  for _ in 0..2 {
    degrees.count_pass([1, 2, 3], 1, edit wraps)
    degrees.add_between(1, 3)
  }

  expect List.filled_by(5, nail => 9 - wraps.room(nail)) == [1, 1, 2, 1, 1]
}
