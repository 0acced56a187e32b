fn line(x1: F64, y1: F64, x2: F64, y2: F64) -> Shape { :line(vec2(x1, y1), vec2(x2, y2)) }

fn Board.has_nail_at(self, nail: NailId, x: F64, y: F64) -> Bool {
  (@nails[nail].at - vec2(x, y)).length() < 1e-9
}

test "a ring is numbered clockwise from the top, or from where it's turned to" {
  var board = Board.new()
  board.add_row("outer", :ring(vec2(10.0, 0.0), 100, 0), 4)
  board.add_row("inner", :ring(vec2(10.0, 0.0), 50, 90), 4)
  expect board.has_nail_at(0, 10, -100) and board.has_nail_at(1, 110, 0)
  expect board.has_nail_at(4, 60, 0) and board.has_nail_at(5, 10, 50)
}

test "a line has a nail at each end, and the rest evenly between" {
  var board = Board.new()
  board.add_row("a", line(0, 0, 30, 40), 3)
  expect board.has_nail_at(0, 0, 0) and board.has_nail_at(1, 15, 20)
  expect board.distance(0, 2) == 50
}

test "counting goes around a ring, and falls off a line" {
  var board = Board.new()
  board.add_row("ring", :ring(vec2(0.0, 0.0), 100, 0), 5)
  board.add_row("line", line(0, 0, 40, 0), 5)
  expect board.rows[0].nail(7) == 2 and board.rows[0].nail(-1) == 4
  expect board.rows[1].nail(4) == 9
  expect board.rows[1].nail(5) is none and board.rows[1].nail(-1) is none
}

test "rows that meet share a nail" {
  var board = Board.new()
  board.add_row("a", line(0, 0, 20, 0), 3)
  board.add_row("b", line(0, 20, -0.2, -0.2), 3)
  board.add_row("c", line(20.5, 0, 40, 0), 2)
  expect board.rows[1].nails == [3, 4, 0]
  expect board.rows[2].nails == [5, 6]
  expect board.nail_name(0) == "a.0" and board.nail_name(4) == "b.1"
  expect board.nails[0].places.map(place => board.place_name(place)) == ["a.0", "b.2"]
}

test "a row needs its own name, and room for its nails" {
  var board = Board.new()
  board.add_row("a", line(0.1, 0, 10.1, 0), 11)
  expect board.add_row("a", line(0, 5, 10, 5), 2) fails :name_taken
  expect board.add_row("b", line(0, 5, 10, 5), 12) fails :crowded
  expect board.add_row("b", :ring(vec2(0.0, 0.0), 200, 0), Int.max_value()) fails :crowded
}

test "a shared nail has its rows' lowest limit, unless it has its own" {
  var board = Board.new()
  board.add_row("a", line(0, 0, 20, 0), 2, limit: 5)
  board.add_row("b", line(0, 0, 0, 20), 2, limit: 3)
  board.add_row("c", line(0, 0, 20, 20), 2)
  expect [0, 1, 2, 3].map(nail => board.wrap_limit(nail)) == [3, 5, 3, none]

  board.limit_nail(0, 9)
  expect board.wrap_limit(0) == 9
}

test "rows that meet at one spot share a nail, though it's close to two others" {
  var board = Board.new()
  board.add_row("a", line(-0.3, 0, 0, 50), 2)
  board.add_row("b", line(-0.7, 0, 50, 50), 2)
  board.add_row("c", line(-1.1, 0, -50, 50), 2)
  board.add_row("d", line(-0.7, 0, 0, -50), 2)
  expect board.rows.map(row => board.nail_name(row.nails[0])) == ["a.0", "a.0", "c.0", "a.0"]
}
