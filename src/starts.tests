import ./helpers { read_layer }

fn expect_begun(windings: Str, nail: NailId, expected: Str) {
  var layer = read_layer(windings)
  begin_at(edit layer.windings, nail)
  expect layer == read_layer(expected)
}

test "the winding that begins at the nail comes first, and the others keep their order" {
  expect_begun("0 1 | 2 3 | 4 ~5 6 | 7 8", 4, "4 ~5 6 | 0 1 | 2 3 | 7 8")
}

test "one that ends there is wound backwards, with its hops on the same stretches" {
  expect_begun("0 1 | 2 3 | 4 ~5 9 6 | 7 8", 6, "6 9 5 ~4 | 0 1 | 2 3 | 7 8")
}

test "an end counts even where a winding also passes its nail" {
  expect_begun("0 5 1 | 2 5 3 4 5", 5, "5 4 3 5 2 | 0 5 1")
}

test "a loop goes the same way round, from where it first lists the nail" {
  expect_begun("7 8 | 0 1 2 3 4 2 5 0", 2, "2 3 4 2 5 0 1 2 | 7 8")
  expect_begun("7 8 | 0 1 2 0 3 4 0", 0, "0 1 2 0 3 4 0 | 7 8")
}

test "nothing changes for a nail that's midway along a winding, or on none" {
  expect_begun("0 1 | 2 3 4", each(3, 9), "0 1 | 2 3 4")
}
