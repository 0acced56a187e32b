test "the first chain to a nail is kept, and none comes back to the origin" {
  var chains = Chains<Text>.new(0)
  expect chains.next_nail() == 0
  expect chains.reach(0, "a", 1) and chains.reach(0, "b", 2)
  expect chains.next_nail() == 1
  expect not chains.reach(1, "c", 2) and not chains.reach(1, "d", 0) and chains.reach(1, "e", 3)
  expect (chains.steps_to(3).join(""), chains.steps_to(2).join("")) == ("ea", "b")
  expect chains.nails_reached().sorted() == [0, 1, 2, 3]
}
