test "the rack that's put back is the nearest to the trouble that may leave" {
  expect [0, 1, 2, 3, 9].map(last => free_slot("GRAPE", Order(5), last)) == [2, 2, 2, 3, 4]
  expect free_slot("SHIRT", Order(5), 3) == 2
}

// No announcement is known to be stuck, so this takes an order that the racks never stand in.
test "if no rack at all could leave, the one at the trouble still gets away" {
  order = Order(7).after(Move { from: 2, to: 0 }).after(Move { from: 6, to: 4 })
  expect order.arrange("PEA PEA".bytes) == "APE APE".bytes and free_slot("PEA PEA", order, 1) == 1
}
