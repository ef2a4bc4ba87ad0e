test "an O and a W rolling back turn BELOW into BOWEL" {
  order = Order(5).after(Move { from: 3, to: 1 }).after(Move { from: 4, to: 2 })
  expect order.arrange("BELOW".bytes).utf8() == "BOWEL"
  expect not order.is_as_typed()
}

expect Order(4).after(Move { from: 0, to: 3 }).arrange("SLOW".bytes).utf8() == "LOWS"
expect Order(1).after(Move { from: 0, to: 0 }).is_as_typed()
