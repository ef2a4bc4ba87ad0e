test "an O and a W rolling back turn BELOW into BOWEL" {
  line = Line(5).after(Move { from: 3, to: 1 }).after(Move { from: 4, to: 2 })
  expect line.arrange("BELOW".bytes).utf8() == "BOWEL"
  expect not line.is_in_order()
}

expect Line(4).after(Move { from: 0, to: 3 }).arrange("SLOW".bytes).utf8() == "LOWS"
expect Line(1).after(Move { from: 0, to: 0 }).is_in_order()
