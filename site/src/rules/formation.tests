test "the band closes up one rack at a time as the runner passes" {
  places = List.filled_by(5, slot => place(slot, Move { from: 3, to: 1 }, :passing(1750)))
  expect places.map(it => it.along) == [0, 1250, 3000, 1750, 4000]
  expect places.map(it => it.out) == [0, 0, 0, 1000, 0]
}
