test "the ending hauls back whatever is still out of place, latest first" {
  var draft = Draft("BELOW", 0)
  draft.wait(:climbing, 6, 100)
  draft.let_go(Move { from: 3, to: 1 })
  draft.let_go(Move { from: 4, to: 2 })
  script = draft.finish(500)
  said = script.scenes.map(scene => scene.order.arrange("BELOW".bytes).utf8_lossy())
  expect said == ["BELOW", "BELOW", "BOELW", "BOWEL", "BOELW", "BELOW"]
  expect script.scenes.map(scene => scene.to) == [100, 100, 100, 300, 500, 500]
  expect script.beats() == 34
  expect script.locate(5) == (0, 5) and script.locate(6) == (1, 0) and script.locate(40) == (5, 14)
}
