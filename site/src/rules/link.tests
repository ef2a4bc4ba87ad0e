import ./design { first_design }

test "a link gives back its design" (placed: List<Hazard>, preset: hill.Preset) {
  var sent = Design { ..first_design(), sketch: preset.sketch(), hazards: Hazards() }
  for hazard in placed { sent.hazards.put(Hazard { ..hazard, joke: none }) }
  expect link_to(sent).design() == sent
}

test "a damaged link is refused" {
  link = link_to(first_design())
  expect Link { ..link, hill: "200-300" }.design() is none
  expect Link { ..link, road: each("dog.9", "cat.1", "dog") }.design() is none
  expect Link { ..link, say: each("", "<b>") }.design() is none
}
