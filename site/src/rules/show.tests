import ./alphabet { Glyph }
import ./design { first_design }
import ./hazards { Hazard }
import ./samples { any_show, show_of }

fn misspellings(show: Show) -> List<Text> {
  show.script.scenes
    .filter(scene => scene.act is :lull(:misspelled(_)))
    .map(scene => show.says(scene.line))
}

test "in the first show, the O gets away, then the W, and the poster says BOWEL" {
  show = Show(first_design())
  expect show.script.scenes[..5].map(scene => show.says(scene.line))
    == ["FETE BELOW", "FETE BELOW", "FETE BELOW", "FETE BOELW", "FETE BOWEL"]
  expect misspellings(show)[..2] == ["FETE BOWEL", "FEET BOWEL"]
}

expect misspellings(show_of("Fried fish")) == ["FIRED FISH"]
expect misspellings(show_of("O")).is_empty()

test "the band never backs down the hill, and each hazard upsets the rack beside it" (
  glyphs: List<Glyph>,
  heights: List<u8>,
  hazards: List<Hazard>,
) {
  set_time_limit(120s)
  show = any_show(glyphs, heights, hazards)
  expect show.script.scenes.all(scene => scene.from <= scene.to)
  upsets = show.script.scenes.filter_map(scene => {
    if scene.act is :lull(:trouble(:hazard(kind), slot)) {
      some((kind, scene.from + slot * slot_width))
    } else {
      none
    }
  })

  expect upsets == show.hazards.all
    .sorted_by(it => it.spot)
    .map(it => (it.kind, show.road.x_at(percent_of(it.spot))))
}
