import ./alphabet { glyph_for }
import ./design { first_design }
import ./hazards { Hazard }
import ./lexicon { Lexicon, vocabulary }
import ./samples { any_show, poster_saying }

test "the commentary names the rack that's in trouble, and the word that it spells" {
  show = Show(first_design())
  expect [1, 2, 3, 4].map(index => remark(show, index)) == [
    "Gravity would like a word with the O.",
    "The O remembers that it is a wheel.",
    "The W takes five people to stop.",
    "Now it says BOWEL. The band plays on.",
  ]
}

test "the sky doesn't say that ON is not a word" {
  show = Show(poster_saying("No", hazards: []))
  expect show.says(show.script.scenes[3].order) == "ON"
  expect not remark(show, 3).contains("not a word")
}

test "what the sky says of a spelling is true" (choices: (u16, u16), hazards: List<Hazard>) {
  set_time_limit(120s)
  words = [choices.0, choices.1].map(it => vocabulary[Int(it) % vocabulary.size].utf8_lossy())
  for typed in [words[0], words.join(" ")] {
    show = Show(poster_saying(typed, hazards: hazards))
    lexicon = Lexicon(typed.bytes)
    for index, scene in show.script.scenes {
      (spelling, sky) = (show.says(scene.order), remark(show, index))
      if lexicon.makes_sense(spelling.bytes) { expect not sky.contains("not a word") }
      if sky.strip_prefix("Now it says ") is some(news) {
        expect spelling.contains(news.cut('.').0)
      }

      if sky.starts_with("No harm done") { expect spelling == typed }
    }
  }
}

test "every remark can be chalked" (glyphs: List<Glyph>, heights: List<u8>, hazards: List<Hazard>) {
  set_time_limit(120s)
  show = any_show(glyphs, heights, hazards)
  for index in 0..show.script.scenes.size {
    expect remark(show, index).chars.list().all(c => glyph_for(c) is not none)
  }
}
