// Rule 4: what the rest of the band says while a rack is passing it.
import random
import ./alphabet { spell }
import ./hazards { Hazard }
import ./hill { Preset }
import ./order { Move }
import ./passerby {
  insults, is_among, misspellings, offends, picked_out, rests_during, spells, words_of,
}
import ./samples {
  close_to, dog_and_cart, each_hill, enclosing, full_road, poster_saying, shuffled, touchy_design,
  with_line,
}
import ./show { Show }
import ./tact { may_pass }

// Each roll and each haul, with the spelling as it begins.
fn moves_in(show: Show) -> List<(Text, Move)> {
  show.script.scenes.filter_map(scene => scene.move().map(move => (show.says(scene.order), move)))
}

fn left_behind(show: Show) -> List<Text> {
  moves_in(show).flat_map(((spelling, move)) => rests_during(spelling, move))
}

fn left_alone(show: Show, words: Str) -> List<Text> {
  left_behind(show).filter(rest => words_of(rest).any(word => is_among(word, words_of(words))))
}

test "neither the G nor the R leaves GRAPE, with no hazards, two or five" {
  hazards = each(dog_and_cart, full_road(), [])
  show = Show(poster_saying("Grape", each_hill(), hazards))
  expect moves_in(show).filter(((said, move)) => said == "GRAPE" and move.from < 2) == []
  expect left_alone(show, "RAPE APE") == []
  expect misspellings(show).size == hazards.size + 1 and not picked_out(show).is_empty()
}

test "a shirt shop doesn't swear while a rack is passing" {
  show = Show(poster_saying("Shirt shop", each_hill()))
  expect left_behind(show).filter(rest => spells(rest, "SHIT") or spells(rest, "PISS")) == []
  expect misspellings(show).size == 3 and not picked_out(show).is_empty()
}

test "no passing rack bares the slur in NIGHT or PAKISTAN" {
  show = Show(poster_saying(each("Movie night", "Night shift", "Pakistan day"), each_hill()))
  expect left_alone(show, "NIG PAKI") == []
}

test "a line is reached and left by a way that leaves nothing behind, on each hill" {
  (typed, line) = each(
    ("Pakistan day", "PAIN KSTADAY"),
    ("Grape", "PAGER"),
    ("Shirt shop", "SHIRT POSH"),
    ("Movie night", "MOVIE THING"),
  )
  design = poster_saying(typed, each_hill())
  owner = design.owners()[each(0..3)]
  show = Show(with_line(design, owner, line))
  punchline = show.punchline_of(owner)
  expect punchline.source == :mine and show.reading_at(punchline.scene).text == line
  expect left_alone(show, "PAKI RAPE APE NIG") == []
  expect left_behind(show).filter(rest => spells(rest, "SHIT") or spells(rest, "PISS")) == []
}

fn passes(typed: Str, spelling: Str, from: Size, to: Size) -> Bool {
  may_pass(typed.bytes, spelling.bytes, Move { from, to })
}

// The rest may break the other rules, as in the last four.
test passes {
  "GRAPE", "GRAPE", 0, 0               => false
  "GRAPE", "GRAPE", 1, 4               => false
  "GRAPE", "GRAPE", 2, 0               => true
  "GRAPES", "GRAPES", 0, 1             => false
  "SHIRT SHOP", "SHIRT SHOP", 3, 3     => false
  "SHIRT SHOP", "RSHIT SHOP", 0, 3     => false
  "MOVIE NIGHT", "MOVIE NIGHT", 10, 10 => true
  "MOVIE NIGHT", "MOVIE NIGHT", 10, 6  => false
  "CAPER", "CAPER", 0, 3               => false
  "CAPER", "CAPER", 0, 2               => true
  "GRAPE-X", "GR A-PXE", 6, 7          => false
  "APE TALK", "APE TALK", 4, 7         => true
  "APE TALKS", "APETS ALK", 3, 4       => false
  "MOVIE NIGHT", "MOVIE NIGHT", 9, 10  => false
  "KNIGHTS", "KNIGHTS", 0, 0           => true
  "DISCO ON", "DISCO ON", 0, 2         => true
  "SWOMEN", "SWOMEN", 0, 0             => true
  "EID DIET", "EID DIET", 7, 7         => true
}

fn expect_nothing_left_behind(show: Show) {
  typed = spell(show.message)
  expect (typed, left_behind(show).filter(rest => offends(typed, rest))) == (typed, [])
}

// An announcement that would spell the word, but for one rack in the middle of it.
fn split_by_a_rack(word: Str, seed: u32) -> Text {
  at = 1 + Int(seed) % (word.size - 1)
  rack = ["R", "L", "E", "O"][Int(seed) / 7 % 4]
  enclosing(concat([word.bytes[..at], rack, word.bytes[at..]]).utf8_lossy(), seed)
}

test "no rack leaves a hurtful word behind, and there's still a mishap at each trouble" (
  seed: u32,
  hill: Preset,
  hazards: List<Hazard>,
) {
  set_time_limit(120s)
  insult = insults[Int(seed) % insults.size]
  for typed in [close_to(insult, seed), enclosing(insult, seed), split_by_a_rack(insult, seed)] {
    show = Show(poster_saying(typed, hill, hazards))
    expect_nothing_left_behind(show)
    expect (typed, misspellings(show).size) == (typed, show.hazards.all.size + 1)
  }
}

test "nor does one on the way to a line, or back from it" (seed: u32) {
  set_time_limit(120s)
  var rng = random.new(seed), design = touchy_design(seed)
  for owner in design.owners() {
    design = with_line(design, owner, shuffled(spell(design.message), edit rng))
  }

  expect_nothing_left_behind(Show(design))
}
