// Whole shows, read as a passer-by would read them, for what a poster must never say.
import ./samples { poster_saying }
import ./show { Show }

// Every order that the racks stand in, between two rolls and during the haul back too.
fn lines(show: Show) -> List<Text> { show.script.scenes.map(scene => show.says(scene.line)) }

fn words_of(line: Str) -> List<Text> {
  var words: List<Text> = [""]
  for c in line.chars {
    if c is 'A'..='Z' { words[words.size - 1].push_char(c) } else { words.push("") }
  }

  words.filter(word => not word.is_empty())
}

fn ever_spells(show: Show, word: Str) -> Bool {
  lines(show).any(line => words_of(line).join("").contains(word))
}

fn set_apart(show: Show) -> List<Text> { lines(show).flat_map(line => words_of(line)) }
fn picked_out(show: Show) -> List<Text> { show.readings().filter_map(reading => reading.word) }

fn misspellings(show: Show) -> List<Text> {
  readings = show.readings()
  readings[1..readings.size - 1].map(reading => reading.text)
}

test "pan players are never called APE, and still get a real word" {
  show = Show(poster_saying("Pan players"))
  expect not ever_spells(show, "APE")
  expect not picked_out(show).is_empty()
}

test "T-shirts don't swear" {
  expect not ever_spells(Show(poster_saying("T-shirts $5")), "SHIT")
}

test "nor does a line between two rolls" {
  var design = poster_saying("This way up")
  design.hazards.add(:pothole)
  expect not ever_spells(Show(design), "SHIT")
}

test "the APE in GRAPE is never set apart or picked out" {
  show = Show(poster_saying(each("Grape juice", "A pet show", "Buy a pen", "A tape")))
  expect (set_apart(show) + picked_out(show)).filter(word => word is "APE" | "APES") == []
}

test "a final S doesn't excuse a hurtful word" {
  expect not set_apart(Show(poster_saying("Red grapes"))).has("RAPES")
}

test "a hurtful word that was typed is carried like any other" {
  show = Show(poster_saying("Great ape talk"))
  expect misspellings(show).size == 3 and lines(show).last() == "GREAT APE TALK"
}
