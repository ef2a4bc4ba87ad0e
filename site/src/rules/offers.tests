import ./alphabet { Glyph }
import ./hill { Preset }
import ./passerby { known_words, marked }
import ./samples { any_show, each_hill, everyday_design, poster_saying }

fn offered(typed: Str, hill: Preset = :laventille) -> List<Text> {
  show = Show(poster_saying(typed, hill))
  offers_for(show).map(it => it.line.utf8_lossy())
}

expect offered("Fete below")[..2] == ["FEET ELBOW", "BEEF TOWEL"]
expect offered("Talent show")[0] == "STOLEN WHAT"
expect offered("Sports day", hill: :savannah)[0] == "DROPS STAY"
expect offered("Auntie Merle is 80")[0] == "MANURE LIES TIE 80"
expect offered("Don't be late")[0] == "NET' BLOATED"

test "the first poster has six offers, each with its word" {
  expect offers_for(Show(poster_saying("Fete below"))).map(it => marked(it.line, it.pick)) == [
    "[FEET] ELBOW", "BEEF [TOWEL]", "[FEET] BELOW", "[BOWEL] FEET", "[BOWEL] FETE", "ELBOW [FEET]",
  ]
}

test "where there are few real words or none, the page's own kind of mishap is offered" {
  expect offered("Grand opening")[..2] == ["OPENING GRAND", "DRAGON PENING"]
  expect not offered("2027").is_empty()
}

test "no offer takes a slur out of the word that hides it" {
  offers = offered("Pakistan day", hill: each_hill())
  expect offers.size == 6
  expect offers.all(it => it.contains("PAKISTAN") or not it.replace(" ", "").contains("PAKI"))
}

test "there are no offers if people are named, or if every order is in the show" {
  expect offered(each("Happy Diwali", "No", "O")) == []
}

test "offers are new, have real words first, and are said just as they were shown" (seed: u32) {
  set_time_limit(120s)
  var design = everyday_design(seed)
  show = Show(design)
  offers = offers_for(show)
  texts = offers.map(it => it.line.utf8_lossy().words().list().join(" "))
  expect offers.size <= 6 and Set.of(texts).size == offers.size
  expect not show.readings().any(it => texts.has(it.text.words().list().join(" ")))

  typed = show.readings()[0].text
  if typed.bytes.all(c => c is 'A'..='Z' | ' ') {
    own = typed.words().list()
    expect texts.is_sorted_by(
      it => it.words().list().any(word => not known_words.has(word) and not own.has(word))
    )
  }

  offer = offers.get(Int(seed) % 6) else return
  design.set_joke(:gravity, offer)
  taken = Show(design)
  punchline = taken.punchlines.first_where(it => it.source == :mine) else panic("it's accepted")
  reading = taken.reading_at(punchline.scene)
  expect as_shown(reading.text.bytes, reading.pick) == offer
  expect not offers_for(taken).has(offer)
}

test "any announcement can be searched for offers" (glyphs: List<Glyph>) {
  set_time_limit(120s)
  expect offers_for(any_show(glyphs, [], [])).size <= 6
}
