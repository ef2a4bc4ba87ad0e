import ./alphabet { Glyph, spell }
import ./message { read_message }
import ./passerby { marked }
import ./sensitive { hurtful }
import ./spelling { letters_in }

fn objection(typed: Str, text: Str) -> Objection? {
  if judge(typed.bytes, as_written(typed.bytes, text)) is :refused(why) { why } else { none }
}

test objection {
  "FETE BELOW", "beef  towel"          => none
  "FETE BELOW", "BEEF TOWE"            => :wrong_letters
  "FETE BELOW", "BEEF TOWELS"          => :wrong_letters
  "FETE BELOW", "BEEF TOWÉL"           => :wrong_letters
  "FETE BELOW", "BEFF TOWEL"           => :wrong_letters
  "FETE BELOW", ""                     => :wrong_letters
  "FETE BELOW!", "BEEF TOWEL"          => :wrong_letters
  "FETE BELOW", "BEE FT OWEL"          => :too_many_spaces(1)
  "FETE BELOW", " fete  below"         => :no_misspelling
  "PEA SOUP", "APE SOUP"               => :would_hurt
  "PEA SOUP", "SOUPA PE"               => :would_hurt
  "GRAPE JUICE", "APE GRJUICE"         => :would_hurt
  "APE SOUP", "SOUP APE"               => none
  "NEW MOON", "WOMEN ON"               => :would_name_people
  "DISCO ON FRIDAY", "SIDCO ON FRIDAY" => :would_hurt
  "DISCO ON FRIDAY", "FRIDAY DISCO ON" => none
  "PAKISTAN DAY", "PAKIAD NASTY"       => :would_hurt
  "PAKISTAN DAY", "PAIN KSTADAY"       => none
  "MOVIE NIGHT", "VOMIT ENIGH"         => :would_hurt
  "MOVIE NIGHT", "MEH OVINIGT"         => :would_hurt
  "HAPPY DIWALI", "DIWALI HAPPY"       => :people_are_named
  "KKAKKBKK", "KKBKKAKK"               => :no_way
}

// What the racks spell, with the picked word in brackets.
fn judged(typed: Str, joke: Joke) -> Text {
  :accepted(plot) = judge(typed.bytes, joke) else return "refused"
  marked(plot.way.spelling(), plot.pick)
}

fn written(typed: Str, text: Str) -> Text { judged(typed, as_written(typed.bytes, text)) }

test written {
  "FETE BELOW", "beef  towel"   => "BEEF [TOWEL]"
  "FETE BELOW", "below fete"    => "BELOW FETE"
  "FETE BELOW", "below etef"    => "BELOW [ETEF]"
  "BAKE SALE", "seal beak"      => "[SEAL] BEAK"
  "DIRTY ROOM", "dormitory"     => " [DORMITORY]"
  "TONE EON", "tone one"        => "TONE [ONE]"
  "IT'S A GIRL!", "grail’s it!" => " [GRAIL]'S IT!"
}

type Keys = List<Glyph> where it.size <= 18

test "a line is read as an announcement is" (keys: Keys) {
  text = " {spell(keys).lower_ascii()}\t\u{a0}’— "
  expect as_written("A", text).line == spell(read_message(text)).bytes
}

test "a line that's kept has its luggage and its word just where they were" {
  pick = Pick { word: "SIN", slot: 4 }
  expect judged("A KIDS PICNIC", as_shown(" KIDSINPCICA ", pick)) == " KID[SIN]PCICA "
}

test "a picked word is in the line, is new, and is whole or known" {
  (word, slot) = each(("FEET", 5), ("FEET", 99), ("BELOW", 0), ("EET", 7), ("W F", 4), ("", 0))
  joke = Joke { line: "BELOW FEET", pick: Pick { word: word.bytes, slot } }
  expect judge("FETE BELOW", joke) == :refused(:stray_pick)
}

test "a picked word doesn't leave a hurtful one pale" {
  joke = Joke { line: "SCARCOON", pick: Pick { word: "SCAR", slot: 0 } }
  expect judge("RACCOONS", joke) == :refused(:would_hurt)
}

test "a picked word gives way if the announcement comes to have it" {
  joke = as_written("FETE BELOW", "beef towel")
  expect judged("TOWEL FEEB", joke.under("TOWEL FEEB")) == "[BEEF] TOWEL"
  expect joke.under("ELBOW FEET") == joke
}

expect surplus("FETE BELOW", "BEEF TOWE") == ["L"]
expect surplus("BEEF TOWELS", "FETE BELOW") == ["S"]
expect surplus("FETE BELOW", "FLOW É") == ["B", "E ×3", "T"]
expect surplus("F L O W É", "FETE BELOW") == ["É"]

test "spare letters never spell a hurtful word" {
  for word in hurtful {
    expect not letters_in(surplus(word, "").join("")).contains(word)
  }
}
