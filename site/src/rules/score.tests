import ./alphabet
import ./design { first_design }
import ./message { read_message }
import ./samples { show_of }

fn lead_on(show: Show, beat: Size) -> List<Note> {
  notes_on(show, beat).filter(note => note.voice == :lead)
}

test "a misspelling plays the same phrases, in the order that the racks now stand" {
  show = show_of("Fried fish")
  index = show.script.scenes.find_where(scene => show.says(scene.line) == "FIRED FISH")
    else panic("it isn't fired")
  fried = List.filled_by(10, beat => lead_on(show, beat))
  fired = List.filled_by(10, beat => lead_on(show, show.script.first_beat_of(index) + beat))
  expect fired == [0, 2, 1, 3, 4, 5, 6, 7, 8, 9].map(rack => fried[rack])
  expect fired != fried
}

test "a runner takes its new turn in the tune as soon as it has passed its neighbors" {
  // The O rolls from the beat 16 to the beat 22, past the L and the E.
  script = Show(first_design()).script
  expect instant_at(script, 17.0).standing_order()[5..] == [5, 6, 7, 8, 9]
  expect instant_at(script, 19.0).standing_order()[5..] == [5, 8, 6, 7, 9]
  expect soloist(script, 19) == 6
}

test "the tune comes from the words, and the luggage is a rest" {
  expect compose(read_message("PAN")) != compose(read_message("PAT"))
  expect compose(read_message("PAN"))[0] != compose(read_message("PAT"))[0]
  expect compose(read_message("A B"))[1].all(it => it is none)
}

test "every letter has a phrase of at least two notes" (message: List<alphabet.Glyph>) {
  for rack, phrase in compose(message) {
    expect message[rack] == :space or phrase.count(it => it is not none) >= 2
  }
}

test "the show ends on a chord of C major, with nothing after it" {
  show = Show(first_design())
  last = final_chord_beat(show.script)
  expect Set.of(notes_on(show, last).map(note => note.pitch % 12)) == Set.of([0, 4, 7])
  expect notes_on(show, last + 1).is_empty()
  expect show.says(instant_at(show.script, F64(last)).scene.line) == "FETE BELOW"
}
