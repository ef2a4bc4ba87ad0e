import ./alphabet
import ./design { first_design }
import ./hazards { Hazard }
import ./instant { instant_at }
import ./message { read_message }
import ./samples { any_show, poster_saying, with_line }

fn lead_on(show: Show, beat: Size) -> List<Note> {
  notes_on(show, beat).filter(note => note.voice == :lead)
}

test "a misspelling plays the same phrases, in the order that the racks now stand" {
  show = Show(poster_saying("Fried fish", hazards: []))
  index = show.script.scenes.find_where(scene => show.says(scene.order) == "FIRED FISH")
    else panic("it isn't fired")
  fried = List.filled_by(10, beat => lead_on(show, beat))
  fired = List.filled_by(10, beat => lead_on(show, show.script.first_beat_of(index) + beat))
  expect fired == [0, 2, 1, 3, 4, 5, 6, 7, 8, 9].map(rack => fried[rack])
  expect fired != fried
}

// A swap is its own inverse, so only a longer roll can tell a rack's slot from a slot's rack.
test "when BELOW becomes ELBOW, the B's phrase comes after the E's and the L's" {
  show = Show(first_design())
  reading = show.readings()[3]
  below = List.filled_by(10, beat => lead_on(show, beat))
  elbow = List.filled_by(10, beat => lead_on(show, reading.beat + beat))
  expect reading.text == "FETE ELBOW"
  expect elbow == [0, 1, 2, 3, 4, 6, 7, 5, 8, 9].map(rack => below[rack])
  expect below[5] != below[6] and below[6] != below[7] and below[7] != below[5]
}

test "a line that's written is played whole, in its own order" {
  show = Show(with_line(poster_saying("Night owls"), :gravity, "slow thing"))
  typed = List.filled_by(10, beat => lead_on(show, beat))
  written = List.filled_by(10, beat => lead_on(show, show.readings()[1].beat + beat))
  expect written == [9, 8, 6, 7, 5, 4, 3, 1, 0, 2].map(rack => typed[rack])
}

test "SENT and NEST are different tunes" {
  show = Show(poster_saying("Sent"))
  nest = show.readings().first_where(it => it.text == "NEST") else panic("it never says NEST")
  expect List.filled_by(4, beat => lead_on(show, nest.beat + beat))
    != List.filled_by(4, beat => lead_on(show, beat))
}

// Each pitch, and the part of the beat that goes by before it.
fn strokes_of(phrase: Phrase) -> List<(Int, F64)> {
  [0, 1, 2, 3].filter_map(step => phrase[step].map(pitch => (pitch, F64(step) / 4.0)))
}

test "the tune goes round the racks from left to right, through every roll and haul" (
  glyphs: List<alphabet.Glyph>,
  heights: List<u8>,
  hazards: List<Hazard>,
) {
  set_time_limit(120s)
  show = any_show(glyphs, heights, hazards)
  phrases = compose(show.message)
  var turn = 0
  for beat in 0..final_chord_beat(show.script) {
    instant = instant_at(show.script, F64(beat))
    sets_off = instant.progress == 0.0 and instant.scene.act is :lull(:climbing | :misspelled(_))
    if sets_off or (turn >= phrases.size and turn % 4 == 0) { turn = 0 }
    slots =
      List.filled_by(phrases.size, slot => slot).sorted_by(slot => instant.place_of(slot).along)
    if slots.get(turn) is some(slot) {
      expect lead_on(show, beat).map(note => (note.pitch, F64(note.delay)))
        == strokes_of(phrases[instant.scene.order.racks[slot]])
    }

    turn += 1
  }
}

test "a runner takes its new turn in the tune as soon as it has passed its neighbors" {
  // The O rolls from the beat 16 to the beat 22, past the L and the E.
  script = Show(first_design()).script
  expect instant_at(script, 17.0).standing_order()[5..] == [5, 6, 7, 8, 9]
  expect instant_at(script, 19.0).standing_order()[5..] == [5, 8, 6, 7, 9]
  expect soloist(script, 19) == 6
}

test "the tune comes from the words, and the luggage is a rest" {
  expect compose(read_message("PAN")) != compose(read_message("PAT"))
  expect compose(read_message("PAN"))[0] != compose(read_message("PAT"))[0]
  expect compose(read_message("A B"))[1].all(it => it is none)
}

test "every letter has a phrase of at least two notes" (message: List<alphabet.Glyph>) {
  for rack, phrase in compose(message) {
    expect message[rack] == :space or phrase.count(it => it is not none) >= 2
  }
}

test "the show ends on a chord of C major, with nothing after it" {
  show = Show(first_design())
  last = final_chord_beat(show.script)
  for beat in last..=last + 3 {
    expect Set.of(notes_on(show, beat).map(note => note.pitch % 12)) == Set.of([0, 4, 7])
  }

  expect notes_on(show, last + each(4..9)).is_empty()
  expect show.says(instant_at(show.script, F64(last)).scene.order) == "FETE BELOW"
}

test "the chord is struck, rolled six times a beat for three beats, and struck again" {
  show = Show(first_design())
  bass = [0, 1, 2, 3].flat_map(beat => {
    notes_on(show, final_chord_beat(show.script) + beat)
      .filter(note => note.voice == :bass)
      .map(note => ((6.0 * (F64(beat) + note.delay)).round(), note.strength))
  })

  expect bass == List.filled_by(19, i => (F64(i), if i is 0 | 18 { 0.7 } else { 0.24 }))
}
