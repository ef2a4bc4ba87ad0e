// Every note of a show. The tune passes along the line from left to right, a rack to a beat, so a
// new spelling is a new arrangement.
import ./instant { instant_at }
import ./phrases { Chord, Phrase, chord_at, compose, steps_per_beat }
import ./script { Script }
import ./show { Show, tune_beats }

pub const seconds_per_beat = 0.54

// The iron is a brake drum, and with the scratcher it makes up the band's engine room.
pub type Voice = lead | guitar | bass | iron | scratcher

// `delay` is the part of the beat that goes by before the note.
pub data Note { voice: Voice, pitch: Int, delay: F64, strength: F64 }

// How far through the tune the band is. It starts again from the top for each new spelling.
fn place_in_tune(script: Script, beat: Size) -> Size {
  (index, _) = script.locate(beat)
  restart = script.scenes[..index + 1].find_last_where(
    scene => scene.act is :lull(:climbing | :misspelled(_))
  )
  (beat - script.first_beat_of(restart else 0)) % tune_beats(script.typed.size)
}

// The rack whose phrase is heard on this beat. It's none in the beats that fill out the last bar.
pub fn soloist(script: Script, beat: Size) -> Int? {
  instant = instant_at(script, F64(beat))
  if instant.scene.act == :final_chord { return none }
  instant.standing_order().get(place_in_tune(script, beat))
}

pub fn final_chord_beat(script: Script) -> Int { script.first_beat_of(script.scenes.size - 1) }

pub fn notes_on(show: Show, beat: Size) -> List<Note> {
  // The players never drop the beat, whatever the racks are doing.
  claim if beat <= final_chord_beat(show.script) { result.has(downbeat) }

  beats_to_go = final_chord_beat(show.script) - beat
  if beats_to_go < 0 { return [] }
  if beats_to_go == 0 { return [downbeat] + final_chord() }
  place = place_in_tune(show.script, beat)
  chord = if beats_to_go <= 2 { Chord.g_major } else { chord_at(place) }
  lead = match soloist(show.script, beat) {
    some(rack) => solo(compose(show.message)[rack])
    none => fill(chord)
  }

  [downbeat] + engine_room + backing(chord, place) + lead
}

const downbeat = Note { voice: :iron, pitch: 72, delay: 0.0, strength: 1.0 }

const engine_room: List<Note> = [
  Note { voice: :scratcher, pitch: 72, delay: 0.0, strength: 1.0 },
  Note { voice: :scratcher, pitch: 75, delay: 0.25, strength: 0.4 },
  Note { voice: :iron, pitch: 75, delay: 0.5, strength: 0.6 },
  Note { voice: :scratcher, pitch: 75, delay: 0.5, strength: 0.7 },
  Note { voice: :iron, pitch: 75, delay: 0.75, strength: 0.7 },
  Note { voice: :scratcher, pitch: 75, delay: 0.75, strength: 0.6 },
]

fn solo(phrase: Phrase) -> List<Note> {
  var notes = List<Note>()
  for step, played in phrase {
    pitch = played else continue
    strength = if step % 3 == 0 { 1.0 } else { 0.8 }
    notes.push(Note { voice: :lead, pitch, delay: F64(step) / F64(steps_per_beat), strength })
  }

  notes
}

// When every rack has had its turn, they all strike the chord until the tune comes round.
fn fill(chord: Chord) -> List<Note> {
  struck(:lead, chord.strum.map(pitch => pitch + 12), [0.0, 0.75], 0.5)
}

// The bass rocks between root and fifth, and the guitar pans strum off the beat.
fn backing(chord: Chord, place: Size) -> List<Note> {
  if place % 2 == 0 {
    struck(:bass, [chord.root], [0.0, 0.75], 1.0) + struck(:guitar, chord.strum, [0.25, 0.5], 0.8)
  } else {
    struck(:bass, [chord.root + 7], [0.5], 0.9) + struck(:guitar, chord.strum, [0.25, 0.75], 0.8)
  }
}

// A pan can't hold a note, so the band rolls the chord for three beats and then strikes it once
// more.
fn final_chord() -> List<Note> {
  roll = List.filled_by(17, i => F64(i + 1) / 6.0)
  whole_band([0.0, 3.0], 0.7) + whole_band(roll, 0.24)
}

fn whole_band(delays: [F64], strength: F64) -> List<Note> {
  struck(:lead, [76, 79, 84], delays, strength)
    + struck(:guitar, [60, 67], delays, strength)
    + struck(:bass, [48], delays, strength)
}

fn struck(voice: Voice, pitches: [Int], delays: [F64], strength: F64) -> List<Note> {
  delays.flat_map(delay => pitches.map(pitch => Note { voice, pitch, delay, strength }))
}
