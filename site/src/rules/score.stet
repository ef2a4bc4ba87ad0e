// Every note of a show. The tune passes along the band from left to right, a rack to a beat, so a
// new spelling is a new arrangement.
import ./director { tune_beats }
import ./instant { instant_on }
import ./message { max_racks }
import ./phrases { Chord, Phrase, chord_at, compose, steps_per_beat }
import ./script { Script, each_beat_is_in_its_scene }
import ./show { Show }

// The iron is a brake drum, and with the scratcher it makes up the band's engine room.
pub type Voice = lead | guitar | bass | iron | scratcher

// The part of the beat that goes by before a note. Each is in its own beat, so wherever the sound
// resumes, it's given all that's left.
pub type Delay = F64 where 0.0 <= it < 1.0

pub data Note { voice: Voice, pitch: Int, delay: Delay, strength: F64 }

// How far through the tune the band is. It starts again from the top for each new spelling.
fn place_in_tune(script: Script, beat: Size) -> Size {
  proved require 1 <= script.typed.size <= max_racks
  claim never panics

  (index, _) = script.locate(beat)
  restart = script.scenes[..index + 1].find_last_where(scene => scene.act.starts_the_tune())
  (beat - script.first_beat_of(restart else 0)) % tune_beats(script.typed.size)
}

// The rack whose phrase is heard on this beat. It's none in the beats that fill out the last bar.
pub fn soloist(script: Script, beat: Size) -> Int? {
  proved require 1 <= script.typed.size <= max_racks
  claim if result is some(rack) { 0 <= rack < script.typed.size }
  claim never panics

  instant = instant_on(script, beat)
  if instant.scene.act == :final_chord { return none }
  instant.standing_order().get(place_in_tune(script, beat))
}

pub fn final_chord_beat(script: Script) -> Int { script.first_beat_of(script.scenes.size - 1) }

pub fn notes_on(show: Show, beat: Size) -> List<Note> {
  // The players never drop the beat, whatever the racks are doing.
  claim if beat <= final_chord_beat(show.script) { result.has(downbeat) }

  // The lead pans play the soloist's phrase, and nothing else.
  claim if beat < final_chord_beat(show.script) and soloist(show.script, beat) is some(rack) {
    plays(lead_of(result), compose(show.message)[rack])
  }

  claim never panics

  beats_to_go = final_chord_beat(show.script) - beat
  if beats_to_go < 0 { return final_chord(-beats_to_go) }
  if beats_to_go == 0 { return [downbeat] + final_chord(0) }
  place = place_in_tune(show.script, beat)
  chord = if beats_to_go <= 2 { Chord.g_major } else { chord_at(place) }
  lead = match soloist(show.script, beat) {
    some(rack) => solo(compose(show.message)[rack])
    none => fill(chord)
  }

  spec melody = lead
  notes = [downbeat] + engine_room + backing(chord, place) + lead

  // These two steps save the prover a long search.
  prove notes[0] == downbeat
  prove identical(lead_of(notes), lead_of(melody))
  notes
}

// The iron is struck on every beat of every scene on the way up, and as the last one begins.
pub proof fn no_scene_drops_a_beat(show: Show, beat: Size) {
  spec found = show.script.locate(beat)
  claim if show.script.scenes[found.0].act != :final_chord or found.1 == 0 {
    notes_on(show, beat)
      .any(note => note.voice == :iron and note.delay == 0.0 and note.strength == 1.0)
  }
}

// Whenever the band sets off with a new spelling, it plays each rack's phrase in turn, from left to
// right, before anything else happens.
pub proof fn phrases_sound_in_the_order_that_racks_stand(
  show: Show,
  index: Size,
  slot: Size,
  beat: Size,
) {
  require index < show.script.scenes.size
  require show.script.scenes[index].act is :lull(:climbing | :misspelled(_))
  require slot < show.message.size and beat == show.script.first_beat_of(index) + slot

  spec rack = show.script.scenes[index].order.racks[slot]
  claim show.script.locate(beat).0 == index
  claim plays(lead_of(notes_on(show, beat)), compose(show.message)[rack])

  // The beat is in this scene, which started the tune, so it's this slot's turn.
  each_beat_is_in_its_scene(show.script, index, slot, beat)
  prove place_in_tune(show.script, beat) == slot
  prove beat < final_chord_beat(show.script)
}

spec fn lead_of(notes: [Note]) -> [Note] { notes.filter(note => note.voice == :lead) }

// Whether the notes are just the phrase's pitches, in its order.
spec fn plays(notes: [Note], phrase: Phrase) -> Bool {
  notes.map(note => some(note.pitch)) == phrase.filter(step => step is not none)
}

const downbeat = Note { voice: :iron, pitch: 72, delay: 0.0, strength: 1.0 }

const engine_room: List<Note> = [
  Note { voice: :scratcher, pitch: 72, delay: 0.0, strength: 1.0 },
  Note { voice: :scratcher, pitch: 75, delay: 0.25, strength: 0.4 },
  Note { voice: :iron, pitch: 75, delay: 0.5, strength: 0.6 },
  Note { voice: :scratcher, pitch: 75, delay: 0.5, strength: 0.7 },
  Note { voice: :iron, pitch: 75, delay: 0.75, strength: 0.7 },
  Note { voice: :scratcher, pitch: 75, delay: 0.75, strength: 0.6 },
]

fn solo(phrase: Phrase) -> List<Note> {
  claim plays(result, phrase) and result.all(note => note.voice == :lead)

  var notes = List<Note>()
  for step, played in phrase {
    pitch = played else continue
    strength = if step % 3 == 0 { 1.0 } else { 0.8 }
    notes.push(Note { voice: :lead, pitch, delay: F64(step) / F64(steps_per_beat), strength })
  }

  notes
}

// When every rack has had its turn, they all strike the chord until the tune comes round.
fn fill(chord: Chord) -> List<Note> {
  struck(:lead, chord.strum.map(pitch => pitch + 12), [0.0, 0.75], 0.5)
}

// The bass rocks between root and fifth, and the guitar pans strum off the beat.
fn backing(chord: Chord, place: Size) -> List<Note> {
  claim result.all(note => note.voice != :lead)

  if place % 2 == 0 {
    struck(:bass, [chord.root], [0.0, 0.75], 1.0) + struck(:guitar, chord.strum, [0.25, 0.5], 0.8)
  } else {
    struck(:bass, [chord.root + 7], [0.5], 0.9) + struck(:guitar, chord.strum, [0.25, 0.75], 0.8)
  }
}

// The band's last stroke comes this many beats after the final chord begins.
pub const last_stroke = 3

// A pan can't hold a note, so the band rolls the chord for three beats and then strikes it once
// more. These are its notes once this many of its beats have gone by.
fn final_chord(gone_by: Int) -> List<Note> {
  if gone_by > last_stroke { return [] }
  if gone_by == last_stroke { return whole_band([0.0], 0.7) }
  roll: List<Delay> = List.filled_by(5, i => F64(i + 1) / 6.0)
  whole_band([0.0], if gone_by == 0 { 0.7 } else { 0.24 }) + whole_band(roll, 0.24)
}

fn whole_band(delays: [Delay], strength: F64) -> List<Note> {
  struck(:lead, [76, 79, 84], delays, strength)
    + struck(:guitar, [60, 67], delays, strength)
    + struck(:bass, [48], delays, strength)
}

fn struck(voice: Voice, pitches: [Int], delays: [Delay], strength: F64) -> List<Note> {
  claim result.all(note => note.voice == voice)

  delays.flat_map(delay => pitches.map(pitch => Note { voice, pitch, delay, strength }))
}
