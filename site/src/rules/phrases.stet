// Composes one phrase for each rack. A letter's shape gives its phrase's shape, and the word that
// it's in gives its rhythm and its first note.
import ./alphabet { Glyph, Temper }

pub const steps_per_beat = 4

// Pitches are MIDI numbers. The scale is pentatonic, so the phrases sound well in any order.
const scale: [Int; 12] = [60, 62, 64, 67, 69, 72, 74, 76, 79, 81, 84, 86]

// What the lead pan plays on each step of a beat.
pub type Phrase = List<Int?> where it.size == steps_per_beat

// `openings` are the places in the scale where a phrase over this chord may begin.
pub table Chord | root: Int | strum: [Int; 2] | openings: [Int; 3] {
  c_major       | 48        | [60, 64]        | [5, 7, 8]
  f_major       | 41        | [57, 65]        | [4, 5, 9]
  g_major       | 43        | [59, 62]        | [3, 6, 8]
}

// The oldest turn in calypso, with a chord for every two beats.
pub fn chord_at(beat: Size) -> Chord {
  turn: [Chord; 4] = [:c_major, :f_major, :c_major, :g_major]
  turn[beat / 2 % 4]
}

// Each note's place in the scale, counted from the phrase's opening.
table contour(temper: Temper) -> [Int; 4] {
  :wheel            => [0, -1, -2, -3]
  :rocker           => [0, 1, 0, -1]
  :heavy            => [-3, -3, -2, -3]
  :top_heavy        => [2, 1, 0, 0]
  :leggy            => [0, 0, 1, 2]
  :zigzag           => [0, 2, -1, 1]
  :sled or :luggage => [0, 0, -1, 0]
  :pogo             => [-3, 2, -3, 2]
}

const rhythms: List<Text> = ["xx.x", "x.xx", "x..x", ".xxx", "xxx."]

pub fn compose(message: [Glyph]) -> List<Phrase> {
  claim result.size == message.size

  // Different letters never sound alike, so every misspelling is a new arrangement.
  claim every later in 0..message.size {
    every earlier in 0..later {
      message[earlier] == message[later] or result[earlier] != result[later]
    }
  }

  var phrases = List<Phrase>()
  for rack, glyph in message {
    invariant every earlier in 0..rack { may_play(message[earlier], phrases[earlier]) }

    usual = phrase_for(glyph, word_seed(message, rack), chord_at(rack))
    is_taken = any earlier in 0..rack { phrases[earlier] == usual and message[earlier] != glyph }
    phrases.push(if is_taken { signature(glyph) } else { usual })
  }

  phrases
}

// Each glyph has one phrase that no other can have. It's the glyph's whole contour, a step higher
// than that of the last glyph with the same one.
const signatures: List<Phrase> = Glyph.all.map(glyph => {
  outline = contour(glyph.temper)
  height = Glyph.all[..Int(glyph)].count(other => contour(other.temper) == outline)
  lowest = outline.min() else panic("a contour has notes")
  outline.map(place => some(scale[height + place - lowest]))
})

// Whether the phrase is no other glyph's signature.
spec fn may_play(glyph: Glyph, phrase: Phrase) -> Bool {
  every other: Glyph { other == glyph or phrase != signatures[Int(other)] }
}

fn signature(glyph: Glyph) -> Phrase {
  claim may_play(glyph, result)

  signatures[Int(glyph)]
}

// A number that depends on every letter of the word that this rack is in.
fn word_seed(message: [Glyph], rack: Size) -> Int {
  start = message[..rack].find_last_where(glyph => glyph == :space) else 0
  length = message[rack..].find(:space) else (message.size - rack)
  message[start..rack + length].sum(glyph => Int(glyph))
}

fn phrase_for(glyph: Glyph, word_seed: Int, chord: Chord) -> Phrase {
  claim may_play(glyph, result)

  rhythm: Str = match glyph.temper {
    :luggage => "...."
    :wheel => "xxxx"
    else => rhythms[(Int(glyph) + word_seed) % rhythms.size]
  }

  opening = chord.openings[(Int(glyph) + word_seed / 2) % 3]
  List.filled_by(steps_per_beat, step => {
    if rhythm[step] == 'x' { some(scale[opening + contour(glyph.temper)[step]]) } else { none }
  })
}
