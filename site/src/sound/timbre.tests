import ../rules/design { first_design }
import ../rules/pace { Pace }
import ../rules/score { notes_on }
import ../rules/show { Show }

// How strongly a frequency sounds in some samples.
fn level_of(hertz: F64, samples: [F32]) -> F64 {
  var real = 0.0, imaginary = 0.0
  for i, sample in samples {
    real += F64(sample) * (tau * hertz * F64(i) / sample_rate).cos()
    imaginary += F64(sample) * (tau * hertz * F64(i) / sample_rate).sin()
  }

  real.hypot(imaginary) / F64(samples.size)
}

test "the lead pan sounds the C above middle C, and its octave blooms after the stick lands" {
  samples = one_stroke(:lead)
  expect level_of(523.25, samples) > 10.0 * level_of(554.37, samples)
  expect level_of(1046.5, samples[1280..1600]) > 2.0 * level_of(1046.5, samples[..320])
}

expect playback_rate(:lead, 84) == 2.0

test "the whole band together is loud enough, and never clips" {
  set_time_limit(120s)
  show = Show(first_design())
  strokes = Voice.all.map(one_stroke)
  pace = each(Pace(122, false), Pace(122, true), Pace(170, true), Pace(222, true))
  beat_samples = pace.seconds_per_beat() * sample_rate

  // At a faster pace, the last stroke is still dying away as the show ends.
  length = F64(show.script.beats() + 2) * beat_samples
  var mix = List.filled(length.to_int_clamped(0, 9_000_000), 0.0)
  for beat in 0..show.script.beats() {
    for note in notes_on(show, beat) {
      stroke = strokes[Int(note.voice)]
      rate = playback_rate(note.voice, note.pitch)
      start = ((F64(beat) + note.delay) * beat_samples).to_int_clamped()
      for i in 0..(F64(stroke.size) / rate).to_int_clamped() {
        mix[start + i] += F64(stroke[(F64(i) * rate).to_int_clamped()]) * note.strength
      }
    }
  }

  expect 0.5 < (mix.map(it => it.abs()).max() else 0.0) < 1.0
}
