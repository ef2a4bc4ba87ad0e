// Builds one stroke of each instrument from sine waves. Other pitches play it faster or slower.
import math { tau }
import random
import ../rules/score { Voice }

pub const sample_rate = 32_000.0

// A partial swells over `bloom` seconds, and falls to about a third in `ring` seconds.
data Partial { ratio: F64, level: F64, bloom: F64 = 0.002, ring: F64 }

// A tuner hammers each note until it also sounds its octave and its twelfth. The steel feeds those
// from the fundamental, so they bloom just after the stick lands, and that's what says "pan".
// Nearby notes ring in sympathy, a little out of tune, which makes it shimmer.
const pan_partials: List<Partial> = [
  Partial { ratio: 1.0, level: 1.0, ring: 0.26 },
  Partial { ratio: 1.005, level: 0.16, bloom: 0.04, ring: 0.45 },
  Partial { ratio: 2.0, level: 0.95, bloom: 0.018, ring: 0.2 },
  Partial { ratio: 2.011, level: 0.2, bloom: 0.05, ring: 0.36 },
  Partial { ratio: 3.004, level: 0.42, bloom: 0.026, ring: 0.13 },
  Partial { ratio: 4.01, level: 0.2, bloom: 0.03, ring: 0.09 },
  Partial { ratio: 5.43, level: 0.09, ring: 0.04 },
  Partial { ratio: 6.87, level: 0.05, ring: 0.025 },
  // This is the thump of the rubber tip.
  Partial { ratio: 0.47, level: 0.35, ring: 0.012 },
]

const iron_partials: List<Partial> = [
  Partial { ratio: 3.0, level: 1.0, bloom: 0.0004, ring: 0.04 },
  Partial { ratio: 4.73, level: 0.7, bloom: 0.0004, ring: 0.03 },
  Partial { ratio: 7.91, level: 0.5, bloom: 0.0004, ring: 0.02 },
]

// `sustain` stretches every partial's ring, and `side` is from -1 on the left to 1 on the right.
pub data Instrument { pitch: Int, volume: F64, sustain: F64 = 1.0, seconds: F64, side: F64 = 0.0 }

pub table instrument(voice: Voice) -> Instrument {
  :lead      => Instrument { pitch: 72, volume: 0.17, seconds: 1.5 }
  :guitar    => Instrument { pitch: 60, volume: 0.05, sustain: 0.6, seconds: 0.9, side: -0.5 }
  :bass      => Instrument { pitch: 48, volume: 0.13, sustain: 0.75, seconds: 1.1 }
  :iron      => Instrument { pitch: 72, volume: 0.035, seconds: 0.25, side: 0.55 }
  :scratcher => Instrument { pitch: 72, volume: 0.035, seconds: 0.12, side: 0.25 }
}

pub fn playback_rate(voice: Voice, pitch: Int) -> F64 {
  (F64(pitch - instrument(voice).pitch) / 12.0).exp2()
}

pub fn one_stroke(voice: Voice) -> List<F32> {
  played = instrument(voice)
  hertz = 440.0 * (F64(played.pitch - 69) / 12.0).exp2()
  var noise = random.new(1), samples = List<F32>()
  for i in 0..(played.seconds * sample_rate).to_int_clamped() {
    t = F64(i) / sample_rate
    wave = match voice {
      :lead | :guitar | :bass => ringing(pan_partials, hertz, played.sustain, t)
      :iron => ringing(iron_partials, hertz, played.sustain, t)
      :scratcher => (noise.float() - noise.float()) * 2.0 * envelope(t, 0.006, 0.025)
    }

    // The tail fades to nothing, so that it doesn't end in a click.
    samples.push(F32(wave * played.volume * min(4.0 * (1.0 - t / played.seconds), 1.0)))
  }

  samples
}

fn ringing(partials: [Partial], hertz: F64, sustain: F64, t: F64) -> F64 {
  math.sum_of(
    partials,
    it => it.level * envelope(t, it.bloom, it.ring * sustain) * (tau * hertz * it.ratio * t).sin(),
  )
}

fn envelope(t: F64, bloom: F64, ring: F64) -> F64 { (1.0 - (-t / bloom).exp()) * (-t / ring).exp() }
