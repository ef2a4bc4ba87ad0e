// When a film's first beat comes, when the filming stops, and when the film is thrown away. There
// are two clocks, both in seconds: the band plays by the audio clock, and the recorder runs by the
// page's, which goes on if the other stops.
import ../rules/pace { Pace }
import ../rules/score { final_chord_beat, last_stroke }
import ../rules/script { Script }
import ../sound/cues { longest_frame }

// The audio clock is given this many seconds to settle before the first beat.
const lead_in = 0.4

// A film that's kept to a minute is stopped after this many seconds, if it's still going.
const closing_time = 59.5

// It's thrown away if it ran for longer than this, since an encoder pads it by a few frames.
const longest_film = 59.8

// Only a film that's complete is saved.
pub type Ending = complete | canceled | held_up

pub type Schedule {
  pub readonly pace: Pace,
  // When the first beat falls on the audio clock.
  first_beat: F64,
  // When the recorder started on the page's clock, if the film is kept to a minute.
  minute_began: F64?,
  // The show ends at the first of these beats, and its last stroke has rung by the second.
  last_beat: Int,
  rung_beat: Int,
}

pub fn Schedule.new(script: Script, audio_now: F64, minute_began: F64?) -> Schedule {
  is_limited = minute_began is not none
  Schedule {
    pace: Pace(script.beats(), is_limited),
    // The wait for the speakers can only count toward the lead-in if it was filmed.
    first_beat: if is_limited { audio_now + lead_in } else { max(audio_now, lead_in) },
    minute_began,
    last_beat: script.beats(),
    rung_beat: final_chord_beat(script) + last_stroke + 1,
  }
}

// How far the show has got, in beats. It's negative during the lead-in.
pub fn Schedule.time_at(self, audio_now: F64) -> F64 {
  (audio_now - @first_beat) / @pace.seconds_per_beat()
}

// Why the filming stops on this frame, if it does. `stall` is how long it has been since a frame
// saw the audio clock move.
pub fn Schedule.ending_at(self, time: F64, page_now: F64, stall: F64) -> Ending? {
  // The recorder doesn't wait for a frozen page or a stopped audio clock, so it has lost a beat.
  if stall > longest_frame { return :held_up }
  if time > F64(@last_beat) { return :complete }
  if page_now - (try @minute_began) < closing_time { return none }

  // All that may be lost is the finished poster's last moments, once the last stroke has rung.
  if time > F64(@rung_beat) { :complete } else { :held_up }
}

// The ending once the recorder has stopped, which may have been too late.
pub fn Schedule.final_ending(self, ending: Ending, page_now: F64) -> Ending {
  has_overrun = @minute_began is some(began) and page_now - began > longest_film
  if ending == :complete and has_overrun { :held_up } else { ending }
}
