// Decides when each beat is played, so that the sound keeps in step with the picture. `now` is
// always the audio clock's time in seconds, and `time` is the picture's in beats.
import ../rules/pace { Pace, usual_pace }

// Beats are handed to the audio clock at least this many early, so a slow frame can't drop one.
// It's two at the usual pace, and at any other it's enough to last as long.
fn beats_ahead(pace: Pace) -> Int {
  claim 2 <= result <= 4
  claim result * pace.seconds * usual_pace.beats >= 2 * usual_pace.seconds * pace.beats

  (2 * usual_pace.seconds * pace.beats).ceil_div(usual_pace.beats * pace.seconds)
}

// The picture moves on by no more than this many seconds from one frame to the next. So however
// long the page freezes or is hidden for, it can't pass a beat that hasn't been handed over.
pub const longest_frame = 2.0 * usual_pace.seconds_per_beat()

// The sound lets the picture get this many seconds from it before it does anything about it.
pub const max_drift = 0.12

pub data Cue { beat: Size, when: F64 }

// An unbroken stretch of playing. `origin` is when the show's first beat falls on the audio clock,
// at this pace, and `now` and `time` are as they were on the latest frame.
pub type Run {
  pub readonly pace: Pace,
  pub readonly origin: F64,
  pub readonly next_beat: Size,
  pub readonly now: F64,
  time: F64,
}

pub fn Run.new(now: F64, time: F64, pace: Pace) -> Run {
  claim result.next_beat == beat_at(time)

  Run { pace, origin: now - time * pace.seconds_per_beat(), next_beat: beat_at(time), now, time }
}

// Goes on from the latest frame at another pace, as the picture does. The stretch isn't broken.
pub fn Run.change_pace(edit self, pace: Pace) {
  claim @pace == pace and @next_beat == old @next_beat

  @origin += @time * (@pace.seconds_per_beat() - pace.seconds_per_beat())
  @pace = pace
}

// When a time in the show falls on the audio clock.
pub fn Run.when(self, time: F64) -> F64 { @origin + time * @pace.seconds_per_beat() }

// Whether the picture has jumped ahead or back, and hasn't just been held up.
pub fn Run.is_broken(self, now: F64, time: F64) -> Bool {
  lag = @lag(now, time)
  lag < -max_drift or (lag > max_drift and time < @time)
}

// The beats to hand over on this frame.
pub fn Run.follow(edit self, now: F64, time: F64) -> List<Cue> {
  // They begin where the last frame's ended, so none is left out or handed over twice.
  claim @next_beat == old @next_beat + result.size
  claim every i, cue in result { cue.beat == old @next_beat + i }
  claim @next_beat == max(old @next_beat, latest_beat(time, @pace) + beats_ahead(@pace) + 1)
  claim @next_beat > beat_at(time) + 2
  claim never panics

  // If the picture has been held up, the next beat waits for it.
  if @lag(now, time) > max_drift { @origin = now - time * @pace.seconds_per_beat() }
  count = max(latest_beat(time, @pace) + beats_ahead(@pace) + 1 - @next_beat, 0)
  cues = List.filled_by(count, i => {
    beat = @next_beat + i
    Cue { beat, when: @when(F64(beat)) }
  })

  @next_beat += count
  @now = now
  @time = time
  cues
}

// How many seconds the picture is behind the sound.
fn Run.lag(self, now: F64, time: F64) -> F64 { now - time * @pace.seconds_per_beat() - @origin }

// The furthest that the sound may have got, since it can drift ahead of the picture.
fn latest_beat(time: F64, pace: Pace) -> Int {
  claim result >= beat_at(time)

  drift = max_drift / pace.seconds_per_beat()
  prove 0.003 <= pace.seconds_per_beat() <= 60.0
  prove 0.001 <= drift <= 50.0
  beat_at(time + drift)
}

fn beat_at(time: F64) -> Int { time.floor().to_int_clamped(0, 1_000_000) }
