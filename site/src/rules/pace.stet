// How fast a show is played, and whether that keeps it to a minute. Here `beats` is always a whole
// show's length, and `is_limited` is whether it has to be kept to a minute.

pub const minute = 60

// This leaves a video a second to spare.
const goal_seconds = 59

// An animated poster holds its finish for up to this many beats more, before it begins again.
const encore_beats = 6

// The band plays this many beats in this many seconds. They're whole numbers, so that a show that
// lasts 59 seconds doesn't come to 58.999.
pub type Pace { pub readonly beats: Size, pub readonly seconds: Size }
  // A beat lasts from 0.27 to 0.54 seconds, so the band never drags or goes over twice as fast.
  claim 27 * @beats <= 100 * @seconds <= 54 * @beats
  claim 1 <= @seconds <= goal_seconds

pub const usual_pace = Pace { beats: 50, seconds: 27 }
const fastest_pace = Pace { beats: 100, seconds: 27 }

pub fn Pace.new(beats: Int, is_limited: Bool) -> Pace {
  // At the usual pace, a beat lasts 54 hundredths of a second.
  claim if not is_limited or beats * 54 <= 5900 {
    100 * result.seconds == 54 * result.beats
  } else if beats * 27 <= 5900 {
    beats * result.seconds == 59 * result.beats
  } else {
    100 * result.seconds == 27 * result.beats
  }

  claim never panics

  if not is_limited or beats <= usual_pace.beats_within(goal_seconds) { return usual_pace }
  if beats > fastest_pace.beats_within(goal_seconds) { return fastest_pace }
  Pace { beats, seconds: goal_seconds }
}

pub fn Pace.seconds_per_beat(self) -> F64 { F64(@seconds) / F64(@beats) }

// How long the band takes to get to a time that's in beats.
pub fn Pace.seconds_to(self, time: F64) -> F64 { time * F64(@seconds) / F64(@beats) }

// How long that many beats last in tenths of a second, rounded up, so that a show that's over a
// minute is always said to be.
pub fn Pace.tenths_for(self, beats: Int) -> Int {
  claim (result - 1) * @beats < 10 * beats * @seconds <= result * @beats

  (10 * beats * @seconds).ceil_div(@beats)
}

// How many whole beats there's time for.
pub fn Pace.beats_within(self, seconds: u8) -> Int { @beats * seconds / @seconds }

// Whether the show may be saved as a video or an animated poster. One that's too long even at the
// fastest pace is refused and not cut off, since its message has to reach the top.
pub fn may_be_saved(beats: Int, is_limited: Bool) -> Bool {
  spec pace = Pace(beats, is_limited)
  claim if result and is_limited { beats * pace.seconds <= 60 * pace.beats }

  // Only a show of over two minutes is ever refused.
  claim if not result { is_limited and beats * 54 > 12_000 }
  claim never panics

  not is_limited or beats <= Pace(beats, is_limited).beats_within(minute)
}

// How many beats an animated poster takes to loop.
pub fn loop_beats(beats: Size, is_limited: Bool) -> Int {
  require may_be_saved(beats, is_limited)

  // It has the whole show, and if it's limited, it loops within the minute.
  spec pace = Pace(beats, is_limited)
  claim beats <= result <= beats + 6
  claim if is_limited { result * pace.seconds <= 60 * pace.beats }

  // A show that's played faster loops as it ends, and one that fits anyway is left as it was.
  claim if is_limited and beats * 54 > 5900 { result == beats }
  claim if not is_limited or (beats + 6) * 54 <= 6000 { result == beats + 6 }
  claim never panics

  if not is_limited { return beats + encore_beats }
  if Pace(beats, is_limited) != usual_pace { return beats }
  min(beats + encore_beats, usual_pace.beats_within(minute))
}
