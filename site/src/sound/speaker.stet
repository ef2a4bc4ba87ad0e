// Plays a show's notes through Web Audio, in step with the picture.
import browser
import ../rules/pace { Pace }
import ../rules/score { Note, Voice, notes_on }
import ../rules/show { Show }
import ./cues { Run, max_drift }
import ./timbre { instrument, one_stroke, playback_rate, sample_rate }

// A note that's due within this many seconds may already be on its way to the speakers.
const too_late_to_move = 0.02

// A note that has been handed over, and is yet to sound. `time` is in beats.
data Waiting { note: Note, time: F64, when: F64, source: AudioBufferSourceNode }

// A run's notes all go through its bus, so that they can be damped together.
data Playing { run: Run, bus: GainNode, waiting: List<Waiting> = [] }

pub type Speaker {
  context: AudioContext,
  output: AudioNode,
  strokes: List<AudioBuffer>,
  playing: Playing? = none,
}

pub fn Speaker.new(context: AudioContext, is_aloud: Bool = true) -> Speaker {
  limiter = DynamicsCompressorNode(context, threshold: -6.0, knee: 4.0, ratio: 12.0)
  if is_aloud { limiter.connect(context.destination) }
  strokes = Voice.all.map(voice => {
    samples = one_stroke(voice)
    buffer = AudioBuffer(length: samples.size, sample_rate: sample_rate)
    buffer.copy_to_channel(Float32Array(samples), 0)
    buffer
  })

  Speaker { context, output: limiter, strokes }
}

pub fn Speaker.soundtrack(self) -> MediaStreamTrack {
  tap = @context.create_media_stream_destination()
  @output.connect(tap)
  tap.stream.get_audio_tracks()[0]
}

// A phone stops the audio clock for a call, and doesn't always start it again.
pub fn Speaker.wake(self) { await @context.resume() }

// A new audio clock takes a moment to start.
pub fn Speaker.is_ready(self) -> Bool { @context.current_time >= 0.05 }

// Call this on every frame, with the time that the picture shows and the pace that it got there at.
// A note may be played a little late, but not if it's from before `since`, where the sound resumed.
pub fn Speaker.follow(edit self, show: Show, time: F64, pace: Pace, since: F64 = 0.0) {
  now = @context.current_time

  // Notes that were handed to a clock that has stopped would all sound at once when it started.
  if not @is_ready() or @playing?.run.now == now { return }
  @keep_pace(now, pace)
  if @playing is some(current) and current.run.is_broken(now, time) { @hush() }
  var playing = @playing else @start(Run(now, time, pace))
  for cue in playing.run.follow(now, time) {
    for note in notes_on(show, cue.beat) {
      due = F64(cue.beat) + note.delay
      if due < since { continue }
      when = cue.when + note.delay * pace.seconds_per_beat()
      source = @strike(note, when, playing.bus) else continue
      playing.waiting.push(Waiting { note, time: due, when, source })
    }
  }

  @playing = playing
}

// If the pace has changed, the notes that are waiting are moved, and those that have begun ring on.
// So none is lost or heard twice.
fn Speaker.keep_pace(edit self, now: F64, pace: Pace) {
  var playing = @playing.take() else return
  playing.waiting.retain(it => it.when > now + too_late_to_move)
  if playing.run.pace != pace {
    playing.run.change_pace(pace)
    for edit it in playing.waiting {
      it.source.stop()
      it.when = max(playing.run.when(it.time), now)
      it.source = @strike(it.note, it.when, playing.bus) else continue
    }
  }

  @playing = playing
}

fn Speaker.start(self, run: Run) -> Playing {
  bus = GainNode(@context)
  bus.connect(@output)
  Playing { run, bus }
}

// Damps what's ringing, and what has been handed over but is yet to sound.
pub fn Speaker.hush(edit self) {
  playing = @playing.take() else return
  playing.bus.gain.set_target_at_time(0.0, @context.current_time, 0.02)
}

// Returns none if it's too late for the note.
fn Speaker.strike(self, note: Note, when: F64, bus: GainNode) -> AudioBufferSourceNode? {
  if when < @context.current_time - max_drift { return none }
  source = AudioBufferSourceNode(
    @context,
    buffer: @strokes[Int(note.voice)],
    playback_rate: playback_rate(note.voice, note.pitch),
  )
  source
    .connect(GainNode(@context, gain: note.strength))
    .connect(StereoPannerNode(@context, pan: instrument(note.voice).side))
    .connect(bus)
  source.start(max(when, 0.0))
  source
}
