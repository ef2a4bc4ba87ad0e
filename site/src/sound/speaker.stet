// Plays a show's notes through Web Audio, in step with the picture.
import browser
import ../rules/score { Note, Voice, notes_on, seconds_per_beat }
import ../rules/show { Show }
import ./timbre { instrument, one_stroke, playback_rate, sample_rate }

// Notes are handed to the audio clock this many beats early, so a slow frame can't drop one.
const beats_ahead = 2.0

// If the picture gets more than this many seconds from the sound, the sound jumps to it.
const max_drift = 0.12

// An unbroken stretch of playing. `origin` is when the show's first beat falls on the audio clock.
data Run { bus: GainNode, origin: F64, next_beat: Size }

pub type Speaker {
  context: AudioContext,
  output: AudioNode,
  strokes: List<AudioBuffer>,
  run: Run? = none,
}

pub fn Speaker.new(context: AudioContext) -> Speaker {
  limiter = DynamicsCompressorNode(context, threshold: -6.0, knee: 4.0, ratio: 12.0)
  limiter.connect(context.destination)
  strokes = Voice.all.map(voice => {
    samples = one_stroke(voice)
    buffer = AudioBuffer(length: samples.size, sample_rate: sample_rate)
    buffer.copy_to_channel(Float32Array(samples), 0)
    buffer
  })

  Speaker { context, output: limiter, strokes }
}

pub fn Speaker.soundtrack(self) -> MediaStreamTrack {
  tap = @context.create_media_stream_destination()
  @output.connect(tap)
  tap.stream.get_audio_tracks()[0]
}

// A phone stops the audio clock for a call, and doesn't always start it again.
pub fn Speaker.wake(self) { await @context.resume() }

// Call this on every frame, with the time that the picture shows.
pub fn Speaker.follow(edit self, show: Show, time: F64) {
  // A new audio clock takes a moment to start.
  if @context.current_time < 0.05 { return }
  origin = @context.current_time - time * seconds_per_beat
  if @run is some(current) and (current.origin - origin).abs() > max_drift { @hush() }
  var run = @run else @start_run(origin, time)
  while F64(run.next_beat) < time + beats_ahead {
    for note in notes_on(show, run.next_beat) {
      @strike(note, run.origin + (F64(run.next_beat) + note.delay) * seconds_per_beat, run.bus)
    }

    run.next_beat += 1
  }

  @run = run
}

fn Speaker.start_run(self, origin: F64, time: F64) -> Run {
  bus = GainNode(@context)
  bus.connect(@output)
  Run { bus, origin, next_beat: time.floor().to_int_clamped(0, 1_000_000) }
}

// Damps what's ringing, and what has been handed over but is yet to sound.
pub fn Speaker.hush(edit self) {
  run = @run.take() else return
  run.bus.gain.set_target_at_time(0.0, @context.current_time, 0.02)
}

fn Speaker.strike(self, note: Note, when: F64, bus: GainNode) {
  if when < @context.current_time - max_drift { return }
  source = AudioBufferSourceNode(
    @context,
    buffer: @strokes[Int(note.voice)],
    playback_rate: playback_rate(note.voice, note.pitch),
  )
  source
    .connect(GainNode(@context, gain: note.strength))
    .connect(StereoPannerNode(@context, pan: instrument(note.voice).side))
    .connect(bus)
  source.start(max(when, 0.0))
}
