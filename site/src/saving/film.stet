// Records the show as a video with its sound. A browser can only do that as the show plays.
import browser
import widgets/toasts
import ../listening
import ../picture/frame { frame_at }
import ../picture/scenery
import ../rules/alphabet { spell }
import ../rules/pace { Pace, may_be_saved }
import ../rules/score { final_chord_beat, last_stroke }
import ../rules/show { Show }
import ../sound/cues { longest_frame }
import ../sound/speaker { Speaker }
import ./downloads { apologize, file_name }
import ./painter { Painter }

const film_scale = 0.8
const bits_per_second = 6_000_000

// The audio clock is given this many seconds to settle before the first beat.
const lead_in = 0.4

// A film that's kept to a minute is stopped after this many seconds, if it's still going.
const closing_time = 59.5

// It's thrown away if it ran for longer than this, since an encoder pads it by a few frames.
const longest_film = 59.8

// The first that the browser supports is used, and phones are happiest with the first.
table Format | mime_type: Str                    | extension: Str {
  h264       | "video/mp4;codecs=avc1,mp4a.40.2" | "mp4"
  vp9        | "video/webm;codecs=vp9,opus"      | "webm"
  webm       | "video/webm"                      | "webm"
  mp4        | "video/mp4"                       | "mp4"
}

// How much has been filmed, from 0 to 1. It's none unless a film is being made.
pub var progress: F64? = none

var monitor: HTMLCanvasElement? = none

pub fn show_monitor(holder: HTMLElement) {
  if @monitor is some(canvas) { holder.append_child(canvas) }
}

pub fn cancel() { @progress = none }

pub action record(show: Show, is_limited: Bool) {
  skip if running

  require may_be_saved(show.script.beats(), is_limited)

  if not (window.supports("MediaRecorder") and window.supports("AudioContext")) {
    return apologize()
  }

  format = Format.all.first_where(it => MediaRecorder.is_type_supported(it.mime_type))
    else return apologize()
  context = AudioContext()
  var speaker = Speaker(context, is_aloud: listening.is_on)
  painter = Painter(film_scale)
  @monitor = painter.canvas
  stream = painter.canvas.capture_stream(30)
  stream.add_track(speaker.soundtrack())
  recorder =
    MediaRecorder(stream, mime_type: format.mime_type, video_bits_per_second: bits_per_second)
  @progress = 0.0

  // A minute has no room for the time that slow speakers take to start.
  if is_limited { await warm_up(show, painter, speaker, context) }
  began = page_seconds()
  recorder.start()
  var ending = await perform(show, is_limited, painter, edit speaker, context)
  recorder.stop()
  if ending == :complete and is_limited and page_seconds() - began > longest_film {
    ending = :held_up
  }

  @progress = none
  if ending == :complete {
    footage = (await recorder.next_dataavailable()).data
    Files.download(File([footage], file_name(spell(show.message), format.extension)))
  } else if ending == :held_up {
    toasts.show(
      "The page was held up, and that spoiled the video. Please film it again.",
      kind: :error,
    )
  }

  await context.close()
}

type Ending = complete | canceled | held_up

fn warm_up(show: Show, painter: Painter, speaker: Speaker, context: AudioContext) {
  land = scenery.land(show.road)
  while @progress is not none and not speaker.is_ready() {
    painter.paint(land, frame_at(show, 0.0))
    await next_tick(context)
  }
}

fn perform(
  show: Show,
  is_limited: Bool,
  painter: Painter,
  edit speaker: Speaker,
  context: AudioContext,
) -> Ending {
  began = page_seconds()
  await warm_up(show, painter, speaker, context)
  land = scenery.land(show.road)
  pace = Pace(show.script.beats(), is_limited)
  var now = context.current_time, last_moved = page_seconds()
  start = if is_limited { now + lead_in } else { max(now, lead_in) }
  while @progress is not none {
    // The recorder doesn't wait for a frozen page or a stopped audio clock, so it has lost a beat.
    if page_seconds() - last_moved > longest_frame { return :held_up }
    if context.current_time > now { (now, last_moved) = (context.current_time, page_seconds()) }
    time = (now - start) / pace.seconds_per_beat()
    if time > F64(show.script.beats()) { return :complete }
    if is_limited and page_seconds() - began >= closing_time {
      // All that may be lost is the finished poster's last moments, once the last stroke has rung.
      has_rung = time > F64(final_chord_beat(show.script) + last_stroke + 1)
      return if has_rung { :complete } else { :held_up }
    }

    // The bar moves once a beat, so that the page is at rest in between.
    @progress = max(time, 0.0).floor() / F64(show.script.beats())
    speaker.follow(show, time, pace)
    painter.paint(land, frame_at(show, max(time, 0.0)))
    await next_tick(context)
  }

  :canceled
}

// A hidden tab gets no frames, and if it's silent its timers are slow, so this goes by the audio
// clock. The timer is for when that has stopped.
fn next_tick(context: AudioContext) {
  silence = ConstantSourceNode(context, offset: 0)
  silence.connect(context.destination)
  silence.start()
  silence.stop(context.current_time + 0.016)
  await race(() => { _ = await silence.next_ended() }, () => await sleep(16ms))
}

fn page_seconds() -> F64 { window.performance.now() / 1000.0 }
