// Records the show as a video with its sound. A browser can only do that as the show plays.
import browser
import widgets/toasts
import ../listening
import ../picture/chalk { Mark }
import ../picture/frame { frame_at }
import ../picture/scenery
import ../rules/alphabet { spell }
import ../rules/pace { may_be_saved }
import ../rules/show { Show }
import ../sound/speaker { Speaker }
import ./downloads { apologize, file_name }
import ./painter { Painter }
import ./schedule { Ending, Schedule }

const film_scale = 0.8
const bits_per_second = 6_000_000

// The first that the browser supports is used, and phones are happiest with the first.
table Format | mime_type: Str                    | extension: Str {
  h264       | "video/mp4;codecs=avc1,mp4a.40.2" | "mp4"
  vp9        | "video/webm;codecs=vp9,opus"      | "webm"
  webm       | "video/webm"                      | "webm"
  mp4        | "video/mp4"                       | "mp4"
}

// How much has been filmed, from 0 to 1. It's none unless a film is being made.
pub var progress: F64? = none

var monitor: HTMLCanvasElement? = none

pub fn show_monitor(holder: HTMLElement) {
  if @monitor is some(canvas) { holder.append_child(canvas) }
}

pub fn cancel() { @progress = none }

pub action record(show: Show, is_limited: Bool) {
  skip if running

  require may_be_saved(show.script.beats(), is_limited)

  if not (window.supports("MediaRecorder") and window.supports("AudioContext")) {
    return apologize()
  }

  format = Format.all.first_where(it => MediaRecorder.is_type_supported(it.mime_type))
    else return apologize()
  var rig = Rig(show, format)
  @monitor = rig.painter.canvas
  @progress = 0.0
  schedule = await rig.start(is_limited)
  stopped_as = await rig.perform(schedule)
  rig.recorder.stop()
  ending = schedule.final_ending(stopped_as, page_seconds())
  @progress = none
  if ending == :complete {
    footage = (await rig.recorder.next_dataavailable()).data
    Files.download(File([footage], file_name(spell(show.message), format.extension)))
  } else if ending == :held_up {
    toasts.show(
      "The page was held up, and that spoiled the video. Please film it again.",
      kind: :error,
    )
  }

  await rig.context.close()
}

// The recorder takes its picture from the painter, and its sound from the speaker.
type Rig {
  show: Show,
  land: List<Mark>,
  painter: Painter,
  context: AudioContext,
  speaker: Speaker,
  recorder: MediaRecorder,
}

fn Rig.new(show: Show, format: Format) -> Rig {
  context = AudioContext()
  speaker = Speaker(context, is_aloud: listening.is_on)
  painter = Painter(film_scale)
  stream = painter.canvas.capture_stream(30)
  stream.add_track(speaker.soundtrack())
  recorder =
    MediaRecorder(stream, mime_type: format.mime_type, video_bits_per_second: bits_per_second)
  Rig { show, land: scenery.land(show.road), painter, context, speaker, recorder }
}

// Starts the recorder, and waits for the speakers. A minute has no room for the time that slow ones
// take, so then the wait comes first.
fn Rig.start(self, is_limited: Bool) -> Schedule {
  if is_limited {
    await @warm_up()
    began = page_seconds()
    @recorder.start()
    Schedule(@show.script, @context.current_time, began)
  } else {
    @recorder.start()
    await @warm_up()
    Schedule(@show.script, @context.current_time, none)
  }
}

fn Rig.warm_up(self) {
  while film.progress is not none and not @speaker.is_ready() {
    @painter.paint(@land, frame_at(@show, 0.0))
    await next_tick(@context)
  }
}

// Plays the show until the schedule stops it, or someone cancels.
fn Rig.perform(edit self, schedule: Schedule) -> Ending {
  var now = @context.current_time, last_moved = page_seconds()
  while film.progress is not none {
    stall = page_seconds() - last_moved
    if @context.current_time > now { (now, last_moved) = (@context.current_time, page_seconds()) }
    time = schedule.time_at(now)
    if schedule.ending_at(time, page_seconds(), stall) is some(ending) { return ending }

    // The bar moves once a beat, so that the page is at rest in between.
    film.progress = max(time, 0.0).floor() / F64(@show.script.beats())
    @speaker.follow(@show, time, schedule.pace)
    @painter.paint(@land, frame_at(@show, max(time, 0.0)))
    await next_tick(@context)
  }

  :canceled
}

// A hidden tab gets no frames, and if it's silent its timers are slow, so this goes by the audio
// clock. The timer is for when that has stopped.
fn next_tick(context: AudioContext) {
  silence = ConstantSourceNode(context, offset: 0)
  silence.connect(context.destination)
  silence.start()
  silence.stop(context.current_time + 0.016)
  await race(() => { _ = await silence.next_ended() }, () => await sleep(16ms))
}

fn page_seconds() -> F64 { window.performance.now() / 1000.0 }
