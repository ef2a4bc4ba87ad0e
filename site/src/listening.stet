// Whether the band can be heard. A browser allows sound only after a click, so it starts off.
import browser
import widgets/toasts
import ./playback
import ./sound/cues { longest_frame }
import ./sound/speaker { Speaker }
import ./studio

pub var is_on = false
var loudspeaker: Speaker? = none

pub fn toggle() {
  if not window.supports("AudioContext") {
    toasts.show("This browser can't make sound.", kind: :error)
    return
  }

  if @loudspeaker is none { @loudspeaker = Speaker(AudioContext()) }
  @is_on = not @is_on
  if @is_on and not playback.is_playing { strike_up() }
}

// The show waits up to a second for the speakers, or its first beat would be lost.
action strike_up() {
  restart if running

  for _ in 0..50 {
    if @loudspeaker is some(it) and it.is_ready() { break }
    await sleep(20ms)
  }

  if @is_on { playback.play() }
}

task keep_up {
  restart on @is_on, playback.is_playing, studio.design.message

  var since = playback.time
  if edit @loudspeaker is some(it) { it.hush() }
  if @is_on and playback.is_playing and copy @loudspeaker is some(it) { await it.wake() }
  while @is_on and playback.is_playing {
    _ = await Window.next_frame()

    // The row can jump back to before where the sound resumed.
    since = min(since, playback.time)

    // A frame that runs late has a stale time, which mustn't make the band stumble.
    lateness = (window.performance.now() - (playback.last_frame else continue)) / 1000.0
    time = playback.time + min(lateness, longest_frame) / studio.pace.seconds_per_beat()
    if edit @loudspeaker is some(it) { it.follow(studio.show, time, studio.pace, since: since) }
  }
}
