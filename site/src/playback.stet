// How far through the show the page is, and whether it's playing.
import ./gesture
import ./sound/cues { longest_frame }
import ./studio

// This is in beats.
pub var time = 0.0

// When `time` was last brought up to date, in milliseconds on the frames' clock. It's none in a
// pause, and just after a jump.
pub var last_frame: F64? = none
pub var is_playing = not prefers_stillness()

// Whether the show has stopped so that the whole hill can be seen and changed.
pub var is_surveying = false

pub live length = F64(studio.show.script.beats())
pub live is_over = @time >= @length

pub fn prefers_stillness() -> Bool { Window.matches_media("(prefers-reduced-motion: reduce)") }

pub fn play() {
  end_survey()
  if @is_over { @time = 0.0 }
  @is_playing = true
}

pub fn pause() {
  @is_playing = false
  @last_frame = none
}

pub fn toggle() {
  if @is_playing { pause() } else { play() }
}

pub fn jump_to(beats: F64) {
  end_survey()
  @time = beats.clamp(0.0, @length)

  // However long the next frame takes to come, it shows this time, so its beat is heard.
  @last_frame = none
}

pub fn scrub_to(beats: F64) {
  pause()
  jump_to(beats)
}

pub fn survey() {
  pause()
  @time = 0.0
  @is_surveying = true
}

fn end_survey() {
  @is_surveying = false
  gesture.cancel()
}

task advance {
  run while @is_playing

  while not @is_over {
    now = await Window.next_frame()

    // A hidden tab gets no frames, and the show takes up where it left off.
    seconds = min((now - (@last_frame else now)) / 1000.0, longest_frame)
    @last_frame = now
    @time = min(@time + seconds / studio.pace.seconds_per_beat(), @length)
  }

  pause()
}
