// The controls for playing the show and scrubbing through it.
import icons { Icon }
import ../listening
import ../playback
import ../studio
import ./clock { clock }

// The scrubber stops this many times in a beat.
const notches = 8.0

pub view Transport() {
  live notch = (playback.time * notches).round().to_int_clamped()

  <div class="transport">
    <button class="primary play" on.click={playback.toggle()}>
      if playback.is_playing {
        <Icon name={icons.pause}/>"Pause"
      } else if playback.is_over {
        <Icon name={icons.rotate_ccw}/>"Again"
      } else {
        <Icon name={icons.play}/>"Play"
      }
    </button>
    <input
      type="range"
      aria-label="Scrub through the show"
      aria-valuetext={clock(playback.time, studio.pace)}
      min="0"
      max={playback.length * notches}
      value={@notch}
      on.input={playback.scrub_to(F64(value) / notches)}
    />
    <span class="clock">
      "{clock(playback.time, studio.pace)} / {clock(playback.length, studio.pace)}"
    </span>
    <button class="listen" class.inviting={not listening.is_on} on.click={listening.toggle()}>
      if listening.is_on {
        <Icon name={icons.volume_x}/>"Mute"
      } else {
        <Icon name={icons.volume_2}/>"Hear the band"
      }
    </button>
  </div>
}
