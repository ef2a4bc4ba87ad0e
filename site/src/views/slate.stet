// The slate, in its wooden frame.
import ../picture/frame { frame_at }
import ../picture/scenery
import ../playback
import ../rules/instant { instant_at }
import ../rules/point { slate_height, slate_width }
import ../studio
import ./poster { Poster }

pub view Slate() {
  live land = scenery.land(studio.show.road)
  live reading = studio.show.says(instant_at(studio.show.script, playback.time).scene.line)

  <div class="frame">
    <svg
      class="slate"
      viewBox="0 0 {slate_width} {slate_height}"
      role="img"
      aria-label="A steelband on a hill, spelling {@reading}"
      stroke-linecap="round"
      stroke-linejoin="round"
    >
      <Poster land={@land} frame={frame_at(studio.show, playback.time)}/>
    </svg>
  </div>
}
