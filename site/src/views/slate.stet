// The slate, in its wooden frame.
import ../gesture
import ../picture/camera { whole_hill }
import ../picture/frame { Frame, frame_at }
import ../picture/scenery
import ../playback
import ../rules/instant { eased, instant_at }
import ../rules/point { slate_height, slate_width }
import ../rules/show { Show }
import ../studio
import ./poster { Poster }
import ./survey { Survey }

const pull_back_ms = 600.0

// How far the camera has pulled back, from 0 beside the band to 1 for the whole hill.
var distance = 0.0

task move_camera {
  restart on playback.is_surveying

  goal = if playback.is_surveying { 1.0 } else { 0.0 }
  if playback.prefers_stillness() { @distance = goal }
  var last_frame = await Window.next_frame()
  while @distance != goal {
    now = await Window.next_frame()
    step = (now - last_frame) / pull_back_ms
    last_frame = now
    @distance = goal.clamp(@distance - step, @distance + step)
  }
}

fn seen_from(show: Show, time: F64, distance: F64) -> Frame {
  var frame = frame_at(show, time)
  if distance > 0.0 {
    frame.camera = frame.camera.toward(whole_hill(show.road), eased(distance, 0.0, 1.0))
    frame.titles = []
  }

  frame
}

pub view Slate() {
  live land = scenery.land(studio.show.road)
  live reading = studio.show.says(instant_at(studio.show.script, playback.time).scene.order)

  <div class="frame" id="slate">
    <svg
      class="slate"
      class.surveying={playback.is_surveying}
      viewBox="0 0 {slate_width} {slate_height}"
      role="img"
      aria-label="A steelband on a hill, spelling {@reading}"
      stroke-linecap="round"
      stroke-linejoin="round"
      on.pointerdown={gesture.start_drawing(event)}
      on.pointermove={gesture.follow(event)}
      on.pointerup={gesture.finish(event)}
      on.pointercancel={gesture.cancel()}
    >
      <g class="scene">
        <Poster land={@land} frame={seen_from(studio.show, playback.time, @distance)}/>
      </g>
      if playback.is_surveying { <Survey/> }
    </svg>
  </div>
}
