// One picture of a show.
import ../rules/commentary
import ../rules/instant { Instant, eased, instant_at }
import ../rules/score { soloist }
import ../rules/show { Show }
import ./band
import ./camera { Camera }
import ./chalk { at }
import ./figure { Figure, Part, figures_of, pages_per_beat }
import ./pose { Pose }
import ./roadside
import ./titles { banner_pose }

// `figures` are seen through the camera. `titles` are fixed to the slate, in front of the figures.
pub data Frame { camera: Camera, page: Int, titles: List<Figure>, figures: List<Figure> }

pub fn frame_at(show: Show, time: F64) -> Frame {
  instant = instant_at(show.script, time)
  var figures = band.helpers(show, instant) + roadside.flying_luggage(show, instant)
  for slot in 0..show.message.size { figures.append(band.rack_figures(show, instant, slot)) }
  for hazard in show.hazards.all {
    figures.append(roadside.hazard_figures(show, instant, hazard))
  }

  figures.append(music(show, instant) + confetti(show, instant))
  figures.sort_by(figure => figure.depth)
  Frame {
    camera: camera.following(show, instant),
    page: (time * F64(pages_per_beat)).floor().to_int_clamped() % pages_per_beat,
    titles: figures_of(:sky, 0, titles_at(show, instant)),
    figures,
  }
}

fn titles_at(show: Show, instant: Instant) -> List<Part> {
  if instant.scene.act == :final_chord {
    offstage = at(0.0, 1.0 - eased(instant.progress, -0.1, 0.15))
    [
      (:bunting, Pose { at: offstage * -140.0 }),
      (:billing(show.small_print), banner_pose(show.message.size).carrying(offstage * 60.0)),
    ]
  } else {
    [
      (:remark(commentary.remark(show, instant.index)), Pose {}),
      (:footnote(show.small_print), Pose {}),
    ]
  }
}

// Notes rise from the rack whose phrase is sounding.
fn music(show: Show, instant: Instant) -> List<Figure> {
  rack = soloist(show.script, instant.time.floor().to_int_clamped(0, 1_000_000)) else return []
  slot = instant.scene.order.racks.find(rack) else panic("no rack is ever lost")
  if show.message[rack] == :space { return [] }
  phase = instant.time.floor_mod(1.0)
  pose = band.overhead(show.road, instant, slot).carrying(at(0.0, -14.0 - 26.0 * phase))
  figures_of(:sky, rack, [(:quavers(rack), pose)])
}

fn confetti(show: Show, instant: Instant) -> List<Figure> {
  if instant.scene.act != :final_chord { return [] }
  burst = 0.1 + 0.9 * eased(instant.progress, 0.0, 0.15)
  parts = List.filled_by(show.message.size, slot => {
    scraps: Part = (
      :confetti(slot),
      Pose { ..band.overhead(show.road, instant, slot), stretch: at(burst, burst) },
    )
    scraps
  })

  figures_of(:sky, 0, parts)
}
