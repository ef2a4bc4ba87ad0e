// One picture of a show.
import ../rules/instant { instant_at }
import ../rules/show { Show }
import ./band
import ./camera { Camera }
import ./figure { Figure, pages_per_beat }
import ./roadside

pub data Frame { camera: Camera, page: Int, figures: List<Figure> }

pub fn frame_at(show: Show, time: F64) -> Frame {
  instant = instant_at(show.script, time)
  var figures = List<Figure>()
  for slot in 0..show.message.size { figures.append(band.rack_figures(show, instant, slot)) }
  for hazard in show.hazards.all { figures.append(roadside.hazard_figures(show.road, hazard)) }
  figures.append(band.helpers(show, instant))
  figures.append(roadside.flying_luggage(show, instant))
  figures.sort_by(figure => figure.depth)
  Frame {
    camera: camera.following(show, instant),
    page: (time * F64(pages_per_beat)).floor().to_int_clamped() % pages_per_beat,
    figures,
  }
}
