// Chooses the part of the road that the slate shows.
import ../rules/instant { Instant, eased }
import ../rules/point { Point, slate_height, slate_width }
import ../rules/road { Road, slot_width }
import ../rules/show { Show }
import ./band { lane_width }
import ./chalk { at }
import ./clearance
import ./pose { Pose }
import ./racks { rack_height }

const max_zoom = 1.5

// `center` is the point of the road that's at the middle of the slate.
pub data Camera { center: Point, zoom: F64 }

pub fn following(show: Show, instant: Instant) -> Camera {
  // Nothing can roll away after the final chord, so the camera closes in.
  room = if instant.scene.act == :final_chord {
    1.0 - eased(instant.progress, 0.0, 0.3)
  } else {
    1.0
  }

  xs = List.filled_by(show.message.size, slot => instant.position() + F64(slot * slot_width))
  ys = xs.map(x => show.road.y_at(x))
  top = (ys.min() else 0.0) - rack_height
  bottom = (ys.max() else 0.0) + lane_width + 40.0 * room - 50.0 * (1.0 - room)
  left = show.road.point(xs[0], -100.0).x - 140.0 - 70.0 * room
  right = show.road.point(xs[xs.size - 1], -100.0).x + 130.0 + 70.0 * room

  // The commentary is at the top left and the small print at the bottom right. A band that's
  // climbing passes between them, and so can use more of the slate's height.
  stage_height = 770.0 + 180.0 * eased((ys[0] - ys[ys.size - 1]) / (right - left), 0.0, 0.3)
  zoom = min(min(slate_width / (right - left), stage_height / (bottom - top)), max_zoom)
  center = at(left + right, top + bottom) * 0.5

  // In a dip or on a sharp peak, the camera has to stand further back to keep the titles clear.
  on_the_way = clearance.on_the_way(show, xs, center, zoom)
  if room == 1.0 { return Camera { center, zoom: on_the_way } }
  at_the_top = clearance.at_the_top(show, xs, center, zoom)
  Camera { center, zoom: at_the_top + (on_the_way - at_the_top) * room }
}

// Shows the hill just where it was drawn.
pub fn whole_hill(road: Road) -> Camera {
  Camera { center: at(slate_width, slate_height) * (road.scale / 2.0), zoom: 1.0 / road.scale }
}

pub fn Camera.toward(self, other: Camera, share: F64) -> Camera {
  span = (1.0 - share) / @zoom + share / other.zoom
  Camera { center: @center + (other.center - @center) * share, zoom: 1.0 / span }
}

pub fn Camera.pose(self) -> Pose {
  Pose { at: at(slate_width, slate_height) * 0.5 - @center * @zoom, stretch: at(@zoom, @zoom) }
}
