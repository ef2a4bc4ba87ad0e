// Stands each rack on the road, with its letter, its player and its supporter.
import ../rules/formation { whole }
import ../rules/instant { Instant }
import ../rules/road { Road }
import ../rules/show { Show }
import ./chalk { at, bright }
import ./figure { Figure, Layer, Part, figures_of }
import ./people { Effort }
import ./pose { Pose }
import ./racks { letter_center, wheel_radius }

// The near lane is far enough out for a letter there to pass clear below the others.
pub const lane_width = 180.0

// The pose of something that's standing on the road.
pub fn standing(road: Road, x: F64, out: F64) -> Pose {
  Pose { at: road.point(x, out), rise: road.rise_at(x), lean: road.lean_at(x) }
}

pub fn rack_figures(show: Show, instant: Instant, slot: Size) -> List<Figure> {
  rack = instant.scene.line.racks[slot]
  glyph = show.message[rack]
  x = instant.x_of(slot)
  out = F64(instant.place_of(slot).out) / F64(whole) * lane_width
  pose = standing(show.road, x, out)
  var parts: List<Part> = if glyph == :space {
    [(:trolley, pose)]
  } else {
    [(:frame(rack), pose), (:player(rack + 3), pose)]
  }

  for axle in [-25.0, 25.0] {
    parts.push(
      (:wheel, pose.carrying(at(axle, -wheel_radius), turn: (x / wheel_radius).to_degrees()))
    )
  }

  parts.push((:supporter(rack + 1, effort(instant)), pose.carrying(at(-38.0, 8.0))))
  layer: Layer = if out > 0.0 { :near_lane } else { :far_lane }
  figures = figures_of(layer, rack, parts)
  if glyph == :space { return figures }
  figures
    + figures_of(:letters, rack, [(:letter(glyph, bright(rack)), pose.carrying(letter_center))])
}

fn effort(instant: Instant) -> Effort {
  match instant.scene.act {
    :final_chord => :cheering
    :roll(_) | :lull(:trouble(_, _)) => :holding
    :haul(_) | :lull(_) => :pushing
  }
}
