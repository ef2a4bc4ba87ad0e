// Places the hazards, and the luggage that flies when there's trouble.
import math { pi }
import ../rules/hazards { Hazard, percent_of }
import ../rules/instant { Instant, eased }
import ../rules/road { Road }
import ../rules/show { Show }
import ./band { standing }
import ./chalk { at }
import ./figure { Figure, Part, figures_of }
import ./pose { Pose }
import ./props { Luggage }

// The dog and the cart are beyond both lanes, so that nothing ever runs into them.
const verge = 222.0

pub fn hazard_figures(show: Show, instant: Instant, hazard: Hazard) -> List<Figure> {
  road = show.road
  x = F64(road.x_at(percent_of(hazard.spot)))
  if hazard.kind == :pothole {
    figures_of(:road, hazard.spot, [(:hazard(hazard.kind), standing(road, x, 0.0))])
  } else {
    size = if hazard.kind == :dog { 1.35 } else { 1.15 }

    // They're rubbed out as the banner goes up, or they'd be left half hidden behind it.
    has_banner = instant.scene.act == :final_chord and not show.small_print.is_empty()
    opacity = if has_banner { 1.0 - eased(instant.progress, 0.0, 0.15) } else { 1.0 }
    pose = Pose { ..standing(road, x, verge), stretch: at(size, size), opacity }
    figures_of(:verge, hazard.spot, [(:hazard(hazard.kind), pose)])
  }
}

pub fn flying_luggage(show: Show, instant: Instant) -> List<Figure> {
  :lull(:trouble(cause, slot)) = instant.scene.act else return []
  x = instant.x_of(slot)
  parts = if cause == :hazard(:cart) {
    List.filled_by(7, i => tossed_aboard(show.road, x, instant.progress * 3.0 - F64(i) / 3.0))
  } else {
    spillable: [Luggage; 5] = [:melon, :cooler, :umbrella, :suitcase, :chair]
    List.filled_by(3, i => {
      piece = spillable[(instant.index + i) % spillable.size]
      spilled(piece, show.road, x, 70.0 + 45.0 * F64(i), instant.progress * 1.4 - 0.2 * F64(i))
    })
  }

  figures_of(:luggage, 0, parts)
}

// A piece is in the air while `flight` is between 0 and 1.
fn tossed_aboard(road: Road, x: F64, flight: F64) -> Part {
  t = flight.clamp(0.0, 1.0)
  place = road.point(x, verge - 60.0 - (verge - 20.0) * t) - at(70.0, 50.0) * (t * pi).sin()
  (:luggage(:doubles), Pose { at: place, turn: 360.0 * t, opacity: fade(t) })
}

fn spilled(piece: Luggage, road: Road, x: F64, out: F64, flight: F64) -> Part {
  t = flight.clamp(0.0, 1.0)
  downhill = if road.rise_at(x) < 0.0 { 1.0 } else { -1.0 }
  bounce = 75.0 * (1.0 - 0.7 * t) * (3.0 * pi * t + 0.4).sin().abs()
  place = road.point(x + downhill * 480.0 * t, out * eased(t, 0.0, 0.4) - 14.0 - bounce)
  (:luggage(piece), Pose { at: place, turn: downhill * 720.0 * t, opacity: fade(t) })
}

fn fade(t: F64) -> F64 { eased(t, 0.0, 0.08) - eased(t, 0.88, 1.0) }
