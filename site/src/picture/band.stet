// Stands each rack on the road, with its letter, its player and its supporters.
import ../rules/formation { whole }
import ../rules/hazards { percent_of }
import ../rules/instant { Instant, caught, eased, instant_at, swerve }
import ../rules/order { Move }
import ../rules/road { Road, slot_width }
import ../rules/show { Show }
import ./antics { Antic, antic_of }
import ./chalk { Chalk, at, bright }
import ./figure { Figure, Layer, Part, figures_of }
import ./people { Effort }
import ./pose { Pose }
import ./racks { letter_center, rack_height, wheel_radius }

// The near lane is far enough out for a letter there to pass clear below the others.
pub const lane_width = 180.0

// How far a supporter's shoulder is from the middle of the rack, and from the next supporter's.
const shoulder_reach = 38.0
const queue_gap = 27.0

// The pose of something that's standing on the road.
pub fn standing(road: Road, x: F64, out: F64) -> Pose {
  Pose { at: road.point(x, out), rise: road.rise_at(x), lean: road.lean_at(x) }
}

fn distance_out(instant: Instant, slot: Size) -> F64 {
  F64(instant.place_of(slot).out) / F64(whole) * lane_width
}

// The pose of something that floats just above a rack's letter.
pub fn overhead(road: Road, instant: Instant, slot: Size) -> Pose {
  standing(road, instant.x_of(slot), distance_out(instant, slot)).carrying(at(0.0, -rack_height))
}

pub fn rack_figures(show: Show, instant: Instant, slot: Size) -> List<Figure> {
  rack = instant.scene.order.racks[slot]
  glyph = show.message[rack]
  antic = antic_of(glyph.temper, instant, slot)
  x = instant.x_of(slot)
  out = distance_out(instant, slot)
  ground = standing(show.road, x, max(out, pothole_depth(show, x)) + antic.drift)
  pose = Pose { ..ground, turn: antic.tilt, stretch: at(1.0, 1.0 + antic.stretch) }
  var parts = chassis(rack, glyph == :space, pose, x)
  parts.push((:supporter(rack + 1, effort(instant)), pose.carrying(at(-shoulder_reach, 8.0))))
  figures = figures_of(if out > 0.0 { Layer.near_lane } else { Layer.far_lane }, rack, parts)
  if glyph == :space { return figures }
  letter: Part =
    (:letter(glyph, letter_chalk(instant, slot)), pose.carrying(letter_center, turn: antic.spin))
  figures + figures_of(:letters, rack, [letter])
}

fn chassis(rack: Int, is_luggage: Bool, pose: Pose, x: F64) -> List<Part> {
  var parts: List<Part> = [(if is_luggage { :trolley } else { :frame(rack) }, pose)]
  if not is_luggage { parts.push((:player(rack + 3), pose)) }
  turn = (x / wheel_radius).to_degrees()
  for axle in [-25.0, 25.0] {
    parts.push((:wheel, pose.carrying(at(axle, -wheel_radius), turn: turn)))
  }

  parts
}

fn pothole_depth(show: Show, x: F64) -> F64 {
  var depth = 0.0
  for hazard in show.hazards.all {
    distance = (x - F64(show.road.x_at(percent_of(hazard.spot)))).abs()
    if hazard.kind == :pothole { depth += 12.0 * (1.0 - eased(distance, 15.0, 55.0)) }
  }

  depth
}

// While the poster says an unfortunate word, the letters that aren't in it go pale.
fn letter_chalk(instant: Instant, slot: Size) -> Chalk {
  own = bright(instant.scene.order.racks[slot])
  pick = instant.scene.act.pick() else return own
  if pick.slot <= slot < pick.slot + pick.word.size { own } else { :dust }
}

fn effort(instant: Instant) -> Effort {
  match instant.scene.act {
    :final_chord => :cheering
    :roll(_) | :lull(:trouble(_, _)) => :holding
    :haul(_) | :lull(_) => :pushing
  }
}

// The helpers who join a runner's own supporter, to stop it or to haul it home.
pub fn helpers(show: Show, instant: Instant) -> List<Figure> {
  move = instant.scene.move() else return []
  (x, facing) = helpers_place(instant, move)
  opacity = eased(instant.progress, 0.06, swerve) - eased(instant.progress, 1.0 - swerve, 0.96)
  parts = List.filled_by(show.glyph_in(instant.scene.order, move.from).temper.catchers - 1, i => {
    // Behind a rack, they queue up after its own supporter.
    place_in_queue = F64(if facing > 0.0 { i + 1 } else { i })
    ground = standing(
      show.road,
      x - facing * (shoulder_reach + queue_gap * place_in_queue),
      lane_width + 8.0,
    )
    helper: Part =
      (:supporter(i * 5 + 2, effort(instant)), Pose { ..ground, stretch: at(facing, 1.0), opacity })
    helper
  })

  figures_of(:near_lane, show.message.size, parts)
}

// Returns where the helpers expect the runner's middle to be, and 1 or -1 for the way that they
// face. To stop a rack, they wait by its new slot and are shoved along when it arrives.
fn helpers_place(instant: Instant, move: Move) -> (F64, F64) {
  runner = instant.x_of(move.from)
  if instant.scene.act is :haul(_) {
    return (runner, if move.to < move.from { -1.0 } else { 1.0 })
  }

  waiting = instant.position() + F64(move.to * slot_width)
  if move.to > move.from { (max(runner, waiting), -1.0) } else { (min(runner, waiting), 1.0) }
}
