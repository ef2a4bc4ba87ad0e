// What the pointer is doing on the slate. Nothing changes until it's lifted, so a gesture that's
// interrupted leaves the poster as it was.
import widgets/toasts
import ./playback
import ./rules/hazards { Spot, nearest_spot }
import ./rules/hill { is_turned_round, sketch_of }
import ./rules/point { Point, slate_width }
import ./studio

pub type Gesture = drawing(stroke: List<Point>) | carrying(from: Spot, to: Spot)

// A press that moves less than this is a click, and doesn't interrupt the show.
const least_stroke = 20.0

pub var current: Gesture? = none
var pointer_id = 0

pub fn start_drawing(event: PointerEvent) { start(event, :drawing([on_slate(event)])) }
pub fn pick_up(event: PointerEvent, spot: Spot) { start(event, :carrying(spot, spot)) }

fn start(event: PointerEvent, gesture: Gesture) {
  if event.button != 0 or @current is not none { return }
  @current = gesture
  @pointer_id = event.id
}

pub fn follow(event: PointerEvent) {
  if event.id != @pointer_id { return }
  point = on_slate(event)
  match @current {
    some(:drawing(stroke)) => {
      if stroke.size == 1 and (point.x - stroke[0].x).abs() < least_stroke { return }
      @current = :drawing(stroke + [point])
      playback.survey()
    }
    some(:carrying(from, _)) => {
      @current = :carrying(from, nearest_spot(100.0 * point.x / studio.show.road.hill.summit_x()))
    }
    none => return
  }
}

pub fn finish(event: PointerEvent) {
  if event.id != @pointer_id { return }
  match @current.take() {
    some(:drawing(stroke)) => if stroke.size > 1 { keep_hill(stroke) }
    some(:carrying(from, to)) => {
      index = studio.design.hazards.all.find_where(hazard => hazard.spot == from) else return
      studio.move_hazard(index, to)
    }
    none => return
  }
}

pub fn cancel() { @current = none }

fn keep_hill(stroke: [Point]) {
  sketch = sketch_of(stroke) else {
    toasts.show("That's only a bump. Draw right across the slate.")
    return
  }

  if is_turned_round(sketch) {
    toasts.show("The band climbs the way it reads, so it's taking your hill from the other side.")
  }

  studio.draw_hill(sketch)
}

fn on_slate(event: PointerEvent) -> Point {
  Point { x: event.x, y: event.y } * (slate_width / event.width)
}
