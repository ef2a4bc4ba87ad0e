// Finds the zoom nearest to the one that's wanted at which the band keeps clear of the titles. `xs`
// are the places of its slots along the road, and `center` is what the camera looks at.
import ../rules/instant { overshoot_slots }
import ../rules/point { Point, slate_height, slate_width }
import ../rules/road { Road, slot_width }
import ../rules/show { Show }
import ./band { lane_width, standing }
import ./chalk { at }
import ./racks { rack_height }
import ./titles { banner_pose, billing_top, bunting_depth, footnote_corner, remark_corner }

const middle = Point { x: slate_width / 2.0, y: slate_height / 2.0 }

// However it wobbles, a letter stays this far above its lane.
const least_letter_height = 50.0
const half_letter_width = 45.0

// On the steepest road, a supporter's feet are this far below the middle of the rack.
const trailing_feet = 60.0

// The letters keep out of the commentary, and a runner's keeps out of the small print.
pub fn on_the_way(show: Show, xs: [F64], center: Point, wanted: F64) -> F64 {
  var zoom = wanted
  for top in letter_corners(show.road, xs, rack_height) {
    zoom = short_of_corner(center - top, middle - remark_corner, zoom)
  }

  overshoot = overshoot_slots * F64(slot_width)
  run = xs + [xs[0] - overshoot, xs[xs.size - 1] + overshoot]
  footnote = footnote_corner(show.small_print) - middle
  for foot in letter_corners(show.road, run, least_letter_height, out: lane_width) {
    zoom = short_of_corner(foot - center, footnote, zoom)
  }

  zoom
}

// The letters keep below the bunting, and the whole band above the banner's words.
pub fn at_the_top(show: Show, xs: [F64], center: Point, wanted: F64) -> F64 {
  var zoom = wanted
  for top in letter_corners(show.road, xs, rack_height) {
    zoom = short_of(center.y - top.y, middle.y - bunting_depth, zoom)
  }

  words = banner_pose(show.message.size).place(at(0.0, billing_top(show.small_print))).y
  for x in xs {
    zoom = short_of(show.road.y_at(x) + trailing_feet - center.y, words - middle.y, zoom)
  }

  zoom
}

fn letter_corners(road: Road, xs: [F64], height: F64, out: F64 = 0.0) -> List<Point> {
  xs.flat_map(x => {
    pose = standing(road, x, out)
    [-half_letter_width, half_letter_width].map(side => pose.place(at(side, -height)))
  })
}

// Keeps a point out of the part of the slate that's beyond `corner` in both x and y. That part is
// given a sloping side, so that the zoom doesn't jump as the point goes by.
fn short_of_corner(point: Point, corner: Point, zoom: F64) -> F64 {
  max(
    short_of(point.y, corner.y, zoom),
    short_of(point.y + point.x / 2.0, corner.y + corner.x / 2.0, zoom),
  )
}

// `length` is in the road's units, and `room` in the slate's.
fn short_of(length: F64, room: F64, zoom: F64) -> F64 {
  if length * zoom <= room { zoom } else { room / length }
}
