// The parts of the poster that keep still. They're chalked faintly, so that the letters stand out.
import math { tau }
import ../rules/point { Point, slate_height, slate_width }
import ../rules/road { Road }
import ./chalk { Mark, at, bright, circle, from, pair, polygon, scatter, solid, stroke, through }

// The road's edges, measured out from the band's lane.
const far_edge = -22.0
const near_edge = 232.0

// How far the land goes on past each side of the slate, since the camera may look there.
const margin = 1600.0

// This is in the slate's units, and stays put as the camera moves.
pub fn sky() -> List<Mark> {
  sun = at(960.0, 130.0)
  rays = List.filled_by(14, i => {
    way = at((F64(i) * tau / 14.0).cos(), (F64(i) * tau / 14.0).sin())
    through([sun + way * 56.0, sun + way * (72.0 + F64(i % 2) * 14.0)])
  })

  cloud = "a 20 20 0 0 1 8 -38 a 34 34 0 0 1 62 -12 a 26 26 0 0 1 44 16 a 17 17 0 0 1 4 34 Z"
  bird = "q 9 -10 16 0 q 7 -10 16 0"
  [
    solid(circle(sun, 42.0), :yellow, opacity: 0.3),
    stroke(rays.join(""), :yellow, width: 4.0, opacity: 0.3),
    stroke(from(at(90.0, 260.0), cloud) + from(at(1420.0, 130.0), cloud), :dust, opacity: 0.22),
    stroke(from(at(560.0, 200.0), bird) + from(at(610.0, 225.0), bird), :red, opacity: 0.5),
  ]
}

// This is in the road's units.
pub fn land(road: Road) -> List<Mark> {
  xs = every_so_often(road, 24.0)
  far = xs.map(x => road.point(x, far_edge))
  near = xs.map(x => road.point(x, near_edge))
  floor = slate_height * road.scale + margin
  dashes =
    every_so_often(road, 120.0).map(x => through([road.point(x, 92.0), road.point(x + 50.0, 92.0)]))
  roadside(road)
    + [
      solid(polygon(far + near.reversed()), :asphalt),
      solid(polygon(near + [at(xs[xs.size - 1], floor), at(xs[0], floor)]), :earth),
      stroke(through(far), :dust, opacity: 0.7),
      stroke(through(near), :white, width: 6.0),
      stroke(dashes.join(""), :dust, width: 4.0, opacity: 0.3),
    ]
    + hillside(road)
}

fn every_so_often(road: Road, gap: F64) -> List<F64> {
  count = ((slate_width * road.scale + 2.0 * margin) / gap).to_int_clamped(1, 10_000)
  List.filled_by(count, i => F64(i) * gap - margin)
}

// Shading under the road's edge, with tufts of grass and flowers below it.
fn hillside(road: Road) -> List<Mark> {
  var shading = "", tufts = "", flowers = ""
  for i, x in every_so_often(road, 22.0) {
    shading.add(
      from(road.point(x, near_edge + 14.0), "l {pair(at(8.0, 22.0) * (0.6 + scatter(i, 4)))}")
    )
  }

  for i, x in every_so_often(road, 70.0) {
    spot = at(x, road.y_at(x) + near_edge + 90.0 + 620.0 * scatter(i, 5))
    tufts.add(from(spot, "l -9 -14 m 9 14 v -20 m 0 20 l 10 -14"))
    if i % 3 == 0 { flowers.add(circle(spot - at(0.0, 26.0), 5.0)) }
  }

  [
    stroke(shading, :green, opacity: 0.45),
    stroke(tufts, :green, opacity: 0.25),
    solid(flowers, :pink, opacity: 0.3),
  ]
}

// Houses and palms line the far side, apart from the summit, which is left clear for the finish.
fn roadside(road: Road) -> List<Mark> {
  var marks = List<Mark>()
  for i, x in every_so_often(road, 370.0) {
    if (x - F64(road.summit)).abs() < F64(road.summit) * 0.17 { continue }
    foot = road.point(x + 90.0 * scatter(i, 6), far_edge)
    marks.push(
      if scatter(i, 7) < 0.5 {
        stroke(palm(foot, 290.0 + 90.0 * scatter(i, 8)), :green, width: 4.0, opacity: 0.2)
      } else {
        stroke(house(foot), bright(i), width: 3.5, opacity: 0.2)
      }
    )
  }

  marks
}

fn palm(foot: Point, height: F64) -> Text {
  crown = foot + at(30.0, -height)
  tips = [
    at(-95.0, 34.0), at(-88.0, -16.0), at(-42.0, -56.0), at(46.0, -54.0), at(92.0, -10.0),
    at(88.0, 42.0),
  ]
  fronds = tips.map(tip => {
    from(
      crown,
      "q {pair(tip * 0.5 - at(0.0, 38.0))} {pair(tip)} q {pair(tip * -0.5 - at(0.0, 12.0))} {pair(tip * -1.0)}",
    )
  })

  "M {pair(foot + at(0.0, 20.0))} Q {pair(foot - at(14.0, height / 2.0))} {pair(crown)} "
    + fronds.join("")
}

// A board house on stilts, with fretwork under its eaves. The road hides the ends of the stilts.
fn house(foot: Point) -> Text {
  from(foot, "m -65 50 v -200 m 130 0 v 200 m -130 -100 h 130")
    + from(foot, "m -84 -150 l 84 -62 l 84 62 h -168" + " q 10.5 18 21 0".repeat(8))
    + from(foot, "m -44 -50 v -66 h 30 v 66 m 24 -30 v -36 h 36 v 36 h -36 m 18 0 v -36")
}
