// The parts of a rack. Its origin is on the road, midway between its wheels.
import math { tau }
import ../rules/alphabet { Glyph, glyph_height, glyph_width }
import ../rules/point { Point }
import ./chalk { Chalk, Mark, at, circle, from, outline, oval, polygon, solid, stroke, through }
import ./lettering { glyph_path }

pub const rack_height = 250.0
pub const wheel_radius = 12.0
pub const letter_center = Point { y: -168.0 }
pub const letter_weight = 14.0

// The letter, about its own center. Its pan hangs behind its strokes, and never over them.
pub fn letter(glyph: Glyph, chalk: Chalk, phase: F64) -> List<Mark> {
  corner = at(glyph_width, glyph_height) * -0.5
  path = glyph_path(glyph, corner, 1.0)
  var marks: List<Mark> = [stroke(path, :slate, width: letter_weight + 4.0)]
  if glyph.hook is some((x, y)) {
    hook = corner + at(F64(x), F64(y))

    // A letter that's open at the top needs a wire to hang its pan from.
    if glyph is :u | :v | :w {
      marks.push(stroke(from(hook, "m -32 -2 l 32 2 l 32 -2"), :dust, width: 1.6))
    }

    if glyph is :l | :bang { marks.push(stroke(from(hook, "h -24"), :dust, width: 2.0)) }
    marks.append(hanging_pan(hook, hook + at(1.5 * (phase * tau).sin(), 27.0), 10.0, 7.0))
  }

  marks + [
    stroke(path, chalk, width: letter_weight),
    stroke(glyph_path(glyph, corner - at(2.0, 2.0), 1.0), :white, opacity: 0.55),
  ]
}

// A pan is the sunken end of an oil drum, and the longer its skirt, the lower it sounds.
fn hanging_pan(hook: Point, center: Point, radius: F64, skirt: F64) -> List<Mark> {
  (left, right) = (center - at(radius, 0.0), center + at(radius, 0.0))
  [
    stroke(through([left, hook, right]), :dust, width: 1.2),
    solid(from(left, "v {skirt} q {radius} {radius * 0.75} {2.0 * radius} 0 v {-skirt} Z"), :steel),
    outline(oval(center, radius, radius * 0.375), :white, width: 1.8),
    stroke(from(center, "m {-radius / 2.0} 0 h 1 m {radius - 2.0} 0 h 1"), :steel, width: 2.0),
  ]
}

// The legs on which a letter stands, with the deck and the player's own pan.
pub fn frame(chalk: Chalk, skirt: F64, phase: F64) -> List<Mark> {
  [
    stroke("M -34 -24 L -34 -100 M 34 -24 L 34 -100 M -39 -98 H 39", chalk),
    stroke("M -39 -24 H 39", chalk, width: 5.0),
  ] + hanging_pan(at(14.0, -98.0), at(14.0 + (phase * tau).sin(), -55.0), 15.0, skirt)
}

pub fn wheel() -> List<Mark> {
  [
    outline(circle(Point {}, wheel_radius), :white, width: 3.0),
    stroke("M -11 0 H 11 M 0 -11 V 11", :dust, width: 1.8),
  ]
}

// A space between words is a trolley of luggage, which flies the flag of Trinidad and Tobago.
pub fn trolley(phase: F64) -> List<Mark> {
  wave = 2.5 * (phase * tau).sin()
  (hoist, fly) = (at(30.0, -116.0), at(-4.0, -116.0 + wave))
  [
    stroke("M -39 -24 H 39 M -34 -24 V -62 M 30 -24 V -118", :dust),
    solid(polygon([hoist, fly, fly + at(0.0, 21.0), hoist + at(0.0, 21.0)]), :red),
    stroke(through([hoist + at(-6.0, 4.0), fly + at(6.0, 17.0)]), :white, width: 9.0),
    stroke(through([hoist + at(-4.0, 3.0), fly + at(4.0, 18.0)]), :slate, width: 5.5),
    outline("M -28 -27 v -24 h 50 v 24 Z M -28 -44 h 50 M -6 -40 h 6", :blue),
    outline(
      from(at(-22.0, -54.0 - wave.abs()), "v -17 h 38 v 17 Z m 9 0 v -17 m 20 0 v 17"),
      :orange,
    ),
    solid(oval(at(-4.0 + wave, -80.0 - wave.abs()), 10.0, 7.0), :green),
  ]
}
