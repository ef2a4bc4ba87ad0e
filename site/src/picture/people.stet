// Players and supporters, who face right. `phase` goes from 0 to 1 through each beat.
import math { tau }
import ../rules/point { Point }
import ./chalk { Chalk, Mark, at, bright, circle, from, solid, stroke, through }

pub type Effort = pushing | holding | cheering

// A player is drawn from the beat alone, so nothing that happens to the rack can interrupt them.
pub fn player(look: Int, phase: F64) -> List<Mark> {
  dip = 2.0 * (phase * tau).cos()
  (hip, shoulder) = (at(-19.0, -47.0 + dip), at(-16.0, -67.0 + dip))
  legs = through([at(-25.0, -27.0), hip, at(-13.0 + dip, -37.0), at(-14.0, -27.0)])
  var marks = body(look, legs, hip, shoulder)
  for side in [-1.0, 1.0] {
    swing = side * (2.0 * phase * tau).cos()
    hand = at(-1.0 + 2.0 * side, -68.0 + 4.0 * swing)
    marks.push(stroke(through([shoulder, at(-9.0, -60.0 + dip), hand]), skin(look), width: 3.5))
    marks.push(stroke(through([hand, hand + at(13.0, 9.0 * swing - 1.0)]), :white, width: 2.0))
  }

  marks
}

// A supporter's shoulder is above the origin, where the rack's leg is.
pub fn supporter(look: Int, effort: Effort, phase: F64) -> List<Mark> {
  swing = (phase * tau).cos()
  match effort {
    :pushing => {
      lift = -5.0 * (phase * tau).sin()
      feet = [at(-27.0 + 11.0 * swing, min(-lift, 0.0)), at(-27.0 - 11.0 * swing, min(lift, 0.0))]
      leaning(look, feet, at(-20.0, -29.0 + swing.abs()), at(-5.0, -50.0))
    }
    :holding =>
      leaning(look, [at(-42.0, 0.0), at(-22.0, 0.0)], at(-22.0, -25.0 + swing), at(-5.0, -43.0))
    :cheering => cheering(look, swing)
  }
}

fn leaning(look: Int, feet: [Point], hip: Point, shoulder: Point) -> List<Mark> {
  legs =
    feet.map(foot => through([hip, (hip + foot) * 0.5 + at(5.0, 0.0), foot, foot + at(5.0, 0.0)]))
  arm = from(shoulder, "l 3 10 l 10 -7")
  body(look, legs.join(""), hip, shoulder) + [stroke(arm, skin(look), width: 3.5)]
}

fn cheering(look: Int, swing: F64) -> List<Mark> {
  hip = at(-20.0, -30.0 - 8.0 * max(swing, 0.0))
  shoulder = hip - at(0.0, 23.0)
  legs = from(hip, "m -9 30 l 9 -30 l 9 30")
  hand = shoulder + at(13.0 + 3.0 * swing, -22.0)
  arms = through([
    shoulder + at(-13.0 + 3.0 * swing, -22.0),
    shoulder + at(-12.0, -6.0),
    shoulder,
    shoulder + at(12.0, -6.0),
    hand,
  ])
  rag = from(hand, "l {-9.0 * swing.round_to(1)} -13 l 9 1 Z")
  [stroke(arms, skin(look), width: 3.5), solid(rag, :red)] + body(look, legs, hip, shoulder)
}

fn body(look: Int, legs: Str, hip: Point, shoulder: Point) -> List<Mark> {
  head = shoulder + at(0.0, -13.0)
  [
    stroke(legs, :white, width: 4.0),
    stroke(through([hip, shoulder]), bright(look), width: 11.0),
    solid(circle(head, 6.5), skin(look)),
    solid(from(head, hats[look % hats.size]), bright(look + 2)),
  ]
}

// A cap, a straw hat, a head tie and a sailor's cap.
const hats: List<Text> = [
  "m -7 -3 a 7 6 0 0 1 14 0 h 5 Z",
  "m -11 -4 h 5 l 1 -6 h 10 l 1 6 h 5 Z",
  "m 6 -4 q -8 -8 -13 2 l -6 -4 v 8 Z",
  "m -6 -4 l -3 -6 h 18 l -3 6 Z",
]

fn skin(look: Int) -> Chalk {
  if look % 3 == 1 { :ginger } else { :cocoa }
}
