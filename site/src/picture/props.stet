// Drawings of the hazards and the luggage. A hazard's origin is on the ground below its middle.
import math { tau }
import ../rules/hazards
import ./chalk { Chalk, Mark, at, circle, from, outline, oval, solid, stroke }

pub type Luggage = cooler | umbrella | suitcase | melon | chair | doubles

pub fn hazard(kind: hazards.Kind, phase: F64) -> List<Mark> {
  match kind {
    :pothole => pothole()
    :dog => dog(phase)
    :cart => cart(phase)
  }
}

fn pothole() -> List<Mark> {
  [
    outline(
      "M -62 8 l 16 -14 l 28 -3 l 22 -5 l 36 6 l 22 16 l -12 16 l -34 9 l -28 -3 l -36 -4 Z",
      :white,
      width: 3.5,
    ),
    solid(oval(at(0.0, 16.0), 38.0, 8.0), :blue, opacity: 0.55),
    stroke(
      "M -48 26 l -12 12 l 8 9 M 16 33 l 6 14 l -7 10 M 62 8 l 17 5 l 6 12",
      :dust,
      width: 2.5,
    ),
  ]
}

// The dog sleeps through everything, though its tail keeps time.
fn dog(phase: F64) -> List<Mark> {
  wag = 7.0 * (phase * tau).cos()
  [
    stroke(from(at(42.0, -9.0), "q 18 2 24 {(-12.0 + wag).round()}"), :ginger, width: 6.0),
    solid("M -20 0 C -26 -40 44 -52 46 -8 Q 46 0 36 0 Z", :ginger),
    solid(oval(at(16.0, -26.0), 11.0, 7.0), :white),
    stroke("M 38 -16 q -16 -4 -16 12 h -10", :cocoa),
    stroke("M -20 -2 h -36", :white, width: 6.0),
    solid(circle(at(-28.0, -20.0), 14.0) + oval(at(-43.0, -14.0), 13.0, 7.5), :ginger),
    solid("M -26 -34 q 16 -2 14 22 q -14 2 -14 -22 Z", :cocoa),
    stroke("M -39 -23 q 4 4 8 0 M -55 -16 h 2", :slate, width: 2.5),
    stroke("M -46 -52 h 8 l -8 9 h 8 M -32 -74 h 12 l -12 13 h 12", :blue, width: 2.5),
  ]
}

fn cart(phase: F64) -> List<Mark> {
  curl = (5.0 * (phase * tau).sin()).round()
  steam = "q {curl} -6 0 -11 t 0 -11"
  [
    stroke("M 22 -48 V -118 M 44 -40 l 18 -8 M 36 -16 V 0", :white),
    solid("M -36 -96 Q 22 -146 80 -96 Z", :red),
    solid("M 6 -96 Q 10 -116 22 -121 Q 34 -116 38 -96 Z", :white),
    solid("M -44 -48 h 88 v 32 h -88 Z", :yellow),
    stroke("M 2 -44 v 24 m 16 0 v -24 m 16 0 v 24", :red, width: 6.0),
    outline(circle(at(-22.0, -15.0), 15.0) + "M -37 -15 h 30 m -15 -15 v 30", :white, width: 3.0),
    solid("M -36 -51 v -13 h 24 v 13 Z", :steel),
    solid(oval(at(4.0, -55.0), 9.0, 4.0), :orange),
    stroke(from(at(-30.0, -69.0), steam) + from(at(-19.0, -69.0), steam), :white, width: 2.0),
  ]
}

// Each piece is drawn about its middle, so that it can tumble.
pub fn luggage(piece: Luggage) -> List<Mark> {
  match piece {
    :cooler => [
      solid("M -16 -7 h 32 v 19 h -32 Z", :blue),
      stroke("M -17 -10 h 34", :white, width: 6.0),
    ]
    :umbrella => [
      stroke("M 0 -4 v 20 q -5 7 -9 0", :white),
      solid("M -20 -2 a 20 16 0 0 1 40 0 Z", :pink),
    ]
    :suitcase => [
      solid("M -18 -10 h 36 v 23 h -36 Z", :orange),
      stroke("M -9 13 v -29 h 18 v 29", :white, width: 2.0),
    ]
    :melon => [
      solid(oval(at(0.0, 0.0), 17.0, 13.0), :green),
      stroke("M -15 0 q 15 -12 30 0 q -15 12 -30 0", :earth, width: 2.0),
    ]
    :chair => [stroke("M -14 -18 L 10 17 M -10 17 L 10 1 H -2", :lilac, width: 4.5)]
    :doubles => [
      solid("M -10 0 l -7 -6 v 12 Z M 10 0 l 7 -6 v 12 Z", :white),
      solid(oval(at(0.0, 0.0), 10.0, 7.0), :yellow),
    ]
  }
}
