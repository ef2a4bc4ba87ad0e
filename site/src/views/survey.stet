// What's drawn over the whole hill while someone is changing it.
import ../gesture
import ../picture/chalk { at, circle, from, outline, solid, stroke, through }
import ../picture/titles
import ../rules/hazards { Hazard, Kind, Spot, last_spot, percent_of }
import ../rules/hill { Hill }
import ../rules/point { Point, slate_height }
import ../studio
import ./poster { FlipBook, Marks }

pub view Survey() {
  hill = studio.show.road.hill

  if gesture.current is some(:drawing(points)) and points.size > 1 {
    <rect class="rubbed-out" width="100%" height="100%"/>
    <Marks marks={[stroke(through(points), :white, width: 10.0)]}/>
  } else {
    <Marks marks={titles.remark("Draw a new hill, or drag a sign. Then press play!")}/>
    <Marks marks={[solid(from(on_road(hill, 100), "v -110 l 70 24 l -66 24 v 62 Z"), :red)]}/>
    for spot in 0..=last_spot {
      <Marks
        marks={[solid(circle(on_road(hill, percent_of(spot)) + at(0.0, 10.0), 6.0), :yellow)]}
      />
    }
    for hazard in studio.design.hazards.all key hazard.spot { <Sign hill={hill} hazard={hazard}/> }
  }
}

fn on_road(hill: Hill, percent: Int) -> Point {
  x = hill.summit_x() * F64(percent) / 100.0
  at(x, slate_height - hill.height_at(x))
}

view Sign(hill: Hill, hazard: Hazard) {
  live spot: Spot = if gesture.current is some(:carrying(start, to)) and start == hazard.spot {
    to
  } else {
    hazard.spot
  }

  // Neighboring signs have posts of different lengths, and they hang down where the road is high or
  // the band is in the way.
  foot = on_road(hill, percent_of(@spot))
  length = 150.0 + 130.0 * F64(@spot % 2)
  hangs = foot.y < 480.0 or @spot <= 1
  head = at(foot.x, if hangs { min(foot.y + length, 935.0) } else { foot.y - length })

  <g
    class="sign"
    data-kind={hazard.kind.name}
    on.pointerdown={gesture.pick_up(event, hazard.spot)}
    on.pointermove={}
  >
    <Marks marks={[stroke(through([foot, head]), :yellow)]}/>
    <g transform="translate({head.x} {head.y})">
      <Marks marks={[outline(circle(Point {}, 56.0), :yellow, width: 5.0)]}/>
      <HazardPicture kind={hazard.kind}/>
    </g>
  </g>
}

// Centers each hazard's drawing in a square of side 100.
table fitting(kind: Kind) -> Str {
  :pothole => "scale(0.62) translate(-6 -18)"
  :dog     => "scale(0.74) translate(-4 30)"
  :cart    => "scale(0.62) translate(-16 62)"
}

pub view HazardPicture(kind: Kind) {
  <g transform={fitting(kind)} stroke-linecap="round" stroke-linejoin="round">
    <FlipBook drawing={:hazard(kind)} page={0}/>
  </g>
}
