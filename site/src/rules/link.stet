// Writes a design as the parts of an address, so that it outlasts a reload and can be sent to a
// friend.
import ./alphabet { spell }
import ./design { Design }
import ./hazards { Hazard, Hazards, Kind, Spot }
import ./hill { Sketch }
import ./message { read_message, read_small_print }

pub data Link { say: Text, print: Text, hill: Text, road: Text }

pub fn link_to(design: Design) -> Link {
  Link {
    say: spell(design.message),
    print: spell(design.small_print),
    hill: design.sketch.map(height => "{height}").join("-"),
    road: design.hazards.all.map(hazard => "{hazard.kind.name}.{hazard.spot}").join("-"),
  }
}

// Returns none if the link has been cut short or garbled.
pub fn Link.design(self) -> Design? {
  var heights = List<u16>(), hazards = Hazards()
  for height in @hill.split('-') { heights.push(try u16.of(try height.to_int())) }
  for hazard in @road.split('-') {
    if hazard.is_empty() { continue }
    (kind, spot) = hazard.cut('.')
    hazards.put(Hazard {
      kind: try Kind.from_name(kind),
      spot: try Spot.of(try (try spot).to_int()),
    })
  }

  message = read_message(@say) catch _ { return none }
  small_print = read_small_print(@print) catch _ { return none }
  Design { message, small_print, sketch: try Sketch.of(heights), hazards }
}
