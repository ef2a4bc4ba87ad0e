// All that someone chooses about a poster. The same design always gives the same show.
import ./hazards { Hazard, Hazards }
import ./hill { Preset, Sketch }
import ./message { Message, SmallPrint, read_message, read_small_print }

pub data Design { message: Message, small_print: SmallPrint, sketch: Sketch, hazards: Hazards }

pub fn first_design() -> Design {
  var hazards = Hazards()
  hazards.put(Hazard { kind: :dog, spot: 4 })
  hazards.put(Hazard { kind: :cart, spot: 7 })
  Design {
    message: read_message("Fete below") catch _ { panic("it's a short, plain message") },
    small_print: read_small_print("Saturday 8 pm. Follow the band!") catch _ {
      panic("it's short and plain")
    },
    sketch: Preset.laventille.sketch(),
    hazards,
  }
}
