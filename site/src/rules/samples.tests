// Shows for other tests to use.
import ./alphabet { Glyph }
import ./design { Design, first_design }
import ./hazards { Hazard, Hazards }
import ./hill { Preset, post_count }
import ./message { max_racks, read_message }
import ./show { Show }

pub fn show_of(message: Str, hill: Preset = :laventille, hazards: [Hazard] = []) -> Show {
  Show(Design {
    ..first_design(),
    message: read_message(message),
    sketch: hill.sketch(),
    hazards: road_with(hazards),
  })
}

// The first poster, with its dog and its cart, and another announcement.
pub fn poster_saying(message: Str) -> Design {
  Design { ..first_design(), message: read_message(message) }
}

// A show from generated parts. The heights repeat across the slate, which makes for brutal hills.
pub fn any_show(glyphs: [Glyph], heights: [u8], hazards: [Hazard]) -> Show {
  var message: List<Glyph> = [Glyph.w] + glyphs
  message.truncate(max_racks)
  sketch = List.filled_by(post_count, post => {
    if heights.is_empty() { u16(0) } else { u16(heights[post / 3 % heights.size]) * 4 }
  })

  Show(Design { message, small_print: [], sketch, hazards: road_with(hazards) })
}

fn road_with(all: [Hazard]) -> Hazards {
  var hazards = Hazards()
  for hazard in all { hazards.put(hazard) }
  hazards
}
