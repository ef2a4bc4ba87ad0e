// The things on the poster that move.
import ../rules/alphabet { Glyph }
import ../rules/hazards
import ./chalk { Chalk, Mark, bright }
import ./people { Effort }
import ./pose { Pose }
import ./props
import ./racks
import ./titles

// A drawing is a flip book with this many pages, which goes round once on every beat.
pub const pages_per_beat = 8

pub type Drawing =
  | letter(glyph: Glyph, chalk: Chalk)
  | frame(rack: Int)
  | trolley
  | wheel
  | player(look: Int)
  | supporter(look: Int, effort: Effort)
  | hazard(hazards.Kind)
  | luggage(props.Luggage)
  | quavers(rack: Int)
  | confetti(rack: Int)
  | bunting
  | remark(Text)
  | footnote(List<Glyph>)
  | billing(List<Glyph>)

// Every page of a drawing has the same marks, and only their paths differ.
pub fn Drawing.marks(self, page: Int) -> List<Mark> {
  phase = F64(page) / F64(pages_per_beat)
  match self {
    :letter(glyph, chalk) => racks.letter(glyph, chalk, phase)
    :frame(rack) => racks.frame(bright(rack), 7.0 + F64(rack % 3) * 6.0, phase)
    :trolley => racks.trolley(phase)
    :wheel => racks.wheel()
    :player(look) => people.player(look, phase)
    :supporter(look, effort) => people.supporter(look, effort, phase)
    :hazard(kind) => props.hazard(kind, phase)
    :luggage(piece) => props.luggage(piece)
    :quavers(rack) => titles.quavers(rack)
    :confetti(rack) => titles.confetti(rack, phase)
    :bunting => titles.bunting(phase)
    :remark(text) => titles.remark(text)
    :footnote(text) => titles.footnote(text)
    :billing(text) => titles.billing(text)
  }
}

// From back to front. The letters are last, so no other figure can be drawn over one.
pub type Layer = sky | road | far_lane | near_lane | verge | luggage | letters

// Figures are drawn in order of depth. No two in a frame have the same one.
pub data Figure { key depth: Int, drawing: Drawing, pose: Pose }

pub type Part = (Drawing, Pose)

// The figures for a thing of up to 100 parts. `number` tells it from the others in its layer.
pub fn figures_of(layer: Layer, number: Int, parts: [Part]) -> List<Figure> {
  List.filled_by(parts.size, i => {
    Figure { depth: (Int(layer) * 100 + number) * 100 + i, drawing: parts[i].0, pose: parts[i].1 }
  })
}
