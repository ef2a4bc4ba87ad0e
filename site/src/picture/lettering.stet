// Writes in the band's own alphabet, so that a saved poster needs no font.
import ../rules/alphabet { Glyph }
import ../rules/point { Point }
import ./chalk { at, pair }

// A glyph's strokes at some scale, with the top left corner of its box at `corner`.
pub fn glyph_path(glyph: Glyph, corner: Point, scale: F64) -> Text {
  var path = "", x: F64? = none
  for word in glyph.strokes.words() {
    match (word.to_float(), x.take()) {
      (none, _) => path.add("{word} ")
      (some(number), none) => x = number
      (some(y), some(held)) => path.add("{pair(corner + at(held, y) * scale)} ")
    }
  }

  path
}
