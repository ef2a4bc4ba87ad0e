// Writes in the band's own alphabet, so that a saved poster needs no font.
import math
import ../rules/alphabet { Glyph, glyph_for, glyph_width }
import ../rules/point { Point }
import ./chalk { at, pair, scatter }

// This is for the page's own words, and not for what someone types.
pub fn glyphs_of(text: Str) -> List<Glyph> {
  text.chars.list().map(c => glyph_for(c) else panic("the page's words keep to the alphabet"))
}

// A glyph's strokes at some scale, with the top left corner of its box at `corner`.
pub fn glyph_path(glyph: Glyph, corner: Point, scale: F64) -> Text {
  var path = "", x: F64? = none
  for word in glyph.strokes.words() {
    match (word.to_float(), x.take()) {
      (none, _) => path.add("{word} ")
      (some(number), none) => x = number
      (some(y), some(held)) => path.add("{pair(corner + at(held, y) * scale)} ")
    }
  }

  path
}

const letter_gap = 26.0

// How much of its box a glyph fills, about its middle.
fn width_of(glyph: Glyph) -> F64 {
  match glyph {
    :m | :w => 76.0
    :i | :one | :dash | :slash => 42.0
    :space => 34.0
    :bang | :stop | :comma | :apostrophe | :colon => 6.0
    else => 62.0
  }
}

// The width of a row of glyphs at their full size.
pub fn row_width(row: [Glyph]) -> F64 {
  math.sum_of(row, glyph => width_of(glyph) + letter_gap) - letter_gap
}

pub fn row_path(row: [Glyph], corner: Point, scale: F64) -> Text {
  var path = "", x = 0.0
  for i, glyph in row {
    // No hand keeps quite to the line.
    offset = at(x - (glyph_width - width_of(glyph)) / 2.0, 9.0 * scatter(i, Int(glyph)))
    path.add(glyph_path(glyph, corner + offset * scale, scale))
    x += width_of(glyph) + letter_gap
  }

  path
}

// Breaks text that's longer than `max_row` into two rows, near its middle and after a sentence if
// it can.
pub fn rows_of(text: [Glyph], max_row: Int) -> List<List<Glyph>> {
  spaces = List.filled_by(text.size, i => Int(i)).filter(i => i > 0 and text[i] == :space)
  best = spaces.min_by(i => {
    (2 * i - text.size).abs() - (if text[i - 1] is :stop | :bang | :query { 14 } else { 0 })
  })

  if text.size > max_row and best is some(cut) { [text[..cut], text[cut + 1..]] } else { [text] }
}
