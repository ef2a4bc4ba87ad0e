// Turns what someone types into glyphs. What can't be chalked is refused, and never quietly
// dropped.
import ./alphabet { Glyph, capital, glyph_for }

// With more racks than this, the letters would be too small to read on the poster.
pub const max_racks = 24
pub const max_small_print = 48

pub type Message = List<Glyph> where 1 <= it.size <= max_racks
pub type SmallPrint = List<Glyph> where it.size <= max_small_print

pub type Refusal = empty | too_long(extra: Int) | unknown(Char)

pub fn read_message(typed: Str) -> Message {
  claim if succeeds { letters_of(result) == letters_typed(typed.chars.list()) }
  claim if can_be_chalked(typed.chars.list(), 24)
      and not letters_typed(typed.chars.list()).is_empty() {
    succeeds
  }

  glyphs = read_glyphs(typed.chars.list())
  if glyphs.is_empty() { fail Refusal.empty }
  if glyphs.size > max_racks { fail Refusal.too_long(glyphs.size - max_racks) }
  glyphs
}

pub fn read_small_print(typed: Str) -> SmallPrint {
  claim if succeeds { letters_of(result) == letters_typed(typed.chars.list()) }
  claim if can_be_chalked(typed.chars.list(), 48) { succeeds }

  glyphs = read_glyphs(typed.chars.list())
  if glyphs.size > max_small_print { fail Refusal.too_long(glyphs.size - max_small_print) }
  glyphs
}

// Leaves one space between words, and none at either end.
fn read_glyphs(typed: [Char]) -> List<Glyph> {
  claim fails == typed.any(c => glyph_for(c) is none)
  claim if succeeds {
    letters_of(result) == letters_typed(typed) and result.size <= typed.size
  }

  var glyphs = List<Glyph>(), is_after_space = false
  for c in typed {
    glyph = glyph_for(c) else fail Refusal.unknown(c)
    if glyph != :space {
      if is_after_space and not glyphs.is_empty() { glyphs.push(:space) }
      glyphs.push(glyph)
    }

    is_after_space = glyph == :space
  }

  glyphs
}

spec fn can_be_chalked(typed: [Char], room: Int) -> Bool {
  typed.size <= room and typed.all(c => glyph_for(c) is not none)
}

spec fn letters_of(glyphs: [Glyph]) -> [Char] {
  glyphs.map(glyph => glyph.symbol).filter(c => c != ' ')
}

spec fn letters_typed(typed: [Char]) -> [Char] { typed.map(capital).filter(c => c != ' ') }

// Whether a band could spell this out.
pub spec fn can_be_carried(spelling: [u8]) -> Bool {
  1 <= spelling.size <= max_racks and spelling.all(letter => glyph_for(Char(letter)) is not none)
}
