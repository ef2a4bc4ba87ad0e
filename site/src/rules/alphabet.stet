// The band's alphabet: how each letter is chalked, and how its shape makes it misbehave.

// How a rack behaves once it's loose, and how many supporters it takes to stop it.
pub table Temper | catchers: Int {
  wheel          | 2
  rocker         | 2
  heavy          | 5
  top_heavy      | 3
  leggy          | 2
  zigzag         | 2
  sled           | 3
  pogo           | 1
  luggage        | 1
}

// A glyph is drawn in a box of this size, with y pointing down. M and W bulge out of it a little.
pub const glyph_width = 64.0
pub const glyph_height = 120.0

// `hook` is the point on the strokes from which a pan hangs. A space has no strokes, and travels as
// the luggage trolley.
pub table Glyph | symbol: Char | temper: Temper | hook: (Int, Int)? | strokes: Str {
  space         | ' '          | :luggage       | none              | ""
  a             | 'A'          | :leggy         | (32, 78)          | "M 0 120 L 32 0 L 64 120 M 12 78 L 52 78"
  b             | 'B'          | :sled          | (32, 58)          | "M 4 56 L 28 56 C 68 56 68 0 28 0 L 4 0 L 4 120 L 30 120 C 75 120 75 56 28 56"
  c             | 'C'          | :rocker        | (40, 4)           | "M 62 16 C 44 -12 0 -4 0 60 C 0 126 46 132 62 102"
  d             | 'D'          | :sled          | (29, 6)           | "M 4 0 L 4 120 L 22 120 C 78 120 78 0 22 0 L 4 0"
  e             | 'E'          | :sled          | (40, 0)           | "M 60 0 L 6 0 L 6 120 L 62 120 M 6 60 L 48 60"
  f             | 'F'          | :top_heavy     | (40, 58)          | "M 62 0 L 8 0 L 8 120 M 8 58 L 50 58"
  g             | 'G'          | :rocker        | (36, 2)           | "M 60 14 C 42 -10 0 -4 0 60 C 0 136 64 134 64 84 L 64 70 L 36 70"
  h             | 'H'          | :leggy         | (32, 58)          | "M 3 0 L 3 120 M 61 0 L 61 120 M 3 58 L 61 58"
  i             | 'I'          | :pogo          | (54, 0)           | "M 32 0 L 32 120 M 12 0 L 52 0 M 12 120 L 52 120"
  j             | 'J'          | :rocker        | (26, 0)           | "M 22 0 L 56 0 L 56 84 C 56 132 2 132 2 88"
  k             | 'K'          | :leggy         | (60, 8)           | "M 5 0 L 5 120 M 58 0 L 5 72 M 22 52 L 62 120"
  l             | 'L'          | :sled          | (32, 0)           | "M 8 0 L 8 120 L 62 120"
  m             | 'M'          | :heavy         | (32, 74)          | "M -5 120 L -1 0 L 32 74 L 65 0 L 69 120"
  n             | 'N'          | :zigzag        | (24, 72)          | "M 2 120 L 2 0 L 62 120 L 62 0"
  o             | 'O'          | :wheel         | (32, 8)           | "M 32 0 C -15 0 -15 120 32 120 C 79 120 79 0 32 0"
  p             | 'P'          | :top_heavy     | (38, 66)          | "M 6 120 L 6 0 L 28 0 C 74 0 74 68 28 68 L 6 68"
  q             | 'Q'          | :rocker        | (31, 8)           | "M 31 0 C -13 0 -13 118 31 118 C 75 118 75 0 31 0 M 36 86 L 66 122"
  r             | 'R'          | :leggy         | (31, 2)           | "M 5 120 L 5 0 L 28 0 C 72 0 72 64 28 64 L 5 64 M 30 64 L 62 120"
  s             | 'S'          | :zigzag        | (27, 58)          | "M 58 14 C 36 -16 -26 18 24 53 L 40 63 C 90 98 26 140 3 103"
  t             | 'T'          | :top_heavy     | (58, 0)           | "M -1 0 L 65 0 M 32 0 L 32 120"
  u             | 'U'          | :rocker        | (32, 4)           | "M 3 0 L 3 80 C 3 133 61 133 61 80 L 61 0"
  v             | 'V'          | :top_heavy     | (32, 2)           | "M -1 0 L 32 120 L 65 0"
  w             | 'W'          | :heavy         | (32, 0)           | "M -6 0 L 11 120 L 32 48 L 53 120 L 70 0"
  x             | 'X'          | :leggy         | (32, 72)          | "M 1 0 L 63 120 M 63 0 L 1 120"
  y             | 'Y'          | :top_heavy     | (62, 14)          | "M 0 0 L 32 62 L 64 0 M 32 62 L 32 120"
  z             | 'Z'          | :zigzag        | (14, 0)           | "M 4 0 L 60 0 L 3 120 L 62 120"
  zero          | '0'          | :rocker        | (32, 12)          | "M 32 0 C -1 0 -1 120 32 120 C 65 120 65 0 32 0"
  one           | '1'          | :pogo          | (12, 26)          | "M 12 24 L 36 0 L 36 120 M 14 120 L 56 120"
  two           | '2'          | :sled          | (26, 6)           | "M 4 20 C 20 -16 80 4 52 54 L 4 120 L 62 120"
  three         | '3'          | :rocker        | (26, 56)          | "M 6 12 C 56 -22 82 52 26 56 C 90 54 62 148 3 108"
  four          | '4'          | :top_heavy     | (18, 82)          | "M 48 120 L 48 0 L 0 82 L 64 82"
  five          | '5'          | :zigzag        | (42, -2)          | "M 58 0 L 12 0 L 7 56 C 82 26 76 152 3 110"
  six           | '6'          | :rocker        | (33, 58)          | "M 52 2 C -10 -4 -10 120 32 120 C 78 120 74 24 5 66"
  seven         | '7'          | :top_heavy     | (14, 0)           | "M 2 0 L 62 0 L 22 120"
  eight         | '8'          | :rocker        | (32, 62)          | "M 32 55 C -4 40 4 0 32 0 C 60 0 68 40 32 55 C -10 72 -4 120 32 120 C 68 120 74 72 32 55"
  nine          | '9'          | :top_heavy     | (31, 2)           | "M 12 118 C 74 124 74 0 32 0 C -14 0 -10 96 59 54"
  bang          | '!'          | :pogo          | (56, 0)           | "M 32 0 L 32 82 M 32 116 L 32 120"
  query         | '?'          | :top_heavy     | (58, 52)          | "M 5 22 C 14 -18 92 4 46 50 Q 31 62 31 84 M 31 116 L 31 120"
  stop          | '.'          | :pogo          | none              | "M 30 116 L 34 116 L 34 120 L 30 120 L 30 116"
  comma         | ','          | :pogo          | none              | "M 34 102 Q 38 114 26 124"
  apostrophe    | '\''         | :pogo          | none              | "M 34 0 Q 37 16 28 30"
  colon         | ':'          | :pogo          | none              | "M 32 40 L 32 44 M 32 104 L 32 108"
  dash          | '-'          | :sled          | (32, 66)          | "M 12 66 L 52 66"
  slash         | '/'          | :top_heavy     | (54, 36)          | "M 52 0 L 12 120"
  ampersand     | '&'          | :zigzag        | (27, 70)          | "M 64 120 L 18 42 C -4 -14 72 -12 38 42 L 12 70 C -18 116 46 146 62 72"
  dollar        | '$'          | :zigzag        | none              | "M 56 24 C 36 -2 -22 26 24 54 L 40 63 C 86 92 26 126 5 95 M 32 0 L 32 120"
}

// The character that the band chalks for one that's typed. Phones curl apostrophes unasked.
pub fn capital(typed: Char) -> Char {
  match typed {
    'a'..='z' => Char(u8(Int(typed) - 32))
    '’' | '‘' => '\''
    '–' | '—' => '-'
    '\t' | '\n' | '\u{a0}' => ' '
    else => typed
  }
}

pub fn glyph_for(typed: Char) -> Glyph? {
  claim if result is some(glyph) { glyph.symbol == capital(typed) }
  claim if result is none {
    every glyph: Glyph { glyph.symbol != capital(typed) }
  }

  Glyph.all.first_where(glyph => glyph.symbol == capital(typed))
}

pub fn spell(glyphs: [Glyph]) -> Text { glyphs.map(glyph => "{glyph.symbol}").join("") }

pub fn spelling_of(glyphs: [Glyph]) -> List<u8> { glyphs.map(glyph => u8(Int(glyph.symbol))) }
