// Decodes a PNG, so that tests can look at a still. It knows only the kind that a canvas makes.

// Each row has its filter's number, and then four bytes for each pixel.
pub type Bitmap { width: Int, rows: List<u8> }

pub fn Bitmap.new(png: [u8]) -> Bitmap {
  var packed = List<u8>(), start = 8
  while png.be32(start) is some(length) {
    if png[start + 4..].starts_with("IDAT") { packed.extend(png[start + 8..][..length]) }
    start += 12 + Int(length)
  }

  // It has 8 bits each of red, green, blue and opacity, and isn't interlaced.
  expect png[24..29] == [8, 6, 0, 0, 0]
  width = Int(png.be32(16) else panic("it has no header"))
  var rows = inflate(packed[2..])
  unfilter(edit rows, 1 + 4 * width)
  Bitmap { width, rows }
}

// A pixel's red, green and blue.
pub fn Bitmap.color_at(self, x: Int, y: Int) -> [u8] {
  start = y * (1 + 4 * @width) + 1 + 4 * x
  @rows[start..start + 3]
}

fn unfilter(edit rows: List<u8>, stride: Int) {
  for y in 0..rows.size / stride {
    filter = rows[y * stride]
    for x in 1..stride {
      i = y * stride + x
      left = if x > 4 { Int(rows[i - 4]) } else { 0 }
      up = if y > 0 { Int(rows[i - stride]) } else { 0 }
      guess = match filter {
        0 => 0
        1 => left
        2 => up
        3 => (left + up) / 2
        else => paeth(left, up, if x > 4 and y > 0 { Int(rows[i - stride - 4]) } else { 0 })
      }

      rows[i] = u8.wrap(Int(rows[i]) + guess)
    }
  }
}

fn paeth(left: Int, up: Int, corner: Int) -> Int {
  (a, b, c) = ((up - corner).abs(), (left - corner).abs(), (left + up - 2 * corner).abs())
  if a <= b and a <= c { left } else if b <= c { up } else { corner }
}

// The rest is RFC 1951.
type Bits { bytes: [u8], position: Int = 0 }

fn Bits.next(edit self, count: Int) -> Int {
  var value = 0
  for i in 0..count {
    value |= ((Int(@bytes[@position / 8]) >> (@position % 8)) & 1) << i
    @position += 1
  }

  value
}

// A Huffman code, as the symbols that take one bit, those that take two, and so on.
type Code = List<List<Int>>

fn code_of(lengths: [Int]) -> Code {
  var code = List.filled(15, List<Int>())
  for symbol, length in lengths {
    if length > 0 { code[length - 1].push(symbol) }
  }

  code
}

fn Bits.symbol(edit self, code: Code) -> Int {
  var index = 0
  for symbols in code {
    index = 2 * index + @next(1)
    if index < symbols.size { return symbols[index] }
    index -= symbols.size
  }

  panic("no symbol has these bits")
}

// A length or a distance, counted from the least. Every `group` symbols take one more extra bit.
fn Bits.amount(edit self, symbol: Int, group: Int) -> Int {
  extra = symbol / group - 1
  if extra <= 0 { symbol } else { ((group + symbol % group) << extra) + @next(extra) }
}

fn fixed_codes() -> (Code, Code) {
  lengths = List.filled(144, 8) + List.filled(112, 9) + List.filled(24, 7) + List.filled(8, 8)
  (code_of(lengths), code_of(List.filled(30, 5)))
}

fn Bits.codes(edit self) -> (Code, Code) {
  literals = @next(5) + 257
  distances = @next(5) + 1
  order = [16, 17, 18, 0, 8, 7, 9, 6, 10, 5, 11, 4, 12, 3, 13, 2, 14, 1, 15]
  var header = List.filled(19, 0), lengths = List<Int>()
  for symbol in order[..@next(4) + 4] { header[symbol] = @next(3) }
  code = code_of(header)
  while lengths.size < literals + distances {
    match @symbol(code) {
      16 => lengths.append(List.filled(3 + @next(2), lengths[lengths.size - 1]))
      17 => lengths.grow_by(3 + @next(3), 0)
      18 => lengths.grow_by(11 + @next(7), 0)
      length => lengths.push(length)
    }
  }

  (code_of(lengths[..literals]), code_of(lengths[literals..]))
}

fn inflate(bytes: [u8]) -> List<u8> {
  var bits = Bits { bytes }, out = List<u8>(), is_last = false
  while not is_last {
    is_last = bits.next(1) == 1
    kind = bits.next(2)
    if kind == 0 {
      bits.position = bits.position.round_up(8)
      size = bits.next(16)
      check = bits.next(16)
      expect size + check == 0xffff
      for _ in 0..size { out.push(u8(bits.next(8))) }
      continue
    }

    (literals, distances) = if kind == 1 { fixed_codes() } else { bits.codes() }
    loop {
      symbol = bits.symbol(literals)
      if symbol == 256 { break }
      if symbol < 256 {
        out.push(u8(symbol))
        continue
      }

      length = if symbol == 285 { 258 } else { 3 + bits.amount(symbol - 257, 4) }
      distance_symbol = bits.symbol(distances)
      distance = 1 + bits.amount(distance_symbol, 2)
      for _ in 0..length { out.push(out[out.size - distance]) }
    }
  }

  out
}
