// The words and decorations that go round the band. These are in the slate's units.
import math { pi, tau }
import ../rules/alphabet { Glyph }
import ../rules/point { Point, slate_height, slate_width }
import ./chalk { Mark, at, bright, from, outline, oval, pair, scatter, solid, stroke, through }
import ./lettering { glyphs_of, row_path, row_width, rows_of }
import ./pose { Pose }

const margin = 46.0
const footnote_scale = 0.24

// The commentary keeps above this point and to its left, and the bunting above this height.
pub const remark_corner = Point { x: 750.0, y: 150.0 }
pub const bunting_depth = 130.0

pub fn remark(text: Str) -> List<Mark> {
  rows = rows_of(glyphs_of(text), 20)
  widest = rows.map(row => row_width(row)).max() else panic("there's always a row")
  scale = min(0.3, (remark_corner.x - margin) / widest)
  var path = ""
  for i, row in rows {
    path.add(row_path(row, at(margin, margin + 58.0 * F64(i)), scale))
  }

  on_clean_slate(stroke(path, :white, width: 4.5))
}

// Rubs out what's just behind the words, so that they can be read whatever goes by.
fn on_clean_slate(words: Mark) -> List<Mark> { [stroke(words.path, :slate, width: 13.0), words] }

// On the way up, the small print waits in a corner.
pub fn footnote(text: [Glyph]) -> List<Mark> {
  on_clean_slate(stroke(row_path(text, footnote_corner(text), footnote_scale), :yellow, width: 4.0))
}

// It keeps below this point and to its right.
pub fn footnote_corner(text: [Glyph]) -> Point {
  at(slate_width - margin - row_width(text) * footnote_scale, slate_height - margin - 24.0)
}

// At the top, it's raised on the band's banner.
pub fn billing(text: [Glyph]) -> List<Mark> {
  if text.is_empty() { return [] }
  rows = rows_of(text, 20)
  top = billing_top(text)
  var marks = List<Mark>(), widest = 0.0
  for i, row in rows {
    scale = min(if i == 0 { 0.62 } else { 0.44 }, 1300.0 / row_width(row))
    width = row_width(row) * scale
    path = row_path(row, at((slate_width - width) / 2.0, top + 112.0 * F64(i)), scale)
    marks.push(stroke(path, if i == 0 { :white } else { :yellow }, width: 17.0 * scale))
    widest = max(widest, width)
  }

  banner(widest + 100.0, top - 34.0) + marks
}

// The height at which the banner's words begin.
pub fn billing_top(text: [Glyph]) -> F64 { 930.0 - 96.0 * F64(rows_of(text, 20).size) }

// A long announcement has small letters, so the banner shrinks rather than shout it down.
pub fn banner_pose(rack_count: Size) -> Pose {
  size = (12.0 / F64(rack_count)).clamp(0.65, 1.0)
  Pose { at: at(slate_width / 2.0, slate_height) * (1.0 - size), stretch: at(size, size) }
}

// A cloth with a scalloped hem, between two poles.
fn banner(least_width: F64, top: F64) -> List<Mark> {
  scallops = (least_width / 40.0).ceil().to_int_clamped(1, 40)
  width = F64(scallops) * 40.0
  corner = at((slate_width - width) / 2.0, top)
  [
    outline(
      from(corner, "h {width} V 942" + " q -20 30 -40 0".repeat(scallops) + " Z"),
      :red,
      width: 7.0,
    ),
    stroke(from(corner, "v -22 v 400 m {width} 0 v -400"), :ginger, width: 9.0),
  ]
}

pub fn bunting(phase: F64) -> List<Mark> {
  knots = List.filled_by(
    28,
    i => at(F64(i) * slate_width / 27.0, 8.0 + 62.0 * (F64(i) * pi / 9.0).sin().abs()),
  )
  var marks: List<Mark> = [stroke(through(knots), :white)]
  for i in 1..knots.size {
    span = knots[i] - knots[i - 1]
    tip = knots[i - 1] + span * 0.5 + at(4.0 * (phase * tau + F64(i)).sin(), 56.0)
    marks.push(
      solid(
        through([knots[i - 1] + span * 0.12, tip, knots[i] - span * 0.12]),
        bright(i),
        opacity: 0.85,
      )
    )
  }

  marks
}

// This and the next drawing are in the road's units, and float above a rack.
pub fn confetti(rack: Int, phase: F64) -> List<Mark> {
  List.filled_by(7, i => {
    spot = at(116.0 * scatter(i, rack) - 58.0, -24.0 - 110.0 * scatter(i + 9, rack))
    angle = (scatter(i + 18, rack) + phase) * pi
    scrap = at(angle.cos(), angle.sin()) * 4.0
    stroke(through([spot - scrap, spot + scrap]), bright(i + rack), width: 4.0, opacity: 0.8)
  })
}

pub fn quavers(rack: Int) -> List<Mark> {
  [
    stroke("M -6 0 v -26 l 20 -5 v 26", bright(rack)),
    solid(oval(at(-11.0, 1.0), 6.0, 4.5) + oval(at(9.0, -4.0), 6.0, 4.5), bright(rack)),
  ]
}
