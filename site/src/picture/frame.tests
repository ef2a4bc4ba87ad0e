import random
import ../rules/alphabet { Glyph, glyph_height, glyph_width }
import ../rules/design { first_design }
import ../rules/hazards { Hazard }
import ../rules/hill { Preset }
import ../rules/point { Point, slate_height, slate_width }
import ../rules/samples { any_show, show_of }
import ./chalk { at }
import ./pose { Pose }
import ./racks { letter_weight }

// The corners of a box round a letter's chalk, in order, as they fall on the slate.
fn corners(glyph: Glyph, pose: Pose, frame: Frame) -> List<Point> {
  bulge = if glyph is :m | :w { 12.0 } else { 0.0 }
  (x, y) = ((glyph_width + bulge + letter_weight) / 2.0, (glyph_height + letter_weight) / 2.0)
  [at(-x, -y), at(x, -y), at(x, y), at(-x, y)].map(
    corner => frame.camera.pose().place(pose.place(corner))
  )
}

// Whether all of `other` lies outside one of the sides of `box`.
fn is_outside(box: [Point], other: [Point]) -> Bool {
  [0, 1, 2, 3].any(i => {
    side = box[(i + 1) % 4] - box[i]
    other.all(point => side.x * (point.y - box[i].y) < side.y * (point.x - box[i].x))
  })
}

fn flaw_at(show: Show, time: F64) -> Text? {
  frame = frame_at(show, time)
  var glyphs = List<Glyph>(), boxes = List<List<Point>>()
  for figure in frame.figures {
    :letter(glyph, _) = figure.drawing else {
      if glyphs.is_empty() { continue }
      return "something is drawn over the letters"
    }

    box = corners(glyph, figure.pose, frame)
    stem = box[3] - box[0]
    if figure.pose.opacity != 1.0 { return "{glyph.symbol} has faded" }
    if stem.x.hypot(stem.y) < 35.0 { return "{glyph.symbol} is too small" }
    if glyph != :o and stem.y < stem.x.abs() { return "{glyph.symbol} has tipped over" }
    if not box.all(it => 0.0 <= it.x <= slate_width and 0.0 <= it.y <= slate_height) {
      return "{glyph.symbol} is off the slate"
    }

    if not boxes.all(other => is_outside(box, other) or is_outside(other, box)) {
      return "{glyph.symbol} overlaps another letter"
    }

    glyphs.push(glyph)
    boxes.push(box)
  }

  if glyphs != show.message.filter(glyph => glyph != :space) { return "a letter was added or lost" }
  if frame.figures.count(it => it.drawing is :player(_)) != glyphs.size {
    return "a player is gone"
  }

  none
}

fn first_flaw(show: Show, step: F64) -> Text? {
  var time = 0.0
  while time <= F64(show.script.beats()) {
    if flaw_at(show, time) is some(flaw) { return "at beat {time}, {flaw}" }
    time += step
  }

  none
}

test "every letter can be read all the way up any hill" (
  glyphs: List<Glyph>,
  heights: List<u8>,
  hazards: List<Hazard>,
) {
  set_time_limit(120s)
  expect first_flaw(any_show(glyphs, heights, hazards), 0.37) == none
}

test "every letter can be read with the widest letters, and with the fewest" {
  set_time_limit(120s)
  message = each("WMWMWMWMWMWMWMWMWMWMWMWM", "CONGRATULATIONS SAMANTHA", "WOW", "I")
  hazards = [
    Hazard { kind: :pothole, spot: 0 },
    Hazard { kind: :pothole, spot: 4 },
    Hazard { kind: :cart, spot: 8 },
  ]
  expect first_flaw(show_of(message, hill: Preset.all[each(0..4)], hazards: hazards), 0.23) == none
}

test "every shape can be read while it misbehaves" {
  glyph = Glyph.all[each(0..Glyph.all.size)]
  expect first_flaw(any_show([glyph], [0, 30, 60, 90, 120, 150, 180, 210, 240], []), 0.07) == none
}

test "the W takes five people to stop, and the O two" {
  show = Show(first_design())
  supporters = [10.0, 19.8, 25.8].map(time => {
    frame_at(show, time).figures
      .count(it => it.drawing is :supporter(_, _) and it.pose.opacity == 1.0)
  })

  // The nine other racks have one each.
  expect supporters == [9 + 1, 9 + 2, 9 + 5]
}

// With the seed 36, a runner once overshot the front of the band and left the slate.
test "every letter can be read on jagged hills that are full of potholes" {
  set_time_limit(120s)
  seed = each(0..40)
  var rng = random.new(seed)
  glyphs = List.filled_by(rng.below(if seed % 3 == 0 { 24 } else { 8 }), _ => if rng.below(4) == 0 {
    Glyph.m
  } else {
    Glyph.all[rng.below(Glyph.all.size)]
  })

  heights = rng.bytes(11)
  hazards = List.filled_by(5, _ => Hazard { kind: :pothole, spot: rng.below(9) })
  expect first_flaw(any_show(glyphs, heights, hazards), 0.19) == none
}

test "a letter that squashes as it bounces can be read, with the longest band in a steep dip" {
  glyphs = List.filled_by(23, i => if i == 2 { Glyph.bang } else { Glyph.space })
  show = any_show(glyphs, [75, 68, 0, 0, 84, 0], [Hazard { kind: :pothole, spot: 0 }])
  expect first_flaw(show, 0.37) == none
}

test "the unfortunate word keeps its colors, and the rest go pale" {
  pale = frame_at(Show(first_design()), 30.0).figures.filter_map(figure => {
    if figure.drawing is :letter(glyph, :dust) { some(glyph) } else { none }
  })

  expect pale == [:f, :e, :t, :e]
}

fn place_of(drawing: figure.Drawing, frame: Frame) -> Point {
  (frame.figures.first_where(it => it.drawing == drawing) else panic("it isn't drawn")).pose.at
}

test "the band finishes on the top of the hill as it was drawn, and passes a pothole where it was put" {
  // Paramin peaks at (1200, 260), and the middle spot is 52% of the way there.
  show = show_of("O", hill: :paramin, hazards: [Hazard { kind: :pothole, spot: 4 }])
  frame = frame_at(show, F64(show.script.beats()))
  slate = camera.whole_hill(show.road).pose()
  rack = slate.place(place_of(:frame(0), frame))
  expect rack.x.is_near(1200.0, 1.0) and rack.y.is_near(260.0, 4.0)
  expect slate.place(place_of(:hazard(:pothole), frame)).x.is_near(624.0, 1.0)
}

test "on the seventh beat of FETE BOWEL, the sky says so and the notes rise from the O" {
  frame = frame_at(Show(first_design()), 34.0)
  expect frame.titles[0].drawing == :remark("Now it says BOWEL. The band plays on.")
  expect place_of(:quavers(8), frame).x.is_near(place_of(:letter(:o, :blue), frame).x, 30.0)
}

// BOWEL only swaps pairs of racks, so it can't tell a rack's slot from a slot's rack.
test "on the eighth beat of FETE ELBOW, the notes rise from the B" {
  show = Show(first_design())
  frame = frame_at(show, F64(show.readings()[3].beat + 7))
  expect place_of(:quavers(5), frame).x.is_near(place_of(:letter(:b, :lilac), frame).x, 30.0)
}
