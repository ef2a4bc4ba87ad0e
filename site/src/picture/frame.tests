import random
import ../rules/alphabet { Glyph, glyph_height, glyph_width }
import ../rules/design { Design, first_design }
import ../rules/hazards { Hazard }
import ../rules/message { read_small_print }
import ../rules/point { Point, slate_height, slate_width }
import ../rules/samples {
  any_show, awkward_hills, each_hill, poster_on, poster_saying, widest_small_print, with_line,
}
import ../rules/score { final_chord_beat }
import ./chalk { at }
import ./figure { Drawing }
import ./ink { Patch, overlap, patch_round, patches_of }
import ./pose { Pose }
import ./racks { letter_weight }

// The corners of a box round a letter's chalk, in order, as they fall on the slate.
fn corners(glyph: Glyph, pose: Pose, frame: Frame) -> List<Point> {
  bulge = if glyph is :m | :w { 12.0 } else { 0.0 }
  (x, y) = ((glyph_width + bulge + letter_weight) / 2.0, (glyph_height + letter_weight) / 2.0)
  [at(-x, -y), at(x, -y), at(x, y), at(-x, y)].map(
    corner => frame.camera.pose().place(pose.place(corner))
  )
}

// Where a drawing's chalk falls on any of its pages. `whole` takes in all of the lines.
data Spread { whole: Patch, lines: List<Patch> }

fn spread_of(drawing: Drawing) -> Spread {
  pages = if drawing is :remark(_) | :footnote(_) | :billing(_) { 1 } else { pages_per_beat }
  lines = List.filled_by(pages, page => drawing.marks(page)).flat_map(marks => patches_of(marks))
  Spread { whole: patch_round(lines.flat_map(it => it)), lines }
}

fn Spread.touches(self, pose: Pose, patch: Patch) -> Bool {
  overlap(@whole.map(it => pose.place(it)), patch)
    and @lines.any(line => overlap(line.map(it => pose.place(it)), patch))
}

table name_of(title: Drawing) -> Str {
  :remark(_)   => "the commentary"
  :footnote(_) => "the small print"
  :billing(_)  => "the banner"
  :bunting     => "the bunting"
  _            => "a title"
}

fn is_on_the_slate(patch: Patch) -> Bool {
  patch.all(it => 0.0 <= it.x <= slate_width and 0.0 <= it.y <= slate_height)
}

// `spreads` keeps the titles that have been measured, since that's slow.
fn flaw_at(show: Show, time: F64, edit spreads: Map<Drawing, Spread>) -> Text? {
  frame = frame_at(show, time)
  var glyphs = List<Glyph>(), boxes = List<List<Point>>()
  for figure in frame.figures {
    :letter(glyph, _) = figure.drawing else {
      if glyphs.is_empty() { continue }
      return "something is drawn over the letters"
    }

    box = corners(glyph, figure.pose, frame)
    stem = box[3] - box[0]
    if figure.pose.opacity != 1.0 { return "{glyph.symbol} has faded" }
    if stem.x.hypot(stem.y) < 35.0 { return "{glyph.symbol} is too small" }
    if glyph != :o and stem.y < stem.x.abs() { return "{glyph.symbol} has tipped over" }
    if not is_on_the_slate(box) { return "{glyph.symbol} is off the slate" }

    if boxes.any(other => overlap(box, other)) { return "{glyph.symbol} overlaps another letter" }

    for title in frame.titles {
      if not spreads.has(title.drawing) { spreads[title.drawing] = spread_of(title.drawing) }
      if spreads[title.drawing].touches(title.pose, box) {
        return "{glyph.symbol} runs into {name_of(title.drawing)}"
      }
    }

    glyphs.push(glyph)
    boxes.push(box)
  }

  if glyphs != show.message.filter(glyph => glyph != :space) { return "a letter was added or lost" }
  if frame.figures.count(it => it.drawing is :player(_)) != glyphs.size {
    return "a player is gone"
  }

  none
}

fn first_flaw(show: Show, step: F64, start: F64 = 0.0) -> Text? {
  var time = start, spreads = Map<Drawing, Spread>()
  while time <= F64(show.script.beats()) {
    if flaw_at(show, time, edit spreads) is some(flaw) { return "at beat {time}, {flaw}" }
    time += step
  }

  none
}

test "every letter can be read all the way up any hill" (
  glyphs: List<Glyph>,
  heights: List<u8>,
  hazards: List<Hazard>,
) {
  set_time_limit(120s)
  expect first_flaw(any_show(glyphs, heights, hazards), 0.37) == none
}

test "every letter can be read with the widest letters, and with the fewest" {
  set_time_limit(120s)
  message = each("WMWMWMWMWMWMWMWMWMWMWMWM", "CONGRATULATIONS SAMANTHA", "WOW", "I")
  hazards = [
    Hazard { kind: :pothole, spot: 0 },
    Hazard { kind: :pothole, spot: 4 },
    Hazard { kind: :cart, spot: 8 },
  ]
  expect first_flaw(Show(poster_saying(message, each_hill(), hazards)), 0.23) == none
}

test "every letter can be read on the longest rolls, and under the longest word in the sky" {
  set_time_limit(120s)
  design = poster_on(awkward_hills()[each(0..9)], "ABCDEFGHIJKLMNOPQRSTUVWX")
  show = Show(with_line(design, :gravity, "XWVUTSRQPONMLKJIHGFEDCBA"))
  expect show.punchline_of(:gravity).source == :mine and first_flaw(show, 0.37) == none
}

test "the first poster keeps clear of the commentary in Lady Young's dip" {
  show = Show(poster_saying("Fete below", hill: :lady_young))
  expect first_flaw(show, 0.23) == none
}

// Of all the racks, the exclamation mark has the longest name, and so the longest remarks.
test "a band of any length keeps clear of the longest remarks and small print" {
  set_time_limit(120s)
  design = poster_saying("!".repeat(each(1..=24)))
  small_print = read_small_print(widest_small_print)
  for sketch in awkward_hills() {
    expect first_flaw(Show(Design { ..design, small_print, sketch }), 0.83) == none
  }
}

test "a band of any length keeps clear of the bunting and the banner as they come in" {
  set_time_limit(120s)
  design = poster_saying("W".repeat(each(1..=24)))
  small_print = read_small_print(widest_small_print)
  for sketch in awkward_hills() {
    show = Show(Design { ..design, small_print, sketch })
    expect first_flaw(show, 0.25, start: F64(final_chord_beat(show.script))) == none
  }
}

test "on the finished poster, the small print is all on the slate with nothing in front of it" {
  set_time_limit(120s)
  var design = poster_saying("W".repeat(each(1..=24)))
  design.small_print = read_small_print(
    each(
      widest_small_print,
      "Saturday 8 pm. Follow the band! Bring a cooler!",
      "Wow, what a big band",
    )
  )
  design.hazards.put(Hazard { kind: :cart, spot: 8 })
  for sketch in awkward_hills() {
    show = Show(Design { ..design, sketch })
    frame = frame_at(show, F64(show.script.beats()))
    banner = frame.titles[1]
    expect banner.drawing == :billing(design.small_print)

    // The first two marks are the cloth and its poles.
    lines = patches_of(banner.drawing.marks(0)[2..])
    print = Spread { whole: patch_round(lines.flat_map(it => it)), lines }
    expect lines.size == design.small_print.sum(glyph => glyph.strokes.bytes.count(it => it == 'M'))
    expect is_on_the_slate(print.whole.map(it => banner.pose.place(it)))
    in_front = frame.figures.filter(
      figure => figure.pose.opacity > 0.0
        and patches_of(figure.drawing.marks(frame.page)).any(patch => {
          print.touches(
            banner.pose,
            patch.map(it => frame.camera.pose().place(figure.pose.place(it))),
          )
        })
    )

    expect in_front.map(it => it.drawing) == []

    // Nor does the banner hide a player.
    cloth = spread_of(banner.drawing)
    for figure in frame.figures.filter(it => it.drawing is :player(_)) {
      body =
        spread_of(figure.drawing).whole.map(it => frame.camera.pose().place(figure.pose.place(it)))
      expect not cloth.touches(banner.pose, body)
    }
  }
}

test "every shape can be read while it misbehaves" {
  glyph = Glyph.all[each(0..Glyph.all.size)]
  expect first_flaw(any_show([glyph], [0, 30, 60, 90, 120, 150, 180, 210, 240], []), 0.07) == none
}

test "the W takes five people to stop, and the O two" {
  show = Show(first_design())
  supporters = [10.0, 19.8, 25.8].map(time => {
    frame_at(show, time).figures
      .count(it => it.drawing is :supporter(_, _) and it.pose.opacity == 1.0)
  })

  // The nine other racks have one each.
  expect supporters == [9 + 1, 9 + 2, 9 + 5]
}

// With the seed 36, a runner once overshot the front of the band and left the slate. With 43, one
// ran into the small print.
test "every letter can be read on jagged hills that are full of potholes" {
  set_time_limit(120s)
  seed = each(0..44)
  var rng = random.new(seed)
  glyphs = List.filled_by(rng.below(if seed % 3 == 0 { 24 } else { 8 }), _ => if rng.below(4) == 0 {
    Glyph.m
  } else {
    Glyph.all[rng.below(Glyph.all.size)]
  })

  heights = rng.bytes(11)
  hazards = List.filled_by(5, _ => Hazard { kind: :pothole, spot: rng.below(9) })
  expect first_flaw(any_show(glyphs, heights, hazards), 0.19) == none
}

test "a letter that squashes as it bounces can be read, with the longest band in a steep dip" {
  glyphs = List.filled_by(23, i => if i == 2 { Glyph.bang } else { Glyph.space })
  show = any_show(glyphs, [75, 68, 0, 0, 84, 0], [Hazard { kind: :pothole, spot: 0 }])
  expect first_flaw(show, 0.37) == none
}

test "a runner keeps out of the small print at the foot of a steep climb" {
  hazards = [Hazard { kind: :pothole, spot: 0 }, Hazard { kind: :dog, spot: 8 }]
  expect first_flaw(any_show([:k, :s, :colon, :apostrophe], [0, 0, 77, 0], hazards), 0.37) == none
}

test "the unfortunate word keeps its colors, and the rest go pale" {
  pale = frame_at(Show(first_design()), 30.0).figures.filter_map(figure => {
    if figure.drawing is :letter(glyph, :dust) { some(glyph) } else { none }
  })

  expect pale == [:f, :e, :t, :e]
}

test "a written word keeps its colors where it stands alone, and not inside an earlier word" {
  show = Show(with_line(poster_saying("Tone eon"), :gravity, "tone one"))
  frame = frame_at(show, F64(show.readings()[1].beat))
  letters = frame.figures.filter(it => it.drawing is :letter(_, _))
  from_the_left = letters.sorted_by(it => it.pose.at.x.to_int_clamped())
  expect from_the_left.map(it => Int(it.drawing is :letter(_, :dust))) == [1, 1, 1, 1, 0, 0, 0]
}

fn place_of(drawing: Drawing, frame: Frame) -> Point {
  (frame.figures.first_where(it => it.drawing == drawing) else panic("it isn't drawn")).pose.at
}

test "the band finishes on the top of the hill as it was drawn, and passes a pothole where it was put" {
  // Paramin peaks at (1200, 260), and the middle spot is 52% of the way there.
  show = Show(poster_saying("O", hill: :paramin, hazards: [Hazard { kind: :pothole, spot: 4 }]))
  frame = frame_at(show, F64(show.script.beats()))
  slate = camera.whole_hill(show.road).pose()
  rack = slate.place(place_of(:frame(0), frame))
  expect rack.x.is_near(1200.0, 1.0) and rack.y.is_near(260.0, 4.0)
  expect slate.place(place_of(:hazard(:pothole), frame)).x.is_near(624.0, 1.0)
}

test "on the seventh beat of FETE BOWEL, the sky says so and the notes rise from the O" {
  frame = frame_at(Show(first_design()), 34.0)
  expect frame.titles[0].drawing == :remark("Now it says BOWEL. The band plays on.")
  expect place_of(:quavers(8), frame).x.is_near(place_of(:letter(:o, :blue), frame).x, 30.0)
}

// BOWEL only swaps pairs of racks, so it can't tell a rack's slot from a slot's rack.
test "on the eighth beat of FETE ELBOW, the notes rise from the B" {
  show = Show(first_design())
  frame = frame_at(show, F64(show.readings()[3].beat + 7))
  expect place_of(:quavers(5), frame).x.is_near(place_of(:letter(:b, :lilac), frame).x, 30.0)
}
