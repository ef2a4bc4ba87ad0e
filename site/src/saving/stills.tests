// Saves stills from the page, and reads them back from their pixels.
import codec
import test_tabs { BrowserTab, becomes_true }
import ../picture/chalk { Chalk, at }
import ../picture/frame { Frame, frame_at }
import ../picture/ink { lines_of, overlap, patch_round, patches_of }
import ../picture/pose { Pose }
import ../reading { open_link, open_paused, scrub_to }
import ../rules/alphabet { Glyph, spell }
import ../rules/design { first_design }
import ../rules/point { Point }
import ../rules/samples { awkward_hills, full_road, poster_on, poster_saying, widest_small_print }
import ../rules/link { link_to }
import ../rules/message { read_small_print }
import ../rules/score { final_chord_beat }
import ../rules/show { Show }
import ./bitmap { Bitmap }

with test_tabs

fn save(tab: BrowserTab, button: Str) -> Bitmap {
  tab.click(button)
  expect becomes_true(20s, () => tab.downloads().size == 1)
  Bitmap(tab.downloads()[0].body)
}

// A letter's highlight takes its color a little over halfway to white.
fn is_shade_of(pixel: [u8], chalk: Chalk) -> Bool {
  (own, white) = (channels_of(chalk), channels_of(:white))
  [0, 1, 2].all(i => {
    (plain, lit) = (Int(own[i]), (2 * Int(own[i]) + 3 * Int(white[i])) / 5)
    min(plain, lit) - 1 <= pixel[i] <= max(plain, lit) + 1
  })
}

fn channels_of(chalk: Chalk) -> List<u8> {
  codec.from_hex(chalk.color[1..]) else panic("it isn't hex")
}

// The slate's pits break up a line, so this looks as far as `reach` on each side. That and `spot`
// are in the slate's units, and a still has two pixels to each.
fn is_chalked(still: Bitmap, spot: Point, reach: F64, chalk: Chalk) -> Bool {
  colors_round(still, spot, reach).any(color => is_shade_of(color, chalk))
}

fn colors_round(still: Bitmap, spot: Point, reach: F64) -> List<List<u8>> {
  steps = [-1.0, -0.5, 0.0, 0.5, 1.0]
  pixels = steps.flat_map(x => steps.map(y => (spot + at(x, y) * reach) * 2.0))
  pixels.map(it => still.color_at(it.x.to_int_clamped(), it.y.to_int_clamped()))
}

// Chalk only stands out if there's something dark beside it.
fn stands_out(still: Bitmap, spot: Point, reach: F64) -> Bool {
  colors_round(still, spot, reach).any(color => color[..3].all(level => level < 100))
}

fn points_along(path: Str) -> List<Point> { lines_of(path).flat_map(it => it) }

// The glyph that's chalked where a letter stands, or a space if there's none. An E has all the
// strokes of an F too, so this takes the one with the most.
fn glyph_at(still: Bitmap, frame: Frame, pose: Pose, chalk: Chalk) -> Glyph {
  complete = Glyph.all.filter(glyph => points_along(glyph.strokes).all(point => {
    spot = frame.camera.pose().place(pose.place(point - at(32.0, 60.0)))
    is_chalked(still, spot, 2.5 * frame.camera.zoom, chalk)
  }))

  complete.max_by(glyph => length_of(glyph.strokes)) else :space
}

fn length_of(path: Str) -> Int {
  var length = 0.0
  for line in lines_of(path) {
    for i in 1..line.size {
      length += (line[i].x - line[i - 1].x).hypot(line[i].y - line[i - 1].y)
    }
  }

  length.to_int_clamped()
}

// The frame only says where to look, and for what color.
fn letters_in(still: Bitmap, frame: Frame) -> Text {
  spell(frame.figures.sorted_by(it => it.pose.at.x.to_int_clamped()).filter_map(figure => {
    :letter(_, chalk) = figure.drawing else return none
    some(glyph_at(still, frame, figure.pose, chalk))
  }))
}

// The white and yellow marks of the titles are the commentary and the small print.
fn expect_words(still: Bitmap, frame: Frame) {
  for title in frame.titles.filter(it => it.drawing != :bunting) {
    words = title.drawing.marks(0).filter(it => it.chalk is :white | :yellow)
    expect not words.is_empty()
    for mark in words {
      spots = points_along(mark.path).map(point => title.pose.place(point))
      expect spots.filter(spot => not is_chalked(still, spot, 2.0, mark.chalk)) == []
      expect spots.filter(spot => not stands_out(still, spot, 1.25 * mark.width)) == []
    }
  }
}

test "the finished still has every letter of the announcement, in order, and the small print" {
  set_time_limit(120s)
  typed = each("FETE BELOW", "ABCDEFGHIJKLMNOPQRSTUVWX", "YZ0123456789!?.,':-/&$")
  tab = open_paused()
  tab.type("Announcement", typed)
  still = save(tab, "Finished still")
  show = Show(poster_saying(typed))
  frame = frame_at(show, F64(show.script.beats()))
  expect letters_in(still, frame) == typed.replace(" ", "")
  expect_words(still, frame)
}

test "a still of a moment has every letter, with an O that's spinning, or a word that's pale" {
  set_time_limit(120s)
  (time, letters) = each((19.0, "FETEBOELW"), (30.0, "FETEBOWEL"))
  tab = open_paused()
  scrub_to(tab, time)
  still = save(tab, "This moment")
  frame = frame_at(Show(first_design()), time)
  expect letters_in(still, frame) == letters
  expect_words(still, frame)
}

test "in Lady Young's dip, nothing hides the small print" {
  set_time_limit(120s)
  tab = open_paused()
  tab.type("Announcement", "Sale")
  tab.click("Lady Young")
  scrub_to(tab, 10.0)
  show = Show(poster_saying("Sale", hill: :lady_young))
  expect_words(save(tab, "This moment"), frame_at(show, 10.0))
}

// How many of the figures' lines cross the commentary or the small print.
fn crowding(frame: Frame) -> Int {
  words =
    frame.titles.map(it => patch_round(patches_of(it.drawing.marks(0)).flat_map(patch => patch)))
  frame.figures.filter(it => it.pose.opacity > 0.0).sum(figure => {
    patches_of(figure.drawing.marks(frame.page)).count(patch => {
      placed = patch.map(it => frame.camera.pose().place(figure.pose.place(it)))
      words.any(it => overlap(it, placed))
    })
  })
}

fn most_crowded_beat(show: Show) -> F64 {
  beats = List.filled_by(final_chord_beat(show.script), beat => F64(beat))
  beats.max_by(beat => crowding(frame_at(show, beat))) else panic("a show has beats")
}

test "on any hill, the words in the corners can be read when they're most crowded" {
  set_time_limit(120s)
  var design = poster_on(awkward_hills()[each(0..awkward_hills().size)], "Sale", full_road(:cart))
  design.small_print = read_small_print(widest_small_print)
  show = Show(design)
  beat = most_crowded_beat(show)
  tab = open_link(link_to(design))
  scrub_to(tab, beat)
  expect_words(save(tab, "This moment"), frame_at(show, beat))
}
