import ../picture/chalk { at }
import ../picture/figure { Figure }
import ../picture/frame { frame_at }
import ../picture/lettering { glyph_path }
import ../picture/props
import ../picture/racks { letter_weight }
import ../rules/alphabet { Glyph }
import ../rules/design { first_design }
import ../rules/hazards { Hazard }
import ../rules/jokes { Joke }
import ../rules/pace { usual_pace }
import ../rules/pick { Pick }
import ../rules/road { slot_width }
import ../rules/samples {
  any_show, awkward_hills, backward_six_times, full_road, poster_on, poster_saying, with_line,
}
import ./projector { Projector, Stroke, loops_in }

const seconds_per_beat = 0.54

fn letters_of(poster: Projector) -> List<(Glyph, Stroke)> {
  poster.strokes.filter(stroke => stroke.width == letter_weight).map(stroke => {
    glyph = Glyph.all.first_where(it => glyph_path(it, at(-32.0, -60.0), 1.0) == stroke.path)
    (glyph else panic("it isn't a letter"), stroke)
  })
}

// The letters that show on a beat, from left to right.
fn letters_at(poster: Projector, beat: F64) -> Text {
  time = beat * seconds_per_beat
  shown = letters_of(poster).filter(it => poster.opacity(it.1, time) is not none)
  spell(
    shown.sorted_by(it => poster.place(it.1, time, Point {}).x.to_int_clamped()).map(it => it.0)
  )
}

test "the saved animation misspells its message and mends it, with each letter shown once" {
  set_time_limit(120s)
  show = Show(poster_saying("Fried fish", hazards: []))
  poster = Projector(animated_poster(show))
  beats = F64(show.script.beats() + 6)
  said = show.readings().map(reading => letters_at(poster, F64(reading.beat) + 0.5))
  expect said == ["FRIEDFISH", "FIREDFISH", "FRIEDFISH"]
  for step in 0..20 {
    expect letters_at(poster, beats * F64(step) / 20.0).size == 9
  }
}

test "the first poster's animation has the dog's mishap and the cart's" {
  set_time_limit(120s)
  show = Show(first_design())
  poster = Projector(animated_poster(show))
  expect show.readings().map(reading => letters_at(poster, F64(reading.beat) + 0.5))
    == ["FETEBELOW", "FETEBOWEL", "FEETBOWEL", "FETEELBOW", "FETEBELOW"]
}

test "where the file isn't animated, the cart doesn't stand in front of the banner" {
  set_time_limit(120s)
  var design = poster_saying("Wow")
  design.hazards.move(1, 8)
  poster = Projector(animated_poster(Show(design)))
  parasol = poster.strokes.filter(it => it.path == props.hazard(:cart, 0.0)[1].path)
  expect parasol.map(it => poster.still_opacity(it) else 0.0) == [0.0]
}

// The file's times are rounded, so a frame is looked at this many beats after it begins.
const just_after = 0.002

// The file has the page's letters, in their colors, at this part of the way through every frame.
// Each is within `leeway` of its place, in the road's units.
fn expect_same_letters(show: Show, poster: Projector, cycle: Cycle, part: F64, leeway: F64) {
  letters = letters_of(poster)
  for number in 0..cycle.frames {
    beat = (F64(number) + part) / F64(pages_per_beat) + just_after
    (frame, time) = (frame_at(show, beat), cycle.pace.seconds_to(beat))
    shown = letters.filter(it => poster.opacity(it.1, time) is not none)
    expect shown.map(it => it.0) == show.message.filter(glyph => glyph != :space)
    for i, figure in frame.figures.filter(it => it.drawing is :letter(_, _)) {
      stroke = shown[i].1
      expect figure.drawing is :letter(_, chalk) and chalk.color == stroke.color
      expect poster.opacity(stroke, time) == 1.0
      for corner in [at(-32.0, -60.0), at(32.0, -60.0), at(32.0, 60.0)] {
        miss =
          poster.place(stroke, time, corner) - frame.camera.pose().place(figure.pose.place(corner))
        expect miss.x.hypot(miss.y) < leeway * frame.camera.zoom
      }
    }
  }
}

fn paths_of(figures: [Figure]) -> List<Text> {
  figures.flat_map(figure => figure.drawing.marks(0).map(mark => mark.path))
}

// In every scene, the file has the page's drawings, in order, with nothing in front of the titles.
fn expect_same_drawings(show: Show, poster: Projector, pace: Pace) {
  land = scenery.land(show.road).map(mark => mark.path)
  for index in 0..show.script.scenes.size {
    beat = F64(show.script.first_beat_of(index) + 2) + just_after
    frame = frame_at(show, beat)
    shown = poster.strokes.filter(it => poster.opacity(it, pace.seconds_to(beat)) is not none)
    expect shown.map(it => it.path) == land + paths_of(frame.figures) + paths_of(frame.titles)
  }
}

// Unanimated, the file has the finished poster's marks, each in its place and just as faint.
fn expect_finished_still(show: Show, poster: Projector) {
  frame = frame_at(show, F64(show.script.beats()))
  shown = poster.strokes.filter(it => poster.still_opacity(it) is not none)
  corner = at(50.0, -50.0)
  var next = scenery.land(show.road).size
  for (figures, camera) in [(frame.figures, frame.camera.pose()), (frame.titles, Pose {})] {
    for figure in figures {
      for mark in figure.drawing.marks(frame.page) {
        stroke = shown[next]
        expect stroke.path == mark.path and poster.still_opacity(stroke) == figure.pose.opacity
        miss = poster.still_place(stroke, corner) - camera.place(figure.pose.place(corner))
        expect miss.x.hypot(miss.y) < 0.5
        next += 1
      }
    }
  }

  expect next == shown.size
}

fn expect_same_show(show: Show) {
  cycle = Cycle { frames: (show.script.beats() + 6) * pages_per_beat, pace: usual_pace }
  expect_plays_show(Projector(animated_poster(show)), show, cycle)
}

fn expect_plays_show(poster: Projector, show: Show, cycle: Cycle) {
  expect_same_drawings(show, poster, cycle.pace)
  expect_finished_still(show, poster)

  // Places are rounded and thinned, by less than a third of the width of a letter's strokes.
  expect_same_letters(show, poster, cycle, 0.0, 4.0)

  // A rack can close up a whole slot between two frames, and the file spreads that evenly.
  expect_same_letters(show, poster, cycle, 0.4, F64(slot_width) / 2.0)
}

test "with a road full of hazards, the saved animation shows what the page does" {
  set_time_limit(120s)
  (typed, hill) = each(("O", 0), ("Good food soon!", 2), ("Congratulations Samantha", 7))
  expect_same_show(Show(poster_on(awkward_hills()[hill], typed, full_road())))
}

test "the saved animation has a line that was written, with the word that was picked" {
  set_time_limit(120s)
  var design = first_design()
  design.set_joke(:hazard(0), Joke { line: "BEEF TOWEL", pick: Pick { word: "BEEF", slot: 0 } })
  show = Show(design)
  poster = Projector(animated_poster(show))
  beat = F64(show.readings()[2].beat) + 0.5
  colored = letters_of(poster).filter(it => {
    poster.opacity(it.1, beat * seconds_per_beat) is not none and it.1.color != Chalk.dust.color
  })

  expect letters_at(poster, beat) == "BEEFTOWEL"
  expect spell(colored.map(it => it.0)).bytes.sorted() == "BEEF"
  expect_same_show(show)
}

test "a line that's set aside leaves no trace in the saved animation" {
  set_time_limit(120s)
  design = poster_saying("No!")
  expect animated_poster(Show(with_line(design, :gravity, "on"))) == animated_poster(Show(design))
}

test "the longest show of all is saved with each of its lines" {
  set_time_limit(120s)
  show = Show(backward_six_times("ABCDEFGHIJKLMNOPQRSTUVWX", awkward_hills()[2]))
  poster = Projector(animated_poster(show))
  said = show.readings().map(reading => letters_at(poster, F64(reading.beat) + 0.5))
  expect said[1..7].all(it => it == "XWVUTSRQPONMLKJIHGFEDCBA")
  expect said[7] == "ABCDEFGHIJKLMNOPQRSTUVWX"
}

test "kept to a minute, the animation has the whole show at its pace, and loops in time" {
  set_time_limit(120s)
  (typed, beats, loops) = each(
    ("Fete below", 122, "0.483607s 59s"),
    ("Happy Diwali", 111, "0.54s 59.94s"),
    ("Congratulations Samantha", 222, "0.27s 59.94s"),
  )
  show = Show(poster_saying(typed))
  svg = animated_poster(show, is_limited: true)
  expect loops_in(svg).join(" ") == loops
  cycle = Cycle { frames: beats * pages_per_beat, pace: Pace(show.script.beats(), true) }
  expect_plays_show(Projector(svg), show, cycle)
}

test "an animation that already fits in a minute is the same file either way" {
  set_time_limit(120s)
  var design = first_design()
  design.hazards.remove(1)
  svg = animated_poster(Show(design))
  expect animated_poster(Show(design), is_limited: true) == svg
  expect loops_in(svg) == ["0.54s", "51.84s"]
}

type FewGlyphs = List<Glyph> where it.size <= 6

test "on any hill, the saved animation shows what the page does" (
  glyphs: FewGlyphs,
  heights: List<u8>,
  hazards: List<Hazard>,
) {
  set_time_limit(120s)
  expect_same_show(any_show(glyphs, heights, hazards))
}
