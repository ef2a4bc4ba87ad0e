import ../picture/chalk { bright }
import ../picture/racks
import ../rules/alphabet { Glyph }
import ../rules/samples { show_of }

fn attribute(tag: Str, name: Str) -> List<Str> {
  (tag.cut_text(" {name}='").1 else "").cut('\'').0.split(';').list()
}

fn number(text: Str) -> F64 {
  text.cut(' ').0.to_float() else panic("{text} isn't a number")
}

// The values of an animation on each side of a time, and how far the time is between them.
fn around(tag: Str, time: F64) -> (Text, Text, F64) {
  times = attribute(tag, "keyTimes").map(number)
  values = attribute(tag, "values")
  expect times.size == values.size and times[0] == 0.0
  next = times.partition_point(it => it <= time)
  if next == times.size { return (values[next - 1], values[next - 1], 0.0) }
  (values[next - 1], values[next], (time - times[next - 1]) / (times[next] - times[next - 1]))
}

// Plays the file as a browser would, and reads its letters from left to right.
fn letters_at(svg: Str, time: F64) -> Text {
  var shown = List<(Int, Glyph)>()
  for glyph in Glyph.all[1..] {
    strokes = "<path d='{racks.letter(glyph, bright(0), 0.0)[0].path}'"
    for group in svg.lines().filter(line => line.contains(strokes)) {
      if group.cut_text("attributeName='display'").1 is some(tag)
          and around(tag, time).0 == "none" {
        continue
      }

      (before, after, share) = around(group.cut_text("type='translate'").1 else "", time)
      shown.push(((number(before) * (1.0 - share) + number(after) * share).to_int_clamped(), glyph))
    }
  }

  spell(shown.sorted_by(it => it.0).map(it => it.1))
}

test "the saved animation misspells its message and mends it, with each letter shown once" {
  set_time_limit(120s)
  show = show_of("Fried fish")
  svg = animated_poster(show)
  beats = F64(show.script.beats() + 6)
  said = show.readings().map(reading => letters_at(svg, (F64(reading.beat) + 0.5) / beats))
  expect said == ["FRIEDFISH", "FIREDFISH", "FRIEDFISH"]
  for step in 0..20 { expect letters_at(svg, F64(step) / 20.0).size == 9 }
}
