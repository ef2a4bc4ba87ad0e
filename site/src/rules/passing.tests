// What the rest of the line says while a rack is passing it.
import random
import ./alphabet { spell }
import ./design { Design }
import ./hazards { Hazard, Hazards }
import ./hill { Preset }
import ./lines { shuffled, touchy_design }
import ./manners {
  close_to, enclosing, insults, is_among, misspellings, picked_out, show_on, spells, words_of,
}
import ./samples { poster_saying, show_of, with_line }
import ./show { Show }

// The line with a space for the runner: where it leaves, at each place that it passes, and where it
// stops.
fn readings(line: Str, move: Move) -> List<Text> {
  var racks = line.bytes.list(), gap = Int(move.from)
  racks[gap] = ' '
  var all: List<Text> = [racks.utf8_lossy()]
  while gap != move.to {
    next = if gap < move.to { gap + 1 } else { gap - 1 }
    racks.swap(gap, next)
    gap = next
    all.push(racks.utf8_lossy())
  }

  all
}

// Each roll and each haul, with the line as it begins.
fn moves_in(show: Show) -> List<(Text, Move)> {
  show.script.scenes.filter_map(scene => scene.move().map(move => (show.says(scene.line), move)))
}

fn left_behind(show: Show) -> List<Text> {
  moves_in(show).flat_map(((line, move)) => readings(line, move))
}

fn left_alone(show: Show, hurtful: Str) -> List<Text> {
  left_behind(show).filter(rest => words_of(rest).any(word => is_among(word, words_of(hurtful))))
}

test "neither the G nor the R leaves GRAPE, with no hazards, two or five" {
  var design = Design { ..poster_saying("Grape"), sketch: Preset.all[each(0..4)].sketch() }
  for _ in 0..each(0, 3) { design.hazards.add(:pothole) }
  if each(false, true) { design.hazards = Hazards() }
  show = Show(design)
  expect moves_in(show).filter(((line, move)) => line == "GRAPE" and move.from < 2) == []
  expect left_alone(show, "RAPE APE") == []
  expect misspellings(show).size == design.hazards.all.size + 1 and not picked_out(show).is_empty()
}

test "a shirt shop doesn't swear while a rack is passing" {
  show = show_on(Preset.all[each(0..4)], "Shirt shop")
  expect left_behind(show).filter(rest => spells(rest, "SHIT") or spells(rest, "PISS")) == []
  expect misspellings(show).size == 3 and not picked_out(show).is_empty()
}

test "no passing rack bares the slur in NIGHT or PAKISTAN" {
  show = show_on(Preset.all[each(0..4)], each("Movie night", "Night shift", "Pakistan day"))
  expect left_alone(show, "NIG PAKI") == []
}

test "a line is reached and left by a way that leaves nothing behind, on each hill" {
  (typed, line) = each(
    ("Pakistan day", "PAIN KSTADAY"),
    ("Grape", "PAGER"),
    ("Shirt shop", "SHIRT POSH"),
    ("Movie night", "MOVIE THING"),
  )
  design = Design { ..poster_saying(typed), sketch: Preset.all[each(0..4)].sketch() }
  owner = design.owners()[each(0..3)]
  show = Show(with_line(design, owner, line))
  punchline = show.punchline_of(owner)
  expect punchline.source == :mine and show.reading_at(punchline.scene).text == line
  expect left_alone(show, "PAKI RAPE APE NIG") == []
  expect left_behind(show).filter(rest => spells(rest, "SHIT") or spells(rest, "PISS")) == []
}

// Whether the rest spells a new insult, or has one standing alone that wasn't typed as a word.
fn offends(typed: Str, rest: Str) -> Bool {
  insults.any(word => spells(rest, word) and not spells(typed, word))
    or words_of(rest).any(word => is_among(word, insults) and not words_of(typed).has(word))
}

fn expect_nothing_left_behind(show: Show) {
  typed = spell(show.message)
  expect (typed, left_behind(show).filter(rest => offends(typed, rest))) == (typed, [])
}

// An announcement that would spell the word, but for one rack in the middle of it.
fn split_by_a_rack(word: Str, seed: u32) -> Text {
  at = 1 + Int(seed) % (word.size - 1)
  rack = ["R", "L", "E", "O"][Int(seed) / 7 % 4]
  enclosing(concat([word.bytes[..at], rack, word.bytes[at..]]).utf8_lossy(), seed)
}

test "no rack leaves a hurtful word behind, and there's still a mishap at each trouble" (
  seed: u32,
  hill: Preset,
  hazards: List<Hazard>,
) {
  set_time_limit(120s)
  insult = insults[Int(seed) % insults.size]
  for typed in [close_to(insult, seed), enclosing(insult, seed), split_by_a_rack(insult, seed)] {
    show = show_of(typed, hill, hazards)
    expect_nothing_left_behind(show)
    expect (typed, misspellings(show).size) == (typed, show.hazards.all.size + 1)
  }
}

test "nor does one on the way to a line, or back from it" (seed: u32) {
  set_time_limit(120s)
  var rng = random.new(seed), design = touchy_design(seed)
  for owner in design.owners() {
    design = with_line(design, owner, shuffled(spell(design.message), edit rng))
  }

  expect_nothing_left_behind(Show(design))
}
