// Whole shows in which someone has set lines.
import random
import ./alphabet { spell }
import ./commentary { remark }
import ./design { Design, Owner, first_design }
import ./hazards { Hazard, percent_of }
import ./hill { Preset }
import ./jokes { as_shown }
import ./order { Move }
import ./passerby { joins_up, spellings, told, untyped_insults }
import ./road { slot_width }
import ./samples { each_hill, everyday_design, poster_saying, shuffled, touchy_design, with_line }
import ./script { Scene }
import ./sensitive { names_people }
import ./show { Show }

const dog = Owner.hazard(0)

fn lines_of(show: Show) -> List<Text> { told(show).map(it => it.text) }

test "the dog says BEEF TOWEL, and the other mishaps are as they were" {
  show = Show(with_line(first_design(), dog, "beef  towel"))
  expect lines_of(show) == ["FETE BOWEL", "BEEF TOWEL", "FETE ELBOW"]
  expect show.punchlines.map(it => it.source) == [:page, :mine, :page]
  expect remark(show, show.punchlines[1].scene).starts_with("Now it says TOWEL.")
}

test "the line follows the dog, and survives a new hill" {
  var design = with_line(first_design(), dog, "beef towel")
  expect lines_of(Show(Design { ..design, sketch: Preset.lady_young.sketch() }))
    == ["BEEF TOWEL", "FEET BOWEL", "FETE ELBOW"]
  design.hazards.move(0, 8)
  expect lines_of(Show(design)) == ["FETE BOWEL", "FEET BOWEL", "BEEF TOWEL"]
}

test "the page chooses in place of a line that's set aside" {
  design = poster_saying("Fete below!")
  show = Show(with_line(design, dog, "beef towel"))
  expect show.script == Show(design).script and show.punchlines[1].source == :set_aside
}

fn rolls_of(show: Show) -> List<Move> {
  show.script.scenes.filter_map(it => if it.act is :roll(move) { some(move) } else { none })
}

test "a line takes as many rolls as it needs, even on a gentle road" {
  (typed, line, word) = each(
    ("ELEVEN PLUS TWO", "TWELVE PLUS ONE", "TWELVE"),
    ("DIRTY ROOM", " DORMITORY", "DORMITORY"),
  )
  design = poster_saying(typed, hill: :savannah, hazards: [])
  show = Show(with_line(design, :gravity, line.trim()))
  expect lines_of(show) == [line] and told(show)[0].pick?.word == word.bytes
  expect rolls_of(show).size > 4 and rolls_of(show).all(move => move.to < move.from)
  expect spellings(show).last() == typed
}

// The scenes from the trouble to the last roll before this one.
fn mishap_before(show: Show, index: Size) -> List<Scene> {
  earlier = show.script.scenes[..index]
  earlier[(earlier.find_last_where(it => it.act is not :roll(_)) else panic("it sets off"))..]
}

test "in a dip, the racks roll forward to a line" {
  design = poster_saying("Eleven plus two", :lady_young, [Hazard { kind: :pothole, spot: 3 }])
  show = Show(with_line(design, :hazard(0), "twelve plus one"))
  punchline = show.punchlines.first_where(it => it.source == :mine) else panic("it's accepted")
  expect show.reading_at(punchline.scene).text == "TWELVE PLUS ONE"
  expect mishap_before(show, punchline.scene)[1..]
    .all(it => it.act is :roll(move) and move.to > move.from)
  expect spellings(show).last() == "ELEVEN PLUS TWO"
}

test "GIANT LAPSE is reached and left with no APE, for each mishap and on each hill" {
  owner = each(Owner.gravity, :hazard(0), :hazard(1))
  design = poster_saying("Giant leaps", each_hill())
  show = Show(with_line(design, owner, "giant lapse"))
  place = show.punchlines.find_where(it => it.owner == owner) else panic("each has a mishap")
  expect lines_of(show)[place] == "GIANT LAPSE" and show.punchlines[place].source == :mine
  expect spellings(show).filter(it => it.replace(" ", "").contains("APE")) == []
}

// The first rack to go is right at the hazard.
fn expect_at_its_trouble(show: Show, owner: Owner, index: Size) {
  [trouble, first_roll, ..] = mishap_before(show, index) else panic("a mishap has a roll")
  :lull(:trouble(cause, slot)) = trouble.act else panic("rolls follow trouble")
  expect first_roll.move()?.from == slot
  if owner is :hazard(number) {
    hazard = show.hazards.all[number]
    expect cause == :hazard(hazard.kind)
    expect trouble.from + slot * slot_width == show.road.x_at(percent_of(hazard.spot))
  } else {
    expect cause == :gravity
  }
}

test "on any road, each line is spelled at its own mishap, and spoils no other" (seed: u32) {
  set_time_limit(120s)
  var rng = random.new(seed), design = everyday_design(seed)
  (typed, plain) = (spell(design.message), Show(design))
  wanted = plain.punchlines.map(_ => shuffled(typed, edit rng))
  for i, it in plain.punchlines {
    if rng.below(2) == 0 { design = with_line(design, it.owner, wanted[i]) }
  }

  show = Show(design)
  expect show.punchlines.map(it => it.owner) == plain.punchlines.map(it => it.owner)
  for i, it in show.punchlines {
    expect_at_its_trouble(show, it.owner, it.scene)
    (now, before) = (told(show)[i], told(plain)[i])
    if design.verdict_on(it.owner) is some(:accepted(_)) {
      expect now.text == wanted[i].pad_start(typed.size)
    } else {
      expect (now.text, now.pick) == (before.text, before.pick)
    }
  }
}

test "every misspelling of the page's can be kept, and is then said on any hill" (
  seed: u32,
  hill: Preset,
) {
  set_time_limit(120s)
  var design = touchy_design(seed)
  plain = Show(design)
  for i, it in plain.punchlines {
    design.set_joke(it.owner, as_shown(told(plain)[i].text.bytes, told(plain)[i].pick))
  }

  show = Show(Design { ..design, sketch: hill.sketch() })
  for i, before in told(plain) {
    place = show.punchlines.find_where(it => it.owner == plain.punchlines[i].owner)
      else panic("each has a mishap")
    is_kept = show.punchlines[place].source == :mine
    expect is_kept == (before.text != spell(design.message) and not names_people(show.script.typed))
    now = told(show)[place]
    if is_kept { expect (now.text, now.pick) == (before.text, before.pick) }
  }
}

test "no line, and no way to one, spells a hurtful word outside its typed words" (seed: u32) {
  set_time_limit(120s)
  var rng = random.new(seed), design = touchy_design(seed)
  typed = spell(design.message)
  for it in Show(design).punchlines {
    design = with_line(design, it.owner, shuffled(typed, edit rng))
  }

  said = spellings(Show(design))
  for word in untyped_insults(typed) {
    expect (typed, said.filter(it => joins_up(word, it, typed))) == (typed, [])
  }
}
