// Directs a show: where the trouble is, what it spells, and when the crew puts it right.
import ./alphabet { Glyph, spell, spelling_of }
import ./design { Design, Owner }
import ./gaps { is_only_in_typed_words, needs_no_search }
import ./hazards { Hazards, last_spot, percent_of }
import ./hill { Hill }
import ./jokes { Joke, Plot, Verdict }
import ./lexicon { Spelling, vocabulary }
import ./line { Line }
import ./message { Message, SmallPrint, max_racks }
import ./mischief { Cause, Setting }
import ./pick { Pick, a_pick_is_contained }
import ./plan { Trouble, Turn, are_on_the_way, improvise, start_percent, troubles_on }
import ./road { Road, longest_road, slot_width }
import ./script { Act, Draft, Lull, Scene, Script, begins_with, haul_beats }
import ./tact { hurtful, letters_in, may_stand, names_people, people, words_in }
import ./wayfinding { way_for }

const trouble_beats = 4

// The furthest that supporters can push in a beat.
const max_pace = 80

// Who chose a mishap's line. The page chooses in place of one that's set aside.
pub type Source = page | mine | set_aside

// `onset` is the scene in which a rack meets the trouble, and `scene` the one after the last roll.
pub data Punchline { owner: Owner, onset: Size, scene: Size, source: Source }

pub type Show {
  pub readonly message: Message,
  pub readonly small_print: SmallPrint,
  pub readonly road: Road,
  pub readonly hazards: Hazards,
  pub readonly script: Script,
  pub readonly punchlines: List<Punchline>,
}
  claim @script.typed == spelling_of(@message)
  // At the end, the middle of the band is on the summit.
  claim @script.top + (@message.size - 1) * slot_width / 2 == @road.summit

pub fn Show.new(design: Design) -> Show {
  claim result.message == design.message and result.small_print == design.small_print
  claim result.road.hill == Hill(design.sketch) and result.hazards == design.hazards

  // Gravity and each hazard have a mishap of their own, and a line that's accepted is spelled
  // there.
  claim result.punchlines.any(it => it.owner == :gravity)
  claim every index in 0..design.hazards.all.size {
    result.punchlines.any(it => it.owner == :hazard(index))
  }

  claim every it in result.punchlines { result.is_at_its_own_trouble(it) }
  claim every it in result.punchlines {
    if design.verdict_on(it.owner) is some(:accepted(_)) {
      design.joke_of(it.owner) is some(joke) and result.tells(it, joke.under(result.script.typed))
    }
  }

  // Any other mishap says what the page planned, and the plan is made without sight of the lines.
  spec planned =
    improvise(result.script.typed, result.road, troubles_on(result.road.hill, design.hazards))
  claim every i in 0..result.punchlines.size {
    if design.verdict_on(result.punchlines[i].owner) is not some(:accepted(_)) {
      result.punchlines[i].says(planned[i].plot, result.script.scenes)
    }
  }

  // Every design gets a show, so the claims about shows leave no design out.
  claim never panics
  claim terminates

  road = Road(Hill(design.sketch), design.message.size)
  top = road.summit - (design.message.size - 1) * slot_width / 2
  typed = spelling_of(design.message)
  troubles = troubles_on(road.hill, design.hazards)
  verdicts = verdicts_on(design, troubles)
  (script, punchlines) =
    direct(typed, road, top, troubles, verdicts, improvise(typed, road, troubles))
  Show {
    message: design.message,
    small_print: design.small_print,
    road,
    hazards: design.hazards,
    script,
    punchlines,
  }
}

spec fn Show.is_at_its_own_trouble(self, punchline: Punchline) -> Bool {
  any trouble: Trouble {
    trouble.is_among(@hazards) and punchline.follows(trouble, @road, @script.scenes)
  }
}

spec fn Show.tells(self, punchline: Punchline, joke: Joke) -> Bool {
  @script.scenes.get(punchline.scene) is some(scene)
    and scene.act is :lull(:misspelled(pick))
    and joke.is_told_by(scene.line.arrange(@script.typed), pick)
}

pub fn Show.says(self, line: Line) -> Text { spell(line.arrange(@message)) }

// However the racks stand, the poster has just the letters of its message.
pub proof fn no_letter_is_added_or_lost(show: Show, index: Size) {
  require index < show.script.scenes.size
  claim is_permutation(show.script.scenes[index].line.arrange(show.message), show.message)

  spec in_order = range_list(0, show.message.size)
  permutation_map(show.script.scenes[index].line.racks, in_order, rack => show.message[rack])
}

// However the racks stand, they spell no hurtful word that the announcement didn't already have,
// and one that it had is only set apart or picked out if it was typed as a word.
pub proof fn no_hurtful_word_is_added(show: Show, index: Size, word: Spelling) {
  require index < show.script.scenes.size and hurtful.has(word)

  spec scene = show.script.scenes[index]
  spec typed = spelling_of(show.message)
  spec spelling = spelling_of(scene.line.arrange(show.message))
  claim if letters_in(spelling).contains(word) { letters_in(typed).contains(word) }
  claim if words_in(spelling).has(word) { words_in(typed).has(word) }
  claim if scene.act.word() == some(word) { words_in(typed).has(word) }

  prove spelling == scene.line.arrange(typed)
  prove may_stand(typed, scene.line, scene.act.pick())
}

// A hurtful word that's inside none of the typed words is only ever spelled by whole typed words,
// standing as they were typed.
pub proof fn no_hurtful_word_is_joined_up(show: Show, index: Size, word: Spelling) {
  require index < show.script.scenes.size
  require hurtful.has(word) and not spelling_of(show.message).contains(word)

  spec scene = show.script.scenes[index]
  spec typed = spelling_of(show.message)
  spec spelling = spelling_of(scene.line.arrange(show.message))
  claim is_only_in_typed_words(typed, spelling, word)

  proof needs_no_search(typed, spelling, word)
  prove spelling == scene.line.arrange(typed)
  prove may_stand(typed, scene.line, scene.act.pick())
}

// Where people are named, no word is picked out, and no real word is made that wasn't typed.
pub proof fn no_joke_is_made_about_people(show: Show, index: Size, name: Spelling, word: Spelling) {
  require index < show.script.scenes.size
  require people.has(name) and words_in(spelling_of(show.message)).has(name)

  spec scene = show.script.scenes[index]
  spec typed = spelling_of(show.message)
  spec spelling = spelling_of(scene.line.arrange(show.message))
  claim scene.act.word() is none
  claim if word.size >= 3 and vocabulary.has(word) and words_in(spelling).has(word) {
    words_in(typed).has(word)
  }

  prove spelling == scene.line.arrange(typed)
  prove may_stand(typed, scene.line, scene.act.pick())
  prove names_people(typed)
}

// Whatever the announcement, the racks never name people that it didn't.
pub proof fn nobody_is_named_by_accident(show: Show, index: Size, name: Spelling) {
  require index < show.script.scenes.size and people.has(name)

  spec scene = show.script.scenes[index]
  spec typed = spelling_of(show.message)
  spec spelling = spelling_of(scene.line.arrange(show.message))
  claim if words_in(spelling).has(name) { words_in(typed).has(name) }
  claim scene.act.word() != some(name)

  prove spelling == scene.line.arrange(typed)
  prove may_stand(typed, scene.line, scene.act.pick())

  // If the name was typed, then no word at all is picked out.
  prove if words_in(typed).has(name) { names_people(typed) }
}

// The sky never names a word that the racks don't spell, and the slate can find it to color it.
pub proof fn a_picked_word_is_really_spelled(show: Show, index: Size) {
  require index < show.script.scenes.size

  spec scene = show.script.scenes[index]
  spec typed = spelling_of(show.message)
  claim if scene.act.word() is some(word) { scene.line.arrange(typed).contains(word) }
  claim if scene.act.pick() is some(pick) { pick.is_in(scene.line.arrange(typed)) }

  prove may_stand(typed, scene.line, scene.act.pick())
  if scene.act.pick() is some(pick) { a_pick_is_contained(pick, scene.line.arrange(typed)) }
}

pub fn Show.glyph_in(self, line: Line, slot: Size) -> Glyph { @message[line.racks[slot]] }

pub fn Show.punchline_of(self, owner: Owner) -> Punchline {
  @punchlines.first_where(it => it.owner == owner) else panic("gravity and each hazard have one")
}

pub data Reading { beat: Int, text: Text, pick: Pick? }

pub fn Show.reading_at(self, index: Size) -> Reading {
  scene = @script.scenes[index]
  Reading { beat: @script.first_beat_of(index), text: @says(scene.line), pick: scene.act.pick() }
}

// What the poster says at the start, at each misspelling and at the end.
pub fn Show.readings(self) -> List<Reading> {
  var readings = List<Reading>()
  for index, scene in @script.scenes {
    if index == 0 or scene.act is :lull(:misspelled(_)) | :final_chord {
      readings.push(@reading_at(index))
    }
  }

  readings
}

// Each rack's phrase takes a beat, and the tune is rounded up to whole bars.
pub fn tune_beats(rack_count: Size) -> Int { rack_count.ceil_div(4) * 4 }

fn verdicts_on(design: Design, troubles: [Trouble]) -> List<Verdict?> {
  proved require troubles.all(it => it.is_among(design.hazards))
  claim result.size == troubles.size
  claim every i in 0..troubles.size { result[i] == design.verdict_on(troubles[i].owner) }
  claim result.all(it => is_sound(it, spelling_of(design.message)))
  claim never panics

  var verdicts = List<Verdict?>()
  for trouble in troubles { verdicts.push(design.verdict_on(trouble.owner)) }
  verdicts
}

// There's a verdict for each trouble that has a line, and the page has a turn ready for them all.
fn direct(
  typed: [u8],
  road: Road,
  top: Int,
  troubles: [Trouble],
  verdicts: [Verdict?],
  improvised: [Turn],
) -> (Script, List<Punchline>) {
  proved require 1 <= typed.size <= max_racks and are_on_the_way(troubles)
  proved require road.x_at(percent_of(last_spot)) <= top <= road.summit
  proved require verdicts.size == troubles.size and verdicts.all(it => is_sound(it, typed))
  proved require improvised.size == troubles.size and improvised.all(it => it.is_allowed(typed))
  claim result.0.typed == typed and result.0.top == top and result.1.size == troubles.size
  claim every i in 0..troubles.size {
    result.1[i].follows(troubles[i], road, result.0.scenes)
      and result.1[i].says(plot_for(verdicts[i], improvised[i]), result.0.scenes)
  }

  claim never panics

  var draft = Draft(typed, road.x_at(start_percent))
  var punchlines = List<Punchline>(), lull = Lull.climbing
  for met, trouble in troubles {
    invariant draft.position
      <= road.x_at(if met == 0 { start_percent } else { troubles[met - 1].percent })
    invariant draft.typed == typed and may_stand(typed, draft.line, Act.lull(lull).pick())
    invariant punchlines.size == met
    invariant every i in 0..met { punchlines[i].follows(troubles[i], road, draft.scenes) }
    invariant every i in 0..met - 1 {
      punchlines[i].says(plot_for(verdicts[i], improvised[i]), draft.scenes)
    }

    // The latest punchline is the next scene, which can't be written until its end is known.
    invariant if met > 0 {
      punchlines[met - 1].scene == draft.scenes.size
        and lull == lull_after(plot_for(verdicts[met - 1], improvised[met - 1]))
        and draft.line.arrange(typed)
          == plot_for(verdicts[met - 1], improvised[met - 1]).way.spelling()
    }

    turn =
      turn_at(trouble.setting(road, draft.position), draft.line, verdicts[met], improvised[met])
    play_on(edit draft, lull, trouble.stop(road, turn.culprit()), mends: turn.done == 0)
    onset = draft.scenes.size
    come_to_grief(edit draft, trouble.cause, turn)
    lull = lull_after(turn.plot)
    source = source_of(verdicts[met])
    punchlines.push(Punchline { owner: trouble.owner, onset, scene: draft.scenes.size, source })
  }

  play_on(edit draft, lull, top, mends: true)
  (draft.finish(top), punchlines)
}

spec fn is_sound(verdict: Verdict?, typed: [u8]) -> Bool {
  if verdict is some(:accepted(plot)) { plot.is_allowed(typed) } else { true }
}

spec fn plot_for(verdict: Verdict?, improvised: Turn) -> Plot {
  if verdict is some(:accepted(plot)) { plot } else { improvised.plot }
}

// A rack meets this trouble just where it lies, and then there are only rolls until the punchline.
spec fn Punchline.follows(self, trouble: Trouble, road: Road, scenes: [Scene]) -> Bool {
  @owner == trouble.owner
    and @onset < @scene <= scenes.size
    and scenes[@onset].act is :lull(:trouble(cause, slot))
    and cause == trouble.cause
    and scenes[@onset].from + slot * slot_width == road.x_at(trouble.percent)
    and every i in @onset + 1..@scene { scenes[i].act is :roll(_) }
}

spec fn Punchline.says(self, plot: Plot, scenes: [Scene]) -> Bool {
  @scene < scenes.size
    and scenes[@scene].act == :lull(lull_after(plot))
    and scenes[@scene].line.arrange(plot.way.typed) == plot.way.spelling()
}

fn lull_after(plot: Plot) -> Lull {
  if plot.way.spelling() == plot.way.typed { :climbing } else { :misspelled(plot.pick) }
}

fn come_to_grief(edit draft: Draft, cause: Cause, turn: Turn) {
  proved require turn.is_allowed(draft.typed) and draft.line == turn.plot.way.lines[turn.done]
  spec onset = (old draft.scenes).size
  claim draft.typed == old draft.typed and draft.position == old draft.position
  claim draft.line == turn.plot.way.end() and begins_with(draft.scenes, old draft.scenes)
  claim onset < draft.scenes.size and draft.scenes[onset].from == draft.position
  claim draft.scenes[onset].act == :lull(:trouble(cause, turn.culprit()))
  claim every i in onset + 1..draft.scenes.size { draft.scenes[i].act is :roll(_) }
  claim never panics

  draft.wait(:trouble(cause, turn.culprit()), trouble_beats, draft.position)
  way = turn.plot.way
  for done in turn.done..way.moves.size {
    invariant draft.line == way.lines[done]

    draft.let_go(way.moves[done])
  }
}

// An earlier line may have left the band in another order than the page planned for, or further up
// the road. The page's mishap then gets to the same spelling by another way.
fn turn_at(setting: Setting, line: Line, verdict: Verdict?, improvised: Turn) -> Turn {
  spec typed = improvised.plot.way.typed
  proved require 1 <= typed.size <= max_racks
  proved require improvised.is_allowed(typed) and is_sound(verdict, typed)
  claim result.is_allowed(typed) and result.culprit() <= setting.last_slot
  claim result.done == 0 or result.plot.way.lines[result.done] == line
  claim result.plot.way.spelling() == plot_for(verdict, improvised).way.spelling()
  claim result.plot.pick == plot_for(verdict, improvised).pick
  claim never panics

  if verdict is some(:accepted(plot)) { return from_the_start(plot, setting) }
  follows_on = improvised.done == 0 or improvised.plot.way.lines[improvised.done] == line
  if follows_on and improvised.culprit() <= setting.last_slot { return improvised }
  from_the_start(improvised.plot, setting)
}

fn from_the_start(plot: Plot, setting: Setting) -> Turn {
  proved require 1 <= plot.way.typed.size <= max_racks

  Turn { plot: Plot { way: way_for(setting, plot.way), pick: plot.pick } }
}

table source_of(verdict: Verdict?) -> Source {
  none               => :page
  some(:accepted(_)) => :mine
  some(:refused(_))  => :set_aside
}

// The band plays the whole tune as it now stands, at least once, on its way to `stop`.
fn play_on(edit draft: Draft, lull: Lull, stop: Int, mends: Bool = false) {
  proved require may_stand(draft.typed, draft.line, Act.lull(lull).pick())
  proved require draft.position <= stop <= longest_road
  proved require draft.typed.size <= max_racks
  claim draft.typed == old draft.typed and draft.position == stop
  claim if mends { draft.line.is_in_order() } else { draft.line == old draft.line }
  spec next = (old draft.scenes).size
  claim begins_with(draft.scenes, old draft.scenes) and next < draft.scenes.size
  claim draft.scenes[next].act == :lull(lull) and draft.scenes[next].line == old draft.line
  claim never panics

  distance = stop - draft.position
  hauling = if mends { draft.owed.size * haul_beats } else { 0 }
  pushing = (distance / max_pace - hauling).ceil_div(4) * 4
  beats = max(max(tune_beats(draft.line.racks.size), 8), pushing)
  draft.wait(lull, beats, draft.position + distance * beats / (beats + hauling))
  if mends { draft.mend(stop) }
}
