// Directs a show: where the trouble is, what it spells, and when the crew puts it right.
import ./alphabet { Glyph, spell, spelling_of }
import ./design { Design, Owner }
import ./gaps { is_only_in_typed_words, needs_no_search }
import ./hazards { Hazards, last_spot, percent_of }
import ./hill { Hill }
import ./jokes { Plot, Verdict }
import ./lexicon { Spelling, vocabulary }
import ./line { Line }
import ./message { Message, SmallPrint, max_racks }
import ./mischief { Setting }
import ./pick { Pick }
import ./plan { Trouble, Turn, are_on_the_way, improvise, start_percent, troubles_on }
import ./road { Road, longest_road, slot_width }
import ./script { Act, Draft, Lull, Script, haul_beats }
import ./tact { hurtful, letters_in, may_stand, names_people, people, words_in }
import ./wayfinding { way_for }

const trouble_beats = 4

// The furthest that supporters can push in a beat.
const max_pace = 80

// Who chose a mishap's line. The page chooses in place of one that's set aside.
pub type Source = page | mine | set_aside

// `scene` is the one just after a mishap's last roll.
pub data Punchline { owner: Owner, scene: Size, source: Source }

pub type Show {
  pub readonly message: Message,
  pub readonly small_print: SmallPrint,
  pub readonly road: Road,
  pub readonly hazards: Hazards,
  pub readonly script: Script,
  pub readonly punchlines: List<Punchline>,
}
  claim @script.typed == spelling_of(@message)
  // At the end, the middle of the band is on the summit.
  claim @script.top + (@message.size - 1) * slot_width / 2 == @road.summit

pub fn Show.new(design: Design) -> Show {
  claim result.message == design.message and result.small_print == design.small_print
  claim result.road.hill == Hill(design.sketch) and result.hazards == design.hazards

  // Every design gets a show, so the claims about shows leave no design out.
  claim never panics
  claim terminates

  road = Road(Hill(design.sketch), design.message.size)
  top = road.summit - (design.message.size - 1) * slot_width / 2
  (script, punchlines) = direct(design, road, troubles_on(road.hill, design.hazards), top)
  Show {
    message: design.message,
    small_print: design.small_print,
    road,
    hazards: design.hazards,
    script,
    punchlines,
  }
}

pub fn Show.says(self, line: Line) -> Text { spell(line.arrange(@message)) }

// However the racks stand, the poster has just the letters of its message.
pub proof fn no_letter_is_added_or_lost(show: Show, index: Size) {
  require index < show.script.scenes.size
  claim is_permutation(show.script.scenes[index].line.arrange(show.message), show.message)

  spec in_order = range_list(0, show.message.size)
  permutation_map(show.script.scenes[index].line.racks, in_order, rack => show.message[rack])
}

// However the racks stand, they spell no hurtful word that the announcement didn't already have,
// and one that it had is only set apart or picked out if it was typed as a word.
pub proof fn no_hurtful_word_is_added(show: Show, index: Size, word: Spelling) {
  require index < show.script.scenes.size and hurtful.has(word)

  spec scene = show.script.scenes[index]
  spec typed = spelling_of(show.message)
  spec spelling = spelling_of(scene.line.arrange(show.message))
  claim if letters_in(spelling).contains(word) { letters_in(typed).contains(word) }
  claim if words_in(spelling).has(word) { words_in(typed).has(word) }
  claim if scene.act.word() == some(word) { words_in(typed).has(word) }

  prove spelling == scene.line.arrange(typed)
  prove may_stand(typed, scene.line, scene.act.pick())
}

// A hurtful word that's inside none of the typed words is only ever spelled by whole typed words,
// standing as they were typed.
pub proof fn no_hurtful_word_is_joined_up(show: Show, index: Size, word: Spelling) {
  require index < show.script.scenes.size
  require hurtful.has(word) and not spelling_of(show.message).contains(word)

  spec scene = show.script.scenes[index]
  spec typed = spelling_of(show.message)
  spec spelling = spelling_of(scene.line.arrange(show.message))
  claim is_only_in_typed_words(typed, spelling, word)

  proof needs_no_search(typed, spelling, word)
  prove spelling == scene.line.arrange(typed)
  prove may_stand(typed, scene.line, scene.act.pick())
}

// Where people are named, no word is picked out, and no real word is made that wasn't typed.
pub proof fn no_joke_is_made_about_people(show: Show, index: Size, name: Spelling, word: Spelling) {
  require index < show.script.scenes.size
  require people.has(name) and words_in(spelling_of(show.message)).has(name)

  spec scene = show.script.scenes[index]
  spec typed = spelling_of(show.message)
  spec spelling = spelling_of(scene.line.arrange(show.message))
  claim scene.act.word() is none
  claim if word.size >= 3 and vocabulary.has(word) and words_in(spelling).has(word) {
    words_in(typed).has(word)
  }

  prove spelling == scene.line.arrange(typed)
  prove may_stand(typed, scene.line, scene.act.pick())
  prove names_people(typed)
}

// Whatever the announcement, the racks never name people that it didn't.
pub proof fn nobody_is_named_by_accident(show: Show, index: Size, name: Spelling) {
  require index < show.script.scenes.size and people.has(name)

  spec scene = show.script.scenes[index]
  spec typed = spelling_of(show.message)
  spec spelling = spelling_of(scene.line.arrange(show.message))
  claim if words_in(spelling).has(name) { words_in(typed).has(name) }
  claim scene.act.word() != some(name)

  prove spelling == scene.line.arrange(typed)
  prove may_stand(typed, scene.line, scene.act.pick())

  // If the name was typed, then no word at all is picked out.
  prove if words_in(typed).has(name) { names_people(typed) }
}

// The sky never names a word that the racks don't spell, and the slate can find it to color it.
pub proof fn a_picked_word_is_really_spelled(show: Show, index: Size) {
  require index < show.script.scenes.size

  spec scene = show.script.scenes[index]
  spec typed = spelling_of(show.message)
  claim if scene.act.word() is some(word) { scene.line.arrange(typed).contains(word) }

  prove may_stand(typed, scene.line, scene.act.pick())
}

pub fn Show.glyph_in(self, line: Line, slot: Size) -> Glyph { @message[line.racks[slot]] }

pub fn Show.punchline_of(self, owner: Owner) -> Punchline {
  @punchlines.first_where(it => it.owner == owner) else panic("gravity and each hazard have one")
}

pub data Reading { beat: Int, text: Text, pick: Pick? }

pub fn Show.reading_at(self, index: Size) -> Reading {
  scene = @script.scenes[index]
  Reading { beat: @script.first_beat_of(index), text: @says(scene.line), pick: scene.act.pick() }
}

// What the poster says at the start, at each misspelling and at the end.
pub fn Show.readings(self) -> List<Reading> {
  var readings = List<Reading>()
  for index, scene in @script.scenes {
    if index == 0 or scene.act is :lull(:misspelled(_)) | :final_chord {
      readings.push(@reading_at(index))
    }
  }

  readings
}

// Each rack's phrase takes a beat, and the tune is rounded up to whole bars.
pub fn tune_beats(rack_count: Size) -> Int { rack_count.ceil_div(4) * 4 }

fn direct(design: Design, road: Road, troubles: [Trouble], top: Int) -> (Script, List<Punchline>) {
  proved require are_on_the_way(troubles)
  proved require road.x_at(percent_of(last_spot)) <= top <= road.summit
  claim result.0.typed == spelling_of(design.message) and result.0.top == top
  claim never panics

  typed = spelling_of(design.message)
  improvised = improvise(typed, road, troubles)
  var draft = Draft(typed, road.x_at(start_percent))
  var punchlines = List<Punchline>(), lull = Lull.climbing
  for met, trouble in troubles {
    invariant draft.position
      <= road.x_at(if met == 0 { start_percent } else { troubles[met - 1].percent })

    verdict = design.verdict_on(trouble.owner)
    turn = turn_at(trouble.setting(road, draft.position), draft.line, verdict, improvised[met])
    stop = trouble.stop(road, turn.culprit())
    play_on(edit draft, lull, stop, mends: turn.done == 0)
    draft.wait(:trouble(trouble.cause, turn.culprit()), trouble_beats, stop)
    for move in turn.plot.way.moves[turn.done..] { draft.let_go(move) }
    lull = if turn.plot.way.spelling() == typed { :climbing } else { :misspelled(turn.plot.pick) }
    punchlines.push(Punchline {
      owner: trouble.owner,
      scene: draft.scenes.size,
      source: source_of(verdict),
    })
  }

  play_on(edit draft, lull, top, mends: true)
  (draft.finish(top), punchlines)
}

// An earlier line may have left the band in another order than the page planned for, or further up
// the road. The page's mishap then gets to the same spelling by another way.
fn turn_at(setting: Setting, line: Line, verdict: Verdict?, improvised: Turn) -> Turn {
  if verdict is some(:accepted(plot)) { return from_the_start(plot, setting) }
  follows_on = improvised.done == 0 or improvised.plot.way.lines[improvised.done] == line
  if follows_on and improvised.culprit() <= setting.last_slot { return improvised }
  from_the_start(improvised.plot, setting)
}

fn from_the_start(plot: Plot, setting: Setting) -> Turn {
  Turn { plot: Plot { way: way_for(setting, plot.way), pick: plot.pick } }
}

table source_of(verdict: Verdict?) -> Source {
  none               => :page
  some(:accepted(_)) => :mine
  some(:refused(_))  => :set_aside
}

// The band plays the whole tune as it now stands, at least once, on its way to `stop`.
fn play_on(edit draft: Draft, lull: Lull, stop: Int, mends: Bool = false) {
  proved require may_stand(draft.typed, draft.line, Act.lull(lull).pick())
  proved require draft.position <= stop <= longest_road
  proved require draft.typed.size <= max_racks
  claim draft.typed == old draft.typed and draft.position == stop
  claim if mends { draft.line.is_in_order() } else { draft.line == old draft.line }
  claim never panics

  distance = stop - draft.position
  hauling = if mends { draft.owed.size * haul_beats } else { 0 }
  pushing = (distance / max_pace - hauling).ceil_div(4) * 4
  beats = max(max(tune_beats(draft.line.racks.size), 8), pushing)
  draft.wait(lull, beats, draft.position + distance * beats / (beats + hauling))
  if mends { draft.mend(stop) }
}
