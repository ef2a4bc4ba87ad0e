// Directs a show: where the trouble is, what it spells, and when the crew puts it right.
import ./alphabet { Glyph, spell }
import ./design { Design }
import ./gaps { is_only_in_typed_words, needs_no_search }
import ./hazards { Hazards, last_spot, percent_of }
import ./hill { Hill }
import ./lexicon { Lexicon, Spelling, vocabulary }
import ./line { Line }
import ./message { Message, SmallPrint, max_racks }
import ./mischief { Cause, Setting }
import ./pick { Pick }
import ./road { Road, longest_road, slot_width }
import ./script { Act, Draft, Lull, Script, haul_beats }
import ./tact { hurtful, letters_in, may_stand, names_people, people, words_in }

const start_percent = 4
const trouble_beats = 4

// The furthest that supporters can push in a beat.
const max_pace = 80

// A misspelling that's all real words goes unnoticed, until this many racks are out of place.
const racks_to_notice = 3

pub type Show {
  pub readonly message: Message,
  pub readonly small_print: SmallPrint,
  pub readonly road: Road,
  pub readonly hazards: Hazards,
  pub readonly script: Script,
}
  claim @script.typed == spelling_of(@message)
  // At the end, the middle of the band is on the summit.
  claim @script.top + (@message.size - 1) * slot_width / 2 == @road.summit

pub fn Show.new(design: Design) -> Show {
  claim result.message == design.message and result.small_print == design.small_print
  claim result.road.hill == Hill(design.sketch) and result.hazards == design.hazards

  // Every design gets a show, so the claims about shows leave no design out.
  claim never panics
  claim terminates

  road = Road(Hill(design.sketch), design.message.size)
  top = road.summit - (design.message.size - 1) * slot_width / 2
  script = direct(design.message, road, troubles(road.hill, design.hazards), top)
  Show {
    message: design.message,
    small_print: design.small_print,
    road,
    hazards: design.hazards,
    script,
  }
}

pub fn Show.says(self, line: Line) -> Text { spell(line.arrange(@message)) }

// However the racks stand, the poster has just the letters of its message.
pub proof fn no_letter_is_added_or_lost(show: Show, index: Size) {
  require index < show.script.scenes.size
  claim is_permutation(show.script.scenes[index].line.arrange(show.message), show.message)

  spec in_order = range_list(0, show.message.size)
  permutation_map(show.script.scenes[index].line.racks, in_order, rack => show.message[rack])
}

// However the racks stand, they spell no hurtful word that the announcement didn't already have,
// and one that it had is only set apart or picked out if it was typed as a word.
pub proof fn no_hurtful_word_is_added(show: Show, index: Size, word: Spelling) {
  require index < show.script.scenes.size and hurtful.has(word)

  spec scene = show.script.scenes[index]
  spec typed = spelling_of(show.message)
  spec spelling = spelling_of(scene.line.arrange(show.message))
  claim if letters_in(spelling).contains(word) { letters_in(typed).contains(word) }
  claim if words_in(spelling).has(word) { words_in(typed).has(word) }
  claim if scene.act.word() == some(word) { words_in(typed).has(word) }

  prove spelling == scene.line.arrange(typed)
  prove may_stand(typed, scene.line, scene.act.pick())
}

// A hurtful word that's inside none of the typed words is only ever spelled by whole typed words,
// standing as they were typed.
pub proof fn no_hurtful_word_is_joined_up(show: Show, index: Size, word: Spelling) {
  require index < show.script.scenes.size
  require hurtful.has(word) and not spelling_of(show.message).contains(word)

  spec scene = show.script.scenes[index]
  spec typed = spelling_of(show.message)
  spec spelling = spelling_of(scene.line.arrange(show.message))
  claim is_only_in_typed_words(typed, spelling, word)

  proof needs_no_search(typed, spelling, word)
  prove spelling == scene.line.arrange(typed)
  prove may_stand(typed, scene.line, scene.act.pick())
}

// Where people are named, no word is picked out, and no real word is made that wasn't typed.
pub proof fn no_joke_is_made_about_people(show: Show, index: Size, name: Spelling, word: Spelling) {
  require index < show.script.scenes.size
  require people.has(name) and words_in(spelling_of(show.message)).has(name)

  spec scene = show.script.scenes[index]
  spec typed = spelling_of(show.message)
  spec spelling = spelling_of(scene.line.arrange(show.message))
  claim scene.act.word() is none
  claim if word.size >= 3 and vocabulary.has(word) and words_in(spelling).has(word) {
    words_in(typed).has(word)
  }

  prove spelling == scene.line.arrange(typed)
  prove may_stand(typed, scene.line, scene.act.pick())
  prove names_people(typed)
}

// Whatever the announcement, the racks never name people that it didn't.
pub proof fn nobody_is_named_by_accident(show: Show, index: Size, name: Spelling) {
  require index < show.script.scenes.size and people.has(name)

  spec scene = show.script.scenes[index]
  spec typed = spelling_of(show.message)
  spec spelling = spelling_of(scene.line.arrange(show.message))
  claim if words_in(spelling).has(name) { words_in(typed).has(name) }
  claim scene.act.word() != some(name)

  prove spelling == scene.line.arrange(typed)
  prove may_stand(typed, scene.line, scene.act.pick())

  // If the name was typed, then no word at all is picked out.
  prove if words_in(typed).has(name) { names_people(typed) }
}

// The sky never names a word that the racks don't spell, and the slate can find it to color it.
pub proof fn a_picked_word_is_really_spelled(show: Show, index: Size) {
  require index < show.script.scenes.size

  spec scene = show.script.scenes[index]
  spec typed = spelling_of(show.message)
  claim if scene.act.word() is some(word) { scene.line.arrange(typed).contains(word) }

  prove may_stand(typed, scene.line, scene.act.pick())
}

fn spelling_of(glyphs: [Glyph]) -> Spelling { glyphs.map(glyph => u8(Int(glyph.symbol))) }

pub fn Show.glyph_in(self, line: Line, slot: Size) -> Glyph { @message[line.racks[slot]] }

pub data Reading { beat: Int, text: Text, pick: Pick? }

// What the poster says at the start, after each mishap and at the end.
pub fn Show.readings(self) -> List<Reading> {
  var readings = List<Reading>()
  for index, scene in @script.scenes {
    if index == 0 or scene.act is :lull(:misspelled(_)) | :final_chord {
      pick = scene.act.pick()
      readings.push(Reading { beat: @script.first_beat_of(index), text: @says(scene.line), pick })
    }
  }

  readings
}

// Each rack's phrase takes a beat, and the tune is rounded up to whole bars.
pub fn tune_beats(rack_count: Size) -> Int { rack_count.ceil_div(4) * 4 }

data Trouble { cause: Cause, percent: Int }

// Whether they're between the first spot and the last, in the order that the band comes to them.
spec fn are_on_the_way(troubles: [Trouble]) -> Bool {
  troubles.all(it => percent_of(0) <= it.percent <= percent_of(last_spot))
    and every i in 1..troubles.size { troubles[i - 1].percent <= troubles[i].percent }
}

// Gravity always has its turn, at the steepest place that's halfway between two spots.
fn troubles(hill: Hill, hazards: Hazards) -> List<Trouble> {
  claim are_on_the_way(result)
  claim never panics

  var all = hazards.all.map(it => Trouble { cause: :hazard(it.kind), percent: percent_of(it.spot) })
  between_spots = List.filled_by(last_spot - 1, i => percent_of(i + 1) + 4)
  steepest = between_spots.max_by(percent => (hill.grade_at(percent) * 100.0).to_int_clamped())
    else panic("there are several spots")
  all.push(Trouble { cause: :gravity, percent: steepest })
  all.sorted_by(trouble => trouble.percent)
}

fn direct(message: Message, road: Road, troubles: [Trouble], top: Int) -> Script {
  proved require are_on_the_way(troubles)
  proved require road.x_at(percent_of(last_spot)) <= top <= road.summit
  claim result.typed == spelling_of(message) and result.top == top
  claim never panics

  correct = spelling_of(message)
  lexicon = Lexicon(correct, has_jokes: not names_people(correct))
  var draft = Draft(correct, road.x_at(start_percent))
  var seen: List<Spelling> = [correct], lull = Lull.climbing
  for met, trouble in troubles {
    invariant draft.position
      <= road.x_at(if met == 0 { start_percent } else { troubles[met - 1].percent })

    current = draft.line.arrange(correct)
    is_noticed = draft.owed.size >= racks_to_notice or not lexicon.makes_sense(current)
    x = road.x_at(trouble.percent)
    setting = Setting {
      cause: trouble.cause,
      grade: road.hill.grade_at(trouble.percent),
      last_slot: (x - draft.position) / slot_width,
    }

    line = if is_noticed { Line(message.size) } else { copy draft.line }
    mishap = mischief.choose(line, lexicon, setting, seen)

    // The band stops with the first rack to go right at the trouble.
    culprit = mishap.moves[0].from
    stop = x - culprit * slot_width
    play_on(edit draft, lull, stop, mends: is_noticed)
    draft.wait(:trouble(trouble.cause, culprit), trouble_beats, stop)
    for done, move in mishap.moves {
      invariant mischief.stays_tactful(correct, draft.line, mishap.moves[done..], mishap.word)
      invariant draft.position == stop

      draft.let_go(move)
    }

    pick = mischief.pick_of(mishap.word, draft.line.arrange(correct))
    lull = if mishap.spelling == correct { :climbing } else { :misspelled(pick) }
    seen.push(mishap.spelling)
  }

  play_on(edit draft, lull, top, mends: true)
  draft.finish(top)
}

// The band plays the whole tune as it now stands, at least once, on its way to `stop`.
fn play_on(edit draft: Draft, lull: Lull, stop: Int, mends: Bool = false) {
  proved require may_stand(draft.typed, draft.line, Act.lull(lull).pick())
  proved require draft.position <= stop <= longest_road
  proved require draft.typed.size <= max_racks
  claim draft.typed == old draft.typed and draft.position == stop
  claim if mends { draft.line.is_in_order() } else { draft.line == old draft.line }
  claim never panics

  distance = stop - draft.position
  hauling = if mends { draft.owed.size * haul_beats } else { 0 }
  pushing = (distance / max_pace - hauling).ceil_div(4) * 4
  beats = max(max(tune_beats(draft.line.racks.size), 8), pushing)
  draft.wait(lull, beats, draft.position + distance * beats / (beats + hauling))
  if mends { draft.mend(stop) }
}
