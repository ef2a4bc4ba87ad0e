// A design's show, and what's true of every one.
import ./alphabet { Glyph, spell, spelling_of }
import ./design { Design, Owner }
import ./director { Punchline, direct, verdicts_on }
import ./hazards { Hazards }
import ./hill { Hill }
import ./jokes { Joke }
import ./message { Message, SmallPrint }
import ./order { Order }
import ./pick { Pick, a_pick_is_contained }
import ./plan { Trouble, improvise, troubles_on }
import ./road { Road, slot_width }
import ./script { Script }

pub type Show {
  pub readonly message: Message,
  pub readonly small_print: SmallPrint,
  pub readonly road: Road,
  pub readonly hazards: Hazards,
  pub readonly script: Script,
  pub readonly punchlines: List<Punchline>,
}
  claim @script.typed == spelling_of(@message)
  // At the end, the middle of the band is on the summit.
  claim @script.top + (@message.size - 1) * slot_width / 2 == @road.summit

pub fn Show.new(design: Design) -> Show {
  claim result.message == design.message and result.small_print == design.small_print
  claim result.road.hill == Hill(design.sketch) and result.hazards == design.hazards

  // Gravity and each hazard have a mishap of their own, and a line that's accepted is spelled
  // there.
  claim result.punchlines.any(it => it.owner == :gravity)
  claim every index in 0..design.hazards.all.size {
    result.punchlines.any(it => it.owner == :hazard(index))
  }

  claim every it in result.punchlines { result.is_at_its_own_trouble(it) }
  claim every it in result.punchlines {
    if design.verdict_on(it.owner) is some(:accepted(_)) {
      design.joke_of(it.owner) is some(joke) and result.tells(it, joke.under(result.script.typed))
    }
  }

  // Any other mishap says what the page planned, and the plan is made without sight of the lines.
  spec planned =
    improvise(result.script.typed, result.road, troubles_on(result.road.hill, design.hazards))
  claim every i in 0..result.punchlines.size {
    if design.verdict_on(result.punchlines[i].owner) is not some(:accepted(_)) {
      result.punchlines[i].says(planned[i].plot, result.script.scenes)
    }
  }

  // Every design gets a show, so the claims about shows leave no design out.
  claim never panics
  claim terminates

  road = Road(Hill(design.sketch), design.message.size)
  top = road.summit - (design.message.size - 1) * slot_width / 2
  typed = spelling_of(design.message)
  troubles = troubles_on(road.hill, design.hazards)
  verdicts = verdicts_on(design, troubles)
  (script, punchlines) =
    direct(typed, road, top, troubles, verdicts, improvise(typed, road, troubles))
  Show {
    message: design.message,
    small_print: design.small_print,
    road,
    hazards: design.hazards,
    script,
    punchlines,
  }
}

spec fn Show.is_at_its_own_trouble(self, punchline: Punchline) -> Bool {
  any trouble: Trouble {
    trouble.is_among(@hazards) and punchline.follows(trouble, @road, @script.scenes)
  }
}

spec fn Show.tells(self, punchline: Punchline, joke: Joke) -> Bool {
  @script.scenes.get(punchline.scene) is some(scene)
    and scene.act is :lull(:misspelled(pick))
    and joke.is_told_by(scene.order.arrange(@script.typed), pick)
}

pub fn Show.says(self, order: Order) -> Text { spell(order.arrange(@message)) }

// However the racks stand, the poster has just the letters of its message.
pub proof fn no_letter_is_added_or_lost(show: Show, index: Size) {
  require index < show.script.scenes.size
  claim is_permutation(show.script.scenes[index].order.arrange(show.message), show.message)

  spec in_order = range_list(0, show.message.size)
  permutation_map(show.script.scenes[index].order.racks, in_order, rack => show.message[rack])
}

// The sky never names a word that the racks don't spell, and the slate can find it to color it.
pub proof fn a_picked_word_is_really_spelled(show: Show, index: Size) {
  require index < show.script.scenes.size

  spec scene = show.script.scenes[index]
  spec typed = spelling_of(show.message)
  claim if scene.act.word() is some(word) { scene.order.arrange(typed).contains(word) }
  claim if scene.act.pick() is some(pick) { pick.is_in(scene.order.arrange(typed)) }

  if scene.act.pick() is some(pick) { a_pick_is_contained(pick, scene.order.arrange(typed)) }
}

pub fn Show.glyph_in(self, order: Order, slot: Size) -> Glyph { @message[order.racks[slot]] }

pub fn Show.punchline_of(self, owner: Owner) -> Punchline {
  @punchlines.first_where(it => it.owner == owner) else panic("gravity and each hazard have one")
}

pub data Reading { beat: Int, text: Text, pick: Pick? }

pub fn Show.reading_at(self, index: Size) -> Reading {
  scene = @script.scenes[index]
  Reading { beat: @script.first_beat_of(index), text: @says(scene.order), pick: scene.act.pick() }
}

// What the poster says at the start, after each mishap and at the end. A mishap that only puts a
// rack back has a reading too, which is the announcement.
pub fn Show.readings(self) -> List<Reading> {
  scenes = [0] + @punchlines.map(it => Int(it.scene)) + [@script.scenes.size - 1]
  scenes.map(scene => @reading_at(scene))
}
