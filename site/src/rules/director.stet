// Directs a show: which line each mishap spells, and when the crew puts it right.
import ./alphabet { spelling_of }
import ./design { Design, Owner }
import ./hazards { last_spot, percent_of }
import ./jokes { Plot, Verdict }
import ./message { max_racks }
import ./order { Order }
import ./plan { Trouble, Turn, are_on_the_way, start_percent }
import ./road { Road, longest_road, slot_width }
import ./script { Act, Draft, Lull, Scene, Script, begins_with, haul_beats }
import ./setting { Cause, Setting, free_slot }
import ./tact { is_tactful_stop }
import ./wayfinding { way_for }

const trouble_beats = 4

// The furthest that supporters can push in a beat.
const max_pace = 80

// Who chose a mishap's line. The page chooses in place of one that's set aside.
pub type Source = page | mine | set_aside

// `onset` is the scene in which a rack meets the trouble, and `scene` the one after the last roll.
pub data Punchline { owner: Owner, onset: Size, scene: Size, source: Source }

// Each rack's phrase takes a beat, and the tune is rounded up to whole bars.
pub fn tune_beats(rack_count: Size) -> Int { rack_count.ceil_div(4) * 4 }

pub fn verdicts_on(design: Design, troubles: [Trouble]) -> List<Verdict?> {
  proved require troubles.all(it => it.is_among(design.hazards))
  claim result.size == troubles.size
  claim every i in 0..troubles.size { result[i] == design.verdict_on(troubles[i].owner) }
  claim result.all(it => is_sound(it, spelling_of(design.message)))
  claim never panics

  var verdicts = List<Verdict?>()
  for trouble in troubles { verdicts.push(design.verdict_on(trouble.owner)) }
  verdicts
}

// There's a verdict for each trouble that has a line, and the page has a turn ready for them all.
pub fn direct(
  typed: [u8],
  road: Road,
  top: Int,
  troubles: [Trouble],
  verdicts: [Verdict?],
  improvised: [Turn],
) -> (Script, List<Punchline>) {
  proved require 1 <= typed.size <= max_racks and are_on_the_way(troubles)
  proved require road.x_at(percent_of(last_spot)) <= top <= road.summit
  proved require verdicts.size == troubles.size and verdicts.all(it => is_sound(it, typed))
  proved require improvised.size == troubles.size and improvised.all(it => it.is_allowed(typed))
  claim result.0.typed == typed and result.0.top == top and result.1.size == troubles.size
  claim every i in 0..troubles.size {
    result.1[i].follows(troubles[i], road, result.0.scenes)
      and result.1[i].says(plot_for(verdicts[i], improvised[i]), result.0.scenes)
  }

  claim never panics

  var draft = Draft(typed, road.x_at(start_percent))
  var punchlines = List<Punchline>(), lull = Lull.climbing
  for met, trouble in troubles {
    invariant draft.position
      <= road.x_at(if met == 0 { start_percent } else { troubles[met - 1].percent })
    invariant draft.typed == typed and is_tactful_stop(typed, draft.order, Act.lull(lull).pick())
    invariant punchlines.size == met
    invariant every i in 0..met { punchlines[i].follows(troubles[i], road, draft.scenes) }
    invariant every i in 0..met - 1 {
      punchlines[i].says(plot_for(verdicts[i], improvised[i]), draft.scenes)
    }

    // The latest punchline is the next scene, which can't be written until its end is known.
    invariant if met > 0 {
      punchlines[met - 1].scene == draft.scenes.size
        and lull == lull_after(plot_for(verdicts[met - 1], improvised[met - 1]))
        and draft.order.arrange(typed)
          == plot_for(verdicts[met - 1], improvised[met - 1]).way.spelling()
    }

    setting = trouble.setting(road, draft.position)
    turn = turn_at(setting, draft.order, verdicts[met], improvised[met])
    culprit = turn.culprit(setting)
    play_on(edit draft, lull, trouble.stop(road, culprit), mends: turn.done == 0)
    onset = draft.scenes.size
    come_to_grief(edit draft, trouble.cause, culprit, turn)
    lull = lull_after(turn.plot)
    source = source_of(verdicts[met])
    punchlines.push(Punchline { owner: trouble.owner, onset, scene: draft.scenes.size, source })
  }

  play_on(edit draft, lull, top, mends: true)
  (draft.finish(top), punchlines)
}

spec fn is_sound(verdict: Verdict?, typed: [u8]) -> Bool {
  if verdict is some(:accepted(plot)) { plot.is_allowed(typed) } else { true }
}

spec fn plot_for(verdict: Verdict?, improvised: Turn) -> Plot {
  if verdict is some(:accepted(plot)) { plot } else { improvised.plot }
}

// A rack meets this trouble just where it lies, and then there are only rolls until the punchline.
pub spec fn Punchline.follows(self, trouble: Trouble, road: Road, scenes: [Scene]) -> Bool {
  @owner == trouble.owner
    and @onset < @scene <= scenes.size
    and scenes[@onset].act is :lull(:trouble(cause, slot))
    and cause == trouble.cause
    and scenes[@onset].from + slot * slot_width == road.x_at(trouble.percent)
    and every i in @onset + 1..@scene { scenes[i].act is :roll(_) }
}

pub spec fn Punchline.says(self, plot: Plot, scenes: [Scene]) -> Bool {
  @scene < scenes.size
    and scenes[@scene].act == :lull(lull_after(plot))
    and scenes[@scene].order.arrange(plot.way.typed) == plot.way.spelling()
}

fn lull_after(plot: Plot) -> Lull {
  if plot.way.spelling() == plot.way.typed { :climbing } else { :misspelled(plot.pick) }
}

fn come_to_grief(edit draft: Draft, cause: Cause, culprit: Size, turn: Turn) {
  proved require turn.is_allowed(draft.typed) and draft.order == turn.plot.way.orders[turn.done]
  spec onset = (old draft.scenes).size
  claim draft.typed == old draft.typed and draft.position == old draft.position
  claim draft.order == turn.plot.way.end() and begins_with(draft.scenes, old draft.scenes)
  claim onset < draft.scenes.size and draft.scenes[onset].from == draft.position
  claim draft.scenes[onset].act == :lull(:trouble(cause, culprit))
  claim every i in onset + 1..draft.scenes.size { draft.scenes[i].act is :roll(_) }
  claim never panics

  draft.wait(:trouble(cause, culprit), trouble_beats, draft.position)
  way = turn.plot.way
  for done in turn.done..way.moves.size {
    invariant draft.order == way.orders[done]

    draft.let_go(way.moves[done])
  }
}

// An earlier line may have left the band in another order than the page planned for, or further up
// the road. The page's mishap then gets to the same spelling by another way.
fn turn_at(setting: Setting, order: Order, verdict: Verdict?, improvised: Turn) -> Turn {
  spec typed = improvised.plot.way.typed
  proved require 1 <= typed.size <= max_racks
  proved require improvised.is_allowed(typed) and is_sound(verdict, typed)
  claim result.is_allowed(typed)
  claim result.runner() <= setting.last_slot
    or free_slot(typed, result.plot.way.orders[result.done], setting.last_slot) > setting.last_slot
  claim result.done == 0 or result.plot.way.orders[result.done] == order
  claim result.plot.way.spelling() == plot_for(verdict, improvised).way.spelling()
  claim result.plot.pick == plot_for(verdict, improvised).pick
  claim never panics

  if verdict is some(:accepted(plot)) { return from_the_start(plot, setting) }
  follows_on = improvised.done == 0 or improvised.plot.way.orders[improvised.done] == order
  if follows_on and improvised.runner() <= setting.last_slot { return improvised }
  from_the_start(improvised.plot, setting)
}

fn from_the_start(plot: Plot, setting: Setting) -> Turn {
  proved require 1 <= plot.way.typed.size <= max_racks

  Turn { plot: Plot { way: way_for(setting, plot.way), pick: plot.pick } }
}

table source_of(verdict: Verdict?) -> Source {
  none               => :page
  some(:accepted(_)) => :mine
  some(:refused(_))  => :set_aside
}

// The band plays the whole tune as it now stands, at least once, on its way to `stop`.
fn play_on(edit draft: Draft, lull: Lull, stop: Int, mends: Bool = false) {
  proved require is_tactful_stop(draft.typed, draft.order, Act.lull(lull).pick())
  proved require draft.position <= stop <= longest_road
  proved require draft.typed.size <= max_racks
  claim draft.typed == old draft.typed and draft.position == stop
  claim if mends { draft.order.is_as_typed() } else { draft.order == old draft.order }
  spec next = (old draft.scenes).size
  claim begins_with(draft.scenes, old draft.scenes) and next < draft.scenes.size
  claim draft.scenes[next].act == :lull(lull) and draft.scenes[next].order == old draft.order
  claim never panics

  distance = stop - draft.position
  hauling = if mends { draft.owed.size * haul_beats } else { 0 }
  pushing = (distance / max_pace - hauling).ceil_div(4) * 4
  beats = max(max(tune_beats(draft.order.racks.size), 8), pushing)
  draft.wait(lull, beats, draft.position + distance * beats / (beats + hauling))
  if mends { draft.mend(stop) }
}
