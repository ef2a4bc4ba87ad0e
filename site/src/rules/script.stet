// A show is a list of scenes. Whoever writes one can only wait, let a rack go, or haul back the
// last that went, and the ending hauls back the rest. So every show ends correctly spelled at the
// top.
import ./message { max_racks }
import ./order { Move, Order, reversing_undoes }
import ./pick { Pick }
import ./setting { Cause }
import ./spelling { Spelling }
import ./tact { a_roll_may_be_hauled_back, is_tactful_move, is_tactful_stop }

// A scene lasts for whole beats, so that nothing that happens can put the players off theirs.
pub type Beats = Int where 1 <= it <= 1000

const roll_beats = 6
pub const haul_beats = 4
const final_chord_beats = 8

// What's going on while every rack keeps its slot.
pub type Lull = climbing | trouble(cause: Cause, slot: Size) | misspelled(Pick?)

pub type Act = lull(Lull) | roll(Move) | haul(Move) | final_chord

pub fn Act.pick(self) -> Pick? {
  if self is :lull(:misspelled(pick)) { pick } else { none }
}

// The word that's picked out on the slate and in the row, and named in the sky.
pub spec fn Act.word(self) -> Spelling? { @pick()?.word }

// The tune starts again from the top for each new spelling.
pub fn Act.starts_the_tune(self) -> Bool { self is :lull(:climbing | :misspelled(_)) }

// `order` is how the racks stand as the scene begins. `from` and `to` are how far along the road
// the back of the band is as it begins and ends.
pub data Scene { act: Act, order: Order, beats: Beats, from: Int, to: Int }

pub fn Scene.move(self) -> Move? {
  match @act {
    :roll(move) | :haul(move) => move
    :lull(_) | :final_chord => none
  }
}

// A scene that starts the tune has a beat for every rack's phrase.
spec fn Scene.has_time_for_the_tune(self) -> Bool {
  not @act.starts_the_tune() or @beats >= @order.racks.size
}

// If a rack passes in this scene, it leaves nothing hurtful behind.
spec fn Scene.passes_tactfully(self, typed: [u8]) -> Bool {
  if @move() is some(move) { is_tactful_move(typed, @order, move) } else { true }
}

// Whether the scene leaves the band in this order, at this position.
spec fn Scene.leads_to(self, order: Order, position: Int) -> Bool {
  if @to != position or @act == :final_chord { return false }
  move = @move() else return order == @order
  move.fits(@order.racks.size) and order == @order.after(move)
}

pub type Script {
  pub readonly scenes: List<Scene>,
  pub readonly typed: Spelling,
  pub readonly top: Int,
}
  claim @scenes.size >= 1 and @scenes[0].order.is_as_typed()
  claim every scene in @scenes { scene.order.racks.size == @typed.size }
  claim every scene in @scenes { is_tactful_stop(@typed, scene.order, scene.act.pick()) }
  claim every scene in @scenes { scene.passes_tactfully(@typed) }
  // Nothing jumps between scenes, so the spelling is really put right on the road.
  claim every i in 1..@scenes.size { @scenes[i - 1].leads_to(@scenes[i].order, @scenes[i].from) }
  // The band never backs down the hill.
  claim every scene in @scenes { scene.from <= scene.to }
  claim every scene in @scenes { scene.has_time_for_the_tune() }
  claim ends_well(@scenes[@scenes.size - 1], @top)

spec fn ends_well(scene: Scene, top: Int) -> Bool {
  scene.act == :final_chord and scene.order.is_as_typed() and scene.from == top and scene.to == top
}

// A script that's being written. `owed` has the rolls that are yet to be hauled back.
pub type Draft {
  pub readonly scenes: List<Scene>,
  pub readonly typed: Spelling,
  pub readonly order: Order,
  pub readonly position: Int,
  pub readonly owed: List<Move>,
}
  claim @order.racks.size == @typed.size
  claim @position >= 0 and every scene in @scenes { scene.from <= scene.to }
  claim can_be_mended(@typed, @order, @owed)
  claim every scene in @scenes { scene.has_time_for_the_tune() }
  claim every scene in @scenes { is_tactful_stop(@typed, scene.order, scene.act.pick()) }
  claim every scene in @scenes { scene.passes_tactfully(@typed) }
  claim every scene in @scenes { scene.order.racks.size == @order.racks.size }
  claim every i in 1..@scenes.size { @scenes[i - 1].leads_to(@scenes[i].order, @scenes[i].from) }
  claim if @scenes.is_empty() {
    @order.is_as_typed()
  } else {
    @scenes[0].order.is_as_typed() and @scenes[@scenes.size - 1].leads_to(@order, @position)
  }

// A scene that's been written stays as it is.
pub spec fn begins_with(scenes: [Scene], earlier: [Scene]) -> Bool {
  earlier.size <= scenes.size and every i in 0..earlier.size { identical(scenes[i], earlier[i]) }
}

// The haul back only goes through orders that the racks may stand in, by moves that they may make.
spec fn can_be_mended(typed: [u8], order: Order, owed: [Move]) -> Bool {
  if not is_tactful_stop(typed, order, none) { return false }
  latest = owed.last() else return order.is_as_typed()
  latest.fits(order.racks.size)
    and is_tactful_move(typed, order, latest.reversed())
    and can_be_mended(typed, order.after(latest.reversed()), owed[..owed.size - 1])
}

pub fn Draft.new(typed: [u8], position: Int) -> Draft {
  proved require position >= 0

  Draft { scenes: [], typed, order: Order(typed.size), position, owed: [] }
}

pub fn Draft.wait(edit self, lull: Lull, beats: Beats, to: Int) {
  proved require is_tactful_stop(@typed, @order, Act.lull(lull).pick())
  proved require beats >= @typed.size or not Act.lull(lull).starts_the_tune()
  proved require @position <= to

  @scenes.push(Scene { act: :lull(lull), order: @order, beats, from: @position, to })
  @position = to
}

pub fn Draft.let_go(edit self, move: Move) {
  require move.fits(@order.racks.size)
  proved require is_tactful_move(@typed, @order, move)
    and is_tactful_stop(@typed, @order.after(move), none)

  // This is why the order can still be mended afterward.
  proof reversing_undoes(@order, move)
  proof a_roll_may_be_hauled_back(@typed, @order, move)
  @scenes.push(Scene {
    act: :roll(move),
    order: @order,
    beats: roll_beats,
    from: @position,
    to: @position,
  })

  @order = @order.after(move)
  @owed.push(move)
}

// Hauls back every rack that got away, while the band goes on to `to`.
pub fn Draft.mend(edit self, to: Int) {
  proved require @position <= to
  claim @order.is_as_typed() and @typed == old @typed and @owed.is_empty()
  claim @position == if (old @owed).is_empty() { old @position } else { to }
  claim begins_with(@scenes, old @scenes)
  claim never panics

  while not @owed.is_empty() {
    invariant @position <= to

    @haul_back(@position + (to - @position) / @owed.size)
  }
}

fn Draft.haul_back(edit self, to: Int) {
  proved require @position <= to

  move = (@owed.pop() else return).reversed()
  @scenes.push(Scene { act: :haul(move), order: @order, beats: haul_beats, from: @position, to })
  @order = @order.after(move)
  @position = to
}

pub fn Draft.finish(edit self, top: Int) -> Script {
  proved require @position <= top and @typed.size <= max_racks
  claim result.top == top and result.typed == old @typed
  claim begins_with(result.scenes, old @scenes)
  claim never panics

  @mend(top)
  if @position != top { @wait(:climbing, max(haul_beats, @typed.size), top) }
  ending = Scene { act: :final_chord, order: @order, beats: final_chord_beats, from: top, to: top }
  Script { scenes: @scenes + [ending], typed: @typed, top }
}

pub fn Script.beats(self) -> Int { @first_beat_of(@scenes.size) }

pub fn Script.first_beat_of(self, index: Size) -> Int {
  @scenes[..index].sum(scene => Int(scene.beats))
}

// The scene that a beat falls in, and how many of its beats have gone by. The last scene never
// ends.
pub fn Script.locate(self, beat: Size) -> (Size, Size) {
  claim result.0 < @scenes.size and @first_beat_of(result.0) + result.1 == beat
  claim result.0 == @scenes.size - 1 or result.1 < @scenes[result.0].beats

  var rest = beat
  for index in 0..@scenes.size - 1 {
    if rest < @scenes[index].beats { return (index, rest) }
    rest -= @scenes[index].beats
  }

  (@scenes.size - 1, rest)
}

pub proof fn each_beat_is_in_its_scene(script: Script, index: Size, gone_by: Size, beat: Size) {
  require index < script.scenes.size and gone_by < script.scenes[index].beats
  require beat == script.first_beat_of(index) + gone_by
  claim script.locate(beat) == (index, gone_by)
}
