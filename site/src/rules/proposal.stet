// A plot that the search is still weighing. A Plot's way is always tactful, and that's too slow to
// make sure of for the thousands that are thrown away, so these are only checked at the end.
import ./jokes { Plot }
import ./order { Move, Order }
import ./pick { Pick }
import ./setting { Leeway }
import ./shunter { rolls_to_spell }
import ./slot_sets { SlotSets }
import ./spelling { Spelling }
import ./tact { is_tactful_move, is_tactful_stop, may_pass, may_pick_out, may_spell }
import ./way { Way }

// How many racks can get away at once on the steepest road.
pub const most_moves = 4

// `spelling` is what the racks say after the moves.
pub data Proposal { moves: List<Move>, spelling: Spelling, pick: Pick? = none }

// Whether a band of this many racks could act it out, beginning with one that may go first.
pub spec fn Proposal.fits(self, size: Int, leeway: Leeway) -> Bool {
  @stays_within(size) and not @moves.is_empty() and @moves[0].from <= leeway.last_runner
}

pub spec fn Proposal.stays_within(self, size: Int) -> Bool {
  @spelling.size == size and @moves.size <= most_moves and @moves.all(move => move.fits(size))
}

// A few short rolls are easier to follow than many long ones.
pub fn Proposal.effort(self) -> Int { @moves.sum(move => 8 + (Int(move.from) - move.to).abs()) }

// Picks out the word where it's first spelled, and returns none if it isn't.
pub fn Proposal.picking(self, word: [u8]) -> Proposal? {
  slot = try @spelling.find_bytes(word)
  Proposal { ..self, pick: Pick { word, slot } }
}

// Every way for one more rack to roll up to `reach` slots, whatever it spells.
pub fn Proposal.stumbles(self, leeway: Leeway, reach: Size) -> List<Proposal> {
  proved require @stays_within(@spelling.size) and @moves.size <= 1
  claim result.all(it => it.fits(@spelling.size, leeway) and it.pick is none)
  claim never panics

  var found = List<Proposal>()
  for from in 0..@spelling.size {
    for distance in 1..=reach {
      to = if leeway.rolling == :forward { from + distance } else { from - distance }
      if not (0 <= to < @spelling.size) { continue }
      if @then([Move { from, to }], leeway) is some(proposal) { found.push(proposal) }
    }
  }

  found
}

// The ways to spell the word in up to `budget` more rolls. `band` has this proposal's slots.
pub fn Proposal.ways_to_spell(
  self,
  word: [u8],
  band: SlotSets,
  leeway: Leeway,
  budget: Int,
) -> List<Proposal> {
  proved require @stays_within(band.size) and budget <= most_moves - @moves.size
  claim result.all(it => it.fits(band.size, leeway))
  claim never panics

  var ways = rolls_to_spell(word, band, budget)

  // The luggage can roll too, which puts a space before the word or after it.
  if not ways.is_empty() or @spelling.contains(word) {
    ways.append(rolls_to_spell(concat([word, " "]), band, budget))
    ways.append(rolls_to_spell(concat([" ", word]), band, budget))
  }

  ways.filter_map(moves => @then(moves, leeway))
}

// More moves, which leave no word picked out. Returns none if the wrong rack would go first.
fn Proposal.then(self, moves: [Move], leeway: Leeway) -> Proposal? {
  proved require not moves.is_empty() and moves.all(move => move.fits(@spelling.size))
  claim if result is some(it) {
    it.moves == @moves + moves
      and it.spelling.size == @spelling.size
      and it.pick is none
      and it.moves[0].from <= leeway.last_runner
  }

  claim never panics

  if (@moves.first() else moves[0]).from > leeway.last_runner { return none }
  var spelling = @spelling
  for move in moves { move.apply(edit spelling) }
  Proposal { moves: @moves + moves, spelling }
}

// The racks stand still after each roll, so every order on the way counts, as well as every roll.
pub spec fn stays_tactful(typed: [u8], order: Order, moves: [Move], pick: Pick?) -> Bool {
  if order.racks.size != typed.size { return false }
  move = moves.first() else return is_tactful_stop(typed, order, pick)
  move.fits(order.racks.size)
    and is_tactful_move(typed, order, move)
    and is_tactful_stop(typed, order.after(move), none)
    and stays_tactful(typed, order.after(move), moves[1..], pick)
}

pub fn Proposal.is_tactful(self, typed: [u8], start: Order) -> Bool {
  proved require start.racks.size == typed.size and @stays_within(typed.size)
  claim never panics
  claim if result and is_tactful_stop(typed, start, none) {
    stays_tactful(typed, start, @moves, @pick)
  }

  var order = start
  for done, move in @moves {
    invariant if is_tactful_stop(typed, start, none) { is_tactful_stop(typed, order, none) }
    invariant stays_tactful(typed, start, @moves, @pick)
      == stays_tactful(typed, order, @moves[done..], @pick)

    before = order.arrange(typed)
    order = order.after(move)
    if not may_spell(typed, order.arrange(typed)) or not may_pass(typed, before, move) {
      return false
    }
  }

  may_pick_out(typed, order.arrange(typed), @pick else return true)
}

// The plot in which the moves go on from the end of this way.
pub fn Proposal.plot_after(self, before: Way) -> Plot {
  proved require stays_tactful(before.typed, before.end(), @moves, @pick)
  claim result.is_allowed(before.typed) and result.way.moves == before.moves + @moves
  claim never panics

  var way = before
  for made, move in @moves {
    invariant stays_tactful(way.typed, way.end(), @moves[made..], @pick)

    way.roll(move)
  }

  Plot { way, pick: @pick }
}
