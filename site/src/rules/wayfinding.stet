// Searches for a way to a given spelling, by rolls and through orders that tact allows.
import ./gauge { rolls_between }
import ./message { max_racks }
import ./order { Move }
import ./sensitive { hurtful }
import ./setting { Leeway, Setting, free_slot }
import ./slot_sets { Rolling, SlotSets }
import ./spelling { Spelling, letters_in }
import ./tact { may_pass, may_spell }
import ./way { Way }

// A search gives up after trying this many orders.
const patience = 500

// On no road in particular, any rack may go first, and racks may roll either way.
const anywhere = Leeway { rolling: :either_way, last_runner: max_racks }

// This knows nothing of the hill or the hazards, so it can decide whether a line is accepted.
pub fn any_way(typed: [u8], goal: [u8]) -> Way? {
  proved require goal.size == typed.size <= max_racks
  claim if result is some(way) { way.typed == typed and way.spelling() == goal }
  claim never panics

  if search(Way(typed), goal, anywhere) is some(way) { return way }

  // Few racks may pass a hidden word, so it can be easier to break each one up and mend it last.
  var way = Way(typed)
  for stop in [broken_up(typed), broken_up(goal), goal] { way = try search(way, stop, anywhere) }

  way
}

// Swaps the first two letters of each hurtful word, wherever it's spelled.
fn broken_up(spelling: [u8]) -> Spelling {
  claim result.size == spelling.size
  claim never panics

  var broken = spelling.list()
  for slot in 1..spelling.size {
    if spelling[slot - 1] is not 'A'..='Z' { continue }
    letters = letters_in(spelling[slot - 1..])
    if hurtful.any(word => letters.starts_with(word)) { broken.swap(slot - 1, slot) }
  }

  broken
}

// A way to the same spelling that suits the slope, and begins with a rack that meets the trouble.
pub fn way_for(setting: Setting, known: Way) -> Way {
  proved require 1 <= known.typed.size <= max_racks
  claim result.typed == known.typed and result.spelling() == known.spelling()
  claim not result.moves.is_empty()
    and result.moves[0].from <= setting.leeway(known.typed, known.orders[0]).last_runner
  claim never panics

  leeway = setting.leeway(known.typed, known.orders[0])
  way = search(Way(known.typed), known.spelling(), leeway) else known
  if way.moves.first() is some(first) and first.from <= leeway.last_runner { return way }
  way.after_a_false_start(free_slot(known.typed, known.orders[0], leeway.last_runner))
}

// The lowest is tried first.
type Rank = (Int, Int, Bool, Int, Int)

// A roll to try at the end of a way that's been found, which is known by its index.
data Step { rank: Rank, way: Size, move: Move }

fn comes_first(one: Step, other: Step) -> Bool { one.rank < other.rank }

fn search(take start: Way, goal: [u8], leeway: Leeway) -> Way? {
  proved require goal.size == start.typed.size <= max_racks
  claim if result is some(way) { way.typed == start.typed and way.spelling() == goal }
  claim never panics

  if goal == start.spelling() { return start }
  typed = copy start.typed
  homes = SlotSets(goal, leeway.rolling)
  var tried = Set<Spelling>()
  tried.add(start.spelling())
  var ways: List<Way> = [start]
  var steps = Heap.of(steps_from(ways[0], 0, homes, leeway), comes_first)
  while tried.size < patience {
    decreases (patience - tried.size, steps.size)
    invariant ways.all(it => it.typed == typed)
    invariant steps.items().all(it => it.way < ways.size and it.move.fits(typed.size))

    step = try steps.pop(comes_first)
    spelling = ways[step.way].end().after(step.move).arrange(typed)
    if tried.has(spelling) { continue }

    // Another roll may still get to this order, so it doesn't count as tried.
    if not may_pass(typed, ways[step.way].spelling(), step.move) { continue }
    tried.add(spelling)
    if not may_spell(typed, spelling) { continue }
    var way = ways[step.way]
    way.roll(step.move)
    if spelling == goal { return way }
    for next in steps_from(way, ways.size, homes, leeway) {
      invariant steps.items().all(it => it.way <= ways.size and it.move.fits(typed.size))

      steps.push(next, comes_first)
    }

    ways.push(way)
  }

  none
}

fn steps_from(way: Way, index: Size, goal: SlotSets, leeway: Leeway) -> List<Step> {
  proved require way.typed.size <= max_racks
  claim result.all(it => it.way == index and it.move.fits(way.typed.size))
  claim never panics

  var spelling = way.spelling(), steps = List<Step>()
  for from in 0..way.typed.size {
    for to in 0..way.typed.size {
      if to == from { continue }
      move = Move { from, to }
      move.apply(edit spelling)
      rank = rank_of(way.moves, move, rolls_between(spelling, goal), leeway)
      move.reversed().apply(edit spelling)
      steps.push(Step { rank, way: index, move })
    }
  }

  steps
}

// With no slope, the search just heads for the goal. On a hill, it wants the fewest rolls against
// the slope, and then the fewest in all, so a rack only rolls twice if something is in the way.
fn rank_of(earlier: [Move], move: Move, rolls_left: Int, leeway: Leeway) -> Rank {
  distance = (Int(move.from) - move.to).abs()
  if leeway.rolling == :either_way { return (0, rolls_left, false, earlier.size, distance) }
  uphill = earlier.count(it => is_uphill(it, leeway.rolling)) + Int(is_uphill(move, leeway.rolling))
  misses_the_trouble = (earlier.first() else move).from > leeway.last_runner
  (uphill, earlier.size + rolls_left, misses_the_trouble, rolls_left, distance)
}

fn is_uphill(move: Move, rolling: Rolling) -> Bool {
  (move.to < move.from) == (rolling == :forward)
}
