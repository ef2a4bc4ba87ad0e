import random
import ./passerby { offends, rests_during }

const climb = 0.05
const dip = -0.05

fn way_to(typed: Str, goal: Str, grade: F64, last_slot: Size = 23) -> Way {
  known = any_way(typed.bytes, goal.bytes) else panic("there's no way to {goal}")
  way_for(Setting { cause: :gravity, grade, last_slot }, known)
}

fn said(way: Way) -> List<Text> {
  way.orders.map(order => order.arrange(way.typed).utf8_lossy())
}

expect said(way_to("SLOW", "LOWS", climb)) == ["SLOW", "LSOW", "LOSW", "LOWS"]
expect said(way_to("SLOW", "LOWS", dip)) == ["SLOW", "LOWS"]

test "of two racks with the same letter, the one that saves a roll goes" {
  expect way_to("XABA", "AXAB", climb).moves == [Move { from: 3, to: 0 }]
  expect way_to("XABCDA", "AXBCDA", climb).moves == [Move { from: 1, to: 0 }]
}

test "a rack only makes a false start if all that have to roll are past the trouble" {
  expect said(way_to("ABCDE", "CABED", climb, last_slot: 2)) == ["ABCDE", "CABDE", "CABED"]
  expect way_to("ABCDE", "CABED", climb, last_slot: 1).moves[0] == Move { from: 1, to: 1 }
}

test "the racks go in another order rather than spell a hurtful word" {
  expect said(way_to("LEOPS", "LOPSE", climb)) == ["LEOPS", "LOEPS", "LOPES", "LOPSE"]
  expect said(way_to("LEAPS", "LAPSE", climb)) == ["LEAPS", "LAEPS", "LASEP", "LAPSE"]
}

test "a false start is made by a rack that may leave, and not at all if none could meet the trouble" {
  expect way_to("SHIRT POSH", "SHIRT SHOP", climb, last_slot: 3).moves[0] == Move { from: 2, to: 2 }
  expect said(way_to("GRAPE", "GRAEP", climb, last_slot: 1)) == ["GRAPE", "GRAEP"]
}

// A slow model, which tries every roll from every order, and counts the fewest rolls to each.
fn fewest_rolls(typed: Str, may_roll: fn(Int, Int) -> Bool) -> Map<Text, Int> {
  var fewest = Map<Text, Int>(), waiting = Deque<Text>()
  fewest[typed] = 0
  waiting.push_back(typed)
  while waiting.pop_front() is some(spelling) {
    for from in 0..spelling.size {
      for to in 0..spelling.size {
        var racks = spelling.bytes.list()
        runner = racks.remove(from)
        racks.insert(to, runner)
        next = racks.utf8_lossy()
        if not may_roll(from, to) or fewest.has(next) or not may_spell(typed.bytes, racks) {
          continue
        }

        if rests_during(spelling, Move { from, to }).any(rest => offends(typed, rest)) { continue }
        fewest[next] = fewest[spelling] + 1
        waiting.push_back(next)
      }
    }
  }

  fewest
}

test "every order that a short band can reach is found, with the fewest rolls that suit the slope" {
  set_time_limit(120s)
  typed =
    each("ABACB", "LEAPS", "PE AS", "A PEN", "KOKK!", "K K-K", "WO P1", "GRAPE", "SHIRT", "NIGHT")
  grade = each(climb, dip)
  downhill = fewest_rolls(typed, (from, to) => (to > from) == (grade == dip))
  for goal, _ in fewest_rolls(typed, (_, _) => true) {
    if goal == typed { continue }
    way = way_to(typed, goal, grade)
    expect said(way).last() == goal
    is_downhill = way.moves.all(move => (move.to > move.from) == (grade == dip))
    expect (goal, is_downhill) == (goal, downhill.has(goal))
    if is_downhill { expect (goal, way.moves.size) == (goal, downhill[goal]) }
  }
}

test "with nothing to avoid, no rack rolls twice or against the slope" (seed: u32, is_dip: Bool) {
  var rng = random.new(seed)
  typed = List.filled_by(2 + rng.below(23), _ => u8('0' + rng.below(10)))
  var goal = copy typed
  rng.shuffle(edit goal)
  last_slot = rng.below(24)
  way = way_to(typed.utf8_lossy(), goal.utf8_lossy(), if is_dip { dip } else { climb }, last_slot)
  runners = List.filled_by(way.moves.size, i => way.orders[i].racks[way.moves[i].from])
  expect way.spelling() == goal and way.moves[0].from <= last_slot
  expect Set.of(runners).size == runners.size
  for i, move in way.moves {
    expect if move.to == move.from { i == 0 } else { (move.to > move.from) == is_dip }
  }
}

test "there's no way to an order that's allowed if every roll toward it isn't" {
  expect may_spell("KKAKKBKK", "KKBKKAKK") and any_way("KKAKKBKK", "KKBKKAKK") is none
}

test "words that each hide a hurtful one can still change places" {
  set_time_limit(120s)
  (typed, goal) =
    each(("COCKTAIL NIGHT", "NIGHT COCKTAIL"), ("GRAPE AND SPICE NIGHT", "SPICE GRAPE NIGHT AND"))
  way = way_to(typed, goal, climb)
  expect said(way).last() == goal
  for i, move in way.moves {
    expect rests_during(said(way)[i], move).filter(rest => offends(typed, rest)) == []
  }
}

test "if the search gives up on the slope, the way that's known is taken" {
  (typed, goal) = ("SSLU. TTRELSU TTRE", "TTRE TTRELSU SSLU.")
  leeway = Leeway { rolling: :back, last_runner: 1 }
  expect search(Way(typed.bytes), goal.bytes, leeway) is none
  way = way_to(typed, goal, climb, last_slot: 1)
  expect said(way).last() == goal and way.moves[0].from <= 1
}
