// Chooses which racks get away, and where they stop, so as to spell the most unfortunate word. This
// only proposes moves, and no choice of moves can lose a letter.
import ./alphabet { Temper, glyph_for }
import ./hazards
import ./lexicon { Flavor, Lexicon, Spelling }
import ./line { Line, Move }

pub type Cause = gravity | hazard(hazards.Kind)

pub data Setting {
  cause: Cause,
  // The road's rise over its run. Racks roll back on a climb, and forward in a dip.
  grade: F64,
  // The first rack to go is the one that meets the trouble, so it can't be past there already.
  last_slot: Size,
}

// `word` is the real word that the moves spell, if one could be found.
pub data Mishap { moves: List<Move>, spelling: Spelling, word: Spelling? = none }

// The shapes that each kind of trouble is likeliest to set off.
table is_prone(cause: Cause, temper: Temper) -> Bool {
  _                 | :wheel                => true
  :gravity          | :rocker or :sled      => true
  :hazard(:pothole) | :leggy or :pogo       => true
  :hazard(:dog)     | :top_heavy or :zigzag => true
  :hazard(:cart)    | :heavy or :rocker     => true
  _                 | _                     => false
}

// The steeper the road, the more racks can get away at once.
fn max_moves(grade: F64) -> Int {
  if grade.abs() < 0.15 { 2 } else if grade.abs() < 0.35 { 3 } else { 4 }
}

// How many of the best mishaps are tried again, to see whether their spare letters can make a word.
const shortlist_size = 10

// `seen` has all that the poster has said so far, so that no joke is told twice.
pub fn choose(spelling: [u8], lexicon: Lexicon, setting: Setting, seen: [Spelling]) -> Mishap {
  start = Mishap { moves: [], spelling }
  var found = stumbles(start, lexicon, setting)
  for word, _ in lexicon.words {
    if word.size < 3 or seen.any(earlier => earlier.contains(word)) { continue }
    found.append(
      ways_to_spell(word, Mishap { moves: [], spelling: copy spelling, word }, lexicon, setting)
    )
  }

  found.retain(mishap => not seen.has(mishap.spelling))
  var ranked = found.map(mishap => (score(mishap, spelling, lexicon, setting.cause), mishap))
  ranked.sort_by(((points, _)) => -points)
  ranked.truncate(shortlist_size)
  finalists = ranked.flat_map(((_, mishap)) => with_second_word(mishap, lexicon, setting))
  finalists.max_by(mishap => score(mishap, spelling, lexicon, setting.cause))
    else near_miss(spelling, setting)
}

// When nothing new can be spelled, a rack gets away and is put back where it was.
fn near_miss(spelling: [u8], setting: Setting) -> Mishap {
  slot = min(setting.last_slot, spelling.size - 1)
  Mishap { moves: [Move { from: slot, to: slot }], spelling }
}

// Every way for one rack to roll a short way, whatever it spells.
fn stumbles(start: Mishap, lexicon: Lexicon, setting: Setting) -> List<Mishap> {
  var found = List<Mishap>()
  for from in 0..start.spelling.size {
    for distance in 1..=3 {
      to = if setting.grade < 0.0 { from + distance } else { from - distance }
      if not (0 <= to < start.spelling.size) { continue }
      if start.then([Move { from, to }], lexicon, setting) is some(mishap) { found.push(mishap) }
    }
  }

  found
}

// The mishap as it is, and each way to go on to another word that leaves its own word standing.
fn with_second_word(mishap: Mishap, lexicon: Lexicon, setting: Setting) -> List<Mishap> {
  var found: List<Mishap> = [mishap]
  first_word = mishap.word else return found
  if mishap.moves.size >= max_moves(setting.grade) { return found }
  for word, _ in lexicon.words { found.append(ways_to_spell(word, mishap, lexicon, setting)) }
  found.filter(it => it.spelling.contains(first_word))
}

// The luggage can roll too, which puts a space before the word or after it.
fn ways_to_spell(word: [u8], start: Mishap, lexicon: Lexicon, setting: Setting) -> List<Mishap> {
  var found = List<Mishap>()
  budget = max_moves(setting.grade) - start.moves.size
  for target in [concat([word]), concat([word, " "]), concat([" ", word])] {
    ways = if setting.grade < 0.0 {
      rolls_forward(start.spelling, target, budget)
    } else {
      rolls_back(start.spelling, target, budget)
    }

    found.append(ways.filter_map(moves => start.then(moves, lexicon, setting)))
  }

  found
}

fn rolls_back(spelling: [u8], target: [u8], budget: Int) -> List<List<Move>> {
  var ways = List<List<Move>>()
  for first_slot in 0..=spelling.size - target.size {
    if gather(spelling, target, first_slot, budget) is some(moves) { ways.push(moves) }
  }

  ways
}

// Rolling forward is rolling back, seen in a mirror.
fn rolls_forward(spelling: [u8], target: [u8], budget: Int) -> List<List<Move>> {
  last = spelling.size - 1
  rolls_back(spelling.reversed(), target.reversed(), budget)
    .map(moves => moves.map(move => Move { from: last - move.from, to: last - move.to }))
}

// Spells the target from `first_slot` on, by rolling back the nearest rack that has each letter.
fn gather(spelling: [u8], target: [u8], first_slot: Size, budget: Int) -> List<Move>? {
  var waiting: List<u8> = spelling[first_slot..]
  var moves = List<Move>()
  for i, letter in target {
    distance = try waiting.find(letter)
    if distance > 0 {
      moves.push(Move { from: first_slot + i + distance, to: first_slot + i })
    }

    if moves.size > budget { return none }
    _ = waiting.remove(distance)
  }

  if moves.is_empty() { none } else { moves }
}

// Returns none if the moves aren't allowed here.
fn Mishap.then(self, moves: [Move], lexicon: Lexicon, setting: Setting) -> Mishap? {
  var next = self
  for move in moves {
    next.moves.push(move)
    next.spelling = Line(@spelling.size).after(move).arrange(next.spelling)
    if lexicon.is_hurtful(next.spelling) { return none }
  }

  if next.moves[0].from <= setting.last_slot { next } else { none }
}

fn score(mishap: Mishap, before: [u8], lexicon: Lexicon, cause: Cause) -> Int {
  // A few short rolls are easier to follow than many long ones.
  var points = -mishap.moves.sum(move => 8 + (Int(move.from) - move.to).abs())
  if mishap.word is some(word) {
    stands_alone = mishap.spelling.words().list().has(word)
    points += word_points(lexicon.words[word], stands_alone) + 12 * word.size
  }

  for word in mishap.spelling.words() {
    if lexicon.words.has(word) { points += 3 * word.size }
  }

  if lexicon.makes_sense(mishap.spelling) { points += 25 }
  culprit = glyph_for(Char(before[mishap.moves[0].from])) else panic("a line has only glyphs")
  if is_prone(cause, culprit.temper) { points += 8 }
  points
}

table word_points(flavor: Flavor, stands_alone: Bool) -> Int {
  :unfortunate | true  => 80
  :unfortunate | false => 50
  :ordinary    | true  => 25
  :ordinary    | false => 5
}
