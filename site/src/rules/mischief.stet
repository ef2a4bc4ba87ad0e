// Chooses which racks get away, and where they stop, so as to spell the most unfortunate word. This
// only proposes moves, and no choice of moves can lose a letter.
import ./alphabet { Temper, glyph_for }
import ./hazards
import ./lexicon { Flavor, Lexicon, Spelling, is_anagram }
import ./line { Line, Move }
import ./shunter { Shunter }

pub type Cause = gravity | hazard(hazards.Kind)

pub data Setting {
  cause: Cause,
  // The road's rise over its run. Racks roll back on a climb, and forward in a dip.
  grade: F64,
  // The first rack to go is the one that meets the trouble, so it can't be past there already.
  last_slot: Size,
}

fn Setting.is_downhill(self) -> Bool { @grade < 0.0 }

// `word` is the real word that the moves spell, if one could be found.
pub data Mishap { moves: List<Move>, spelling: Spelling, word: Spelling? = none }

// The shapes that each kind of trouble is likeliest to set off.
table is_prone(cause: Cause, temper: Temper) -> Bool {
  _                 | :wheel                => true
  :gravity          | :rocker or :sled      => true
  :hazard(:pothole) | :leggy or :pogo       => true
  :hazard(:dog)     | :top_heavy or :zigzag => true
  :hazard(:cart)    | :heavy or :rocker     => true
  _                 | _                     => false
}

// The steeper the road, the more racks can get away at once.
fn max_moves(grade: F64) -> Int {
  if grade.abs() < 0.15 { 2 } else if grade.abs() < 0.35 { 3 } else { 4 }
}

// How many of the best mishaps are tried again, to see whether their spare letters can make a word.
const shortlist_size = 6

// `seen` has all that the poster has said so far, so that no joke is told twice.
pub fn choose(spelling: [u8], lexicon: Lexicon, setting: Setting, seen: [Spelling]) -> Mishap {
  start = Mishap { moves: [], spelling }
  (promising, others) = sorted_words(spelling, lexicon)
  var found = new_words(start, promising, lexicon, setting, seen)
  if found.size < shortlist_size {
    found.append(new_words(start, others, lexicon, setting, seen))
    found.append(stumbles(start, lexicon, setting).filter(mishap => not seen.has(mishap.spelling)))
  }

  var ranked = found.map(mishap => (score(mishap, spelling, lexicon, setting.cause), mishap))
  ranked.sort_by(((points, _)) => -points)
  ranked.truncate(shortlist_size)
  finalists = ranked.flat_map(((_, mishap)) => with_second_word(mishap, lexicon, setting))
  finalists.max_by(mishap => score(mishap, spelling, lexicon, setting.cause))
    else near_miss(spelling, setting)
}

// An ordinary word is only worth a first try if it's an anagram of one that's on the poster.
fn sorted_words(spelling: [u8], lexicon: Lexicon) -> (List<Spelling>, List<Spelling>) {
  standing = spelling.words().list()
  var promising = List<Spelling>(), others = List<Spelling>()
  for word, flavor in lexicon.words {
    if word.size < 3 { continue }
    is_promising = flavor == :unfortunate or standing.any(it => is_anagram(it, word))
    if is_promising { promising.push(word) } else { others.push(word) }
  }

  (promising, others)
}

fn new_words(
  start: Mishap,
  words: [Spelling],
  lexicon: Lexicon,
  setting: Setting,
  seen: [Spelling],
) -> List<Mishap> {
  shunter = Shunter(start.spelling, setting.is_downhill())
  var found = List<Mishap>()
  for word in words {
    stem = word.strip_suffix("S") else word[..]
    if seen.any(earlier => earlier.contains(stem)) { continue }
    ways = ways_to_spell(word, start, shunter, lexicon, setting)
    found.append(ways.map(mishap => Mishap { ..mishap, word }))
  }

  found
}

// When nothing new can be spelled, a rack gets away and is put back where it was.
fn near_miss(spelling: [u8], setting: Setting) -> Mishap {
  slot = min(setting.last_slot, spelling.size - 1)
  Mishap { moves: [Move { from: slot, to: slot }], spelling }
}

// Every way for one rack to roll a short way, whatever it spells.
fn stumbles(start: Mishap, lexicon: Lexicon, setting: Setting) -> List<Mishap> {
  var found = List<Mishap>()
  for from in 0..start.spelling.size {
    for distance in 1..=3 {
      to = if setting.is_downhill() { from + distance } else { from - distance }
      if not (0 <= to < start.spelling.size) { continue }
      if start.then([Move { from, to }], lexicon, setting) is some(mishap) { found.push(mishap) }
    }
  }

  found
}

// The mishap as it is, and each way to make a word of the nonsense that it leaves over.
fn with_second_word(mishap: Mishap, lexicon: Lexicon, setting: Setting) -> List<Mishap> {
  var found: List<Mishap> = [mishap]
  first_word = mishap.word else return found
  if mishap.moves.size >= max_moves(setting.grade) { return found }
  shunter = Shunter(mishap.spelling, setting.is_downhill())
  leftovers = mishap.spelling.words().list().filter(word => not lexicon.words.has(word))
  for word, _ in lexicon.words {
    if leftovers.any(letters => is_anagram(letters, word)) {
      found.append(ways_to_spell(word, mishap, shunter, lexicon, setting))
    }
  }

  found.filter(it => it.spelling.contains(first_word))
}

fn ways_to_spell(
  word: [u8],
  start: Mishap,
  shunter: Shunter,
  lexicon: Lexicon,
  setting: Setting,
) -> List<Mishap> {
  budget = max_moves(setting.grade) - start.moves.size
  var ways = shunter.rolls_to_spell(word, budget)

  // The luggage can roll too, which puts a space before the word or after it.
  if not ways.is_empty() or start.spelling.contains(word) {
    ways.append(shunter.rolls_to_spell(concat([word, " "]), budget))
    ways.append(shunter.rolls_to_spell(concat([" ", word]), budget))
  }

  ways.filter_map(moves => start.then(moves, lexicon, setting))
}

// Returns none if the moves aren't allowed here.
fn Mishap.then(self, moves: [Move], lexicon: Lexicon, setting: Setting) -> Mishap? {
  var next = self
  for move in moves {
    next.moves.push(move)
    next.spelling = Line(@spelling.size).after(move).arrange(next.spelling)
    if lexicon.is_hurtful(next.spelling) { return none }
  }

  if next.moves[0].from <= setting.last_slot { next } else { none }
}

fn score(mishap: Mishap, before: [u8], lexicon: Lexicon, cause: Cause) -> Int {
  // A few short rolls are easier to follow than many long ones.
  var points = -mishap.moves.sum(move => 8 + (Int(move.from) - move.to).abs())
  if mishap.word is some(word) {
    stands_alone = mishap.spelling.words().list().has(word)
    points += word_points(lexicon.words[word], stands_alone) + 12 * word.size
  }

  for word in mishap.spelling.words() {
    if lexicon.words.has(word) { points += 3 * word.size }
  }

  if lexicon.makes_sense(mishap.spelling) { points += 25 }
  culprit = glyph_for(Char(before[mishap.moves[0].from])) else panic("a line has only glyphs")
  if is_prone(cause, culprit.temper) { points += 8 }
  points
}

table word_points(flavor: Flavor, stands_alone: Bool) -> Int {
  :unfortunate | true  => 80
  :unfortunate | false => 25
  :ordinary    | true  => 25
  :ordinary    | false => 5
}
