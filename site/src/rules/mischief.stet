// Chooses which racks get away, and where they stop, so as to spell the most unfortunate word. This
// only proposes moves, and no choice of moves can lose a letter.
import ./alphabet { Temper, glyph_for }
import ./lexicon { Flavor, Lexicon, is_anagram }
import ./order { Move, Order }
import ./message { can_be_carried, max_racks }
import ./pick { Pick }
import ./sensitive { could_spell_harm, names_people }
import ./setting { Cause, Setting, free_slot }
import ./shunter { rolls_to_spell }
import ./slot_sets { SlotSets }
import ./spelling { Spelling }
import ./tact { is_tactful_move, is_tactful_stop, may_pass, may_pick_out, may_spell }

// How many racks can get away at once on the steepest road.
const most_moves = 4

// `word` is the real word that the moves spell, if one could be found.
pub data Mishap { moves: List<Move>, spelling: Spelling, word: Spelling? = none }

// Whether a band of this many racks could act it out, beginning with one that meets the trouble.
pub spec fn Mishap.fits(self, size: Int, setting: Setting) -> Bool {
  @stays_within(size) and not @moves.is_empty() and @moves[0].from <= setting.last_slot
}

spec fn Mishap.stays_within(self, size: Int) -> Bool {
  @spelling.size == size and @moves.size <= most_moves and @moves.all(move => move.fits(size))
}

spec fn Mishap.suits(self, lexicon: Lexicon, setting: Setting) -> Bool {
  @fits(lexicon.message.size, setting)
    and if @word is some(word) { lexicon.words.has(word) } else { true }
}

// The shapes that each kind of trouble is likeliest to set off.
table is_prone(cause: Cause, temper: Temper) -> Bool {
  _                 | :wheel                => true
  :gravity          | :rocker or :sled      => true
  :hazard(:pothole) | :leggy or :pogo       => true
  :hazard(:dog)     | :top_heavy or :zigzag => true
  :hazard(:cart)    | :heavy or :rocker     => true
  _                 | _                     => false
}

// The steeper the road, the more racks can get away at once.
fn max_moves(grade: F64) -> Int {
  if grade.abs() < 0.15 { 2 } else if grade.abs() < 0.35 { 3 } else { most_moves }
}

// How many of the best mishaps are tried again, to see whether their spare letters can make a word.
const shortlist_size = 6

// `seen` has all that the poster has said so far, so that no joke is told twice.
pub fn choose(order: Order, lexicon: Lexicon, place: Setting, seen: [Spelling]) -> Mishap {
  proved require is_tactful_stop(lexicon.message, order, none)
  proved require can_be_carried(lexicon.message)
  claim stays_tactful(lexicon.message, order, result.moves, result.word)
  claim result.fits(lexicon.message.size, place.for_line(lexicon.message, order))
  claim never panics
  claim terminates

  setting = place.for_line(lexicon.message, order)
  spelling = order.arrange(lexicon.message)
  start = Mishap { moves: [], spelling }
  (promising, others) = sorted_words(spelling, lexicon)
  var best = shortlist(new_words(start, promising, setting, seen), order, lexicon, setting)
  if best.size < shortlist_size {
    best.append(new_words(start, others, setting, seen))
    best.append(stumbles(start, setting, short_roll).filter(it => not seen.has(it.spelling)))
    best = shortlist(best, order, lexicon, setting)
  }

  // Keeping clear of a hurtful word can rule out the usual rolls, so the search goes further.
  is_hemmed_in = could_spell_harm(lexicon.message)
  if is_hemmed_in and best.first()?.word is none {
    unsaid = (promising + others).filter(word => not was_said(word, seen))
    detours = by_detour(unsaid, order, lexicon, setting, seen)
    if not detours.is_empty() { best = detours }
  }

  // With no joke to tell twice, an old scramble is better than leaving the tune as it is. If the
  // rack at the trouble has nowhere to stop, it's put back and another one goes.
  if best.is_empty() and (is_hemmed_in or names_people(lexicon.message)) {
    reach = if is_hemmed_in { max_racks } else { short_roll }
    false_start = near_miss(lexicon.message, order, setting)
    rolls = stumbles(start, setting, reach) + stumbles(false_start, setting, reach)
    scrambles = rolls.filter(it => it.spelling != spelling and it.spelling != lexicon.message)
    best = shortlist(scrambles, order, lexicon, setting)
  }

  var variations = List<Mishap>()
  for mishap in best {
    invariant variations.all(it => it.suits(lexicon, setting))

    variations.append(with_second_word(mishap, lexicon, setting))
  }

  finalists = variations.filter(mishap => mishap.is_tactful(lexicon.message, order))
  prove every it in finalists { it.suits(lexicon, setting) }
  finalists.max_by(mishap => score(mishap, spelling, lexicon, setting))
    else near_miss(lexicon.message, order, setting)
}

// Tact is slow to judge, so this starts with the best mishaps and stops once it has enough.
fn shortlist(found: [Mishap], order: Order, lexicon: Lexicon, setting: Setting) -> List<Mishap> {
  proved require can_be_carried(lexicon.message) and order.racks.size == lexicon.message.size
  proved require found.all(it => it.suits(lexicon, setting))
  claim result.all(it => it.suits(lexicon, setting))
  claim never panics

  before = order.arrange(lexicon.message)
  var ranked = found.map(mishap => (score(mishap, before, lexicon, setting), mishap))
  ranked.sort_by(((points, _)) => -points)
  var best = List<Mishap>()
  for (_, mishap) in ranked {
    if mishap.is_tactful(lexicon.message, order) { best.push(mishap) }
    if best.size == shortlist_size { break }
  }

  best
}

// The racks stand still after each roll, so every order on the way counts, as well as every roll.
pub spec fn stays_tactful(typed: [u8], order: Order, moves: [Move], word: Spelling?) -> Bool {
  if order.racks.size != typed.size { return false }
  move =
    moves.first() else return is_tactful_stop(typed, order, pick_of(word, order.arrange(typed)))
  move.fits(order.racks.size)
    and is_tactful_move(typed, order, move)
    and is_tactful_stop(typed, order.after(move), none)
    and stays_tactful(typed, order.after(move), moves[1..], word)
}

fn Mishap.is_tactful(self, typed: [u8], start: Order) -> Bool {
  proved require start.racks.size == typed.size and @stays_within(typed.size)
  claim never panics
  claim if result and is_tactful_stop(typed, start, none) {
    stays_tactful(typed, start, @moves, @word)
  }

  var order = start
  for done, move in @moves {
    invariant if is_tactful_stop(typed, start, none) { is_tactful_stop(typed, order, none) }
    invariant stays_tactful(typed, start, @moves, @word)
      == stays_tactful(typed, order, @moves[done..], @word)

    before = order.arrange(typed)
    order = order.after(move)
    if not may_spell(typed, order.arrange(typed)) or not may_pass(typed, before, move) {
      return false
    }
  }

  pick = pick_of(@word, order.arrange(typed)) else return @word is none
  may_pick_out(typed, order.arrange(typed), pick)
}

// The page picks out its word where that's first spelled.
pub fn pick_of(word: Spelling?, spelling: [u8]) -> Pick? {
  picked = try word
  Pick { word: picked, slot: try spelling.find_bytes(picked) }
}

// An ordinary word is only worth a first try if it's an anagram of one that's on the poster.
fn sorted_words(spelling: [u8], lexicon: Lexicon) -> (List<Spelling>, List<Spelling>) {
  claim result.0.all(word => lexicon.words.has(word))
  claim result.1.all(word => lexicon.words.has(word))
  claim never panics

  standing = spelling.words().list()
  var promising = List<Spelling>(), others = List<Spelling>()
  for word, flavor in lexicon.words {
    if word.size < 3 { continue }
    is_promising = flavor == :unfortunate or standing.any(it => is_anagram(it, word))
    if is_promising { promising.push(word) } else { others.push(word) }
  }

  (promising, others)
}

fn new_words(start: Mishap, words: [Spelling], setting: Setting, seen: [Spelling]) -> List<Mishap> {
  proved require start.stays_within(start.spelling.size) and start.spelling.size <= max_racks
  claim result.all(
    it => it.fits(start.spelling.size, setting) and it.word is some(made) and words.has(made)
  )
  claim never panics

  band = SlotSets(start.spelling, setting.rolling())
  var found = List<Mishap>()
  for word in words {
    if was_said(word, seen) { continue }
    ways = ways_to_spell(word, start, band, setting)
    found.append(ways.map(mishap => Mishap { ..mishap, word }))
  }

  found
}

fn was_said(word: [u8], seen: [Spelling]) -> Bool {
  stem = word.strip_suffix("S") else word
  seen.any(earlier => earlier.contains(stem))
}

// The usual way to a word may not be allowed. So this finds the shortest opening roll, if one is
// needed, after which a word can be spelled. Failing that, a rack may spell one by leaving it.
fn by_detour(
  words: [Spelling],
  order: Order,
  lexicon: Lexicon,
  setting: Setting,
  seen: [Spelling],
) -> List<Mishap> {
  proved require can_be_carried(lexicon.message) and order.racks.size == lexicon.message.size
  proved require words.all(word => lexicon.words.has(word))
  proved require free_slot(lexicon.message, order, setting.last_slot) <= setting.last_slot
  claim result.all(it => it.suits(lexicon, setting))
  claim never panics

  if words.is_empty() { return [] }
  start = Mishap { moves: [], spelling: order.arrange(lexicon.message) }
  rolls = stumbles(start, setting, max_racks) + [near_miss(lexicon.message, order, setting)]
  for opening in ([start] + rolls).sorted_by(it => it.effort()) {
    if not opening.is_tactful(lexicon.message, order) { continue }
    best = shortlist(new_words(opening, words, setting, seen), order, lexicon, setting)
    if not best.is_empty() { return best }
  }

  var found = List<Mishap>()
  for word in words {
    found.append(rolls.filter(it => it.spelling.contains(word)).map(it => Mishap { ..it, word }))
  }

  shortlist(found, order, lexicon, setting)
}

// When nothing new can be spelled, a rack gets away and is put back where it was.
fn near_miss(typed: [u8], order: Order, setting: Setting) -> Mishap {
  proved require order.racks.size == typed.size and not typed.is_empty()
  proved require free_slot(typed, order, setting.last_slot) <= setting.last_slot
  claim result.fits(typed.size, setting)

  slot = free_slot(typed, order, setting.last_slot)
  Mishap { moves: [Move.false_start(slot)], spelling: order.arrange(typed) }
}

const short_roll = 3

// Every way for one rack to roll up to `reach` slots, whatever it spells.
fn stumbles(start: Mishap, setting: Setting, reach: Size) -> List<Mishap> {
  proved require start.stays_within(start.spelling.size) and start.moves.size <= 1
  claim result.all(it => it.fits(start.spelling.size, setting) and it.word == start.word)
  claim never panics

  var found = List<Mishap>()
  for from in 0..start.spelling.size {
    for distance in 1..=reach {
      to = if setting.is_downhill() { from + distance } else { from - distance }
      if not (0 <= to < start.spelling.size) { continue }
      if start.then([Move { from, to }], setting) is some(mishap) { found.push(mishap) }
    }
  }

  found
}

// The mishap as it is, and each way to make a word of the nonsense that it leaves over.
fn with_second_word(mishap: Mishap, lexicon: Lexicon, setting: Setting) -> List<Mishap> {
  proved require mishap.suits(lexicon, setting) and lexicon.message.size <= max_racks
  claim result.all(it => it.suits(lexicon, setting))
  claim never panics

  var found: List<Mishap> = [mishap]
  first_word = mishap.word else return found
  if mishap.moves.size >= max_moves(setting.grade) { return found }
  band = SlotSets(mishap.spelling, setting.rolling())
  leftovers = mishap.spelling.words().list().filter(word => not lexicon.words.has(word))
  for word, _ in lexicon.words {
    if leftovers.any(letters => is_anagram(letters, word)) {
      found.append(ways_to_spell(word, mishap, band, setting))
    }
  }

  found.filter(it => it.spelling.contains(first_word))
}

fn ways_to_spell(word: [u8], start: Mishap, band: SlotSets, setting: Setting) -> List<Mishap> {
  proved require start.stays_within(band.size)
  claim result.all(it => it.fits(band.size, setting) and it.word == start.word)
  claim never panics

  budget = max_moves(setting.grade) - start.moves.size
  var ways = rolls_to_spell(word, band, budget)

  // The luggage can roll too, which puts a space before the word or after it.
  if not ways.is_empty() or start.spelling.contains(word) {
    ways.append(rolls_to_spell(concat([word, " "]), band, budget))
    ways.append(rolls_to_spell(concat([" ", word]), band, budget))
  }

  ways.filter_map(moves => start.then(moves, setting))
}

// Returns none if the moves aren't allowed here.
fn Mishap.then(self, moves: [Move], setting: Setting) -> Mishap? {
  proved require not moves.is_empty() and moves.all(move => move.fits(@spelling.size))
  claim if result is some(it) {
    it.moves == @moves + moves
      and it.spelling.size == @spelling.size
      and it.word == @word
      and it.moves[0].from <= setting.last_slot
  }

  claim never panics

  var next = self
  for move in moves {
    next.moves.push(move)
    move.apply(edit next.spelling)
  }

  if next.moves[0].from <= setting.last_slot { next } else { none }
}

fn score(mishap: Mishap, before: [u8], lexicon: Lexicon, setting: Setting) -> Int {
  proved require mishap.suits(lexicon, setting)
  proved require can_be_carried(before) and before.size == lexicon.message.size
  claim result > Int.min_value()
  claim never panics

  var points = -mishap.effort()
  if mishap.word is some(word) {
    stands_alone = mishap.spelling.words().list().has(word)
    points += word_points(lexicon.words[word], stands_alone) + 12 * word.size
  }

  for word in mishap.spelling.words() {
    if lexicon.words.has(word) { points += 3 * word.size }
  }

  if lexicon.makes_sense(mishap.spelling) { points += 25 }
  culprit = glyph_for(Char(before[mishap.moves[0].from])) else panic("racks carry only glyphs")
  if is_prone(setting.cause, culprit.temper) { points += 8 }
  points
}

// A few short rolls are easier to follow than many long ones.
fn Mishap.effort(self) -> Int { @moves.sum(move => 8 + (Int(move.from) - move.to).abs()) }

table word_points(flavor: Flavor, stands_alone: Bool) -> Int {
  :unfortunate | true  => 80
  :unfortunate | false => 25
  :ordinary    | true  => 25
  :ordinary    | false => 5
}
