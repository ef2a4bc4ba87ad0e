// What a poster may say by accident. The jokes fall on gravity and luggage, and never on people.
//
// Code asks one of three questions, which between them keep README.md's four rules:
//
//     may_spell     of each order that the racks stop in    rules 1, 2 and 3
//     may_pick_out  of a word that's colored in one         rules 1 and 3
//     may_pass      of each roll or haul                    rule 4
//
// `typed` is always the announcement, and `spelling` is what its racks say in some order.
import ./hidden { is_kept_hidden, is_only_in_typed_words }
import ./lexicon { is_listed, vocabulary }
import ./order { Move, Order }
import ./passing { rest_of, the_gap_changes_no_letters }
import ./pick { Pick }
import ./sensitive { hurtful, hurtful_words_in, menacing, names_people, people }
import ./spelling { Spelling, letters_in, unpunctuated, words_in }

pub fn may_spell(typed: [u8], spelling: [u8]) -> Bool {
  if spelling == typed { return true }
  glance = glance_at(typed, spelling)
  adds_no_harm(typed, glance)
    and keeps_harm_hidden(typed, spelling, glance)
    and spares_people(typed, glance)
}

// Coloring a word sets it apart, and so too the pale letters on each side of it.
pub fn may_pick_out(typed: [u8], spelling: [u8], pick: Pick) -> Bool {
  if not pick.is_in(spelling) or names_people(typed) { return false }
  (left, right) = pick.sides(spelling)
  var glance = glance_at(typed, concat([left, " ", pick.word, " ", right]))
  if not words_in(typed).has(pick.word) { glance.set_apart.push(pick.word) }
  adds_no_harm(typed, glance) and spares_people(typed, glance)
}

// Rule 4 is rule 1 for the rest of the band, which is read where the rack leaves, at each place
// that it passes, and where it stops.
pub fn may_pass(typed: [u8], spelling: [u8], move: Move) -> Bool {
  require move.fits(spelling.size)
  claim never panics
  claim terminates

  // The space changes none of the letters, so it only matters where it is if they spell a word.
  harm = hurtful_words_in(rest_of(spelling, move.from, move.from))
  if harm.is_empty() { return true }
  every gap in min(move.from, move.to)..=max(move.from, move.to) {
    set_apart = set_apart_in(typed, rest_of(spelling, move.from, gap))
    adds_no_harm(typed, Glance { harm: copy harm, set_apart })
  }
}

// What a passer-by could see in a spelling.
data Glance {
  // The hurtful words that its letters spell, even inside a word or across a gap.
  harm: List<Spelling>,
  // The words that stand alone in it, and don't in the announcement.
  set_apart: List<Spelling>,
}

fn glance_at(typed: [u8], spelling: [u8]) -> Glance {
  Glance { harm: hurtful_words_in(spelling), set_apart: set_apart_in(typed, spelling) }
}

fn set_apart_in(typed: [u8], spelling: [u8]) -> List<Spelling> {
  claim every word in words_in(spelling) { words_in(typed).has(word) or result.has(word) }

  own = words_in(typed)
  var words = List<Spelling>()
  for word in words_in(spelling) {
    if not own.has(word) { words.push(word) }
  }

  // A hyphen may be read as a gap or be read past, and a still's name drops it, so both count.
  joined = unpunctuated(spelling)
  if joined.size == spelling.size { return words }
  own_joined = words_in(unpunctuated(typed))
  for word in words_in(joined) {
    if not own.has(word) and not own_joined.has(word) { words.push(word) }
  }

  words
}

// Rule 1. A hurtful word that's in the announcement can't be helped, but mustn't be set apart.
fn adds_no_harm(typed: [u8], glance: Glance) -> Bool {
  glance.harm.all(word => letters_in(typed).contains(word))
    and not glance.set_apart.any(word => is_listed(word, hurtful))
}

// Rule 2. A hurtful word stays in the words that hide it, unless it was typed as a word itself.
fn keeps_harm_hidden(typed: [u8], spelling: [u8], glance: Glance) -> Bool {
  glance.harm.all(word => words_in(typed).has(word) or is_kept_hidden(typed, spelling, word))
}

// Rule 3. Nobody is named by accident, and no word is made beside people who were named.
fn spares_people(typed: [u8], glance: Glance) -> Bool {
  if glance.set_apart.any(word => is_listed(word, people)) { return false }
  not names_people(typed) or not glance.set_apart.any(word => reads_as_a_word(word))
}

fn reads_as_a_word(word: [u8]) -> Bool {
  word.size >= 3 and (is_listed(word, vocabulary) or is_listed(word, menacing))
}

// The rest of this file is only for claims and proofs, and never runs.

// Whether the racks may stand in this order, with this word picked out, if there is one. Asking
// that the checks return lets a recursive spec function use this.
pub spec fn is_tactful_stop(typed: [u8], order: Order, pick: Pick?) -> Bool {
  opaque
  if order.racks.size != typed.size { return false }
  spelling = order.arrange(typed)
  may_spell(typed, spelling) returns _
    and may_spell(typed, spelling)
    and if pick is some(picked) {
      may_pick_out(typed, spelling, picked) returns _ and may_pick_out(typed, spelling, picked)
    } else {
      true
    }
}

// Whether a rack may be rolled or hauled so. Even a band that's stuck has its mishaps, in which a
// rack gets away and is put back.
pub spec fn is_tactful_move(typed: [u8], order: Order, move: Move) -> Bool {
  opaque
  if order.racks.size != typed.size or not move.fits(typed.size) { return false }
  spelling = order.arrange(typed)
  may_pass(typed, spelling, move) returns _
    and (may_pass(typed, spelling, move) or (move.from == move.to and is_stuck(typed, spelling)))
}

// Whether no rack at all could leave its slot.
pub spec fn is_stuck(typed: [u8], spelling: [u8]) -> Bool {
  every slot in 0..spelling.size { not may_pass(typed, spelling, Move.false_start(slot)) }
}

// What may_spell promises about any one word.
pub proof fn spelling_is_tactful(typed: [u8], spelling: [u8], word: Spelling) {
  require may_spell(typed, spelling)

  spec is_spelled = letters_in(spelling).contains(word)
  spec is_new = not words_in(typed).has(word)
  claim if hurtful.has(word) and is_spelled { letters_in(typed).contains(word) }
  claim if hurtful.has(word) and is_spelled and is_new and spelling != typed {
    is_only_in_typed_words(typed, spelling, word)
  }

  claim if is_new and words_in(spelling).has(word) {
    not hurtful.has(word)
      and not people.has(word)
      and not (names_people(typed) and reads_as_a_word(word))
  }

  prove if is_new and words_in(spelling).has(word) { set_apart_in(typed, spelling).has(word) }
  prove if hurtful.has(word) and is_spelled { hurtful_words_in(spelling).has(word) }
}

// What may_pass promises about a hurtful word that the rest of the band spells.
pub proof fn passing_is_tactful(
  typed: [u8],
  spelling: [u8],
  move: Move,
  gap: Size,
  word: Spelling,
) {
  require move.fits(spelling.size) and may_pass(typed, spelling, move)
  require move.from <= gap <= move.to or move.to <= gap <= move.from
  require hurtful.has(word) and letters_in(rest_of(spelling, move.from, gap)).contains(word)

  spec rest = rest_of(spelling, move.from, gap)
  claim letters_in(typed).contains(word)
  claim if words_in(rest).has(word) { words_in(typed).has(word) }

  the_gap_changes_no_letters(spelling, move.from, gap)
  spec harm = hurtful_words_in(rest_of(spelling, move.from, move.from))
  prove harm.has(word)
  prove adds_no_harm(typed, Glance { harm, set_apart: set_apart_in(typed, rest) })
}

// A haul leaves the same words behind as its roll did, from last to first.
pub proof fn a_roll_may_be_hauled_back(typed: [u8], order: Order, move: Move) {
  require is_tactful_move(typed, order, move)
  claim is_tactful_move(typed, order.after(move), move.reversed())

  spec before = order.arrange(typed)
  spec after = order.after(move).arrange(typed)
  prove every gap in 0..typed.size {
    rest_of(after, move.to, gap) == rest_of(before, move.from, gap)
  }

  prove if move.from == move.to { after == before }
  the_gap_changes_no_letters(before, move.from, move.to)
}
