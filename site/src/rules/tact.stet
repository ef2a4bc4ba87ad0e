// What a poster may say by accident. The jokes fall on gravity and luggage, and never on people.
// `typed` is always the announcement, and `spelling` is an order that its racks could stand in.
import ./gaps { is_kept_hidden }
import ./lexicon { is_listed, vocabulary }
import ./order { Order }
import ./pick { Pick }
import ./sensitive { hurtful, menacing, names_people, people }
import ./spelling { Spelling, letters_in, unpunctuated, words_in }

// Whether the racks may stand in this order, with this word picked out, if there is one. Asking
// that the checks return lets a recursive spec function use this.
pub spec fn may_stand(typed: [u8], order: Order, pick: Pick?) -> Bool {
  opaque
  if order.racks.size != typed.size { return false }
  spelling = order.arrange(typed)
  may_spell(typed, spelling) returns _
    and may_spell(typed, spelling)
    and if pick is some(picked) {
      may_pick_out(typed, spelling, picked) returns _ and may_pick_out(typed, spelling, picked)
    } else {
      true
    }
}

// A hurtful word that's hidden in the announcement can't be helped, but mustn't be brought out.
pub fn may_spell(typed: [u8], spelling: [u8]) -> Bool {
  if spelling == typed { return true }
  letters = letters_in(spelling)
  hurtful.all(word => not letters.contains(word) or stays_hidden(typed, spelling, word))
    and may_set_apart(typed, spelling)
}

// One that was typed as a word has nothing to hide.
fn stays_hidden(typed: [u8], spelling: [u8], word: [u8]) -> Bool {
  letters_in(typed).contains(word)
    and (words_in(typed).has(word) or is_kept_hidden(typed, spelling, word))
}

// Coloring a word sets it apart, and so too the pale letters on each side of it.
pub fn may_pick_out(typed: [u8], spelling: [u8], pick: Pick) -> Bool {
  if not pick.is_in(spelling) or names_people(typed) { return false }
  (left, right) = pick.sides(spelling)
  may_stand_alone(typed, pick.word)
    and may_set_apart(typed, concat([left, " ", pick.word, " ", right]))
}

// `rest` is the spelling with a space for a rack that's passing, and this is the only rule for it.
pub fn may_leave_behind(typed: [u8], rest: [u8]) -> Bool {
  letters = letters_in(rest)
  hurtful.all(word => not letters.contains(word) or letters_in(typed).contains(word))
    and sets_apart_only(
      typed,
      rest,
      word => not is_listed(word, hurtful) or words_in(typed).has(word),
    )
}

fn may_set_apart(typed: [u8], spelling: [u8]) -> Bool {
  sets_apart_only(typed, spelling, word => may_stand_alone(typed, word))
}

// A hyphen may be read as a gap or be read past, and a still's name drops it, so this tries both.
fn sets_apart_only(typed: [u8], spelling: [u8], is_allowed: fn([u8]) -> Bool) -> Bool {
  own_joined = words_in(unpunctuated(typed))
  words_in(spelling).all(word => is_allowed(word))
    and words_in(unpunctuated(spelling)).all(word => own_joined.has(word) or is_allowed(word))
}

fn may_stand_alone(typed: [u8], word: [u8]) -> Bool {
  if words_in(typed).has(word) { return true }
  if is_listed(word, hurtful) or is_listed(word, people) { return false }
  if word.size < 3 or not names_people(typed) { return true }
  not (is_listed(word, vocabulary) or is_listed(word, menacing))
}

// A hurtful word can't stand alone where the letters don't spell it.
pub proof fn a_word_is_among_the_letters(spelling: [u8], word: Spelling) {
  require hurtful.has(word)
  claim if words_in(spelling).has(word) { letters_in(spelling).contains(word) }

  // The word is all letters, so it stays in one piece when all else is dropped.
  prove letters_in(word) == word

  if spelling.find_bytes(word) is some(at) {
    spec (before, after) = (spelling[..at], spelling[at + word.size..])
    prove spelling == before + word + after
    prove letters_in(spelling) == letters_in(before) + word + letters_in(after)
    prove appears_at(letters_in(spelling), word, letters_in(before).size)
  }
}
