// What no show ever says. These follow from tact.stet's checks, which every scene is known to pass.
import ./alphabet { spelling_of }
import ./hidden { is_only_in_typed_words, needs_no_search }
import ./lexicon { vocabulary }
import ./order { Move }
import ./passing { rest_of }
import ./sensitive { hurtful, names_people, people }
import ./show { Show }
import ./spelling { Spelling, letters_in, words_in }
import ./tact {
  is_stuck, is_tactful_move, is_tactful_stop, may_pass, passing_is_tactful, spelling_is_tactful,
}

// However the racks stand, they spell no hurtful word that the announcement didn't already have,
// and one that it had is only set apart or picked out if it was typed as a word.
pub proof fn no_hurtful_word_is_added(show: Show, index: Size, word: Spelling) {
  require index < show.script.scenes.size and hurtful.has(word)

  spec scene = show.script.scenes[index]
  spec typed = spelling_of(show.message)
  spec spelling = spelling_of(scene.order.arrange(show.message))
  claim if letters_in(spelling).contains(word) { letters_in(typed).contains(word) }
  claim if words_in(spelling).has(word) { words_in(typed).has(word) }
  claim if scene.act.word() == some(word) { words_in(typed).has(word) }

  prove spelling == scene.order.arrange(typed)
  prove is_tactful_stop(typed, scene.order, scene.act.pick())
  spelling_is_tactful(typed, spelling, word)
}

// A hurtful word that wasn't typed as a word is only ever spelled by whole typed words, standing as
// they were typed.
pub proof fn no_hurtful_word_is_brought_out(show: Show, index: Size, word: Spelling) {
  require index < show.script.scenes.size
  require hurtful.has(word) and not words_in(spelling_of(show.message)).has(word)

  spec scene = show.script.scenes[index]
  spec typed = spelling_of(show.message)
  spec spelling = spelling_of(scene.order.arrange(show.message))
  claim is_only_in_typed_words(typed, spelling, word)

  proof needs_no_search(typed, spelling, word)
  prove spelling == scene.order.arrange(typed)
  prove is_tactful_stop(typed, scene.order, scene.act.pick())
  spelling_is_tactful(typed, spelling, word)
}

// Wherever a rack has got to in a roll or a haul, the rest of the band spells no hurtful word that
// the announcement didn't, and has none standing alone that wasn't typed as a word.
pub proof fn no_hurtful_word_is_left_behind(
  show: Show,
  index: Size,
  move: Move,
  gap: Size,
  word: Spelling,
) {
  require index < show.script.scenes.size and show.script.scenes[index].move() == move
  require move.from <= gap <= move.to or move.to <= gap <= move.from
  require hurtful.has(word)

  spec typed = spelling_of(show.message)
  spec spelling = show.script.scenes[index].order.arrange(typed)
  spec rest = rest_of(spelling, move.from, gap)
  spec had_no_choice = move.from == move.to and is_stuck(typed, spelling)
  claim if letters_in(rest).contains(word) { letters_in(typed).contains(word) or had_no_choice }
  claim if words_in(rest).has(word) { words_in(typed).has(word) or had_no_choice }

  prove is_tactful_move(typed, show.script.scenes[index].order, move)
  prove had_no_choice or may_pass(typed, spelling, move)
  a_word_is_among_the_letters(rest, word)
  if not had_no_choice and letters_in(rest).contains(word) {
    passing_is_tactful(typed, spelling, move, gap, word)
  }
}

// Where people are named, no word is picked out, and no real word is made that wasn't typed.
pub proof fn no_joke_is_made_about_people(show: Show, index: Size, name: Spelling, word: Spelling) {
  require index < show.script.scenes.size
  require people.has(name) and words_in(spelling_of(show.message)).has(name)

  spec scene = show.script.scenes[index]
  spec typed = spelling_of(show.message)
  spec spelling = spelling_of(scene.order.arrange(show.message))
  claim scene.act.word() is none
  claim if word.size >= 3 and vocabulary.has(word) and words_in(spelling).has(word) {
    words_in(typed).has(word)
  }

  prove spelling == scene.order.arrange(typed)
  prove is_tactful_stop(typed, scene.order, scene.act.pick())
  spelling_is_tactful(typed, spelling, word)
}

// Whatever the announcement, the racks never name people that it didn't.
pub proof fn nobody_is_named_by_accident(show: Show, index: Size, name: Spelling) {
  require index < show.script.scenes.size and people.has(name)

  spec scene = show.script.scenes[index]
  spec typed = spelling_of(show.message)
  spec spelling = spelling_of(scene.order.arrange(show.message))
  claim if words_in(spelling).has(name) { words_in(typed).has(name) }
  claim scene.act.word() != some(name)

  prove spelling == scene.order.arrange(typed)
  prove is_tactful_stop(typed, scene.order, scene.act.pick())
  spelling_is_tactful(typed, spelling, name)

  // If the name was typed, then no word at all is picked out.
  prove if words_in(typed).has(name) { names_people(typed) }
}

// A hurtful word can't stand alone where the letters don't spell it.
pub proof fn a_word_is_among_the_letters(spelling: [u8], word: Spelling) {
  require hurtful.has(word)
  claim if words_in(spelling).has(word) { letters_in(spelling).contains(word) }

  // The word is all letters, so it stays in one piece when all else is dropped.
  prove letters_in(word) == word

  if spelling.find_bytes(word) is some(at) {
    spec (before, after) = (spelling[..at], spelling[at + word.size..])
    prove spelling == before + word + after
  }
}
