// An announcement can spell a word inside a longer one, or across a space, a digit or a mark, where
// nobody sees it. It stays unseen for as long as the words that spell it stand as they were typed.
import ./spelling { letters_in }

// This goes for each stretch of the spelling that has the word, from its first letter to its last.
pub spec fn is_only_in_typed_words(typed: [u8], spelling: [u8], word: [u8]) -> Bool {
  every from in 0..spelling.size {
    every to in from + 1..=spelling.size {
      letters_in(spelling[from..to]) != word
        or spelling[from] != word.first()
        or spelling[to - 1] != word.last()
        or lies_in_typed_words(typed, spelling, from, to)
    }
  }
}

// Other racks may stand on either side of those words.
spec fn lies_in_typed_words(typed: [u8], spelling: [u8], from: Int, to: Int) -> Bool {
  any start in 0..=from {
    any end in to..=spelling.size { has_whole_words(typed, spelling[start..end]) }
  }
}

// Whether they were typed just so, with no letter touching either end.
spec fn has_whole_words(typed: [u8], words: [u8]) -> Bool {
  any at in 0..=typed.size - words.size {
    typed[at..at + words.size] == words
      and typed.get(at - 1) is not some('A'..='Z')
      and typed.get(at + words.size) is not some('A'..='Z')
  }
}

// Whether the racks spell the word only where the typed words that spell it are still together.
pub fn is_kept_hidden(typed: [u8], spelling: [u8], word: [u8]) -> Bool {
  claim if result { is_only_in_typed_words(typed, spelling, word) }
  claim never panics

  every from in 0..spelling.size {
    every to in from + 1..=spelling.size {
      not spells_just(spelling[from..to], word) or is_with_its_words(typed, spelling, from, to)
    }
  }
}

fn spells_just(stretch: [u8], word: [u8]) -> Bool {
  stretch.first() == word.first() and stretch.last() == word.last() and letters_in(stretch) == word
}

// Whether the stretch was typed just so, and still has the rest of its first word and its last.
fn is_with_its_words(typed: [u8], spelling: [u8], from: Size, to: Size) -> Bool {
  proved require from <= to <= spelling.size
  claim if result { lies_in_typed_words(typed, spelling, from, to) }

  for at in 0..=typed.size - (to - from) {
    past = at + (to - from)
    if typed[at..past] != spelling[from..to] { continue }
    head = typed[word_start(typed, at)..at]
    tail = typed[past..word_end(typed, past)]
    if spelling[..from].ends_with(head) and spelling[to..].starts_with(tail) { return true }
  }

  false
}

fn word_start(typed: [u8], at: Size) -> Size {
  if typed[..at].find_last_where(c => c is not 'A'..='Z') is some(gap) { gap + 1 } else { 0 }
}

fn word_end(typed: [u8], at: Size) -> Size {
  if typed[at..].find_where(c => c is not 'A'..='Z') is some(gap) { at + gap } else { typed.size }
}

// There's nothing to look for in the announcement itself, or in a spelling that has lost the word.
pub proof fn needs_no_search(typed: [u8], spelling: [u8], word: [u8]) {
  claim if spelling == typed or not letters_in(spelling).contains(word) {
    is_only_in_typed_words(typed, spelling, word)
  }

  prove has_whole_words(typed, typed[0..typed.size])
}
