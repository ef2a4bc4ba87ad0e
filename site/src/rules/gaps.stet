// An announcement can spell a word across a space, a digit or a mark, where nobody sees it. It
// stays unseen for as long as the words that spell it stand as they were typed.
import ./tact { letters_in }

// This goes for each stretch of the line that spells the word, from its first letter to its last.
pub spec fn is_only_in_typed_words(typed: [u8], spelling: [u8], word: [u8]) -> Bool {
  every from in 0..spelling.size {
    every to in from + 1..=spelling.size {
      letters_in(spelling[from..to]) != word
        or spelling[from] != word.first()
        or spelling[to - 1] != word.last()
        or lies_in_typed_words(typed, spelling, from, to)
    }
  }
}

// Other racks may stand on either side of those words.
spec fn lies_in_typed_words(typed: [u8], spelling: [u8], from: Int, to: Int) -> Bool {
  any start in 0..=from {
    any end in to..=spelling.size { has_whole_words(typed, spelling[start..end]) }
  }
}

// Whether they were typed just so, with no letter touching either end.
spec fn has_whole_words(typed: [u8], words: [u8]) -> Bool {
  any at in 0..=typed.size - words.size {
    typed[at..at + words.size] == words
      and typed.get(at - 1) is not some('A'..='Z')
      and typed.get(at + words.size) is not some('A'..='Z')
  }
}
