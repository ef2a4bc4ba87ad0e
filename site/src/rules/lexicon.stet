// The real words that a message's letters could spell.
import ./spelling { Spelling }

// A word that ends in + may also take an S.
const unfortunate_words: Str = embed "words/unfortunate.txt"
const ordinary_words: Str = embed "words/ordinary.txt"

// Both lists, without their plurals.
pub const vocabulary: List<Spelling> =
  entries("{ordinary_words} {unfortunate_words}".replace("+", ""))

pub fn entries(list: Str) -> List<Spelling> {
  list.words().list().map(word => word.bytes.upper_ascii())
}

// A final S makes no difference.
pub fn is_listed(word: [u8], list: [Spelling]) -> Bool {
  list.has(word) or (word.strip_suffix("S") is some(stem) and list.has(stem))
}

pub type Flavor = ordinary | unfortunate

pub type Lexicon { pub readonly message: Spelling, pub readonly words: Map<Spelling, Flavor> }

// Without jokes, it has only the message's own words.
pub fn Lexicon.new(message: [u8], has_jokes: Bool = true) -> Lexicon {
  claim result.message == message

  var words = Map<Spelling, Flavor>()
  if has_jokes {
    for word in words_within(message, ordinary_words) { words[word] = :ordinary }
    for word in words_within(message, unfortunate_words) { words[word] = :unfortunate }
  }

  // The message's own words count as real, whatever they are.
  for word in message.words() { words[word] = :ordinary }
  Lexicon { message, words }
}

fn words_within(message: [u8], list: Str) -> List<Spelling> {
  var found = List<Spelling>()
  for entry in list.bytes.upper_ascii().words() {
    stem = entry.strip_suffix("+") else entry
    if not can_spell(message, stem) { continue }
    found.push(stem)
    plural = concat([stem, "S"])
    if entry.ends_with("+") and can_spell(message, plural) { found.push(plural) }
  }

  found
}

pub fn is_anagram(one: [u8], other: [u8]) -> Bool {
  one.size == other.size and can_spell(one, other)
}

pub fn can_spell(message: [u8], word: [u8]) -> Bool {
  word.all(letter => word.count(it => it == letter) <= message.count(it => it == letter))
}

// Whether every word on the poster is a real one.
pub fn Lexicon.makes_sense(self, spelling: [u8]) -> Bool {
  spelling.words().list().all(word => @words.has(word))
}
