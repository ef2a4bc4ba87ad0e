// The words that a poster has to be careful with. tact.stet says how.
import ./lexicon { can_spell, entries, is_listed }
import ./spelling { Spelling, letters_in, words_in }

// The list is in ROT13 so that nobody has to read it.
const hurtful_in_rot13: Str = embed "words/hurtful.rot13.txt"

pub const hurtful: List<Spelling> = hurtful_in_rot13.words()
  .list()
  .map(word => { word.bytes.map(letter => 'A' + (letter - 'a' + 13) % 26) })

// Peoples, faiths and their occasions.
const people_words: Str = embed "words/people.txt"
pub const people: List<Spelling> = entries(people_words)

// These would be threats beside people. They aren't listed as hurtful, as that would ban DIET too.
pub const menacing: List<Spelling> = entries("die ied kill")

// Even a harmless word can insult the people that it stands beside, so these get no word jokes.
pub fn names_people(typed: [u8]) -> Bool { words_in(typed).any(word => is_listed(word, people)) }

// Whether the letters could make a hurtful word, in any order.
pub fn could_spell_harm(typed: [u8]) -> Bool { hurtful.any(word => can_spell(typed, word)) }

// Those that the letters spell, even inside a word or across a gap.
pub fn hurtful_words_in(spelling: [u8]) -> List<Spelling> {
  claim every word in hurtful { result.has(word) == letters_in(spelling).contains(word) }

  letters = letters_in(spelling)
  hurtful.filter(word => letters.contains(word))
}
