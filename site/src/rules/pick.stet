// The word that's picked out of a spelling, on the slate and in the row, and named in the sky.
import ./spelling { Spelling, for_each_word }

// The racks may spell the word twice, as TONE ONE does, so `slot` says where it begins.
pub data Pick { word: Spelling, slot: Size }

// Each word with its slot, from left to right.
pub fn placed_words(spelling: [u8]) -> List<Pick> {
  var words = List<Pick>()
  for_each_word(spelling, (slot, end) => words.push(Pick { word: spelling[slot..end], slot }))
  words
}

pub inline fn Pick.is_in(self, spelling: [u8]) -> Bool {
  end = Int(@slot) + @word.size
  end <= spelling.size and spelling[@slot..end] == @word
}

pub proof fn a_pick_is_contained(pick: Pick, spelling: [u8]) {
  require pick.is_in(spelling)
  claim spelling.contains(pick.word)

  prove appears_at(spelling, pick.word, pick.slot)
}

// The parts of the spelling that go pale, on the word's left and on its right.
pub fn Pick.sides(self, spelling: [u8]) -> (Spelling, Spelling) {
  require Int(@slot) + @word.size <= spelling.size

  (spelling[..@slot], spelling[Int(@slot) + @word.size..])
}
