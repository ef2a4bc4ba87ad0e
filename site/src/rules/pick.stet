// The word that's picked out of a line, on the slate and in the row, and named in the sky.
import ./lexicon { Spelling }

// A line may spell the word twice, as TONE ONE does, so `slot` says where it begins.
pub data Pick { word: Spelling, slot: Size }

pub fn Pick.is_in(self, spelling: [u8]) -> Bool {
  @slot <= spelling.size and spelling[@slot..].starts_with(@word)
}

// The parts of the line that go pale, on the word's left and on its right.
pub fn Pick.sides(self, spelling: [u8]) -> (Spelling, Spelling) {
  require @is_in(spelling)

  (spelling[..@slot], spelling[@slot + @word.size..])
}
