// What a poster may say by accident. The jokes fall on gravity and luggage, and never on people.
// Throughout, `typed` is the announcement, and `spelling` is an order that its racks could stand
// in.

// The list is in ROT13 so that nobody has to read it.
const hurtful_in_rot13: Str = embed "words/hurtful.rot13.txt"

pub const hurtful: List<List<u8>> = hurtful_in_rot13.words()
  .list()
  .map(word => { word.bytes.map(letter => 'A' + (letter - 'a' + 13) % 26) })

pub fn letters_in(spelling: [u8]) -> List<u8> { spelling.filter(c => c is 'A'..='Z') }
