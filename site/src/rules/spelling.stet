// Cuts what the racks say into letters and words.

// What the racks say in some order, with one byte for each slot.
pub type Spelling = List<u8>

pub fn letters_in(spelling: [u8]) -> List<u8> { spelling.filter(c => c is 'A'..='Z') }

pub fn unpunctuated(spelling: [u8]) -> List<u8> {
  spelling.filter(c => c is 'A'..='Z' | '0'..='9' | ' ')
}

pub fn words_in(spelling: [u8]) -> List<[u8]> {
  claim every word in result { spelling.contains(word) }

  var words = List<[u8]>()
  for_each_word(spelling, (start, end) => words.push(spelling[start..end]))
  words
}

// A word is a run of letters, so a digit or a mark ends one just as a space does.
pub fn for_each_word(spelling: [u8], visit: fn(Size, Size)) {
  var start = 0
  for end in 0..spelling.size + 1 {
    if spelling.get(end) is some('A'..='Z') { continue }
    if start < end { visit(start, end) }
    start = end + 1
  }
}
