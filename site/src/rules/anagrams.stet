// Finds sets of words that use up an announcement's letters.
import ./lexicon
import ./spelling { Spelling }

// How many there are of each letter. `present` has a bit for each, to rule most words out at once.
data Letters { counts: [Int; 26], present: u32, size: Int }

fn letters_of(spelling: [u8]) -> Letters {
  var letters = Letters { counts: [0; 26], present: 0, size: 0 }
  for c in spelling {
    if c is not 'A'..='Z' { continue }
    letters.counts[c - 'A'] += 1
    letters.present |= u32(1) << (c - 'A')
    letters.size += 1
  }

  letters
}

fn Letters.covers(self, other: Letters) -> Bool {
  (other.present & ~@present) == 0 and every i in 0..26 { other.counts[i] <= @counts[i] }
}

fn Letters.without(self, word: [u8]) -> Letters {
  var rest = self
  for c in word {
    rest.counts[c - 'A'] -= 1
    if rest.counts[c - 'A'] == 0 { rest.present &= ~(u32(1) << (c - 'A')) }
    rest.size -= 1
  }

  rest
}

// How many words may be looked at, to go with any one word and in all.
const patience_for_a_word = 30_000
const patience_in_all = 1_500_000

const sets_for_a_word = 3

pub type Anagrammer {
  all: Letters,
  words: List<Spelling>,
  letters: List<Letters>,
  longest: Int,
  looks: Int = 0,
  limit: Int = 0,
}

// The words have only letters, and the earlier ones are tried first.
pub fn Anagrammer.new(typed: [u8], words: [Spelling]) -> Anagrammer {
  Anagrammer {
    all: letters_of(typed),
    words,
    letters: words.map(word => letters_of(word)),
    longest: words.map(word => Int(word.size)).max() else 0,
  }
}

// A few sets of up to `most` words, each of which begins with this one.
pub fn Anagrammer.sets_with(edit self, word: [u8], most: Int) -> List<List<Spelling>> {
  @limit = min(@looks + patience_for_a_word, patience_in_all)
  var sets = List<List<Spelling>>()
  pool = List.filled_by(@words.size, index => Int(index))
  @complete([word], @all.without(word), pool, most - 1, edit sets)
  sets
}

// `pool` has the indexes of the words that may still fit, and there's room for this many more.
fn Anagrammer.complete(
  edit self,
  chosen: [Spelling],
  rest: Letters,
  pool: [Int],
  room: Int,
  edit sets: List<List<Spelling>>,
) {
  if rest.size == 0 { return sets.push(chosen) }
  if rest.size > room * @longest or @looks >= @limit { return }
  @looks += pool.size
  fitting = pool.filter(index => rest.covers(@letters[index]))

  // Some word has to take the rarest letter, and few can.
  rarest = "QZXJKVWFBYGPMHCDULNIROSTAE".bytes.first_where(c => rest.counts[c - 'A'] > 0)
    else panic("there's a letter left")
  for index in fitting {
    if sets.size >= sets_for_a_word { return }
    if @letters[index].counts[rarest - 'A'] == 0 { continue }
    word = copy @words[index]
    @complete(chosen + [word], rest.without(word), fitting, room - 1, edit sets)
  }
}

test "a set uses every letter, in no more words than there's room for" {
  var anagrammer =
    Anagrammer("FETE BELOW!", lexicon.entries("towel beef bee fee blew to be elf tow"))
  expect anagrammer.sets_with("TOWEL", 2) == [lexicon.entries("towel beef")]
  expect anagrammer.sets_with("BLEW", 2) == []
  expect anagrammer.sets_with("BLEW", 3) == [lexicon.entries("blew fee to")]
}
