// Other lines that a mishap could have. This is too slow to run at each keystroke.
import ./anagrams { Anagrammer }
import ./jokes { Joke, as_shown, as_written, judge, new_words }
import ./lexicon { Lexicon }
import ./message { can_be_carried }
import ./mischief
import ./pick { Pick, placed_words }
import ./sensitive { names_people }
import ./setting { Setting }
import ./show { Show }
import ./spelling { Spelling, letters_in, words_in }
import ./way { Way }

const max_offers = 6

// `known` has the words of each line that's in the show or on offer, since a line that differs
// only in its spare luggage would look the same.
type Menu { typed: Spelling, known: List<List<Spelling>>, offers: List<Joke> = [] }
  claim can_be_carried(@typed)

fn Menu.is_full(self) -> Bool { @offers.size >= max_offers }

fn Menu.add(edit self, joke: Joke) -> ignorable Bool {
  if @is_full() or @known.has(wording(joke.line)) { return false }
  if judge(@typed, joke) is :refused(_) { return false }
  @known.push(wording(joke.line))
  @offers.push(joke)
  true
}

fn wording(line: [u8]) -> List<Spelling> { line.words().list().map(word => word.list()) }

pub fn offers_for(show: Show) -> List<Joke> {
  typed = show.script.typed
  if names_people(typed) { return [] }
  lexicon = Lexicon(typed)
  said = show.readings().map(reading => reading.text.bytes.list())
  var menu = Menu { typed, known: said.map(spelling => wording(spelling)) }
  menu.add_anagrams(lexicon)
  menu.add_mischief(lexicon, said)
  menu.offers.sorted_by(joke => not is_all_real(lexicon, joke.line))
}

// A word of the announcement's is real, unless it's only a letter, as in IT'S.
fn is_real(lexicon: Lexicon, word: [u8]) -> Bool {
  lexicon.words.has(word) or (word.size > 1 and words_in(lexicon.message).has(word))
}

fn is_all_real(lexicon: Lexicon, line: [u8]) -> Bool {
  wording(line).all(it => lexicon.words.has(it) or words_in(it).all(word => is_real(lexicon, word)))
}

// The new words that are worth picking out come first, and the unfortunate ones first of those.
fn real_words(lexicon: Lexicon) -> List<Spelling> {
  own = words_in(lexicon.message).map(word => word.list())
  var words = lexicon.words.keys().filter(word => letters_in(word) == word and not own.has(word))
  words.sort_by(word => -Int(word.size) - (if lexicon.words[word] == :unfortunate { 3 } else { 0 }))
  words + own.filter(word => is_real(lexicon, word))
}

// Each word heads one offer before any heads a second, or has its words put in another order.
fn Menu.add_anagrams(edit self, lexicon: Lexicon) {
  words = real_words(lexicon)
  room = placed_words(@typed).count(it => not is_an_ending(@typed, it))
  var anagrammer = Anagrammer(@typed, words), seconds = List<Joke>(), reordered = List<Joke>()
  for word in words {
    if @is_full() { return }
    var is_offered = false
    for set in anagrammer.sets_with(word, room) {
      longest_first = set.sorted_by(it => (-Int(it.size), it[..]))
      joke = laid_out(@typed, longest_first, word)
      if is_offered { seconds.push(joke) } else { is_offered = @add(joke) }
      reordered.push(laid_out(@typed, longest_first.reversed(), word))
    }
  }

  for joke in seconds + reordered { @add(joke) }
}

// Puts the words in place of the announcement's, from its longest down, so that its digits and
// marks keep their order.
fn laid_out(typed: [u8], words: [Spelling], picked: [u8]) -> Joke {
  places = placed_words(typed)
  longest_first = places.sorted_by(it => (is_an_ending(typed, it), -Int(it.word.size)))
  var line = typed.list()
  for place in reverse places {
    (left, right) = place.sides(line)
    rank = longest_first.find(place) else panic("sorting loses no word")
    line = if words.get(rank) is some(word) { left + word + right } else { left + right }
  }

  joke = as_written(typed, line.utf8_lossy())
  pick = new_words(typed, joke.line).first_where(it => it.word == picked) else return joke
  Joke { ..joke, pick }
}

// As the S of IT'S is, which is no place for a word.
fn is_an_ending(typed: [u8], place: Pick) -> Bool { typed[..place.slot] is [.., 'A'..='Z', '\''] }

// What the page itself would say next, on the steepest of roads.
fn Menu.add_mischief(edit self, lexicon: Lexicon, take seen: List<Spelling>) {
  proved require can_be_carried(lexicon.message)

  for round in 0..2 * max_offers {
    if @is_full() { return }
    grade = if round % 2 == 0 { 1.0 } else { -1.0 }
    setting = Setting { cause: :gravity, grade, last_slot: @typed.size }
    plot = mischief.choose(Way(lexicon.message), lexicon, setting, seen)
    @add(as_shown(plot.way.spelling(), plot.pick))
    seen.push(plot.way.spelling())
  }
}
