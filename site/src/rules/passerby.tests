// Reads whole shows as a passer-by would. These are the tests' own models of what a poster must
// never say, so they share no check with the rules that they judge.
import ../saving/downloads { file_name }
import ./order { Move }
import ./pick { Pick }
import ./sensitive { hurtful }
import ./show { Reading, Show }

// What the racks spell in every scene, between two rolls and during the haul back too.
pub fn spellings(show: Show) -> List<Text> {
  show.script.scenes.map(scene => show.says(scene.order))
}

// A mishap that only puts a rack back makes none.
pub fn misspellings(show: Show) -> List<Text> {
  show.script.scenes
    .filter(scene => scene.act is :lull(:misspelled(_)))
    .map(scene => show.says(scene.order))
}

pub fn picked_out(show: Show) -> List<Text> {
  show.readings().filter_map(reading => reading.pick?.word.utf8_lossy())
}

// A spelling with its picked word in brackets, as in FETE [BOWEL].
pub fn marked(spelling: [u8], pick: Pick?) -> Text {
  Pick { word, slot } = pick else return spelling.utf8_lossy()
  concat([spelling[..slot], "[", word, "]", spelling[slot + word.size..]]).utf8_lossy()
}

// What each mishap says.
pub fn told(show: Show) -> List<Reading> { show.punchlines.map(it => show.reading_at(it.scene)) }

pub fn marked_lines(show: Show) -> Text {
  told(show).map(it => marked(it.text.bytes, it.pick)).join(", ")
}

pub fn words_of(spelling: Str) -> List<Text> {
  var words: List<Text> = [""]
  for c in spelling.chars {
    if c is 'A'..='Z' { words[words.size - 1].push_char(c) } else { words.push("") }
  }

  words.filter(word => not word.is_empty())
}

pub fn spells(spelling: Str, word: Str) -> Bool { words_of(spelling).join("").contains(word) }

pub fn is_among(word: Str, list: [Text]) -> Bool { list.any(it => word == it or word == "{it}S") }

const ordinary: Str = embed "words/ordinary.txt"
const unfortunate: Str = embed "words/unfortunate.txt"

// The words that the page knows, with their plurals.
pub const known_words: List<Text> = "{ordinary} {unfortunate}".upper_ascii()
  .words()
  .list()
  .flat_map(entry => [entry.replace("+", ""), entry.replace("+", "S")])

// The tickets' words and some older ones, written out so that a gap in the page's list would show.
pub const insults: List<Text> =
  words_of("APE SHIT PISS FUCK TWAT WANK COCK DICK PENIS ANUS PORN RAPE NAZI SLUT COON SPIC NIG")

// The hurtful words that the announcement doesn't have as words of its own.
pub fn untyped_insults(typed: Str) -> List<Text> {
  insults.filter(word => not words_of(typed).has(word))
}

// The slots of the first letter and the last, for each time that the racks spell the word.
fn places_of(word: Str, spelling: Str) -> List<(Int, Int)> {
  slots =
    List.filled_by(spelling.size, slot => Int(slot)).filter(slot => spelling[slot] is 'A'..='Z')
  var places = List<(Int, Int)>()
  for at in 0..=slots.size - word.size {
    run = slots[at..at + word.size]
    if run.map(slot => spelling[slot]) == word.bytes { places.push((run[0], run[run.size - 1])) }
  }

  places
}

// Whether the racks spell the word anywhere but in the whole typed words that do.
pub fn joins_up(word: Str, spelling: Str, typed: Str) -> Bool {
  var excused = List<Int>()
  for (first, last) in places_of(word, typed) {
    var start = first, end = last
    while typed.bytes.get(start - 1) is some('A'..='Z') { start -= 1 }
    while typed.bytes.get(end) is some('A'..='Z') { end += 1 }
    for slot in 0..spelling.size {
      if spelling.bytes[slot..].starts_with(typed.bytes[start..end]) {
        excused.push(slot + first - start)
      }
    }
  }

  places_of(word, spelling).any(((first, _)) => not excused.has(first))
}

// The spelling with a space for the runner: where it leaves, at each place that it passes, and
// where it stops.
pub fn rests_during(spelling: Str, move: Move) -> List<Text> {
  var racks = spelling.bytes.list(), gap = Int(move.from)
  racks[gap] = ' '
  var all: List<Text> = [racks.utf8_lossy()]
  while gap != move.to {
    next = if gap < move.to { gap + 1 } else { gap - 1 }
    racks.swap(gap, next)
    gap = next
    all.push(racks.utf8_lossy())
  }

  all
}

const listed: List<Text> = hurtful.map(word => word.utf8_lossy())

// The words as they're read if marks are passed over.
fn unmarked(spelling: Str) -> List<Text> { words_of(file_name(spelling, "").upper_ascii()) }

// Whether the rest spells a new hurtful word, or has one standing alone that wasn't typed so.
pub fn offends(typed: Str, rest: Str) -> Bool {
  alone = words_of(rest) + unmarked(rest).filter(word => not unmarked(typed).has(word))
  letters = words_of(rest).join("")
  listed.any(word => letters.contains(word) and not spells(typed, word))
    or alone.any(word => is_among(word, listed) and not words_of(typed).has(word))
}
