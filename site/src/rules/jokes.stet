// A line that someone has set for a mishap, and whether the poster will say it. `typed` is always
// the announcement.
import ./alphabet { capital }
import ./lexicon { is_listed, vocabulary }
import ./message { max_racks }
import ./pick { Pick, placed_words }
import ./sensitive { names_people }
import ./spelling { Spelling, words_in }
import ./tact { is_tactful_stop, may_pick_out, may_spell }
import ./way { Way }
import ./wayfinding { any_way }

// `line` leaves out any luggage at the back of the band, so it can fit more than one announcement.
pub data Joke { line: Spelling, pick: Pick? = none }

// A line just as the racks spell it.
pub fn as_shown(spelling: [u8], pick: Pick?) -> Joke {
  spare = spelling.find_where(c => c != ' ') else spelling.size
  Joke { line: spelling[spare..], pick: pick.map(it => Pick { ..it, slot: it.slot - spare }) }
}

// As in an announcement, there's one space between words and none at either end.
pub fn as_written(typed: [u8], text: Str) -> Joke {
  capitals = text.chars.list().map(c => "{capital(c)}").join("")
  words = capitals.split(' ').list().filter(word => not word.is_empty())
  with_longest_word(typed, words.join(" ").bytes)
}

fn with_longest_word(typed: [u8], line: [u8]) -> Joke {
  Joke { line, pick: new_words(typed, line).min_by(it => (-Int(it.word.size), it.slot)) }
}

// The line's words that aren't the announcement's, from left to right.
pub fn new_words(typed: [u8], line: [u8]) -> List<Pick> {
  placed_words(line).filter(it => not words_in(typed).has(it.word))
}

// The announcement may have changed since the word was picked, and now have that word itself.
pub fn Joke.under(self, typed: [u8]) -> Joke {
  claim result.line == @line
  claim result.pick == @pick or (@pick is some(it) and words_in(typed).has(it.word))

  is_stale = @pick is some(it) and words_in(typed).has(it.word)
  if is_stale { with_longest_word(typed, @line) } else { self }
}

// What a mishap is to say, with one way to get there.
pub data Plot { way: Way, pick: Pick? }

pub spec fn Plot.is_allowed(self, typed: [u8]) -> Bool {
  @way.typed == typed and is_tactful_stop(typed, @way.end(), @pick)
}

// It's a misspelling, and has just the joke's line and picked word, ahead of any spare luggage.
pub spec fn Plot.tells(self, joke: Joke) -> Bool {
  @way.spelling() != @way.typed and joke.is_told_by(@way.spelling(), @pick)
}

pub spec fn Joke.is_told_by(self, spelling: [u8], pick: Pick?) -> Bool {
  spare = spelling.size - @line.size
  spare >= 0
    and spelling[..spare].all(c => c == ' ')
    and spelling[spare..] == @line
    and if @pick is some(own) {
      pick is some(it) and it.word == own.word and it.slot == spare + own.slot
    } else {
      pick is none
    }
}

pub type Objection =
  | people_are_named
  | wrong_letters
  | too_many_spaces(extra: Int)
  | no_misspelling
  | would_name_people
  | would_hurt
  | stray_pick
  | no_way

pub type Verdict = accepted(Plot) | refused(Objection)

// This is given neither the hill nor the hazards, so they can't sway it.
pub fn judge(typed: [u8], joke: Joke) -> Verdict {
  proved require typed.size <= max_racks
  claim if result is :accepted(plot) { plot.is_allowed(typed) and plot.tells(joke) }
  claim if names_people(typed) { result is :refused(_) }
  claim never panics

  if names_people(typed) { return :refused(:people_are_named) }
  if cargo(joke.line) != cargo(typed) { return :refused(:wrong_letters) }
  spare = Int(typed.size) - joke.line.size
  if spare < 0 { return :refused(:too_many_spaces(-spare)) }
  spelling = List.filled(spare, u8(' ')) + joke.line
  if spelling == typed { return :refused(:no_misspelling) }
  if not may_spell(typed, spelling) {
    return :refused(if names_people(spelling) { :would_name_people } else { :would_hurt })
  }

  if joke.pick is some(it) and not is_a_new_word(typed, joke.line, it) {
    return :refused(:stray_pick)
  }

  pick = joke.pick.map(it => Pick { ..it, slot: it.slot + spare })
  if pick is some(it) and not may_pick_out(typed, spelling, it) { return :refused(:would_hurt) }
  way = any_way(typed, spelling) else return :refused(:no_way)
  :accepted(Plot { way, pick })
}

fn cargo(spelling: [u8]) -> List<u8> { spelling.filter(c => c != ' ').sorted() }

// The page may pick out a word that it knows from inside a longer one, and such a line can be kept.
fn is_a_new_word(typed: [u8], line: [u8], pick: Pick) -> Bool {
  pick.is_in(line)
    and not words_in(typed).has(pick.word)
    and (new_words(typed, line).has(pick) or is_listed(pick.word, vocabulary))
}

// What `one` has more of than `other` does, leaving out spaces. It's sorted, and a repeat is given
// as a number, so that it can't spell a hurtful word.
pub fn surplus(one: [u8], other: [u8]) -> List<Text> {
  (have, used) = (one.utf8_lossy().chars.list(), other.utf8_lossy().chars.list())
  var items = List<Text>()
  for c in Set.of(have.filter(it => it != ' ').sorted()) {
    extra = have.count(it => it == c) - used.count(it => it == c)
    if extra == 1 { items.push("{c}") }
    if extra > 1 { items.push("{c} ×{extra}") }
  }

  items
}
