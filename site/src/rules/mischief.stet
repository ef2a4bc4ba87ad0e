// Chooses which racks get away, and where they stop, so as to spell the most unfortunate word. This
// only proposes moves, and no choice of moves can lose a letter.
import ./appeal { appeal_of, picks_from }
import ./jokes { Plot }
import ./lexicon { Lexicon, is_anagram }
import ./order { Move, Order }
import ./message { can_be_carried, max_racks }
import ./proposal { Proposal, max_moves, most_moves }
import ./sensitive { could_spell_harm, names_people }
import ./setting { Setting, free_slot }
import ./slot_sets { SlotSets }
import ./spelling { Spelling }
import ./way { Way }

spec fn suits(proposal: Proposal, lexicon: Lexicon, setting: Setting) -> Bool {
  proposal.fits(lexicon.message.size, setting) and picks_from(lexicon, proposal)
}

// How many of the best proposals are tried again, to see whether their spare letters can make a
// word.
const shortlist_size = 6

// `seen` has all that the poster has said so far, so that no joke is told twice.
pub fn choose(before: Way, lexicon: Lexicon, place: Setting, seen: [Spelling]) -> Plot {
  proved require before.typed == lexicon.message and can_be_carried(before.typed)
  claim result.is_allowed(before.typed)

  // It goes on from that way by a few more rolls, and the first is by a rack that may go first.
  spec done = before.moves.size
  claim result.way.moves.starts_with(before.moves)
    and done < result.way.moves.size <= done + most_moves
  claim result.way.moves[done].from <= place.for_line(before.typed, before.end()).last_slot
  claim never panics
  claim terminates

  order = before.end()
  setting = place.for_line(lexicon.message, order)
  spelling = order.arrange(lexicon.message)
  start = Proposal { moves: [], spelling }
  (promising, others) = sorted_words(spelling, lexicon)
  var best = shortlist(new_words(start, promising, setting, seen), order, lexicon, setting)
  if best.size < shortlist_size {
    best.append(new_words(start, others, setting, seen))
    best.append(start.stumbles(setting, short_roll).filter(it => not seen.has(it.spelling)))
    best = shortlist(best, order, lexicon, setting)
  }

  // Keeping clear of a hurtful word can rule out the usual rolls, so the search goes further.
  is_hemmed_in = could_spell_harm(lexicon.message)
  if is_hemmed_in and best.first()?.pick is none {
    unsaid = (promising + others).filter(word => not was_said(word, seen))
    detours = by_detour(unsaid, order, lexicon, setting, seen)
    if not detours.is_empty() { best = detours }
  }

  // With no joke to tell twice, an old scramble is better than leaving the tune as it is. If the
  // rack at the trouble has nowhere to stop, it's put back and another one goes.
  if best.is_empty() and (is_hemmed_in or names_people(lexicon.message)) {
    reach = if is_hemmed_in { max_racks } else { short_roll }
    false_start = near_miss(lexicon.message, order, setting)
    rolls = start.stumbles(setting, reach) + false_start.stumbles(setting, reach)
    scrambles = rolls.filter(it => it.spelling != spelling and it.spelling != lexicon.message)
    best = shortlist(scrambles, order, lexicon, setting)
  }

  var variations = List<Proposal>()
  for proposal in best {
    invariant variations.all(it => suits(it, lexicon, setting))

    variations.append(with_second_word(proposal, lexicon, setting))
  }

  finalists = variations.filter(proposal => proposal.is_tactful(lexicon.message, order))
  prove every it in finalists { suits(it, lexicon, setting) }
  winner = finalists.max_by(proposal => appeal_of(proposal, spelling, lexicon, setting.cause))
    else near_miss(lexicon.message, order, setting)
  winner.plot_after(before)
}

// Tact is slow to judge, so this starts with the best proposals and stops once it has enough.
fn shortlist(
  found: [Proposal],
  order: Order,
  lexicon: Lexicon,
  setting: Setting,
) -> List<Proposal> {
  proved require can_be_carried(lexicon.message) and order.racks.size == lexicon.message.size
  proved require found.all(it => suits(it, lexicon, setting))
  claim result.all(it => suits(it, lexicon, setting))
  claim never panics

  before = order.arrange(lexicon.message)
  var ranked =
    found.map(proposal => (appeal_of(proposal, before, lexicon, setting.cause), proposal))
  ranked.sort_by(((points, _)) => -points)
  var best = List<Proposal>()
  for (_, proposal) in ranked {
    if proposal.is_tactful(lexicon.message, order) { best.push(proposal) }
    if best.size == shortlist_size { break }
  }

  best
}

// An ordinary word is only worth a first try if it's an anagram of one that's on the poster.
fn sorted_words(spelling: [u8], lexicon: Lexicon) -> (List<Spelling>, List<Spelling>) {
  claim result.0.all(word => lexicon.words.has(word))
  claim result.1.all(word => lexicon.words.has(word))
  claim never panics

  standing = spelling.words().list()
  var promising = List<Spelling>(), others = List<Spelling>()
  for word, flavor in lexicon.words {
    if word.size < 3 { continue }
    is_promising = flavor == :unfortunate or standing.any(it => is_anagram(it, word))
    if is_promising { promising.push(word) } else { others.push(word) }
  }

  (promising, others)
}

fn new_words(
  start: Proposal,
  words: [Spelling],
  setting: Setting,
  seen: [Spelling],
) -> List<Proposal> {
  proved require start.stays_within(start.spelling.size) and start.spelling.size <= max_racks
  claim result.all(
    it => it.fits(start.spelling.size, setting) and it.pick is some(pick) and words.has(pick.word)
  )
  claim never panics

  band = SlotSets(start.spelling, setting.rolling())
  var found = List<Proposal>()
  for word in words {
    if was_said(word, seen) { continue }
    ways = start.ways_to_spell(word, band, setting)
    found.append(ways.filter_map(it => it.picking(word)))
  }

  found
}

fn was_said(word: [u8], seen: [Spelling]) -> Bool {
  stem = word.strip_suffix("S") else word
  seen.any(earlier => earlier.contains(stem))
}

// The usual way to a word may not be allowed. So this finds the shortest opening roll, if one is
// needed, after which a word can be spelled. Failing that, a rack may spell one by leaving it.
fn by_detour(
  words: [Spelling],
  order: Order,
  lexicon: Lexicon,
  setting: Setting,
  seen: [Spelling],
) -> List<Proposal> {
  proved require can_be_carried(lexicon.message) and order.racks.size == lexicon.message.size
  proved require words.all(word => lexicon.words.has(word))
  proved require free_slot(lexicon.message, order, setting.last_slot) <= setting.last_slot
  claim result.all(it => suits(it, lexicon, setting))
  claim never panics

  if words.is_empty() { return [] }
  start = Proposal { moves: [], spelling: order.arrange(lexicon.message) }
  rolls = start.stumbles(setting, max_racks) + [near_miss(lexicon.message, order, setting)]
  for opening in ([start] + rolls).sorted_by(it => it.effort()) {
    if not opening.is_tactful(lexicon.message, order) { continue }
    best = shortlist(new_words(opening, words, setting, seen), order, lexicon, setting)
    if not best.is_empty() { return best }
  }

  var found = List<Proposal>()
  for word in words { found.append(rolls.filter_map(it => it.picking(word))) }

  shortlist(found, order, lexicon, setting)
}

// When nothing new can be spelled, a rack gets away and is put back where it was.
fn near_miss(typed: [u8], order: Order, setting: Setting) -> Proposal {
  proved require order.racks.size == typed.size and not typed.is_empty()
  proved require free_slot(typed, order, setting.last_slot) <= setting.last_slot
  claim result.fits(typed.size, setting)

  slot = free_slot(typed, order, setting.last_slot)
  Proposal { moves: [Move.false_start(slot)], spelling: order.arrange(typed) }
}

const short_roll = 3

// The proposal as it is, and each way to make a word of the nonsense that it leaves over.
fn with_second_word(proposal: Proposal, lexicon: Lexicon, setting: Setting) -> List<Proposal> {
  proved require suits(proposal, lexicon, setting) and lexicon.message.size <= max_racks
  claim result.all(it => suits(it, lexicon, setting))
  claim never panics

  var found: List<Proposal> = [proposal]
  first_word = proposal.pick?.word else return found
  if proposal.moves.size >= max_moves(setting.grade) { return found }
  band = SlotSets(proposal.spelling, setting.rolling())
  leftovers = proposal.spelling.words().list().filter(word => not lexicon.words.has(word))
  for word, _ in lexicon.words {
    if leftovers.any(letters => is_anagram(letters, word)) {
      found.append(proposal.ways_to_spell(word, band, setting))
    }
  }

  found.filter_map(it => it.picking(first_word))
}
