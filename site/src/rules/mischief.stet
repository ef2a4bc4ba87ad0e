// Chooses which racks get away, and where they stop, so as to spell the most unfortunate word. This
// only proposes moves, and no choice of moves can lose a letter.
import ./appeal { appeal_of, picks_from }
import ./jokes { Plot }
import ./lexicon { Lexicon, is_anagram }
import ./message { can_be_carried, max_racks }
import ./order { Move, Order }
import ./proposal { Proposal, most_moves }
import ./sensitive { could_spell_harm, names_people }
import ./setting { Leeway, Setting, free_slot }
import ./slot_sets { SlotSets }
import ./spelling { Spelling }
import ./way { Way }

// How many of the best proposals are tried again, to see whether their spare letters make a word.
const shortlist_size = 6

// How many slots a rack usually rolls when it makes no word.
const short_roll = 3

// `seen` has all that the poster has said so far, so that no joke is told twice.
pub fn choose(before: Way, lexicon: Lexicon, setting: Setting, seen: [Spelling]) -> Plot {
  proved require before.typed == lexicon.message and can_be_carried(before.typed)
  claim result.is_allowed(before.typed)

  // It goes on from that way by a few more rolls, beginning with a rack that may go first.
  spec done = before.moves.size
  claim result.way.moves.starts_with(before.moves)
  claim done < result.way.moves.size <= done + most_moves
  claim result.way.moves[done].from <= setting.leeway(before.typed, before.end()).last_runner
  claim never panics
  claim terminates

  search = Search(before.end(), lexicon, setting, seen)
  winner = search.best_of(search.candidates()) else search.false_start()
  winner.plot_after(before)
}

// The racks come to the trouble in this `order`, and `start` is the proposal with no moves yet.
type Search {
  lexicon: read Lexicon,
  setting: Setting,
  leeway: Leeway,
  order: Order,
  start: Proposal,
  seen: [Spelling],
}
  claim can_be_carried(@lexicon.message) and @order.racks.size == @lexicon.message.size
  claim free_slot(@lexicon.message, @order, @leeway.last_runner) <= @leeway.last_runner
  claim @start.moves.is_empty() and @start.spelling == @order.arrange(@lexicon.message)

fn Search.new(order: Order, lexicon: Lexicon, setting: Setting, seen: [Spelling]) -> Search {
  proved require can_be_carried(lexicon.message) and order.racks.size == lexicon.message.size

  Search {
    lexicon,
    setting,
    leeway: setting.leeway(lexicon.message, order),
    order,
    start: Proposal { moves: [], spelling: order.arrange(lexicon.message) },
    seen,
  }
}

spec fn Search.allows(self, proposal: Proposal) -> Bool {
  proposal.fits(@lexicon.message.size, @leeway) and picks_from(@lexicon, proposal)
}

// The shortlist from the first of these four that has anything to offer.
fn Search.candidates(self) -> List<Proposal> {
  claim result.all(it => @allows(it))
  claim never panics

  // 1. A new word, by the usual rolls.
  (promising, others) = sorted_words(@start.spelling, @lexicon)
  usual = @by_the_usual_rolls(promising, others)
  if usual.first()?.pick is not none { return usual }

  // 2. A new word by a detour, since keeping clear of a hurtful one can rule out the usual rolls.
  is_hemmed_in = could_spell_harm(@lexicon.message)
  if is_hemmed_in {
    detours = @by_a_detour((promising + others).filter(word => not was_said(word, @seen)))
    if not detours.is_empty() { return detours }
  }

  // 3. A new scramble, by the usual rolls.
  if not usual.is_empty() { return usual }

  // 4. Any scramble, where tact leaves few. An old one is better than leaving the tune as it is.
  if is_hemmed_in { return @by_any_scramble(max_racks) }
  if names_people(@lexicon.message) { @by_any_scramble(short_roll) } else { [] }
}

// Other words and mere scrambles are only looked at if the promising words don't fill the list.
fn Search.by_the_usual_rolls(self, promising: [Spelling], others: [Spelling]) -> List<Proposal> {
  proved require promising.all(word => @lexicon.words.has(word))
  proved require others.all(word => @lexicon.words.has(word))
  claim result.all(it => @allows(it))
  claim never panics

  best = @shortlist(@words_after(@start, promising))
  if best.size == shortlist_size { return best }
  scrambles = @start.stumbles(@leeway, short_roll).filter(it => not @seen.has(it.spelling))
  @shortlist(best + @words_after(@start, others) + scrambles)
}

// This finds the shortest opening roll, if one is needed, after which a word can be spelled.
// Failing that, a rack may spell one by leaving it.
fn Search.by_a_detour(self, words: [Spelling]) -> List<Proposal> {
  proved require words.all(word => @lexicon.words.has(word))
  claim result.all(it => @allows(it))
  claim never panics

  if words.is_empty() { return [] }
  rolls = @start.stumbles(@leeway, max_racks) + [@false_start()]
  for opening in ([@start] + rolls).sorted_by(it => it.effort()) {
    if not opening.is_tactful(@lexicon.message, @order) { continue }
    best = @shortlist(@words_after(opening, words))
    if not best.is_empty() { return best }
  }

  var found = List<Proposal>()
  for word in words { found.append(rolls.filter_map(it => it.picking(word))) }
  @shortlist(found)
}

// If the rack at the trouble has nowhere to stop, it's put back and another one goes.
fn Search.by_any_scramble(self, reach: Size) -> List<Proposal> {
  claim result.all(it => @allows(it))
  claim never panics

  rolls = @start.stumbles(@leeway, reach) + @false_start().stumbles(@leeway, reach)
  @shortlist(rolls.filter(it => it.spelling != @start.spelling and it.spelling != @lexicon.message))
}

// A rack gets away and is put back where it was. With no candidate, that's the whole mishap.
fn Search.false_start(self) -> Proposal {
  claim @allows(result)

  slot = free_slot(@lexicon.message, @order, @leeway.last_runner)
  Proposal { moves: [Move.false_start(slot)], spelling: @start.spelling }
}

// Each candidate is also tried with a second word, before they're compared.
fn Search.best_of(self, candidates: [Proposal]) -> Proposal? {
  proved require candidates.all(it => @allows(it))
  claim if result is some(it) { @allows(it) and it.is_tactful(@lexicon.message, @order) }
  claim never panics

  var variations = List<Proposal>()
  for proposal in candidates {
    invariant variations.all(it => @allows(it))

    variations.append(@with_second_word(proposal))
  }

  finalists = variations.filter(it => it.is_tactful(@lexicon.message, @order))
  prove every it in finalists { @allows(it) }
  finalists.max_by(it => @appeal(it))
}

// Tact is slow to judge, so this starts with the best proposals and stops once it has enough.
fn Search.shortlist(self, found: [Proposal]) -> List<Proposal> {
  proved require found.all(it => @allows(it))
  claim result.all(it => @allows(it))
  claim never panics

  var ranked = found.map(proposal => (@appeal(proposal), proposal))
  ranked.sort_by(((points, _)) => -points)
  var best = List<Proposal>()
  for (_, proposal) in ranked {
    if proposal.is_tactful(@lexicon.message, @order) { best.push(proposal) }
    if best.size == shortlist_size { break }
  }

  best
}

fn Search.appeal(self, proposal: Proposal) -> Int {
  proved require @allows(proposal)

  appeal_of(proposal, @start.spelling, @lexicon, @setting.cause)
}

// Each way to go on from the opening and spell one of the words, if it hasn't been said.
fn Search.words_after(self, opening: Proposal, words: [Spelling]) -> List<Proposal> {
  proved require opening.stays_within(@lexicon.message.size)
  proved require words.all(word => @lexicon.words.has(word))
  claim result.all(it => @allows(it))
  claim never panics

  band = SlotSets(opening.spelling, @leeway.rolling)
  budget = @rolls_left(opening)
  var found = List<Proposal>()
  for word in words {
    if was_said(word, @seen) { continue }
    ways = opening.ways_to_spell(word, band, @leeway, budget)
    found.append(ways.filter_map(it => it.picking(word)))
  }

  found
}

// The proposal as it is, and each way to make a word of the nonsense that it leaves over.
fn Search.with_second_word(self, proposal: Proposal) -> List<Proposal> {
  proved require @allows(proposal)
  claim result.all(it => @allows(it))
  claim never panics

  var found: List<Proposal> = [proposal]
  first_word = proposal.pick?.word else return found
  budget = @rolls_left(proposal)
  if budget <= 0 { return found }
  band = SlotSets(proposal.spelling, @leeway.rolling)
  leftovers = proposal.spelling.words().list().filter(word => not @lexicon.words.has(word))
  for word, _ in @lexicon.words {
    if leftovers.any(letters => is_anagram(letters, word)) {
      found.append(proposal.ways_to_spell(word, band, @leeway, budget))
    }
  }

  found.filter_map(it => it.picking(first_word))
}

// The steeper the road, the more racks can get away at once.
fn Search.rolls_left(self, proposal: Proposal) -> Int {
  steepness = @setting.grade.abs()
  most = if steepness < 0.15 { 2 } else if steepness < 0.35 { 3 } else { most_moves }
  most - proposal.moves.size
}

// An ordinary word is only worth a first try if it's an anagram of one that's on the poster.
fn sorted_words(spelling: [u8], lexicon: Lexicon) -> (List<Spelling>, List<Spelling>) {
  claim result.0.all(word => lexicon.words.has(word))
  claim result.1.all(word => lexicon.words.has(word))
  claim never panics

  standing = spelling.words().list()
  var promising = List<Spelling>(), others = List<Spelling>()
  for word, flavor in lexicon.words {
    if word.size < 3 { continue }
    is_promising = flavor == :unfortunate or standing.any(it => is_anagram(it, word))
    if is_promising { promising.push(word) } else { others.push(word) }
  }

  (promising, others)
}

fn was_said(word: [u8], seen: [Spelling]) -> Bool {
  stem = word.strip_suffix("S") else word
  seen.any(earlier => earlier.contains(stem))
}
