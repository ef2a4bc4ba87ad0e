// Works out the rolls that would spell a given word.
import ./order { Move }
import ./slot_sets { SlotSets }

// One list of moves for each place in the band where the word can be spelled within the budget.
pub fn rolls_to_spell(word: [u8], band: SlotSets, budget: Int) -> List<List<Move>> {
  claim every moves in result {
    1 <= moves.size <= budget and moves.all(move => move.fits(band.size))
  }

  claim never panics

  var ways = List<List<Move>>()
  for first_slot in 0..=band.size - word.size {
    if gather(word, band, first_slot, budget) is some(moves) { ways.push(moves) }
  }

  ways
}

// Spells the word from `first_slot` on, by rolling in the nearest rack that has each letter.
fn gather(word: [u8], band: SlotSets, first_slot: Int, budget: Int) -> List<Move>? {
  proved require 0 <= first_slot <= band.size - word.size
  claim if result is some(rolls) {
    1 <= rolls.size <= budget and rolls.all(move => move.fits(band.size))
  }

  claim never panics

  var waiting = (u32(1) << band.size) - (u32(1) << first_slot)
  var moves = List<Move>()
  for i in 0..word.size {
    invariant waiting.count_ones() == band.size - first_slot - i
    invariant moves.all(move => move.fits(band.size))

    candidates = waiting & band.matching(word, i)
    if candidates == 0 { return none }
    nearest = u32(1) << candidates.trailing_zeros()
    in_the_way = waiting & (nearest - 1)
    prove in_the_way.count_ones() < waiting.count_ones()
    waiting -= nearest
    if in_the_way == 0 { continue }
    if moves.size >= budget { return none }
    to = first_slot + i
    from = to + in_the_way.count_ones()
    moves.push(Move { from: band.mirrored(from, band.size), to: band.mirrored(to, band.size) })
  }

  if moves.is_empty() { none } else { moves }
}

expect rolls_to_spell("BOWEL", SlotSets("BELOW", :back), 2)
  == [[Move { from: 3, to: 1 }, Move { from: 4, to: 2 }]]

expect rolls_to_spell("BOWEL", SlotSets("BELOW", :back), 1).is_empty()
expect rolls_to_spell("LOWS", SlotSets("SLOW", :forward), 1) == [[Move { from: 0, to: 3 }]]
