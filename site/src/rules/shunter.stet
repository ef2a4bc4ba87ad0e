// Works out the rolls that would spell a given word. The search asks this about thousands of words
// at each keystroke, so sets of slots are kept as bits.
import ./order { Move }
import ./message { max_racks }

// `slots` has the set of slots for each byte. Rolling forward is rolling back seen in a mirror, so
// then the slots are counted from the front.
pub type Shunter { slots: List<u32>, pub readonly size: Int, rolls_forward: Bool }
  claim @slots.size == 256 and 0 <= @size <= max_racks

pub fn Shunter.new(spelling: [u8], rolls_forward: Bool) -> Shunter {
  require spelling.size <= max_racks
  claim result.size == spelling.size
  claim never panics

  var shunter = Shunter { slots: List.filled(256, u32(0)), size: spelling.size, rolls_forward }
  for slot, letter in spelling { shunter.slots[letter] |= u32(1) << shunter.mirrored(slot) }
  shunter
}

fn Shunter.mirrored(self, slot: Int) -> Int {
  if @rolls_forward { @size - 1 - slot } else { slot }
}

// One list of moves for each place in the band where the word can be spelled within the budget.
pub fn Shunter.rolls_to_spell(self, word: [u8], budget: Int) -> List<List<Move>> {
  claim every moves in result {
    1 <= moves.size <= budget and moves.all(move => move.fits(@size))
  }

  claim never panics

  var ways = List<List<Move>>()
  for first_slot in 0..=@size - word.size {
    if @gather(word, first_slot, budget) is some(moves) { ways.push(moves) }
  }

  ways
}

// Spells the word from `first_slot` on, by rolling in the nearest rack that has each letter.
fn Shunter.gather(self, word: [u8], first_slot: Int, budget: Int) -> List<Move>? {
  proved require 0 <= first_slot <= @size - word.size
  claim if result is some(rolls) {
    1 <= rolls.size <= budget and rolls.all(move => move.fits(@size))
  }

  claim never panics

  var waiting = (u32(1) << @size) - (u32(1) << first_slot)
  var moves = List<Move>()
  for i in 0..word.size {
    invariant waiting.count_ones() == @size - first_slot - i
    invariant moves.all(move => move.fits(@size))

    candidates = waiting & @slots[word[if @rolls_forward { word.size - 1 - i } else { i }]]
    if candidates == 0 { return none }
    nearest = u32(1) << candidates.trailing_zeros()
    in_the_way = waiting & (nearest - 1)
    prove in_the_way.count_ones() < waiting.count_ones()
    waiting -= nearest
    if in_the_way == 0 { continue }
    if moves.size >= budget { return none }
    to = first_slot + i
    moves.push(Move { from: @mirrored(to + in_the_way.count_ones()), to: @mirrored(to) })
  }

  if moves.is_empty() { none } else { moves }
}

expect Shunter("BELOW", false).rolls_to_spell("BOWEL", 2)
  == [[Move { from: 3, to: 1 }, Move { from: 4, to: 2 }]]

expect Shunter("BELOW", false).rolls_to_spell("BOWEL", 1).is_empty()
expect Shunter("SLOW", true).rolls_to_spell("LOWS", 1) == [[Move { from: 0, to: 3 }]]
