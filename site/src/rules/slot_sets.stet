// The slots in which each letter stands. The searches ask about them thousands of times at each
// keystroke, so a set of slots is kept as bits.
import ./message { max_racks }

pub type Rolling = back | forward | either_way

// Rolling forward is rolling back seen in a mirror, so then the slots are counted from the front,
// and a search only has to know how to roll back.
pub type SlotSets { by_letter: List<u32>, pub readonly size: Int, pub readonly rolling: Rolling }
  claim @by_letter.size == 256 and 0 <= @size <= max_racks

pub fn SlotSets.new(spelling: [u8], rolling: Rolling) -> SlotSets {
  require spelling.size <= max_racks
  claim result.size == spelling.size
  claim never panics

  var sets = SlotSets { by_letter: List.filled(256, u32(0)), size: spelling.size, rolling }
  for slot in 0..spelling.size {
    sets.by_letter[sets.letter_in(spelling, slot)] |= u32(1) << slot
  }

  sets
}

// The slots that have the same letter as `letters` has at this index. Both count from the same end.
pub inline fn SlotSets.matching(self, letters: [u8], index: Int) -> u32 {
  @by_letter[@letter_in(letters, index)]
}

inline fn SlotSets.letter_in(self, letters: [u8], index: Int) -> u8 {
  letters[@mirrored(index, letters.size)]
}

// Turns an index of a row of this size into the one that's seen in the mirror, or back again.
pub inline fn SlotSets.mirrored(self, index: Int, size: Int) -> Int {
  if @rolling == :forward { size - 1 - index } else { index }
}
