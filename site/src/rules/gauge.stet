// Counts the fewest rolls that are left to a goal, if the racks could stand in any order. A search
// asks this about thousands of orders, so sets of slots are kept as bits.
import ./message { max_racks }

pub type Rolling = back | forward | either_way

// `slots` has the goal's set of slots for each byte. Rolling forward is rolling back seen in a
// mirror, so then the slots are counted from the front.
pub type Gauge { slots: List<u32>, rolling: Rolling }
  claim @slots.size == 256

pub fn Gauge.new(goal: [u8], rolling: Rolling) -> Gauge {
  require goal.size <= max_racks
  claim never panics

  var slots = List.filled(256, u32(0))
  for slot in 0..goal.size { slots[letter_in(goal, slot, rolling)] |= u32(1) << slot }
  Gauge { slots, rolling }
}

fn letter_in(spelling: [u8], slot: Size, rolling: Rolling) -> u8 {
  spelling[if rolling == :forward { spelling.size - 1 - slot } else { slot }]
}

// The racks that stay put are a subsequence of both orders, and each of the others rolls once. This
// finds the longest by Hyyrö's method, which clears a bit of `row` for each rack in it.
pub fn Gauge.rolls_from(self, spelling: [u8]) -> Int {
  claim spelling.size - 32 <= result <= spelling.size
  claim never panics

  var row = u32.max_value(), vacant = u32.max_value(), ahead = u32.max_value()
  for slot in 0..spelling.size {
    homes = @slots[letter_in(spelling, slot, @rolling)]
    matches = row & homes & ahead
    row = (row +% matches) | (row -% matches)

    // If racks only roll back, one that stays put ends ahead of all that began behind it. So the
    // rearmost slot that this rack could take is closed to later ones, with all those behind it.
    if @rolling != :either_way {
      open = homes & vacant
      closed = open ^ (open -% 1)
      vacant &= ~(open & closed)
      ahead &= ~closed
    }
  }

  spelling.size - (~row).count_ones()
}
