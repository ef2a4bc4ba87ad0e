// Counts the fewest rolls that are left to a goal, if the racks could stand in any order.
import ./slot_sets { SlotSets }

// The racks that stay put are a subsequence of both orders, and each of the others rolls once. This
// finds the longest by Hyyrö's method, which clears a bit of `row` for each rack in it.
pub fn rolls_between(spelling: [u8], goal: SlotSets) -> Int {
  claim spelling.size - 32 <= result <= spelling.size
  claim never panics

  var row = u32.max_value(), vacant = u32.max_value(), ahead = u32.max_value()
  for slot in 0..spelling.size {
    homes = goal.matching(spelling, slot)
    matches = row & homes & ahead
    row = (row +% matches) | (row -% matches)

    // If racks only roll back, one that stays put ends ahead of all that began behind it. So the
    // rearmost slot that this rack could take is closed to later ones, with all those behind it.
    if goal.rolling != :either_way {
      open = homes & vacant
      closed = open ^ (open -% 1)
      vacant &= ~(open & closed)
      ahead &= ~closed
    }
  }

  spelling.size - (~row).count_ones()
}
