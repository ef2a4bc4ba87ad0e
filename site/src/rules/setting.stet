// Where a mishap happens, and which rack can meet the trouble there.
import ./hazards
import ./message { max_racks }
import ./order { Move, Order }
import ./slot_sets { Rolling }
import ./tact { is_tactful_move, may_pass }

pub type Cause = gravity | hazard(hazards.Kind)

pub data Setting {
  cause: Cause,
  // The road's rise over its run. Racks roll back on a climb, and forward in a dip.
  grade: F64,
  // The first rack to go is the one that meets the trouble, so it can't be past there already.
  last_slot: Size,
}

pub fn Setting.is_downhill(self) -> Bool { @grade < 0.0 }

pub fn Setting.rolling(self) -> Rolling {
  if @is_downhill() { :forward } else { :back }
}

// If none of the racks that could meet the trouble may leave, any other may go first.
pub fn Setting.for_line(self, typed: [u8], order: Order) -> Setting {
  proved require order.racks.size == typed.size and 1 <= typed.size <= max_racks
  claim free_slot(typed, order, result.last_slot) <= result.last_slot
  claim identical(result, self) or free_slot(typed, order, @last_slot) > @last_slot
  claim never panics

  if free_slot(typed, order, @last_slot) <= @last_slot { return self }
  Setting { ..self, last_slot: max_racks }
}

// The slot of a rack that may get away and be put back. It's the furthest up to `last_slot`, and
// only beyond that if none of those may leave its slot.
pub fn free_slot(typed: [u8], order: Order, last_slot: Size) -> Size {
  proved require order.racks.size == typed.size >= 1
  claim result < typed.size and is_tactful_move(typed, order, Move.false_start(result))
  claim result <= last_slot or every slot in 0..=last_slot {
    not may_pass(typed, order.arrange(typed), Move.false_start(slot))
  }

  claim never panics

  spelling = order.arrange(typed)
  nearest = min(last_slot, typed.size - 1)
  if may_pass(typed, spelling, Move.false_start(nearest)) { return nearest }
  for slot in reverse 0..nearest {
    if may_pass(typed, spelling, Move.false_start(slot)) { return slot }
  }

  for slot in nearest + 1..typed.size {
    invariant every tried in 0..slot { not may_pass(typed, spelling, Move.false_start(tried)) }

    if may_pass(typed, spelling, Move.false_start(slot)) { return slot }
  }

  nearest
}
