// Where a mishap happens, and which rack can meet the trouble there.
import ./hazards
import ./message { max_racks }
import ./order { Move, Order }
import ./slot_sets { Rolling }
import ./tact { is_tactful_move, may_pass }

pub type Cause = gravity | hazard(hazards.Kind)

pub data Setting {
  cause: Cause,
  // The road's rise over its run. Racks roll back on a climb, and forward in a dip.
  grade: F64,
  // The furthest slot that isn't past the trouble already.
  last_slot: Size,
}

// Which way racks roll in a mishap, and the furthest slot that the first may go from.
pub data Leeway { rolling: Rolling, last_runner: Size }

// The first rack to go is one that meets the trouble. If none of those may leave, any other may go.
pub fn Setting.leeway(self, typed: [u8], order: Order) -> Leeway {
  proved require order.racks.size == typed.size and 1 <= typed.size <= max_racks
  claim free_slot(typed, order, result.last_runner) <= result.last_runner
  claim result.last_runner == @last_slot or free_slot(typed, order, @last_slot) > @last_slot
  claim never panics

  Leeway {
    rolling: if @grade < 0.0 { :forward } else { :back },
    last_runner: if free_slot(typed, order, @last_slot) <= @last_slot {
      @last_slot
    } else {
      typed.size - 1
    },
  }
}

// The slot of a rack that may get away and be put back. It's the furthest up to `last_slot`, and
// only beyond that if none of those may leave.
pub fn free_slot(typed: [u8], order: Order, last_slot: Size) -> Size {
  proved require order.racks.size == typed.size >= 1
  claim result < typed.size and is_tactful_move(typed, order, Move.false_start(result))
  claim result <= last_slot or every slot in 0..=last_slot {
    not may_pass(typed, order.arrange(typed), Move.false_start(slot))
  }

  claim never panics

  spelling = order.arrange(typed)
  nearest = min(last_slot, typed.size - 1)
  if may_pass(typed, spelling, Move.false_start(nearest)) { return nearest }
  for slot in reverse 0..nearest {
    if may_pass(typed, spelling, Move.false_start(slot)) { return slot }
  }

  for slot in nearest + 1..typed.size {
    invariant every tried in 0..slot { not may_pass(typed, spelling, Move.false_start(tried)) }

    if may_pass(typed, spelling, Move.false_start(slot)) { return slot }
  }

  nearest
}
