// Where the racks are in the middle of a move. The runner pulls right out into the near lane before
// it passes anyone, so that no letter is ever hidden behind another.
import ./order { Move, slot_after }

// Distances here are in thousandths: of a slot along the road, and of a lane across it.
pub const whole = 1000

pub type Share = Int where 0 <= it <= whole

// How far the runner has got. While it's passing, it may overshoot its new slot.
pub type Passage = leaving(out: Share) | passing(along: i32) | joining(out: Share)

pub data Place { along: Int, out: Int = 0 }

// The place of the rack that stood in `slot` when the move began.
pub fn place(slot: Size, move: Move, passage: Passage) -> Place {
  (runner, out) = match passage {
    :leaving(share) => (move.from * whole, Int(share))
    :passing(along) => (Int(along), whole)
    :joining(share) => (move.to * whole, Int(share))
  }

  if slot == move.from { return Place { along: runner, out } }

  // Each rack closes up just as the runner goes by.
  home = slot * whole
  if move.to <= slot < move.from {
    Place { along: home + (home + whole - runner).clamp(0, whole) }
  } else if move.from < slot <= move.to {
    Place { along: home - (runner + whole - home).clamp(0, whole) }
  } else {
    Place { along: home }
  }
}

pub proof fn racks_keep_apart(one: Size, other: Size, move: Move, passage: Passage) {
  require one != other

  spec a = place(one, move, passage)
  spec b = place(other, move, passage)
  claim (a.along - b.along).abs() >= whole or (a.out - b.out).abs() >= whole
}

pub proof fn racks_go_from_one_order_to_the_next(slot: Size, move: Move) {
  spec first = place(slot, move, :leaving(0))
  spec last = place(slot, move, :joining(0))
  claim first.along == slot * whole and first.out == 0
  claim last.along == slot_after(slot, move) * whole and last.out == 0
}
