// While a rack is out in the near lane, the rest of the band can be read without it. `typed` is
// always the announcement, and `spelling` is what the racks say as it leaves them.
import ./order { Move, Order }
import ./sensitive { spells_harm }
import ./spelling { Spelling, letters_in }
import ./tact { may_leave_behind }

// The rest of the band, with a space in the slot `gap` for the rack that left the slot `from`.
pub fn rest_of(spelling: [u8], from: Size, gap: Size) -> Spelling {
  require from < spelling.size and gap < spelling.size

  var rest = spelling.list()
  _ = rest.remove(from)
  rest.insert(gap, ' ')
  rest
}

// The rest is read where the rack leaves, at each place that it passes, and where it stops.
pub fn may_pass(typed: [u8], spelling: [u8], move: Move) -> Bool {
  require move.fits(spelling.size)
  claim never panics
  claim terminates

  // The space changes none of the letters, so it only matters where it is if they spell a word.
  if not spells_harm(rest_of(spelling, move.from, move.from)) { return true }
  every gap in min(move.from, move.to)..=max(move.from, move.to) {
    may_leave_behind(typed, rest_of(spelling, move.from, gap))
  }
}

fn may_leave(typed: [u8], spelling: [u8], slot: Size) -> Bool {
  may_pass(typed, spelling, Move { from: slot, to: slot })
}

// Whether no rack at all could leave its slot.
pub spec fn is_stuck(typed: [u8], spelling: [u8]) -> Bool {
  every slot in 0..spelling.size { not may_leave(typed, spelling, slot) }
}

// Whether a rack may be rolled or hauled so. Even a band that's stuck has its mishaps, in which a
// rack gets away and is put back.
pub spec fn may_move(typed: [u8], order: Order, move: Move) -> Bool {
  opaque
  if order.racks.size != typed.size or not move.fits(typed.size) { return false }
  spelling = order.arrange(typed)
  may_pass(typed, spelling, move) returns _
    and (may_pass(typed, spelling, move) or (move.from == move.to and is_stuck(typed, spelling)))
}

// A haul has the same readings as its roll, in the other order.
pub proof fn a_roll_may_be_hauled_back(typed: [u8], order: Order, move: Move) {
  require may_move(typed, order, move)
  claim may_move(typed, order.after(move), move.reversed())

  spec before = order.arrange(typed)
  spec after = order.after(move).arrange(typed)
  prove every gap in 0..typed.size {
    rest_of(after, move.to, gap) == rest_of(before, move.from, gap)
  }

  prove if move.from == move.to { after == before }
  the_gap_changes_no_letters(before, move.from, move.to)
}

pub proof fn the_gap_changes_no_letters(spelling: [u8], from: Size, gap: Size) {
  require from < spelling.size and gap < spelling.size
  claim letters_in(rest_of(spelling, from, gap)) == letters_in(rest_of(spelling, from, from))
}

// The slot of a rack that may get away and be put back. It's the furthest up to `last_slot`, and
// only beyond that if none of those may leave its slot.
pub fn free_slot(typed: [u8], order: Order, last_slot: Size) -> Size {
  proved require order.racks.size == typed.size >= 1
  claim result < typed.size and may_move(typed, order, Move { from: result, to: result })
  claim result <= last_slot
    or every slot in 0..=last_slot { not may_leave(typed, order.arrange(typed), slot) }

  claim never panics

  spelling = order.arrange(typed)
  nearest = min(last_slot, typed.size - 1)
  if may_leave(typed, spelling, nearest) { return nearest }
  for slot in reverse 0..nearest {
    if may_leave(typed, spelling, slot) { return slot }
  }

  for slot in nearest + 1..typed.size {
    invariant every tried in 0..slot { not may_leave(typed, spelling, tried) }

    if may_leave(typed, spelling, slot) { return slot }
  }

  nearest
}
