// While a rack is out in the near lane, the rest of the line can be read without it. `typed` is
// always the announcement, and `spelling` is the line as the rack leaves it.
import ./lexicon { Spelling }
import ./line { Line, Move }
import ./tact { may_leave_behind }

// The rest of the line, with a space in the slot `gap` for the rack that left the slot `from`.
pub fn rest_of(spelling: [u8], from: Size, gap: Size) -> Spelling {
  require from < spelling.size and gap < spelling.size

  var rest = spelling.list()
  _ = rest.remove(from)
  rest.insert(gap, ' ')
  rest
}

// The rest is read where the rack leaves, at each place that it passes, and where it stops.
pub fn may_pass(typed: [u8], spelling: [u8], move: Move) -> Bool {
  require move.fits(spelling.size)

  every gap in min(move.from, move.to)..=max(move.from, move.to) {
    may_leave_behind(typed, rest_of(spelling, move.from, gap))
  }
}

// Whether no rack at all could leave the line.
pub spec fn is_stuck(typed: [u8], spelling: [u8]) -> Bool {
  every slot in 0..spelling.size { not may_pass(typed, spelling, Move { from: slot, to: slot }) }
}

// Whether a rack may be rolled or hauled so. Even a line that's stuck has its mishaps, in which a
// rack gets away and is put back.
pub spec fn may_move(typed: [u8], line: Line, move: Move) -> Bool {
  opaque
  if line.racks.size != typed.size or not move.fits(typed.size) { return false }
  spelling = line.arrange(typed)
  may_pass(typed, spelling, move) returns _
    and (may_pass(typed, spelling, move) or (move.from == move.to and is_stuck(typed, spelling)))
}
