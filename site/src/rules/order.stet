// The order in which the racks stand. A rack is known by its place in the message as it was typed,
// and a slot is a place in the band, counted from the back, which is the poster's left.

// One rack leaves the slot `from` and rejoins at `to`, and those between them close up.
pub data Move { from: Size, to: Size }

// The rack gets away, and is put back where it was.
pub fn Move.false_start(slot: Size) -> Move { Move { from: slot, to: slot } }

pub fn Move.reversed(self) -> Move { Move { from: @to, to: @from } }
pub fn Move.fits(self, size: Int) -> Bool { @from < size and @to < size }

// Makes the move in a list that has an item for each slot, such as a spelling.
pub inline fn Move.apply<T>(self, edit items: List<T>) {
  require @fits(items.size)

  runner = items.remove(@from)
  items.insert(@to, runner)
}

// No rack is ever added or lost: an order has each of its racks exactly once.
pub type Order { pub readonly racks: List<Int> }
  claim is_permutation(@racks, range_list(0, @racks.size))

pub fn Order.new(size: Size) -> Order {
  claim result.racks.size == size and result.is_as_typed()

  Order { racks: List.filled_by(size, rack => Int(rack)) }
}

pub fn Order.is_as_typed(self) -> Bool {
  every slot in 0..@racks.size { @racks[slot] == slot }
}

pub fn Order.after(self, move: Move) -> Order {
  require move.fits(@racks.size)
  claim result.racks.size == @racks.size
  claim every slot in 0..@racks.size { result.racks[slot_after(slot, move)] == @racks[slot] }

  var racks = copy @racks
  move.apply(edit racks)
  Order { racks }
}

// Where the rack in `slot` stands once the move is over.
pub spec fn slot_after(slot: Int, move: Move) -> Int {
  if slot == move.from { return move.to }
  if move.to <= slot < move.from { return slot + 1 }
  if move.from < slot <= move.to { slot - 1 } else { slot }
}

pub proof fn reversing_undoes(order: Order, move: Move) {
  require move.fits(order.racks.size)
  claim order.after(move).after(move.reversed()) == order
}

// Puts what each rack carries, such as its letter or its phrase, in the order the racks stand.
pub fn Order.arrange<T: Copy>(self, cargo: [T]) -> List<T> {
  require cargo.size == @racks.size

  @racks.map(rack => cargo[rack])
}
