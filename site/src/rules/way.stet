// The rolls that take the racks from the announcement to another order.
import ./order { Move, Order }
import ./spelling { Spelling }
import ./tact { is_tactful_move, is_tactful_stop }

// `orders` has the order before each roll, and after the last. The racks may stand in every one.
pub type Way {
  pub readonly typed: Spelling,
  pub readonly moves: List<Move>,
  pub readonly orders: List<Order>,
}
  claim @orders.size == @moves.size + 1 and @orders[0].is_as_typed()
  claim every order in @orders {
    order.racks.size == @typed.size and is_tactful_stop(@typed, order, none)
  }
  claim every i in 0..@moves.size {
    @moves[i].fits(@typed.size) and @orders[i + 1] == @orders[i].after(@moves[i])
  }
  claim every i in 0..@moves.size { is_tactful_move(@typed, @orders[i], @moves[i]) }

pub fn Way.new(typed: [u8]) -> Way { Way { typed, moves: [], orders: [Order(typed.size)] } }

pub fn Way.end(self) -> Order { @orders[@moves.size] }

pub fn Way.spelling(self) -> Spelling { @end().arrange(@typed) }

pub fn Way.roll(edit self, move: Move) {
  proved require move.fits(@typed.size) and is_tactful_stop(@typed, @end().after(move), none)
  proved require is_tactful_move(@typed, @end(), move)
  claim @typed == old @typed and @moves == old @moves + [move]
  claim @end() == (old @end()).after(move)
  claim never panics

  order = @end().after(move)
  @orders.push(order)
  @moves.push(move)
}

// The same way, after the rack in this slot has got away and been put back.
pub fn Way.after_a_false_start(self, slot: Size) -> Way {
  proved require slot < @typed.size and is_tactful_move(@typed, @orders[0], Move.false_start(slot))
  claim result.typed == @typed and result.end() == @end()
  claim result.moves.first()?.from == slot
  claim never panics

  Way { typed: @typed, moves: [Move.false_start(slot)] + @moves, orders: [@orders[0]] + @orders }
}
