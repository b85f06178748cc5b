// A slow and obvious replay, written from SPEC.md and NOTES.md. It shares the real one's types, and
// calls none of its functions. It keeps orders in one list, and tries every price.
import ./book { Side }
import ./phases { Move, Phase }
import ./replay { Action }

// Every price in a session for the model is at most half of this, so no collar goes past it.
const highest_price = 60

data Open { id: Text, side: Side, limit: Int?, left: Int }

pub data Model {
  moves: List<Move>,
  collar: Int,
  phase: Phase = :pre_open,
  reference: Int? = none,
  orders: List<Open> = [],
  uncrosses: List<(Int, Int)> = [],  // The price and the volume of each.
  continuous_volume: Int = 0,
}

// Returns false if the message is rejected.
pub fn Model.accepts(edit self, action: Action) -> Bool {
  var is_accepted = true
  match action {
    :set_reference(price) => @reference = price
    :cancel(id) => _ = @orders.remove(@orders.find_where(open => open.id == id) else return false)
    :place(order) => {
      if @orders.any(open => open.id == order.id) { return false }
      @orders.push(Open {
        id: order.id,
        side: order.side,
        limit: order.limit,
        left: order.quantity,
      })
    }
    :enter(phase, print) => {
      if not @moves.has(Move { from: @phase, to: phase }) { return false }
      if phase == :uncross {
        (price, volume) = @uncross(@reference else return false)
        if print is some(printed) {
          is_accepted = printed.price == price and (printed.volume else volume) == volume
        }
      }

      @phase = phase
    }
  }

  if @phase == :continuous { @trade() }
  is_accepted
}

fn Open.trades_at(self, price: Int) -> Bool {
  limit = @limit else return true
  if @side == :buy { price <= limit } else { price >= limit }
}

fn Model.quantity_at(self, side: Side, price: Int) -> Int {
  @orders.sum(open => if open.side == side and open.trades_at(price) { open.left } else { 0 })
}

fn Model.uncross(edit self, reference: Int) -> (Int, Int) {
  var ranked = List<(Int, Int, Int, Int)>()
  for price in 1..=highest_price {
    away = (price - reference).abs()
    if away * 10_000 > reference * @collar { continue }
    (bought, sold) = (@quantity_at(:buy, price), @quantity_at(:sell, price))
    ranked.push((-min(bought, sold), (bought - sold).abs(), away, price))
  }

  ranked.sort()
  (lost, imbalance, distance, best) = ranked[0]

  // SPEC.md has no fourth tie-break, and never needs one.
  expect ranked.count(rank => (rank.0, rank.1, rank.2) == (lost, imbalance, distance)) == 1

  for _ in 0..-lost { expect @match_one_share(best) }
  @uncrosses.push((best, -lost))
  (best, -lost)
}

fn Model.trade(edit self) {
  for price in 1..=highest_price {
    while @quantity_at(:buy, price) > 0 and @quantity_at(:sell, price) > 0 {
      // The best bid and the best ask trade at any price that a worse pair does.
      expect @match_one_share(price)
      @continuous_volume += 1
    }
  }

  @orders.retain(open => open.limit is not none)
}

// Returns false if the first order on either side wouldn't trade at `price`.
fn Model.match_one_share(edit self, price: Int) -> Bool {
  for side in Side.all {
    // Of those that tie, the earliest is found.
    first = @orders.find_min_by(open => {
      by_price = open.limit.map(limit => if side == :buy { -limit } else { limit })
      (open.side != side, by_price is not none, by_price else 0)
    }) else return false

    if @orders[first].side != side or not @orders[first].trades_at(price) { return false }
    @orders[first].left -= 1
    @orders.retain(open => open.left > 0)
  }

  true
}
