// One symbol's open orders, which fill in order of price and then of arrival.
import sorted { SortedMap }
import ./auction { Depth, Interest, Limit, Price, Quantity, max_price }

pub type Side = buy | sell

// An order with no limit is a market order.
pub data Order { id: Text, side: Side, limit: Price?, quantity: Quantity }

// An order's place on its side, where the lowest fills first.
data Rank { by_price: Int, arrival: Int }
Rank is Ordered

data Resting { id: Text, interest: Interest }

type Queue = SortedMap<Rank, Resting>

pub type Book {
  bids: Queue = SortedMap(),
  asks: Queue = SortedMap(),
  places: Map<Text, (Side, Rank)> = Map(),
  arrivals: Int = 0,
}

pub fn Book.new() -> Book { Book {} }

table market_limit(side: Side) -> Limit {
  :buy  => max_price + 1
  :sell => 0
}

fn Book.queue(self, side: Side) -> edit Queue {
  if side is :buy { @bids } else { @asks }
}

// Adds an order without matching it. Returns false if an open order has its id.
pub fn Book.add(edit self, order: Order) -> Bool {
  if @places.has(order.id) { return false }

  limit: Limit = order.limit else market_limit(order.side)
  rank = Rank { by_price: if order.side is :buy { -limit } else { limit }, arrival: @arrivals }
  @arrivals += 1
  @places[order.id] = (order.side, rank)
  _ = @queue(order.side)
    .put(rank, Resting { id: order.id, interest: Interest { limit, quantity: order.quantity } })
  true
}

// Returns false if no open order has this id.
pub fn Book.cancel(edit self, id: Str) -> Bool {
  (side, rank) = @places.swap_remove(id) else return false
  _ = @queue(side).remove(rank)
  true
}

pub fn Book.depth(self) -> Depth {
  Depth {
    bids: @bids.iter().map((_, order) => order.interest),
    asks: @asks.iter().map((_, order) => order.interest),
  }
}

// Fills `volume` from the front of each side, which has to have that much.
pub fn Book.execute(edit self, volume: Size) {
  for side in Side.all {
    var left = volume
    while left > 0 {
      front = @front(side) else panic("each side has the volume that's executed")
      filled = min(left, front.quantity)
      @fill_front(side, filled)
      left -= filled
    }
  }
}

// Trades as in continuous trading, until no bid meets an ask, and returns the volume. A market
// order can't wait there, so what's left of one expires.
pub fn Book.trade(edit self) -> Size {
  var volume: Size = 0
  while @front(:buy) is some(bid) and @front(:sell) is some(ask) and bid.limit >= ask.limit {
    filled = min(bid.quantity, ask.quantity)
    @execute(filled)
    volume += filled
  }

  for side in Side.all {
    while @front(side) is some(front) and front.limit == market_limit(side) { @remove_front(side) }
  }

  volume
}

fn Book.front(self, side: Side) -> Interest? { @queue(side).first()?.value.interest }

fn Book.fill_front(edit self, side: Side, quantity: Int) {
  rank = @queue(side).first()?.key else panic("the side has an order")
  edit order = @queue(side).get(rank) else panic("the side has its first order")
  if quantity < order.interest.quantity {
    order.interest.quantity -= quantity
  } else {
    @remove_front(side)
  }
}

fn Book.remove_front(edit self, side: Side) {
  removed = @queue(side).pop_first() else panic("the side has an order")
  _ = @places.swap_remove(removed.value.id)
}
