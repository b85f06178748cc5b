// One symbol's open orders, which fill in order of price and then of arrival.
part proofs/book

import sorted { SortedMap }
import ./auction { Depth, Interest, Limit, Price, Quantity, Shares, max_messages, max_price }
import ./priority

pub type Side = buy | sell

// An order with no limit is a market order.
pub data Order { id: Text, side: Side, limit: Price?, quantity: Quantity }

// An order's place on its side, where the lowest fills first.
data Rank { by_price: Int, arrival: Int }
Rank is Ordered

pub data Resting { id: Text, interest: Interest }

type Queue = SortedMap<Rank, Resting>

pub type Book {
  bids: Queue = SortedMap(),
  asks: Queue = SortedMap(),
  places: Map<Text, (Side, Rank)> = Map(),
  pub readonly arrivals: Int = 0,
}
  claim @bids.entries().size + @asks.entries().size <= @arrivals <= max_messages
  claim is_ranked(:buy, @bids, @arrivals) and is_ranked(:sell, @asks, @arrivals)

  // `places` has every open order, and nothing else.
  claim every entry in @bids.entries() { @places.get(entry.value.id) == (Side.buy, entry.key) }
  claim every entry in @asks.entries() { @places.get(entry.value.id) == (Side.sell, entry.key) }
  claim every id, place in @places {
    (if place.0 == :buy { @bids } else { @asks }).value_of(place.1) is some(order)
      and order.id == id
  }

pub fn Book.new() -> Book {
  claim result.arrivals == 0 and every side: Side { result.orders(side).is_empty() }

  Book {}
}

table market_limit(side: Side) -> Limit {
  :buy  => max_price + 1
  :sell => 0
}

fn Book.queue(self, side: Side) -> edit Queue {
  if side is :buy { @bids } else { @asks }
}

// Adds an order without matching it. Returns false if an open order has its id.
pub fn Book.add(edit self, order: Order) -> Bool {
  require @arrivals < max_messages
  claim if result {
    @arrivals == old @arrivals + 1 and @shares_bid() <= (old self).shares_bid() + order.quantity
  }

  claim result == not (old self).is_open(order.id)
  claim if result { is_added(old self, self, order) } else { identical(self, old self) }

  if @places.has(order.id) { return false }

  limit: Limit = order.limit else market_limit(order.side)
  rank = Rank { by_price: if order.side is :buy { -limit } else { limit }, arrival: @arrivals }
  resting = Resting { id: order.id, interest: Interest { limit, quantity: order.quantity } }
  proof put_joins_the_queue(order.side, @queue(order.side), sorted.Entry {
    key: rank,
    value: resting,
  })

  @arrivals += 1
  @places[order.id] = (order.side, rank)
  _ = @queue(order.side).put(rank, resting)
  true
}

// Takes `quantity` shares off an order, or all that's left if that's less or there's no quantity.
// Returns false if no open order has this id.
pub fn Book.cancel(edit self, id: Str, quantity: Quantity?) -> Bool {
  claim result == (old self).is_open(id)
  claim is_canceled(old self, self, id, quantity)
  claim every side: Side {
    priority.is_harmless((old self).orders(side), @orders(side), id, quantity)
  }

  claim @orders(:buy) == (old self).orders(:buy) or @orders(:sell) == (old self).orders(:sell)
  claim @shares_bid() <= (old self).shares_bid()

  proof priority.cancel_of_nothing(@orders(:buy), id, quantity)
  proof priority.cancel_of_nothing(@orders(:sell), id, quantity)
  (side, rank) = @places.get(id) else return false
  proof cancel_edits_one_entry(if side == :buy { @bids } else { @asks }, rank, id, quantity)
  edit order = @queue(side).get(rank) else panic("a place has its order")
  if quantity is some(named) and named < order.interest.quantity {
    order.interest.quantity -= named
  } else {
    _ = @queue(side).remove(rank)
    _ = @places.swap_remove(id)
  }

  true
}

pub fn Book.depth(self) -> Depth {
  claim result == @open_interest()

  Depth {
    bids: @bids.iter().map((_, order) => order.interest),
    asks: @asks.iter().map((_, order) => order.interest),
  }
}

// Fills `volume` from the front of each side, which has to have that much.
pub fn Book.execute(edit self, volume: Shares) {
  proved require every side: Side { volume <= priority.shares(@orders(side)) }
  claim every side: Side {
    @orders(side) == priority.filled((old self).orders(side), volume)
  }

  claim every price: Int {
    if volume <= auction.volume_at((old self).open_interest(), price) {
      is_executed(old self, self, price, volume)
    }
  } by {
    if volume <= auction.volume_at((old self).open_interest(), price) {
      priority.fill_keeps_to_limits(:buy, (old self).orders(:buy), price, volume)
      priority.fill_keeps_to_limits(:sell, (old self).orders(:sell), price, volume)
    }
  }

  claim never panics

  @fill(:buy, volume)
  @fill(:sell, volume)
}

fn Book.fill(edit self, side: Side, volume: Shares) {
  proved require volume <= priority.shares(@orders(side))
  claim @orders(side) == priority.filled((old self).orders(side), volume)
  claim if side == :buy { identical(@asks, old @asks) } else { identical(@bids, old @bids) }

  var left = volume
  while left > 0 {
    invariant left <= priority.shares(@orders(side))
    invariant priority.filled(@orders(side), left)
      == priority.filled((old self).orders(side), volume)

    front = @front(side) else panic("each side has the volume that's executed")
    filled = min(left, front.quantity)
    @fill_front(side, filled)
    left -= filled
  }
}

// Trades as in continuous trading, until no bid meets an ask, and returns the volume. A market
// order can't wait there, so what's left of one expires.
pub fn Book.trade(edit self) -> Shares {
  claim is_traded(old self, self, result)
  claim @shares_bid() + result <= (old self).shares_bid()

  // Nobody is left waiting who could have traded.
  claim not @is_crossed()

  volume = @match_fronts()
  @expire(:buy)
  @expire(:sell)
  volume
}

fn Book.match_fronts(edit self) -> Shares {
  claim is_most_that_matches(old self, result) and is_filled(old self, self, result)
  claim @shares_bid() + result == (old self).shares_bid()
  claim not @is_crossed()

  var volume: Shares = 0
  spec var last_price = 0
  while @front(:buy) is some(bid) and @front(:sell) is some(ask) and bid.limit >= ask.limit {
    // Each side has lost `volume` shares from its front.
    invariant is_filled(old self, self, volume)
    invariant @shares_bid() + volume == (old self).shares_bid() and @shares_bid() >= 0
    decreases (old self).shares_bid() - volume

    // All that has matched so far could have matched at the latest ask's limit.
    invariant auction.volume_at((old self).open_interest(), last_price) >= volume

    filled = min(bid.quantity, ask.quantity)
    spec last_price = ask.limit
    proof what_is_left_at(old self, self, volume, last_price)
    proof priority.fills_add_up((old self).orders(:buy), volume, filled)
    proof priority.fills_add_up((old self).orders(:sell), volume, filled)
    @execute(filled)
    volume += filled
  }

  // The fronts no longer meet, so no price could have matched more.
  prove every price: Int {
    auction.volume_at((old self).open_interest(), price) <= volume
  }

  volume
}

fn Book.expire(edit self, side: Side) {
  claim @orders(side) == priority.without_market_orders(side, (old self).orders(side))
  claim @shares_bid() <= (old self).shares_bid()
  claim if side == :buy { identical(@asks, old @asks) } else { identical(@bids, old @bids) }

  while @front(side) is some(front) and front.limit == market_limit(side) {
    invariant priority.without_market_orders(side, @orders(side))
      == priority.without_market_orders(side, (old self).orders(side))
    decreases @orders(side).size

    @remove_front(side)
  }
}

fn Book.front(self, side: Side) -> Interest? {
  claim result == @orders(side).first()?.interest

  @queue(side).first()?.value.interest
}

fn Book.fill_front(edit self, side: Side, quantity: Int) {
  proved require @orders(side).size > 0 and 0 < quantity <= @orders(side)[0].interest.quantity
  claim @orders(side) == priority.filled((old self).orders(side), quantity)
  claim if side == :buy { identical(@asks, old @asks) } else { identical(@bids, old @bids) }

  rank = @queue(side).first()?.key else panic("the side has an order")
  edit order = @queue(side).get(rank) else panic("the side has its first order")
  if quantity < order.interest.quantity {
    order.interest.quantity -= quantity
  } else {
    @remove_front(side)
  }
}

fn Book.remove_front(edit self, side: Side) {
  claim [(old self).orders(side)[0]] + @orders(side) == (old self).orders(side)
  claim if side == :buy { identical(@asks, old @asks) } else { identical(@bids, old @bids) }

  removed = @queue(side).pop_first() else panic("the side has an order")
  _ = @places.swap_remove(removed.value.id)
}

// ## The terms that the claims use

spec fn is_ranked(side: Side, queue: Queue, arrivals: Int) -> Bool {
  queue.is_valid() and every entry in queue.entries() {
    entry.key.arrival < arrivals
      and entry.key.by_price
        == if side == :buy { -entry.value.interest.limit } else { entry.value.interest.limit }
  }
}

// A side's open orders, in the order that they'd fill.
pub spec fn Book.orders(self, side: Side) -> [Resting] {
  claim priority.is_in_price_order(side, result)

  (if side == :buy { @bids } else { @asks }).entries().map(entry => entry.value)
}

pub spec fn Book.shares_bid(self) -> Int { priority.shares(@orders(:buy)) }

// Whether a bid meets an ask.
pub spec fn Book.is_crossed(self) -> Bool {
  any bid in @orders(:buy) {
    any ask in @orders(:sell) { bid.interest.limit >= ask.interest.limit }
  }
}

pub spec fn Book.open_interest(self) -> Depth {
  claim every price: Int {
    auction.demand_at(result, price) == priority.shares_at(:buy, @orders(:buy), price)
      and auction.supply_at(result, price) == priority.shares_at(:sell, @orders(:sell), price)
  }

  Depth {
    bids: @bids.entries().map(entry => entry.value.interest),
    asks: @asks.entries().map(entry => entry.value.interest),
  }
}

spec fn is_filled(before: Book, after: Book, volume: Int) -> Bool {
  every side: Side {
    after.orders(side) == priority.filled(before.orders(side), volume)
  }
}

// Each side lost `volume` shares from its front, and none from an order whose limit rules out
// `price`.
pub spec fn is_executed(before: Book, after: Book, price: Int, volume: Int) -> Bool {
  every side: Side {
    (was, now) = (before.orders(side), after.orders(side))
    now == priority.filled(was, volume)
      and priority.shares(now) == priority.shares(was) - volume
      and priority.out_of_reach(side, now, price) == priority.out_of_reach(side, was, price)
  }
}

pub spec fn Book.is_open(self, id: Str) -> Bool {
  priority.has_id(@orders(:buy), id) or priority.has_id(@orders(:sell), id)
}

// A market order may trade at any price, and ranks ahead of every limit.
pub spec fn at_rest(order: Order) -> Resting {
  limit = order.limit else if order.side == :buy { max_price + 1 } else { 0 }
  Resting { id: order.id, interest: Interest { limit, quantity: order.quantity } }
}

pub spec fn is_added(before: Book, after: Book, order: Order) -> Bool {
  every side: Side {
    after.orders(side)
      == if side == order.side {
        priority.joined(side, before.orders(side), at_rest(order))
      } else {
        before.orders(side)
      }
  }
}

pub spec fn is_canceled(before: Book, after: Book, id: Str, quantity: Quantity?) -> Bool {
  every side: Side {
    after.orders(side) == priority.canceled(before.orders(side), id, quantity)
  }
}

// Whether `volume` is the most that could match at any one price.
spec fn is_most_that_matches(book: Book, volume: Int) -> Bool {
  (every price: Int { auction.volume_at(book.open_interest(), price) <= volume })
    and any price: Int { auction.volume_at(book.open_interest(), price) >= volume }
}

pub spec fn is_traded(before: Book, after: Book, volume: Int) -> Bool {
  is_most_that_matches(before, volume) and every side: Side {
    after.orders(side)
      == priority.without_market_orders(side, priority.filled(before.orders(side), volume))
  }
}
