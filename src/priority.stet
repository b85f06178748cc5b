// What NOTES.md says of one side of the book, as a plain list of its orders in the order that they
// fill. This is only for the proofs, and the code never calls it.
import ./auction { Interest, Quantity }
import ./book { Resting, Side }

// Whether an order with this limit may trade at `price`.
pub spec fn allows(side: Side, limit: Int, price: Int) -> Bool {
  if side == :buy { price <= limit } else { price >= limit }
}

// Whether no order is behind one with a worse limit.
pub spec fn is_in_price_order(side: Side, orders: [Resting]) -> Bool {
  every later in 0..orders.size {
    every earlier in 0..later {
      allows(side, orders[earlier].interest.limit, orders[later].interest.limit)
    }
  }
}

pub spec fn shares(orders: [Resting]) -> Int { orders.sum(order => order.interest.quantity) }

// The shares that may trade at `price`.
pub spec fn shares_at(side: Side, orders: [Resting], price: Int) -> Int {
  orders.sum(order => if allows(side, order.interest.limit, price) {
    order.interest.quantity
  } else {
    0
  })
}

// The orders whose limit rules out `price`.
pub spec fn out_of_reach(side: Side, orders: [Resting], price: Int) -> [Resting] {
  orders.filter(order => not allows(side, order.interest.limit, price))
}

pub spec fn has_id(orders: [Resting], id: Str) -> Bool {
  any order in orders { order.id == id }
}

// A new order goes behind all those with a limit as good as its own, and ahead of the rest.
pub spec fn joined(side: Side, orders: [Resting], new: Resting) -> [Resting] {
  limit = new.interest.limit
  orders.filter(order => allows(side, order.interest.limit, limit))
    + [new]
    + out_of_reach(side, orders, limit)
}

pub spec fn all_but(orders: [Resting], id: Str) -> [Resting] {
  orders.filter(order => order.id != id)
}

// What a cancel leaves of its order. That's nothing, unless it names fewer shares than there are.
pub spec fn left_of(order: Resting, quantity: Quantity?) -> Resting? {
  left = order.interest.quantity - try quantity
  if left <= 0 { return none }
  Resting { ..order, interest: Interest { ..order.interest, quantity: left } }
}

pub spec fn canceled(orders: [Resting], id: Str, quantity: Quantity?) -> [Resting] {
  orders.filter_map(order => if order.id == id { left_of(order, quantity) } else { some(order) })
}

// Whether a cancel took off no more shares than it names, changed no other order, and left its own
// in its place if it left it at all.
pub spec fn is_harmless(before: [Resting], after: [Resting], id: Str, quantity: Quantity?) -> Bool {
  shares(after) <= shares(before)
    and (if quantity is some(named) { shares(after) >= shares(before) - named })
    and all_but(after, id) == all_but(before, id)
    and if has_id(after, id) {
      after.map(order => order.id) == before.map(order => order.id)
    }
}

// What's left once `volume` shares have been taken from the front.
pub spec fn filled(orders: [Resting], volume: Int) -> [Resting] {
  if volume <= 0 or orders.size == 0 { return orders }
  Resting { id, interest } = orders[0]
  if volume >= interest.quantity { return filled(orders[1..], volume - interest.quantity) }
  [Resting { id, interest: Interest { ..interest, quantity: interest.quantity - volume } }]
    + orders[1..]
}

pub spec fn without_market_orders(side: Side, orders: [Resting]) -> [Resting] {
  orders.filter(
    order => order.interest.limit != if side == :buy { auction.max_price + 1 } else { 0 }
  )
}

// A fill that's within the shares on offer at a price takes exactly its volume, and takes nothing
// from an order whose limit rules that price out.
pub proof fn fill_keeps_to_limits(side: Side, orders: [Resting], price: Int, volume: Int) {
  require is_in_price_order(side, orders) and 0 <= volume <= shares_at(side, orders, price)
  claim shares(filled(orders, volume)) == shares(orders) - volume
  claim out_of_reach(side, filled(orders, volume), price) == out_of_reach(side, orders, price)

  if volume > 0 and orders.size > 0 {
    prove if not allows(side, orders[0].interest.limit, price) {
      shares_at(side, orders, price) == 0
    }

    prove orders == [orders[0]] + orders[1..]
    if volume >= orders[0].interest.quantity {
      fill_keeps_to_limits(side, orders[1..], price, volume - orders[0].interest.quantity)
    }
  }
}

// At every price, a fill leaves that many fewer shares on offer, or none.
pub proof fn fill_lowers_every_price(side: Side, orders: [Resting], price: Int, volume: Int) {
  require is_in_price_order(side, orders) and volume >= 0
  claim shares_at(side, filled(orders, volume), price)
    == max(shares_at(side, orders, price) - volume, 0)

  if orders.size > 0 and volume >= orders[0].interest.quantity {
    fill_lowers_every_price(side, orders[1..], price, volume - orders[0].interest.quantity)
  }
}

pub proof fn fills_add_up(orders: [Resting], first: Int, second: Int) {
  require first >= 0 and second >= 0
  claim filled(filled(orders, first), second) == filled(orders, first + second)

  if first > 0 and orders.size > 0 and first >= orders[0].interest.quantity {
    fills_add_up(orders[1..], first - orders[0].interest.quantity, second)
  }
}

// The first order says whether a side offers anything at a price.
pub proof fn front_decides(side: Side, orders: [Resting], price: Int) {
  require is_in_price_order(side, orders)
  claim if orders.size > 0 and allows(side, orders[0].interest.limit, price) {
    shares_at(side, orders, price) >= orders[0].interest.quantity
  } else {
    shares_at(side, orders, price) == 0
  }
}

pub proof fn cancel_of_nothing(orders: [Resting], id: Str, quantity: Quantity?) {
  claim if not has_id(orders, id) { canceled(orders, id, quantity) == orders }
}

pub proof fn cancel_of_one(orders: [Resting], at: Int, id: Str, quantity: Quantity?) {
  require 0 <= at < orders.size and every i, order in orders { (order.id == id) == (i == at) }
  claim canceled(orders, id, quantity)
    == orders[..at]
      + (if left_of(orders[at], quantity) is some(left) { [left] } else { [] })
      + orders[at + 1..]
  claim is_harmless(orders, canceled(orders, id, quantity), id, quantity)

  prove orders == orders[..at] + [orders[at]] + orders[at + 1..]

  cancel_of_nothing(orders[..at], id, quantity)
  cancel_of_nothing(orders[at + 1..], id, quantity)
}
