// Chooses the price of an uncross. Every price here is a whole number of ticks.
//
// The spec functions restate SPEC.md for the proofs, and the code never calls them.

pub const max_price = 1_000_000_000_000
pub const max_quantity = 1_000_000_000_000

// The most that a session has, and so the most orders that one book is ever given.
pub const max_messages = 500_000

pub type Price = Int where 1 <= it <= max_price
pub type Quantity = Int where 1 <= it <= max_quantity

// The shares of any number of orders, which can come to more than a Size holds.
pub type Shares = Int where 0 <= it

pub type BasisPoints = Int where 0 <= it <= 10_000

// An order's limit. A market order's is just past one end of the range of prices.
pub type Limit = Int where 0 <= it <= max_price + 1

pub data Interest { limit: Limit, quantity: Quantity }

// The open orders on both sides, in any order.
pub data Depth { bids: List<Interest>, asks: List<Interest> }
  where bids.size <= max_messages and asks.size <= max_messages

// The prices that are within `width` of the reference price, including both ends.
pub data Collar { reference: Price, width: BasisPoints }

// The cumulative quantity that would buy and that would sell at one price.
pub data Cross { price: Price, demand: Shares, supply: Shares }

pub spec fn is_inside(collar: Collar, price: Int) -> Bool {
  1 <= price <= max_price and distance(collar, price) * 10_000 <= collar.reference * collar.width
}

pub spec fn distance(collar: Collar, price: Int) -> Int {
  max(price - collar.reference, collar.reference - price)
}

pub spec fn demand_at(depth: Depth, price: Int) -> Int {
  depth.bids.sum(bid => if bid.limit >= price { bid.quantity } else { 0 })
}

pub spec fn supply_at(depth: Depth, price: Int) -> Int {
  depth.asks.sum(ask => if ask.limit <= price { ask.quantity } else { 0 })
}

pub spec fn volume_at(depth: Depth, price: Int) -> Int {
  min(demand_at(depth, price), supply_at(depth, price))
}

pub spec fn imbalance_at(depth: Depth, price: Int) -> Int {
  max(demand_at(depth, price), supply_at(depth, price)) - volume_at(depth, price)
}

// Whether `price` does at least as well as `other` by volume, and then by imbalance.
pub spec fn is_no_worse(depth: Depth, price: Int, other: Int) -> Bool {
  volume_at(depth, price) > volume_at(depth, other)
    or (volume_at(depth, price) == volume_at(depth, other)
      and imbalance_at(depth, price) <= imbalance_at(depth, other))
}

// Whether the rules allow an uncross at `price`.
pub spec fn is_best(depth: Depth, collar: Collar, price: Int) -> Bool {
  is_inside(collar, price) and every other: Int {
    if is_inside(collar, other) {
      is_no_worse(depth, price, other)
        and if is_no_worse(depth, other, price) {
          distance(collar, price) <= distance(collar, other)
        }
    }
  }
}

pub spec fn is_true_of(depth: Depth, cross: Cross) -> Bool {
  cross.demand == demand_at(depth, cross.price) and cross.supply == supply_at(depth, cross.price)
}

// Returns the lowest and the highest price in the collar.
pub fn Collar.ends(self) -> (Price, Price) {
  claim every price: Int { is_inside(self, price) == (result.0 <= price <= result.1) }
  claim result.0 <= @reference <= result.1

  reach = @reference * @width / 10_000
  (max(@reference - reach, 1), min(@reference + reach, max_price))
}

pub fn Depth.cross_at(self, price: Price) -> Cross {
  claim result.price == price and is_true_of(self, result)

  Cross {
    price,
    demand: @bids.sum(bid => if bid.limit >= price { bid.quantity } else { 0 }),
    supply: @asks.sum(ask => if ask.limit <= price { ask.quantity } else { 0 }),
  }
}

pub fn Cross.volume(self) -> Shares {
  claim result <= @demand and result <= @supply

  min(@demand, @supply)
}

pub fn Cross.imbalance(self) -> Shares { (@demand - @supply).abs() }

fn Cross.beats(self, other: Cross) -> Bool {
  if @volume() != other.volume() { return @volume() > other.volume() }
  @imbalance() < other.imbalance()
}

// A collar can hold billions of ticks, so this doesn't try each. It makes two binary searches: for
// one price that's best by volume and imbalance, and from there toward the reference.
pub fn Depth.uncross(self, collar: Collar) -> Cross {
  claim is_best(self, collar, result.price) and is_true_of(self, result)

  (low, high) = collar.ends()
  peak = @peak(low, high)
  at_reference = @cross_at(collar.reference)
  if not peak.beats(at_reference) { return at_reference }

  var tied = peak, beaten = collar.reference
  while (tied.price - beaten).abs() > 1 {
    invariant is_no_worse(self, tied.price, peak.price)
      and not is_no_worse(self, beaten, peak.price)
    invariant tied.price < beaten <= collar.reference or collar.reference <= beaten < tied.price

    middle = @cross_at((tied.price + beaten) / 2)
    if peak.beats(middle) { beaten = middle.price } else { tied = middle }
  }

  // A tie beyond `beaten` would leave a dip between two better prices.
  prove every other: Int {
    if other <= beaten <= tied.price or tied.price <= beaten <= other {
      not is_no_worse(self, other, peak.price)
    }
  } by {
    has_no_dip(self, other, beaten, tied.price)
    has_no_dip(self, tied.price, beaten, other)
  }

  tied
}

// Prices get no worse on the way up for as long as demand exceeds supply, and no better from there
// on. So one of the two prices at that turn is as good as any.
fn Depth.peak(self, low: Price, high: Price) -> Cross {
  require low <= high
  claim low <= result.price <= high and is_true_of(self, result)
  claim every other: Int {
    if low <= other <= high { is_no_worse(self, result.price, other) }
  }

  var below = @cross_at(low), above = @cross_at(high)
  while above.price - below.price > 1 {
    invariant is_true_of(self, below) and (below.price == low or below.demand > below.supply)
    invariant is_true_of(self, above) and (above.price == high or above.demand <= above.supply)

    middle = @cross_at((below.price + above.price) / 2)
    if middle.demand > middle.supply { below = middle } else { above = middle }
  }

  prove every other: Int {
    if low <= other <= high {
      is_no_worse(self, below.price, other) or is_no_worse(self, above.price, other)
    }
  } by {
    curves_slope(self, other, below.price)
    curves_slope(self, above.price, other)
  }

  if above.beats(below) { above } else { below }
}

// The rules never leave a choice. Two prices that tied on everything would be on opposite sides of
// the reference, which would then do as well and be nearer.
pub proof fn only_one_price_is_best(depth: Depth, collar: Collar, low: Int, high: Int) {
  require low <= high and is_best(depth, collar, low) and is_best(depth, collar, high)
  claim low == high

  has_no_dip(depth, low, collar.reference, high)
}

// As the price rises, demand never rises and supply never falls.
proof fn curves_slope(depth: Depth, low: Int, high: Int) {
  claim if low <= high {
    demand_at(depth, low) >= demand_at(depth, high)
      and supply_at(depth, low) <= supply_at(depth, high)
  }
}

// A price is never worse than a price on each side of it.
proof fn has_no_dip(depth: Depth, low: Int, middle: Int, high: Int) {
  claim if low <= middle <= high {
    is_no_worse(depth, middle, low) or is_no_worse(depth, middle, high)
  }
}
