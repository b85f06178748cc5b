fn interests(orders: [(Limit, Quantity)]) -> List<Interest> {
  orders.map(((limit, quantity)) => Interest { limit, quantity })
}

fn depth_of(bids: [(Limit, Quantity)], asks: [(Limit, Quantity)]) -> Depth {
  Depth { bids: interests(bids), asks: interests(asks) }
}

const around_100 = Collar { reference: 100, width: 1_000 }

expect around_100.ends() == (90, 110)
expect Collar { reference: 199, width: 100 }.ends() == (198, 200)
expect Collar { reference: 1, width: 10_000 }.ends() == (1, 2)

test "the price that matches the most wins, however far it is from the reference" {
  depth = depth_of([(108, 50)], [(100, 10), (108, 40)])
  expect depth.uncross(around_100) == Cross { price: 108, demand: 50, supply: 50 }
}

test "a tie on volume goes to the smaller imbalance, even at a price that no order names" {
  depth = depth_of([(106, 50), (102, 30)], [(95, 50), (106, 5)])
  expect depth.uncross(around_100) == Cross { price: 103, demand: 50, supply: 50 }
}

test "a tie on both goes to the price nearest the reference" {
  expect depth_of([(105, 50)], [(95, 50)]).uncross(around_100).price == 100
  expect depth_of([(97, 50)], [(92, 50)]).uncross(around_100).price == 97
  expect depth_of([(109, 50)], [(104, 50)]).uncross(around_100).price == 104
}

test "the price stays in the collar, though more would match outside it" {
  depth = depth_of([(130, 50)], [(110, 10), (111, 40)])
  expect depth.uncross(around_100) == Cross { price: 110, demand: 50, supply: 10 }
}

test "an empty book, or one of market orders, uncrosses at the reference" {
  expect depth_of([], []).uncross(around_100) == Cross { price: 100, demand: 0, supply: 0 }
  expect depth_of([(max_price + 1, 7)], [(0, 9)]).uncross(around_100)
    == Cross { price: 100, demand: 7, supply: 9 }
}

test "the widest collar is searched to its end" {
  depth = depth_of([(1, max_quantity)], [(1, max_quantity)])
  expect depth.uncross(Collar { reference: max_price, width: 10_000 }).price == 1
}
