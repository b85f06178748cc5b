import ./auction { Interest }

// 50 match from 95 to 106, with no imbalance from 103 to 105. The collar is 90 to 110.
fn fault_of(print: Print?) -> Fault? {
  depth = Depth {
    bids: [Interest { limit: 106, quantity: 50 }, Interest { limit: 102, quantity: 30 }],
    asks: [Interest { limit: 95, quantity: 50 }, Interest { limit: 106, quantity: 5 }],
  }

  verdict = judge(depth, Collar { reference: 100, width: 1_000 }, print)
  expect verdict.chosen.price == 103
  verdict.misprint?.fault
}

expect fault_of(none) is none
expect fault_of(Print { price: 103 }) is none
expect fault_of(Print { price: 103, volume: 50 }) is none
expect fault_of(Print { price: 89 }) == :outside_collar
expect fault_of(Print { price: 111 }) == :outside_collar
expect fault_of(Print { price: 90 }) == :less_volume
expect fault_of(Print { price: 110 }) == :less_volume
expect fault_of(Print { price: 100 }) == :larger_imbalance
expect fault_of(Print { price: 104 }) == :farther_from_reference
expect fault_of(Print { price: 103, volume: 51 }) == :overfilled
expect fault_of(Print { price: 103, volume: 49 }) == :underfilled
expect fault_of(Print { price: none, volume: 0 }) == :underfilled

test "nothing traded is right for an empty book, or one that crosses only outside the collar" {
  (bid, ask) = (Interest { limit: 120, quantity: 5 }, Interest { limit: 111, quantity: 5 })
  depth = each(Depth { bids: [], asks: [] }, Depth { bids: [bid], asks: [ask] })
  verdict = judge(depth, Collar { reference: 100, width: 1_000 }, Print { price: none, volume: 0 })
  expect verdict.misprint is none
}

test "a print that breaks several rules is rejected for the first" {
  expect fault_of(Print { price: 89, volume: 51 }) == :outside_collar
  expect fault_of(Print { price: 90, volume: 51 }) == :less_volume
  expect fault_of(Print { price: 106, volume: 51 }) == :larger_imbalance
  expect fault_of(Print { price: 104, volume: each(49, 51) }) == :farther_from_reference
}
