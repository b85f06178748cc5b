expect read_price("10.05", 0.01) == 1005
expect read_price("10.050000", 0.05) == 201
expect price_text(1000, 0.01) == "10.00"
expect price_text(201, 0.005) == "1.005"
expect price_text(20, 50) == "1000"
expect tick_text(2.50) == "2.5"
expect tick_text(100) == "100"

test "a price that's off the tick or out of range is refused, and never rounded" {
  expect read_price(each("10.005", "10.00001", "0", "-1", "", "ten", "10000000000.01"), 0.01)
    is none
}

test "a tick has to be positive, with at most four places" {
  expect read_tick("0.0001") is not none
  expect read_tick(each("0", "-0.01", "0.00001", "100.01")) is none
}

test "a price reads back as it's written" (price: Price, tick: Tick) {
  expect read_price(price_text(price, tick), tick) == price
}
