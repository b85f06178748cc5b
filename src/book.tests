fn book_of(orders: [(Text, Side, Price?, Quantity)]) -> Book {
  var book = Book()
  for (id, side, limit, quantity) in orders { expect book.add(Order { id, side, limit, quantity }) }
  book
}

// The side's orders as "id:quantity", in the order that they'd fill.
fn Book.shown(self, side: Side) -> Text {
  @queue(side).iter().map((_, order) => "{order.id}:{order.interest.quantity}").join(" ")
}

test "market orders fill first, then the best prices, then the earliest" {
  var book = book_of([
    ("low", :buy, 99, 10),
    ("early", :buy, 100, 10),
    ("late", :buy, 100, 10),
    ("market", :buy, none, 10),
    ("dear", :sell, 99, 30),
    ("cheap", :sell, 98, 10),
  ])

  book.execute(15)
  expect book.shown(:buy) == "early:5 late:10 low:10" and book.shown(:sell) == "dear:25"
}

test "trading stops once no bid meets an ask" {
  var book = book_of([
    ("a", :sell, 100, 5),
    ("b", :sell, 101, 5),
    ("c", :sell, 102, 5),
    ("d", :buy, 101, 12),
  ])
  expect book.trade() == 10
  expect book.shown(:buy) == "d:2" and book.shown(:sell) == "c:5"
}

test "what's left of a market order expires, but not of one at the last price" {
  var book = book_of([("a", :sell, 100, 5), ("b", :buy, none, 12), ("c", :buy, max_price, 1)])
  expect book.trade() == 5
  expect book.shown(:buy) == "c:1" and not book.cancel("b", none)
}

test "an id is taken for as long as its order is open" {
  var book = book_of([("a", :buy, 100, 5)])
  again = Order { id: "a", side: :sell, limit: 100, quantity: 1 }
  expect not book.add(again)
  expect book.cancel("a", none) and not book.cancel("a", none)
  expect book.add(again)
  expect book.depth() == Depth { bids: [], asks: [Interest { limit: 100, quantity: 1 }] }
}

test "a cancel takes its shares off what's left of an order, which keeps its place" {
  var book = book_of([("a", :sell, 100, 10), ("b", :sell, 100, 10), ("c", :buy, none, 9)])
  book.execute(3)
  expect book.cancel("a", 4) and book.cancel("c", 5)
  expect book.shown(:sell) == "a:3 b:10" and book.shown(:buy) == "c:1"
  expect book.cancel("a", each(3, 4)) and book.shown(:sell) == "b:10"
}
