const header = "symbol,type,order,price,quantity\n"

fn problem_in(file: [u8], limits: Limits = Limits {}) -> Text {
  session = read_session(file, 0.01, limits) catch e { return e.public_message() }
  for _, excerpt in session {
    messages = excerpt.messages(0.01) catch _ { panic("what was accepted can be read again") }
    expect messages.size == excerpt.line_numbers.size
  }

  ""
}

fn action_of(row: Str) -> Action {
  read_session(header + row, 0.01).values()[0].messages(0.01)[0].action
}

expect action_of("A,buy,o1,10.05,7")
  == :place(Order { id: "o1", side: :buy, limit: 1005, quantity: 7 })

expect action_of("A, sell ,o1,,7")
  == :place(Order { id: "o1", side: :sell, limit: none, quantity: 7 })

expect action_of("A,cancel,o1,,") == :cancel("o1", none)
expect action_of("A,cancel,o1,, ") == :cancel("o1", none)
expect action_of("A,cancel,o1,,1000000000000") == :cancel("o1", 1_000_000_000_000)
expect action_of("A,reference,,10,") == :set_reference(1000)
expect action_of("A,halt,,,") == :enter(:halt, none)
expect action_of("A,uncross,,,") == :enter(:uncross, none)
expect action_of("A,uncross,,10,") == :enter(:uncross, Print { price: 1000 })
expect action_of("A,uncross,,10,0") == :enter(:uncross, Print { price: 1000, volume: 0 })
expect action_of("A,uncross,,,0") == :enter(:uncross, Print { price: none, volume: 0 })
expect problem_in("{header}A,uncross,,10,250000000000000000") == ""

test "messages go to their symbols with their lines and their text, whatever the columns' order" {
  file = "\u{feff}time,type,symbol,quantity,price,order\r\n9:30,halt,B,,,\r\n\r\n9:31,halt,\"A\",,,\r\n9:29,uncross,B,,,"
  session = read_session(file, 0.01)
  expect session.keys() == ["B", "A"]
  expect session.values().map(
    excerpt => excerpt.messages(0.01).map(message => "{message.line} {message.text}").join("; ")
  ) == ["2 9:30,halt,B,,,; 5 9:29,uncross,B,,,", `4 9:31,halt,"A",,,`]
}

test "a line that can't be read is named" {
  row = each(
    "A,lunch,,,",
    ",halt,,,",
    "É,halt,,,",
    "A,halt,,",
    "A,halt,,,,",
    "A,halt,\",,",
    "A,buy,,10,1",
    "A,buy,o1,10.001,1",
    "A,buy,o1,10,0",
    "A,buy,o1,10,1000000000001",
    "A,cancel,,,",
    "A,cancel,o1,,1.5",
    "A,cancel,o1,,99999999999999999999",
    "A,reference,,,",
    "A,uncross,,,5",
    "A,uncross,,,-1",
    "A,uncross,,x,0",
    "A,uncross,,10,-1",
  )

  expect problem_in("{header}A,halt,,,\n{row}\nA,halt,,,\n").starts_with("Line 3: ")
}

expect problem_in(concat([header, [0xff]])) == "Line 2: it isn't UTF-8."
expect problem_in(header + "A".repeat(1_001)) == "Line 2: it's longer than 1000 bytes."
expect problem_in("symbol,type,order,quantity\nA,buy,o1,5").starts_with("Line 1: the header needs")
expect problem_in("").starts_with("Line 1: the header needs")
expect problem_in(header) == "The session has no messages."

test "in an excerpt that an earlier version saved, a cancel's bad quantity is as good as none" {
  quantity = each("0", "-5", "abc", "1000000000001")
  saved = Excerpt { text: "{header}A,cancel,o1,,40\nA,cancel,o1,,{quantity}", line_numbers: [3, 4] }

  expect saved.messages(0.01).map(message => message.action)
    == [Action.cancel("o1", 40), Action.cancel("o1", none)]
}

test "a session may reach each limit, and not pass it" {
  file = header + "A,uncross,,,\nB,uncross,,,\nA,uncross,,,\n"
  expect problem_in(file, Limits { messages: 3, symbols: 2, uncrosses_per_symbol: 2 }) == ""
  expect problem_in(file, Limits { messages: 2 })
    == "Line 4: a session can have at most 2 messages."
  expect problem_in(file, Limits { symbols: 1 }) == "Line 3: a session can have at most 1 symbols."
  expect problem_in(file, Limits { uncrosses_per_symbol: 1 }).starts_with("Line 4: a symbol can")
}

test "an upload is held to the limits that README.md gives" {
  expect problem_in(header + "A,continuous,,,\n".repeat(500_001))
    == "Line 500002: a session can have at most 500000 messages."
  expect problem_in(header + List.filled_by(5_001, i => "S{i},halt,,,\n").join(""))
    == "Line 5002: a session can have at most 5000 symbols."
  expect problem_in(header + "A,uncross,,,\n".repeat(101))
    == "Line 102: a symbol can have at most 100 uncrosses."
}

test "any file is read or refused, without a panic" (start: List<u8>, cells: List<Text>) {
  _ = problem_in(concat([start, header, "A,halt,,,"]))
  _ = problem_in(
    "{header}A,{each("buy", "cancel", "uncross", "reference")},{cells.first_items(3).join(",")}"
  )
}

type Symbol = acme | bolt | crux

type Written =
  | order(Side, u8, Price?, Quantity)
  | cancel(u8, Quantity?)
  | reference(Price)
  | move(Phase)
  | print(Print)

fn cents(price: Price) -> Text { "{price / 100}.{(price % 100).zero_pad(2)}" }

fn count(shares: Int?) -> Text { shares.map(number => "{number}") else "" }

// Returns the last four cells of a message's line, and the action that they stand for.
fn Written.spelled(self) -> (Text, Action) {
  match self {
    :order(side, id, limit, quantity) => (
      "{side.name},\"o,{id}\",{limit.map(cents) else ""},{quantity}",
      :place(Order { id: "o,{id}", side, limit, quantity }),
    )
    :cancel(id, quantity) => ("cancel,{id},,{count(quantity)}", :cancel("{id}", quantity))
    :reference(price) => ("reference,,{cents(price)},", :set_reference(price))
    :move(phase) => ("{phase.name},,,", :enter(phase, none))
    :print(print) =>
      ("uncross,,{print.price.map(cents) else ""},{count(print.volume)}", :enter(:uncross, print))
  }
}

// The proofs begin at a symbol's messages, so nothing else would notice one that went astray.
test "each symbol gets just its own messages, as they were written" (
  first: (Symbol, Written),
  rest: List<(Symbol, Written, Bool)>,
) {
  ending = each("\n", "\r\n")
  var file = copy header, line = 1, expected = Map<Text, List<Message>>()
  for (symbol, written, follows_a_blank_line) in [(first.0, first.1, false)] + rest {
    (cells, action) = written.spelled()
    text = "{symbol.name},{cells}"
    file.add(if follows_a_blank_line { "{ending}{text}{ending}" } else { "{text}{ending}" })
    line += if follows_a_blank_line { 2 } else { 1 }
    expected.get_or_insert(symbol.name, []).push(Message { line, text, action })
  }

  session = read_session(file, 0.01, Limits { uncrosses_per_symbol: rest.size + 1 })
  expect session.keys() == expected.keys()
  expect session.values().map(excerpt => excerpt.messages(0.01)) == expected.values()
}
