import ./auction { Collar, Cross, Price }
import ./replay { Outcome }
import ./verdicts { Fault, Misprint, Verdict }

fn event_at(line: Size, take outcome: Outcome) -> Event {
  Event { line, text: "message {line}", from: :halt, to: :halt, outcome }
}

fn uncross(shares: Shares, price: Price, fault: Fault? = none) -> Outcome {
  chosen = Cross { price, demand: shares, supply: shares + 7 }
  misprint = fault.map(broken => Misprint { fault: broken, at: chosen })
  :uncrossed(Verdict { collar: Collar { reference: price, width: 0 }, chosen, misprint })
}

// Whether a line differs if it's counted in nickels before, and in cents after.
fn differs(before: Outcome, after: Outcome) -> Bool {
  found = between(
    Timeline { events: [event_at(2, before)], tick: 0.05 },
    Timeline { events: [event_at(2, after)], tick: 0.01 },
  )

  not found.is_empty()
}

test "a line differs in its shares, its price as an amount, or its rule" {
  expect not differs(uncross(5, 202), uncross(5, 1010))
  expect differs(uncross(5, 202), uncross(6, 1010))
  expect differs(uncross(5, 202), uncross(5, 202))
  expect differs(uncross(5, 202), uncross(5, 1010, :overfilled))
  expect differs(uncross(5, 202, :underfilled), uncross(5, 1010, :overfilled))
  expect differs(:refused(:no_reference), :refused(:undeclared(:uncross)))
  expect not differs(:reference_set(202), :reference_set(1010))
}

test "an uncross of 0 has shares, but no price" {
  expect facts_in(event_at(2, uncross(0, 1001)), 0.01) == Facts { shares: 0 }
  expect not differs(uncross(0, 201), uncross(0, 1001))
}

test "a line with an event on just one side differs if that event has a fact" {
  refused = Outcome.refused(:order_not_open)
  before = Timeline {
    events: [event_at(2, refused), event_at(4, :moved), event_at(5, refused), event_at(9, refused)],
    tick: 0.01,
  }

  after = Timeline { events: [event_at(3, refused), event_at(5, refused)], tick: 0.01 }
  rejected = Facts { rule: "Only an open order can be canceled" }
  expect between(before, after) == [
    Difference { line: 2, text: "message 2", before: rejected, after: Facts {} },
    Difference { line: 3, text: "message 3", before: Facts {}, after: rejected },
    Difference { line: 9, text: "message 9", before: rejected, after: Facts {} },
  ]

  expect between(after, before).map(found => found.line) == [2, 3, 9]
}

fn move_of(was: Amount?, now: Amount?) -> Int? {
  Difference { line: 2, text: "", before: Facts { price: was }, after: Facts { price: now } }.move()
}

test "a move is in basis points of the price before, with halves away from zero" {
  expect move_of(10.30, 10.10) == -194 and move_of(10.10, 10.30) == 198
  expect move_of(200.00, 200.01) == 1 and move_of(200.00, 199.99) == -1
  expect move_of(200.01, 200.00) == 0 and move_of(10, 10) == 0
  expect move_of(10, none) is none and move_of(none, 10) is none
}

test "the largest prices and moves don't overflow" {
  highest = ticks.amount_of(auction.max_price, 100)
  expect move_of(highest, 100) == -10_000
  expect move_of(0.0001, 200_000_000) == 19_999_999_999_990_000
}
