// Finds the lines of a session on which two reports of one symbol differ.
import ./auction { Shares }
import ./replay { Event }
import ./ticks { Amount, Tick }
import ./wording

// What a report says of one line. The price is an amount, since two reports' ticks may differ.
pub data Facts { shares: Shares? = none, price: Amount? = none, rule: Literal? = none }

// `text` is the line's message.
pub data Difference { line: Size, text: Text, before: Facts, after: Facts }

// Events of one symbol's report in the file's order, and the tick that their prices count in.
pub data Timeline { events: List<Event>, tick: Tick }

pub fn facts_in(event: Event, tick: Tick) -> Facts {
  rule = wording.rule_broken_by(event)
  :uncrossed(verdict) = event.outcome else return Facts { rule }
  shares = verdict.chosen.volume()
  price = if shares > 0 { ticks.amount_of(verdict.chosen.price, tick) } else { none }
  Facts { shares, price, rule }
}

// Returns the lines that differ, in the file's order. A line may have an event on just one side,
// since an accepted order or cancel has none.
pub fn between(before: Timeline, after: Timeline) -> List<Difference> {
  var found = List<Difference>(), i: Size = 0, j: Size = 0
  while earlier(before.events.get(i), after.events.get(j)) is some(next) {
    var was = Facts {}, now = Facts {}
    if before.events.get(i) is some(event) and event.line == next.line {
      was = facts_in(event, before.tick)
      i += 1
    }

    if after.events.get(j) is some(event) and event.line == next.line {
      now = facts_in(event, after.tick)
      j += 1
    }

    if was != now {
      found.push(Difference { line: next.line, text: next.text, before: was, after: now })
    }
  }

  found
}

fn earlier(one: read Event?, other: read Event?) -> read Event? {
  first = one else return other
  second = other else return one
  if first.line <= second.line { one } else { other }
}

// The shares, the price and the rule, as their own report writes them. A missing one is blank.
fn Facts.texts(self, tick: Tick) -> List<Text> {
  [
    @shares.map(shares => "{shares}") else "",
    @price.map(price => ticks.amount_text(price, tick)) else "",
    @rule else "",
  ]
}

// Both sides' facts and the move, as the page of lines and the export show them.
pub fn Difference.cells(self, before: Tick, after: Tick) -> List<Text> {
  @before.texts(before) + @after.texts(after) + [@move().map(move => "{move}") else ""]
}

// The change in basis points of the price before, with halves rounded away from zero. Returns none
// unless both sides have a price.
pub fn Difference.move(self) -> Int? {
  (was, now) = ((try @before.price).units, (try @after.price).units)
  basis_points = (now - was).mul_div(10_000, was, :half_up)
    else panic("no collar goes past twice the reference, which is at most 10^12 ticks")
  basis_points
}
