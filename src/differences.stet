// Finds the lines of a session on which two reports of one symbol differ.
import ./auction { Shares }
import ./replay { Event }
import ./ticks { Amount, Tick }
import ./wording

// What a report says of one line. The price is an amount, since two reports' ticks may differ.
pub data Facts { shares: Shares? = none, price: Amount? = none, rule: Literal? = none }

// `text` is the line's message.
pub data Difference { line: Size, text: Text, before: Facts, after: Facts }

// Events of one symbol's report in the file's order, and the tick that their prices count in.
pub data Timeline { events: List<Event>, tick: Tick }
  where every i in 1..events.size { events[i - 1].line < events[i].line }

pub fn facts_in(event: Event, tick: Tick) -> Facts {
  claim (result.rule is not none) == event.is_rejection()
  claim result.rule == wording.rule_broken_by(event)
  claim if event.outcome is :uncrossed(verdict) {
    result.shares == min(verdict.chosen.demand, verdict.chosen.supply)
      and (result.price is none) == (result.shares == 0)
      and if result.price is some(price) { price.units == verdict.chosen.price * tick.units }
  } else {
    result.shares is none and result.price is none
  }

  rule = wording.rule_broken_by(event)
  :uncrossed(verdict) = event.outcome else return Facts { rule }
  shares = verdict.chosen.volume()
  price = if shares > 0 { ticks.amount_of(verdict.chosen.price, tick) } else { none }
  Facts { shares, price, rule }
}

// A line that has no event has no facts.
spec fn facts_on(timeline: Timeline, line: Int) -> Facts {
  at = timeline.events.find_where(event => event.line == line) else return Facts {}
  facts_in(timeline.events[at], timeline.tick)
}

// Whether the reports really differ in this way.
spec fn is_real(found: Difference, before: Timeline, after: Timeline) -> Bool {
  found.before == facts_on(before, found.line)
    and found.after == facts_on(after, found.line)
    and found.before != found.after
}

spec fn is_listed_if_it_differs(
  line: Int,
  before: Timeline,
  after: Timeline,
  all: [Difference],
) -> Bool {
  facts_on(before, line) == facts_on(after, line) or any found in all { found.line == line }
}

// Returns the lines that differ, in the file's order. A line may have an event on just one side,
// since an accepted order or cancel has none.
pub fn between(before: Timeline, after: Timeline) -> List<Difference> {
  claim every found in result { is_real(found, before, after) }
  claim every line: Int { is_listed_if_it_differs(line, before, after, result) }
  claim every i in 1..result.size { result[i - 1].line < result[i].line }

  var found = List<Difference>(), i: Size = 0, j: Size = 0
  spec var done = -1  // the last line that has been compared
  while earlier(before.events.get(i), after.events.get(j)) is some(next) {
    invariant i <= before.events.size and j <= after.events.size
    invariant every k in 0..i { before.events[k].line <= done }
    invariant every k in 0..j { after.events[k].line <= done }
    invariant every k in i..before.events.size { before.events[k].line > done }
    invariant every k in j..after.events.size { after.events[k].line > done }
    invariant every each in found { each.line <= done and is_real(each, before, after) }
    invariant every line: Int {
      line > done or is_listed_if_it_differs(line, before, after, found)
    }

    spec done = next.line
    var was = Facts {}, now = Facts {}
    if before.events.get(i) is some(event) and event.line == next.line {
      was = facts_in(event, before.tick)
      i += 1
    }

    if after.events.get(j) is some(event) and event.line == next.line {
      now = facts_in(event, after.tick)
      j += 1
    }

    if was != now {
      found.push(Difference { line: next.line, text: next.text, before: was, after: now })
    }
  }

  found
}

// Swapping the reviews lists the same lines, with the sides swapped.
pub proof fn swapping_swaps_the_sides(one: Timeline, other: Timeline) {
  claim every found in between(one, other) {
    any swapped in between(other, one) {
      swapped.line == found.line and swapped.before == found.after and swapped.after == found.before
    }
  }
}

// Rules that change nothing are never said to.
pub proof fn nothing_differs_from_itself(timeline: Timeline) {
  claim between(timeline, timeline).is_empty()
}

fn earlier(one: read Event?, other: read Event?) -> read Event? {
  first = one else return other
  second = other else return one
  if first.line <= second.line { one } else { other }
}

// The shares, the price and the rule, as their own report writes them. A missing one is blank.
fn Facts.texts(self, tick: Tick) -> List<Text> {
  [
    @shares.map(shares => "{shares}") else "",
    @price.map(price => ticks.amount_text(price, tick)) else "",
    @rule else "",
  ]
}

// Both sides' facts and the move, as the page of lines and the export show them.
pub fn Difference.cells(self, before: Tick, after: Tick) -> List<Text> {
  @before.texts(before) + @after.texts(after) + [@move().map(move => "{move}") else ""]
}

// The change in basis points of the price before, with halves rounded away from zero. Returns none
// unless both sides have a price.
pub fn Difference.move(self) -> Int? {
  claim (result is none) == (@before.price is none or @after.price is none)
  claim if result is some(move)
      and @before.price is some(was)
      and @after.price is some(now)
      and was.units > 0 {
    is_rounded(move, (now.units - was.units) * 10_000, was.units)
  }

  (was, now) = ((try @before.price).units, (try @after.price).units)
  basis_points = (now - was).mul_div(10_000, was, :half_up)
    else panic("no collar goes past twice the reference, which is at most 10^12 ticks")
  basis_points
}

// Whether `whole` is the nearest whole number to the fraction, or of two that tie, the further
// from 0.
spec fn is_rounded(whole: Int, numerator: Int, denominator: Int) -> Bool {
  twice_the_excess = 2 * (whole * denominator - numerator)
  if numerator >= 0 {
    -denominator < twice_the_excess <= denominator
  } else {
    -denominator <= twice_the_excess < denominator
  }
}
