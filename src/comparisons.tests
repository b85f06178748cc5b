// Compares random reports that are saved in very short pages, so that the pages seldom line up.
import random
import server/attachments
import server/private_rows { Private }
import server/saved_state
import ./differences { Facts }
import ./replay { Message, Replayed, Rules, random_action, random_transitions }
import ./ticks { Amount, Tick }
import ./wording

const names: List<Text> = ["A", "B", "C", "a"]
const line_count = 240

// One review's reports, as the test knows them. A symbol that's still waiting has none.
data Known { tick: Tick, reports: Map<Text, Replayed> }

fn ann() -> Viewer {
  access.writer_for(saved_state.fake_tx("ann", Moment.epoch()))
}

// Saves two reviews of one random session, whose ids are "0" and "1".
fn save_random_pair(edit state: State, seed: u64) -> (Known, Known) {
  var rng = random.new(seed), session = Map<Text, List<Message>>()
  for line in 0..line_count {
    message = Message { line, text: "message {line}", action: random_action(edit rng) }
    session.get_or_insert(names[rng.below(names.size)], []).push(message)
  }

  transitions = random_transitions(edit rng)
  others = if rng.below(2) == 0 { copy transitions } else { random_transitions(edit rng) }
  (
    save_review(edit state, edit rng, "0", session, Rules { transitions, collar: 1_500 }),
    save_review(edit state, edit rng, "1", session, Rules { transitions: others, collar: 500 }),
  )
}

fn save_review(
  edit state: State,
  edit rng: random.Rng,
  id: Str,
  session: Map<Text, List<Message>>,
  rules: Rules,
) -> Known {
  var known = Known { tick: if rng.below(4) == 0 { 0.05 } else { 0.01 }, reports: Map() }
  for name, messages in session {
    state.summaries.put(("ann", id, name), Private("ann", none))
    if rng.below(8) == 0 { continue }

    replayed = replay.replay(rules, messages)
    var pages = replayed.events.chunks(1 + rng.below(6)).map(page => copy page)
    if pages.is_empty() { pages.push([]) }
    summary = Summary { ..reports.report_on(rules, messages).summary, page_count: pages.size }
    state.summaries.put(("ann", id, name), Private("ann", some(summary)))
    state.add_timeline(("ann", id, name), pages)
    known.reports[name] = replayed
  }

  review = Review {
    name: "{id}.csv",
    uploaded_at: Moment.epoch(),
    file: attachments.fake_file(),
    tick: known.tick,
    rules,
    symbol_count: session.size,
  }

  state.reviews.put(("ann", id), Private("ann", review))
  known
}

// ## A slow model, from the ticket's words. It asks each report about every line of the session.

data Said { shares: Int? = none, price: Amount? = none, rule: Text? = none }

fn Known.says(self, name: Str, line: Int) -> Said {
  event = @reports[name].events.first_where(event => event.line == line) else return Said {}
  var said = Said { rule: wording.rejection_in(event, @tick)?.rule }
  if event.outcome is :uncrossed(verdict) {
    said.shares = min(verdict.chosen.demand, verdict.chosen.supply)
    if said.shares != 0 {
      said.price = Amount.read(ticks.price_text(verdict.chosen.price, @tick))
    }
  }

  said
}

fn Known.says_of_all(self, name: Str) -> List<Said> {
  List.filled_by(line_count, line => @says(name, line))
}

fn Known.uncrossed(self, name: Str) -> Int { @says_of_all(name).sum(said => said.shares else 0) }

fn finished_in(one: Known, other: Known) -> List<Text> {
  names.filter(name => one.reports.has(name) and other.reports.has(name))
}

fn expected_lines(before: Known, after: Known, name: Str) -> List<(Int, Said, Said)> {
  all = List.filled_by(line_count, line => (line, before.says(name, line), after.says(name, line)))
  all.filter(((_, was, now)) => was != now)
}

fn as_said(found: Difference) -> (Int, Said, Said) {
  expect found.text == "message {found.line}"
  (found.line, said_by(found.before), said_by(found.after))
}

fn said_by(facts: Facts) -> Said {
  Said { shares: facts.shares, price: facts.price, rule: facts.rule.map(rule => "{rule}") }
}

fn expect_totals(totals: Totals, known: Known, finished: [Text]) {
  expect totals.uncrossed == finished.sum(name => known.uncrossed(name))
  expect totals.continuous == finished.sum(name => known.reports[name].continuous_volume)
  broken = finished.flat_map(name => known.says_of_all(name)).filter_map(said => said.rule)
  expect totals.rejections.values().sum() == broken.size
  for rule, count in totals.rejections { expect count == broken.count(each => each == rule) }
}

// Expects the model's answer, and returns the comparison.
fn checked_comparison(state: State, pair: Pair, before: Known, after: Known) -> Comparison {
  (comparison, finished) = (pair.compare(state, ann()), finished_in(before, after))
  expect comparison.symbol_count == finished.size
  expect_totals(comparison.before, before, finished)
  expect_totals(comparison.after, after, finished)

  expect comparison.changed.map(changed => changed.symbol).sorted()
    == finished.filter(name => not expected_lines(before, after, name).is_empty())
  for i, changed in comparison.changed {
    lines = expected_lines(before, after, changed.symbol)
    expect changed.line_count == lines.size and as_said(changed.first) == lines[0]
    expect changed.change == after.uncrossed(changed.symbol) - before.uncrossed(changed.symbol)
    for later in comparison.changed[i + 1..] {
      expect changed.change.abs() > later.change.abs()
        or (changed.change.abs() == later.change.abs() and changed.symbol < later.symbol)
    }
  }

  comparison
}

test "a comparison agrees with the slow model, either way round and with itself" (seed: u64) {
  var state = State {}
  (one, other) = save_random_pair(edit state, seed)
  _ = checked_comparison(state, Pair.open(state, ann(), "0", "1"), one, other)
  _ = checked_comparison(state, Pair.open(state, ann(), "1", "0"), other, one)
  expect checked_comparison(state, Pair.open(state, ann(), "0", "0"), one, one).changed == []
}

test "from any line on, a symbol's differences are the slow model's, and swap with the reviews" (
  seed: u64,
) {
  var state = State {}, rng = random.new(seed)
  (one, other) = save_random_pair(edit state, seed)
  (pair, swapped) = (Pair.open(state, ann(), "0", "1"), Pair.open(state, ann(), "1", "0"))
  for name in finished_in(one, other) {
    for (from, limit) in [(0, line_count), (rng.below(line_count + 2), rng.below(20))] {
      expected = expected_lines(one, other, name).filter(((line, _, _)) => line >= from)
      found = listed(state, pair, name, from, limit)
      expect found == expected.first_items(limit)
      expect listed(state, swapped, name, from, limit)
        == found.map(((line, was, now)) => (line, now, was))
    }
  }
}

fn listed(state: State, pair: Pair, name: Str, from: Int, limit: Size) -> List<(Int, Said, Said)> {
  symbol = pair.symbol(state, ann(), name) else panic("it has finished on both sides")
  pair.differences_from(state, ann(), symbol, from, limit).map(as_said)
}

// Otherwise the tests above could pass without ever meeting them.
test "the random pairs have gains, losses, ties, waiting symbols and symbols that don't differ" {
  var seen = Set<Text>()
  for seed in 0..40 {
    var state = State {}
    (one, other) = save_random_pair(edit state, u64(seed))
    comparison = checked_comparison(state, Pair.open(state, ann(), "0", "1"), one, other)
    changes = comparison.changed.map(changed => changed.change)
    if changes.any(change => change > 0) and changes.any(change => change < 0) { seen.add("both") }
    if Set.of(changes).size < changes.size { seen.add("tie") }
    if comparison.symbol_count < names.size { seen.add("waiting") }
    if changes.size < comparison.symbol_count { seen.add("same") }
  }

  expect seen.size == 4
}
