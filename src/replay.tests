import random
import ./auction { Cross }
import ./phases { Move }
import ./slow_model { Model }
import ./wording

fn standard_rules() -> Rules {
  Rules { transitions: Transitions.parse(phases.standard_transitions), collar: 1_000 }
}

fn numbered(actions: [Action]) -> List<Message> {
  List.filled_by(actions.size, i => Message {
    line: i + 1,
    text: "message {i + 1}",
    action: actions[i],
  })
}

fn run(actions: [Action]) -> Replayed { replay(standard_rules(), numbered(actions)) }

fn buy(id: Str, limit: Price?, quantity: auction.Quantity) -> Action {
  :place(Order { id, side: :buy, limit, quantity })
}

fn sell(id: Str, limit: Price?, quantity: auction.Quantity) -> Action {
  :place(Order { id, side: :sell, limit, quantity })
}

fn go(phase: Phase) -> Action { :enter(phase, none) }

fn Replayed.crosses(self) -> List<Cross> {
  @events.filter_map(event => if event.outcome is :uncrossed(verdict) {
    verdict.chosen
  } else {
    none
  })
}

fn Replayed.rejected_lines(self) -> List<Size> {
  @events.filter(event => event.is_rejection()).map(event => event.line)
}

test "a day opens, trades, halts and reopens with what was left in the book" {
  day = run([
    :set_reference(100),
    buy("a", 101, 30),
    sell("b", 101, 10),
    go(:uncross),
    go(:continuous),
    sell("c", 100, 5),
    go(:halt),
    sell("d", none, 40),
    go(:imbalance),
    go(:uncross),
    go(:continuous),
  ])

  expect day.crosses()
    == [Cross { price: 101, demand: 30, supply: 10 }, Cross { price: 100, demand: 15, supply: 40 }]
  expect day.rejected_lines() == [] and day.last_phase == :continuous and day.continuous_volume == 5
}

test "an undeclared transition is rejected, and the symbol stays where it was" {
  day = run([
    :set_reference(100),
    go(:uncross),
    go(:continuous),
    go(:uncross),
    go(:halt),
    go(:halt),
  ])
  expect day.rejected_lines() == [4, 6]
  expect day.events[3] == Event {
    line: 4,
    text: "message 4",
    from: :continuous,
    to: :continuous,
    outcome: :refused(:undeclared(:uncross)),
  }
}

test "there's no uncross without a reference price" {
  day = run([go(:uncross)])
  expect day.events[0].outcome == :refused(:no_reference) and day.last_phase == :pre_open
}

test "after a rejected price, the replay goes on from the one that the rules choose" {
  day = run([
    :set_reference(100),
    buy("a", 105, 10),
    sell("b", 95, 10),
    :enter(:uncross, Print { price: 120 }),
    go(:continuous),
  ])

  expect day.rejected_lines() == [4] and day.last_phase == :continuous
  expect day.crosses() == [Cross { price: 100, demand: 10, supply: 10 }]
    and day.continuous_volume == 0
}

test "orders that cross only outside the collar match once trading is continuous" {
  day = run([
    :set_reference(100),
    buy("a", 130, 10),
    sell("b", 120, 10),
    go(:uncross),
    go(:continuous),
  ])
  expect day.crosses()[0].volume() == 0 and day.continuous_volume == 10
}

test "a repeated id, or a cancel of an order that isn't open, is rejected" {
  day = run([buy("a", 100, 1), sell("a", 100, 1), :cancel("a", none), :cancel("a", none)])
  expect day.events.map(event => event.outcome)
    == [Outcome.refused(:duplicate_order), Outcome.refused(:order_not_open)]
}

// Each side's orders come to more than 2^56 shares, which is as far as a Size goes.
test "the largest orders add up exactly, in an uncross and in continuous trading" {
  count = 72_058
  total = count * auction.max_quantity
  opening = List.filled_by(count, i => buy("b{i}", 100, auction.max_quantity))
    + List.filled_by(count, i => sell("s{i}", 100, auction.max_quantity))
    + [Action.set_reference(100)]

  cross = run(opening + [go(:uncross)]).crosses()[0]
  expect cross.demand == total and cross.supply == total

  // The collar keeps these orders out of the uncross.
  expect run(opening + [:set_reference(200), go(:uncross), go(:continuous)]).continuous_volume
    == total
}

// Prices and ids are few, so that ties, repeats and correct prints are common.
pub fn random_action(edit rng: random.Rng) -> Action {
  (id, price, quantity) = ("{rng.below(30)}", 16 + rng.below(9), 1 + rng.below(4))
  limit: Price? = if rng.below(8) == 0 { none } else { price }
  match rng.below(19) {
    0 => :set_reference(price)
    1 => :cancel(id, none)
    2 => :enter(:uncross, Print {
      price,
      volume: if rng.below(2) == 0 { none } else { rng.below(6) },
    })
    3..=5 => go(Phase.all[rng.below(Phase.all.size)])
    6..=10 => buy(id, limit, quantity)
    11..=15 => sell(id, limit, quantity)
    16 => :enter(:uncross, Print { price: none, volume: 0 })
    else => :cancel(id, 1 + rng.below(3))
  }
}

// Replays 200 random messages, and expects the same events as the slow model gives.
fn checked_replay(rules: Rules, seed: u64) -> Replayed {
  var rng = random.new(seed), model = Model { moves: rules.transitions.moves, collar: rules.collar }
  messages = numbered(List.filled_by(200, _ => random_action(edit rng)))
  var expected = List<Event>()
  for message in messages {
    from = model.phase
    outcome = model.apply(message.action) else continue
    expected.push(Event { line: message.line, text: message.text, from, to: model.phase, outcome })
  }

  day = replay(rules, messages)
  expect day.events == expected
  expect day.last_phase == model.phase and day.continuous_volume == model.continuous_volume
  day
}

test "a replay agrees with the slow model, under the standard transitions and a few more" (
  seed: u64,
  collar: BasisPoints,
  proposed: List<Move>,
) {
  transitions = Transitions.of(
    standard_rules().transitions.moves + proposed.first_items(2)
  ) catch _ {
    standard_rules().transitions
  }

  _ = checked_replay(Rules { transitions, collar }, seed)
}

// Any set that a reviewer may propose can come out of this.
pub fn random_transitions(edit rng: random.Rng) -> Transitions {
  tenths = 1 + rng.below(9)
  loop {
    var moves = List<Move>()
    for from in Phase.all {
      for to in Phase.all {
        if from != to and rng.below(10) < tenths { moves.push(Move { from, to }) }
      }
    }

    return Transitions.of(moves) catch :shortcut { continue }
  }
}

test "a replay agrees with the slow model, under any rules" (seed: u64, collar: BasisPoints) {
  var rng = random.new(seed)
  for i in 0..5 {
    _ = checked_replay(Rules { transitions: random_transitions(edit rng), collar }, seed +% u64(i))
  }
}

// Otherwise the two tests above could pass without ever meeting some rule.
test "the random sessions make every possible transition, and break every rule" {
  var rng = random.new(1), moves = Set<(Phase, Phase)>(), broken = Set<Text>()
  for seed in 0..100 {
    rules = Rules { transitions: random_transitions(edit rng), collar: 1_500 }
    for event in checked_replay(rules, u64(seed)).events {
      if event.from != event.to { moves.add((event.from, event.to)) }
      if wording.rejection_in(event, 0.01) is some(rejection) { broken.add(rejection.rule) }
    }
  }

  // Of the 20 moves between two states, only continuous>uncross can never be declared.
  expect moves.size == 19 and broken.size == 11
}

// ## An imbalance period in the middle of the day

const mid_day_moves: List<Move> = [
  Move { from: :continuous, to: :imbalance },
  Move { from: :imbalance, to: :continuous },
]

fn wider_rules() -> Rules {
  moves = standard_rules().transitions.moves + mid_day_moves
  Rules { ..standard_rules(), transitions: Transitions.of(moves) }
}

// Opens a symbol, and interrupts its continuous trading on line 4.
fn run_from_mid_day(actions: [Action]) -> Replayed {
  opening = [Action.set_reference(100), go(:uncross), go(:continuous), go(:imbalance)]
  replay(wider_rules(), numbered(opening + actions))
}

test "a mid-day period can't end in an uncross, and its orders wait for continuous trading" {
  held = [buy("a", 101, 10), sell("b", 99, 10), go(:uncross), go(:uncross)]
  stuck = run_from_mid_day(held)
  expect stuck.events[4..].all(event => event.outcome == :refused(:skips_halt))
  expect stuck.rejected_lines() == [7, 8] and stuck.last_phase == :imbalance
  expect stuck.crosses().size == 1 and stuck.continuous_volume == 0
  expect run_from_mid_day(held + [go(:continuous)]).continuous_volume == 10
}

test "a halt allows the uncross only until trading resumes, and a rejected pre-open never does" {
  resumed = [go(:halt), go(:imbalance), go(:continuous), go(:imbalance), go(:uncross)]
  expect run_from_mid_day(resumed).rejected_lines() == [9]
  expect run_from_mid_day([go(:pre_open), go(:uncross)]).rejected_lines() == [5, 6]
}

test "held orders fill by price and then by arrival, with market orders first" {
  bids = [buy("low", 100, 1), buy("early", 101, 1), buy("late", 101, 1), buy("market", none, 1)]
  filled = each(1..4)
  cancels = ["market", "early", "late", "low"].map(id => Action.cancel(id, none))
  day = run_from_mid_day(bids + [sell("s", 100, filled), go(:continuous)] + cancels)
  expect day.continuous_volume == filled
  expect day.rejected_lines() == List.filled_by(filled, i => 11 + i)
}

test "a symbol may have more mid-day periods than uncrosses" {
  period = [buy("a", 100, 2), sell("b", 100, 2), go(:continuous), go(:imbalance)]
  day = run_from_mid_day(List.filled_by(4_000, i => period[i % 4]))
  expect day.rejected_lines() == [] and day.continuous_volume == 2_000
}

test "a replay agrees with the slow model, under the wider transitions" (
  seed: u64,
  collar: BasisPoints,
) {
  _ = checked_replay(Rules { ..wider_rules(), collar }, seed)
}

test "the mid-day moves change nothing for a symbol that never tries one" (seed: u64) {
  var rng = random.new(seed), market = Market {}, actions = List<Action>()
  for _ in 0..200 {
    action = random_action(edit rng)
    if action is :enter(to, _) and mid_day_moves.has(Move { from: market.phase, to }) { continue }
    _ = market.apply(standard_rules(), action)
    actions.push(action)
  }

  expect replay(wider_rules(), numbered(actions)) == run(actions)
}
