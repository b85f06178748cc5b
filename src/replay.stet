// Replays one symbol's messages under a set of rules. Nothing here uses a port, so the same
// messages and rules always give the same result.
import ./auction { BasisPoints, Collar, Price, Quantity, Shares, max_messages }
import ./book { Book, Order }
import ./phases { Phase, Transitions }
import ./priority
import ./verdicts { Print, Verdict }

pub data Rules { transitions: Transitions, collar: BasisPoints }

// A cancel with no quantity is of the whole order. Only a message that enters the uncross has a
// print.
pub type Action =
  | set_reference(Price)
  | place(Order)
  | cancel(Text, Quantity?)
  | enter(Phase, Print?)

// `text` is the message as it was written, on that line of the session's file.
pub data Message { line: Size, text: Text, action: Action }

// Why a message was rejected and changed nothing.
pub type Refusal = undeclared(Phase) | no_call | no_reference | duplicate_order | order_not_open

pub type Outcome = reference_set(Price) | moved | uncrossed(Verdict) | refused(Refusal)

// A message that the report shows, which is any but an accepted order or cancel. `from` and `to`
// are the symbol's state before and after it.
pub data Event { line: Size, text: Text, from: Phase, to: Phase, outcome: Outcome }

pub data Replayed { events: List<Event>, last_phase: Phase, continuous_volume: Shares }

pub fn Event.is_rejection(self) -> Bool {
  match @outcome {
    :reference_set(_) | :moved => false
    :uncrossed(verdict) => verdict.misprint is not none
    :refused(_) => true
  }
}

// The state that these events leave a symbol in.
spec fn phase_after(events: [Event]) -> Phase {
  if events.size == 0 { :pre_open } else { events[events.size - 1].to }
}

spec fn is_lawful_history(transitions: Transitions, events: [Event]) -> Bool {
  every i in 0..events.size {
    events[i].from == (if i == 0 { Phase.pre_open } else { events[i - 1].to })
      and (events[i].from == events[i].to or transitions.allows(events[i].from, events[i].to))
      and if events[i].outcome is :uncrossed(_) { events[i].to == :uncross }
  }
}

spec fn has_path_around_the_halt(transitions: Transitions) -> Bool {
  transitions.allows(:continuous, :imbalance) and transitions.allows(:imbalance, :uncross)
}

spec fn is_shown_if_a_move(message: Message, events: [Event]) -> Bool {
  if message.action is :enter(_, _) {
    any event in events { event.line == message.line and event.text == message.text }
  }
}

spec fn keeps_to_collar(rules: Rules, event: Event) -> Bool {
  if event.outcome is :uncrossed(verdict) {
    auction.is_inside(Collar { ..verdict.collar, width: rules.collar }, verdict.chosen.price)
  }
}

pub fn replay(rules: Rules, messages: [Message]) -> Replayed uses nothing {
  require messages.size <= max_messages
  claim is_replay(rules, messages, result)
  claim is_lawful_history(rules.transitions, result.events)
  claim result.last_phase == phase_after(result.events)
  claim every trading in 0..result.events.size {
    every later in trading..result.events.size {
      if result.events[trading].to == :continuous and result.events[later].to == :uncross {
        any between in trading..later { result.events[between].to is :halt | :pre_open }
      }
    }
  }

  // The sets that were accepted before mid-day periods were allowed never meet that rejection.
  claim if not has_path_around_the_halt(rules.transitions) {
    every event in result.events { event.outcome is not :refused(:no_call) }
  }

  // No move or uncross goes unreported, and none of the prices is outside the proposed collar.
  claim every message in messages { is_shown_if_a_move(message, result.events) }
  claim every event in result.events { keeps_to_collar(rules, event) }

  var market = Market {}, events = List<Event>()
  spec var steps = List<Step>()
  for done, message in messages {
    invariant is_run(rules, messages[..done], steps)
      and identical(market, market_after(steps))
      and events == events_of(steps)
    invariant is_lawful_history(rules.transitions, events) and market.phase == phase_after(events)
    invariant every event in events { keeps_to_collar(rules, event) }

    // A symbol needs a call for as long as it hasn't had one since it last traded continuously.
    invariant if market.phase == :uncross { not market.needs_call }
    invariant every trading in 0..events.size {
      if events[trading].to == :continuous and not market.needs_call {
        any between in trading..events.size { events[between].to is :halt | :pre_open }
      }
    }

    invariant every trading in 0..events.size {
      every later in trading..events.size {
        if events[trading].to == :continuous and events[later].to == :uncross {
          any between in trading..later { events[between].to is :halt | :pre_open }
        }
      }
    }

    invariant if not has_path_around_the_halt(rules.transitions) {
      (every event in events { event.outcome is not :refused(:no_call) })
        and if market.needs_call {
          market.phase == :continuous
            or (market.phase == :imbalance and rules.transitions.allows(:continuous, :imbalance))
        }
    }

    // A message brings at most one order, which bounds the book and every sum of shares.
    invariant market.book.arrivals <= done and is_covered(market)

    from = market.phase
    spec before = market
    found = market.apply(rules, message.action)
    spec steps = steps + [Step { message, before, outcome: found, after: market }]
    outcome = found else continue
    events.push(Event { line: message.line, text: message.text, from, to: market.phase, outcome })
  }

  replayed = Replayed {
    events,
    last_phase: market.phase,
    continuous_volume: market.continuous_volume,
  }

  prove is_reported(rules, messages, Run { steps }, replayed)
  replayed
}

type Market {
  phase: Phase = :pre_open,

  // Whether it has been in continuous trading since its last call, which is a halt or a pre-open.
  needs_call: Bool = false,
  reference: Price? = none,
  book: Book = Book(),
  continuous_volume: Shares = 0,
}

// Returns none for an order or a cancel that's accepted.
fn Market.apply(edit self, rules: Rules, action: Action) -> Outcome? {
  proved require @book.arrivals < max_messages and is_covered(self)
  claim @book.arrivals <= old @book.arrivals + 1 and is_covered(self)
  claim is_step(rules, old self, action, result, self)
  claim if action is not :enter(_, _) { @phase == old @phase } else { result is not none }

  // No shares trade in an imbalance period, so only a cancel takes any out of the book.
  claim if @phase == :imbalance {
    @continuous_volume == old @continuous_volume
      and if action is not :cancel(_, _) {
        every side: book.Side {
          priority.shares(@book.orders(side)) >= priority.shares((old @book).orders(side))
        }
      }
  }

  // Once continuous trading resumes, no bid meets an ask.
  claim if @phase == :continuous and old @phase != :continuous { not is_crossed(@book) }

  match action {
    :set_reference(price) => {
      @reference = price
      :reference_set(price)
    }
    :place(order) => {
      if not @book.add(order) { return :refused(:duplicate_order) }
      @trade_if_continuous()
      none
    }
    :cancel(id, quantity) => if @book.cancel(id, quantity) {
      none
    } else {
      :refused(:order_not_open)
    }
    :enter(phase, print) => @enter(rules, phase, print)
  }
}

fn Market.enter(edit self, rules: Rules, phase: Phase, print: Print?) -> Outcome {
  proved require is_covered(self)
  claim @book.arrivals == old @book.arrivals and is_covered(self)
  claim is_step(rules, old self, :enter(phase, print), result, self)
  claim if @phase == :continuous and old @phase != :continuous { not is_crossed(@book) }

  if not rules.transitions.allows(@phase, phase) { return :refused(:undeclared(phase)) }
  if phase != :uncross {
    @phase = phase
    if phase != :imbalance { @needs_call = phase == :continuous }
    @trade_if_continuous()
    return :moved
  }

  if @needs_call { return :refused(:no_call) }
  reference = @reference else return :refused(:no_reference)
  verdict = verdicts.judge(@book.depth(), Collar { reference, width: rules.collar }, print)
  @book.execute(verdict.chosen.volume())
  @phase = :uncross
  :uncrossed(verdict)
}

fn Market.trade_if_continuous(edit self) {
  proved require is_covered(self)
  claim @book.arrivals == old @book.arrivals and is_covered(self)
  claim is_settled(old self, self)
  claim if @phase == :continuous { not is_crossed(@book) }

  if @phase == :continuous { @continuous_volume += @book.trade() }
}

spec fn is_crossed(open: Book) -> Bool {
  any bid in open.orders(:buy) {
    any ask in open.orders(:sell) { bid.interest.limit >= ask.interest.limit }
  }
}

// Whether the orders that have arrived could account for all that has traded and is still bid.
// That's why the volume can't overflow.
spec fn is_covered(market: Market) -> Bool {
  market.continuous_volume + market.book.shares_bid() <= market.book.arrivals * auction.max_quantity
}

// ## What a replay has to do

spec data Step { message: Message, before: Market, outcome: Outcome?, after: Market }
spec data Run { steps: List<Step> }

// Each message takes one step that the rules allow, and `replayed` says what those steps did.
pub spec fn is_replay(rules: Rules, messages: [Message], replayed: Replayed) -> Bool {
  any run: Run { is_reported(rules, messages, run, replayed) }
}

spec fn is_reported(rules: Rules, messages: [Message], run: Run, replayed: Replayed) -> Bool {
  is_run(rules, messages, run.steps)
    and replayed.events == events_of(run.steps)
    and replayed.last_phase == market_after(run.steps).phase
    and replayed.continuous_volume == market_after(run.steps).continuous_volume
}

spec fn is_run(rules: Rules, messages: [Message], steps: [Step]) -> Bool {
  steps.size == messages.size and every i, step in steps {
    step.message == messages[i]
      and identical(step.before, market_after(steps[..i]))
      and is_step(rules, step.before, step.message.action, step.outcome, step.after)
  }
}

spec fn market_after(steps: [Step]) -> Market {
  if steps.size == 0 {
    Market {
      phase: :pre_open,
      needs_call: false,
      reference: none,
      book: Book(),
      continuous_volume: 0,
    }
  } else {
    steps[steps.size - 1].after
  }
}

spec fn events_of(steps: [Step]) -> [Event] {
  Step { message, before, outcome, after } = steps.last() else return []
  earlier = events_of(steps[..steps.size - 1])
  shown = outcome else return earlier
  earlier + [
    Event {
      line: message.line,
      text: message.text,
      from: before.phase,
      to: after.phase,
      outcome: shown,
    },
  ]
}

// ## What each message has to do

spec fn refusal_of(rules: Rules, market: Market, action: Action) -> Refusal? {
  match action {
    :place(order) if market.book.is_open(order.id) => :duplicate_order
    :cancel(id, _) if not market.book.is_open(id) => :order_not_open
    :enter(phase, _) if not rules.transitions.allows(market.phase, phase) => :undeclared(phase)
    :enter(:uncross, _) if market.needs_call => :no_call
    :enter(:uncross, _) if market.reference is none => :no_reference
    else => none
  }
}

// Whether the rules let `action` take a symbol from `before` to `after`, with this outcome.
spec fn is_step(
  rules: Rules,
  before: Market,
  action: Action,
  outcome: Outcome?,
  after: Market,
) -> Bool {
  if refusal_of(rules, before, action) is some(refusal) {
    return outcome == Outcome.refused(refusal) and identical(after, before)
  }

  match action {
    :set_reference(price) => outcome == Outcome.reference_set(price)
      and identical(after, Market { ..before, reference: price })
    :place(order) => outcome is none and any added: Book {
      book.is_added(before.book, added, order)
        and is_settled(Market { ..before, book: added }, after)
    }
    :cancel(id, quantity) => outcome is none
      and book.is_canceled(before.book, after.book, id, quantity)
      and identical(after, Market { ..before, book: after.book })
    :enter(:uncross, print) => outcome is some(:uncrossed(verdict))
      and before.reference is some(reference)
      and verdicts.is_right(
        before.book.open_interest(),
        Collar { reference, width: rules.collar },
        print,
        verdict,
      )
      and book.is_executed(
        before.book,
        after.book,
        verdict.chosen.price,
        auction.volume_at(before.book.open_interest(), verdict.chosen.price),
      )
      and identical(after, Market { ..before, phase: :uncross, book: after.book })
    :enter(phase, _) => {
      needs_call = phase == :continuous or (phase == :imbalance and before.needs_call)
      outcome is some(:moved) and is_settled(Market { ..before, phase, needs_call }, after)
    }
  }
}

// In continuous trading, all that can match does so. In any other state, nothing does.
spec fn is_settled(before: Market, after: Market) -> Bool {
  if before.phase != :continuous { return identical(after, before) }
  after.phase == before.phase
    and after.needs_call == before.needs_call
    and after.reference == before.reference
    and book.is_traded(before.book, after.book, after.continuous_volume - before.continuous_volume)
}

// ## What the mid-day transitions leave alone

spec fn is_mid_day_move(from: Phase, to: Phase) -> Bool {
  (from, to) is (:continuous, :imbalance) | (:imbalance, :continuous)
}

// Adding either of them makes no difference to what a message may do, unless it tries one.
pub proof fn mid_day_moves_change_nothing_else(
  rules: Rules,
  wider: Rules,
  messages: [Message],
  run: Run,
  replayed: Replayed,
) {
  require wider.collar == rules.collar
  require every from: Phase {
    every to: Phase {
      is_mid_day_move(from, to)
        or wider.transitions.allows(from, to) == rules.transitions.allows(from, to)
    }
  }

  require every step in run.steps {
    if step.message.action is :enter(to, _) { not is_mid_day_move(step.before.phase, to) }
  }

  claim is_reported(wider, messages, run, replayed) == is_reported(rules, messages, run, replayed)
}
