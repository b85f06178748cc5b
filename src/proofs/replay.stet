// The terms of the claims in replay.stet. These are only for the proofs, and the code never calls
// them.
part of replay

// ## What the events have to show

// The state that these events leave a symbol in.
spec fn phase_after(events: [Event]) -> Phase {
  if events.size == 0 { :pre_open } else { events[events.size - 1].to }
}

// Each event begins where the last one ended, and moves only along a declared transition.
spec fn is_lawful_history(transitions: Transitions, events: [Event]) -> Bool {
  every i in 0..events.size {
    events[i].from == (if i == 0 { Phase.pre_open } else { events[i - 1].to })
      and (events[i].from == events[i].to or transitions.allows(events[i].from, events[i].to))
      and if events[i].outcome is :uncrossed(_) { events[i].to == :uncross }
  }
}

// No move or uncross goes unreported.
spec fn is_shown_if_a_move(message: Message, events: [Event]) -> Bool {
  if message.action is :enter(_, _) {
    any event in events { event.line == message.line and event.text == message.text }
  }
}

spec fn keeps_to_collar(rules: Rules, event: Event) -> Bool {
  if event.outcome is :uncrossed(verdict) {
    auction.is_inside(Collar { ..verdict.collar, width: rules.collar }, verdict.chosen.price)
  }
}

// Continuous trading never reaches an uncross without a halt or a pre-open in between.
spec fn halts_before_each_uncross(events: [Event]) -> Bool {
  every trading in 0..events.size {
    every later in trading..events.size {
      if events[trading].to == :continuous and events[later].to == :uncross {
        has_halt_or_pre_open(events, trading, later)
      }
    }
  }
}

spec fn has_halt_or_pre_open(events: [Event], from: Int, until: Int) -> Bool {
  require 0 <= from and until <= events.size

  any between in from..until { events[between].to is :halt | :pre_open }
}

// An uncross is rejected for skipping the halt only if the transitions have a path around it.
spec fn skipping_the_halt_needs_a_path(transitions: Transitions, events: [Event]) -> Bool {
  if not has_path_around_the_halt(transitions) {
    every event in events { event.outcome is not :refused(:skips_halt) }
  }
}

spec fn has_path_around_the_halt(transitions: Transitions) -> Bool {
  transitions.allows(:continuous, :imbalance) and transitions.allows(:imbalance, :uncross)
}

// ## What holds after each message

spec fn is_replay_so_far(
  rules: Rules,
  done: [Message],
  steps: [Step],
  market: Market,
  events: [Event],
) -> Bool {
  // A message brings at most one order, which bounds the book and every sum of shares.
  is_bounded = market.book.arrivals <= done.size and is_covered(market)
  is_run(rules, done, steps)
    and identical(market, market_after(steps))
    and events == events_of(steps)
    and is_bounded
}

// Whether the orders that have arrived could account for all that has traded and is still bid.
// That's why the volume can't overflow.
spec fn is_covered(market: Market) -> Bool {
  market.continuous_volume + market.book.shares_bid() <= market.book.arrivals * auction.max_quantity
}

spec fn keeps_the_rules_so_far(rules: Rules, market: Market, events: [Event]) -> Bool {
  is_lawful_history(rules.transitions, events)
    and market.phase == phase_after(events)
    and halts_before_each_uncross(events)
    and skipping_the_halt_needs_a_path(rules.transitions, events)
    and tracks_the_halt(rules.transitions, market, events)
    and every event in events { keeps_to_collar(rules, event) }
}

// A symbol needs a halt or a pre-open for as long as it hasn't had one since it last traded
// continuously.
spec fn tracks_the_halt(transitions: Transitions, market: Market, events: [Event]) -> Bool {
  if market.needs_halt {
    market.phase == :continuous
      or (market.phase == :imbalance and transitions.allows(:continuous, :imbalance))
  } else {
    every trading in 0..events.size {
      if events[trading].to == :continuous { has_halt_or_pre_open(events, trading, events.size) }
    }
  }
}

// ## What a replay has to do

spec data Step { message: Message, before: Market, outcome: Outcome?, after: Market }
spec data Run { steps: List<Step> }

// Each message takes one step that the rules allow, and `replayed` says what those steps did.
pub spec fn is_replay(rules: Rules, messages: [Message], replayed: Replayed) -> Bool {
  any run: Run { is_reported(rules, messages, run, replayed) }
}

spec fn is_reported(rules: Rules, messages: [Message], run: Run, replayed: Replayed) -> Bool {
  is_run(rules, messages, run.steps)
    and replayed.events == events_of(run.steps)
    and replayed.last_phase == market_after(run.steps).phase
    and replayed.continuous_volume == market_after(run.steps).continuous_volume
}

spec fn is_run(rules: Rules, messages: [Message], steps: [Step]) -> Bool {
  steps.size == messages.size and every i, step in steps {
    step.message == messages[i]
      and identical(step.before, market_after(steps[..i]))
      and is_step(rules, step.before, step.message.action, step.outcome, step.after)
  }
}

spec fn market_after(steps: [Step]) -> Market {
  if steps.size == 0 {
    Market {
      phase: :pre_open,
      needs_halt: false,
      reference: none,
      book: Book(),
      continuous_volume: 0,
    }
  } else {
    steps[steps.size - 1].after
  }
}

spec fn events_of(steps: [Step]) -> [Event] {
  Step { message, before, outcome, after } = steps.last() else return []
  earlier = events_of(steps[..steps.size - 1])
  shown = outcome else return earlier
  earlier + [
    Event {
      line: message.line,
      text: message.text,
      from: before.phase,
      to: after.phase,
      outcome: shown,
    },
  ]
}

// ## What each message has to do

spec fn refusal_of(rules: Rules, market: Market, action: Action) -> Refusal? {
  match action {
    :place(order) if market.book.is_open(order.id) => :duplicate_order
    :cancel(id, _) if not market.book.is_open(id) => :order_not_open
    :enter(phase, _) if not rules.transitions.allows(market.phase, phase) => :undeclared(phase)
    :enter(:uncross, _) if market.needs_halt => :skips_halt
    :enter(:uncross, _) if market.reference is none => :no_reference
    else => none
  }
}

// Whether the rules let `action` take a symbol from `before` to `after`, with this outcome.
spec fn is_step(
  rules: Rules,
  before: Market,
  action: Action,
  outcome: Outcome?,
  after: Market,
) -> Bool {
  if refusal_of(rules, before, action) is some(refusal) {
    return outcome == Outcome.refused(refusal) and identical(after, before)
  }

  match action {
    :set_reference(price) => outcome == Outcome.reference_set(price)
      and identical(after, Market { ..before, reference: price })
    :place(order) => outcome is none and any added: Book {
      book.is_added(before.book, added, order)
        and is_settled(Market { ..before, book: added }, after)
    }
    :cancel(id, quantity) => outcome is none
      and book.is_canceled(before.book, after.book, id, quantity)
      and identical(after, Market { ..before, book: after.book })
    :enter(:uncross, print) => outcome is some(:uncrossed(verdict))
      and before.reference is some(reference)
      and verdicts.is_right(
        before.book.open_interest(),
        Collar { reference, width: rules.collar },
        print,
        verdict,
      )
      and book.is_executed(
        before.book,
        after.book,
        verdict.chosen.price,
        auction.volume_at(before.book.open_interest(), verdict.chosen.price),
      )
      and identical(after, Market { ..before, phase: :uncross, book: after.book })
    :enter(phase, _) => {
      needs_halt = phase == :continuous or (phase == :imbalance and before.needs_halt)
      outcome is some(:moved) and is_settled(Market { ..before, phase, needs_halt }, after)
    }
  }
}

// In continuous trading, all that can match does so. In any other state, nothing does.
spec fn is_settled(before: Market, after: Market) -> Bool {
  if before.phase != :continuous { return identical(after, before) }
  after.phase == before.phase
    and after.needs_halt == before.needs_halt
    and after.reference == before.reference
    and book.is_traded(before.book, after.book, after.continuous_volume - before.continuous_volume)
}

// ## What the mid-day transitions leave alone

spec fn is_mid_day_move(from: Phase, to: Phase) -> Bool {
  (from, to) is (:continuous, :imbalance) | (:imbalance, :continuous)
}

// Adding either of them makes no difference to what a message may do, unless it tries one.
pub proof fn mid_day_moves_change_nothing_else(
  rules: Rules,
  wider: Rules,
  messages: [Message],
  run: Run,
  replayed: Replayed,
) {
  require wider.collar == rules.collar
  require every from: Phase {
    every to: Phase {
      is_mid_day_move(from, to)
        or wider.transitions.allows(from, to) == rules.transitions.allows(from, to)
    }
  }

  require every step in run.steps {
    if step.message.action is :enter(to, _) { not is_mid_day_move(step.before.phase, to) }
  }

  claim is_reported(wider, messages, run, replayed) == is_reported(rules, messages, run, replayed)
}
