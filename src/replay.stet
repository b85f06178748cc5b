// Replays one symbol's messages under a set of rules. Nothing here uses a port, so the same
// messages and rules always give the same result.
part proofs/replay

import server/store
import ./auction { BasisPoints, Collar, Price, Quantity, Shares, max_messages }
import ./book { Book, Order }
import ./phases { Phase, Transitions }
import ./priority
import ./verdicts { Print, Verdict }

pub data Rules { transitions: Transitions, collar: BasisPoints }

// A cancel with no quantity is of the whole order. Only a message that enters the uncross has a
// print.
pub type Action =
  | set_reference(Price)
  | place(Order)
  | cancel(Text, Quantity?)
  | enter(Phase, Print?)

// `text` is the message as it was written, on that line of the session's file.
pub data Message { line: Size, text: Text, action: Action }

// Why a message was rejected and changed nothing. `skips_halt` is an uncross with no halt or
// pre-open since the symbol last traded continuously.
pub type Refusal = undeclared(Phase) | skips_halt | no_reference | duplicate_order | order_not_open

// Saved reports have this case under its first name.
pub Refusal is store.Row { skips_halt as "no_call" }

pub type Outcome = reference_set(Price) | moved | uncrossed(Verdict) | refused(Refusal)

// A message that the report shows, which is any but an accepted order or cancel. `from` and `to`
// are the symbol's state before and after it.
pub data Event { line: Size, text: Text, from: Phase, to: Phase, outcome: Outcome }

pub data Replayed { events: List<Event>, last_phase: Phase, continuous_volume: Shares }

pub fn Event.is_rejection(self) -> Bool {
  match @outcome {
    :reference_set(_) | :moved => false
    :uncrossed(verdict) => verdict.misprint is not none
    :refused(_) => true
  }
}

pub fn replay(rules: Rules, messages: [Message]) -> Replayed uses nothing {
  require messages.size <= max_messages
  claim is_replay(rules, messages, result)
  claim is_lawful_history(rules.transitions, result.events)
  claim result.last_phase == phase_after(result.events)
  claim halts_before_each_uncross(result.events)
  claim skipping_the_halt_needs_a_path(rules.transitions, result.events)
  claim every message in messages { is_shown_if_a_move(message, result.events) }
  claim every event in result.events { keeps_to_collar(rules, event) }

  var market = Market {}, events = List<Event>()
  spec var steps = List<Step>()
  for done, message in messages {
    invariant is_replay_so_far(rules, messages[..done], steps, market, events)
    invariant keeps_the_rules_so_far(rules, market, events)

    from = market.phase
    spec before = market
    found = market.apply(rules, message.action)
    spec steps = steps + [Step { message, before, outcome: found, after: market }]
    outcome = found else continue
    events.push(Event { line: message.line, text: message.text, from, to: market.phase, outcome })
  }

  replayed = Replayed {
    events,
    last_phase: market.phase,
    continuous_volume: market.continuous_volume,
  }

  prove is_reported(rules, messages, Run { steps }, replayed)
  replayed
}

type Market {
  phase: Phase = :pre_open,

  // Whether it has been in continuous trading since its last halt or pre-open.
  needs_halt: Bool = false,
  reference: Price? = none,
  book: Book = Book(),
  continuous_volume: Shares = 0,
}

// Returns none for an order or a cancel that's accepted.
fn Market.apply(edit self, rules: Rules, action: Action) -> Outcome? {
  proved require @book.arrivals < max_messages and is_covered(self)
  claim @book.arrivals <= old @book.arrivals + 1 and is_covered(self)
  claim is_step(rules, old self, action, result, self)
  claim if action is not :enter(_, _) { @phase == old @phase } else { result is not none }

  // No shares trade in an imbalance period, so only a cancel takes any out of the book.
  claim if @phase == :imbalance {
    @continuous_volume == old @continuous_volume
      and if action is not :cancel(_, _) {
        every side: book.Side {
          priority.shares(@book.orders(side)) >= priority.shares((old @book).orders(side))
        }
      }
  }

  // Once continuous trading resumes, no bid meets an ask.
  claim if @phase == :continuous and old @phase != :continuous { not @book.is_crossed() }

  match action {
    :set_reference(price) => {
      @reference = price
      :reference_set(price)
    }
    :place(order) => {
      if not @book.add(order) { return :refused(:duplicate_order) }
      @trade_if_continuous()
      none
    }
    :cancel(id, quantity) => if @book.cancel(id, quantity) {
      none
    } else {
      :refused(:order_not_open)
    }
    :enter(phase, print) => @enter(rules, phase, print)
  }
}

fn Market.enter(edit self, rules: Rules, phase: Phase, print: Print?) -> Outcome {
  proved require is_covered(self)
  claim @book.arrivals == old @book.arrivals and is_covered(self)
  claim is_step(rules, old self, :enter(phase, print), result, self)
  claim if @phase == :continuous and old @phase != :continuous { not @book.is_crossed() }

  if not rules.transitions.allows(@phase, phase) { return :refused(:undeclared(phase)) }
  if phase != :uncross {
    @phase = phase
    if phase != :imbalance { @needs_halt = phase == :continuous }
    @trade_if_continuous()
    return :moved
  }

  if @needs_halt { return :refused(:skips_halt) }
  reference = @reference else return :refused(:no_reference)
  verdict = verdicts.judge(@book.depth(), Collar { reference, width: rules.collar }, print)
  @book.execute(verdict.chosen.volume())
  @phase = :uncross
  :uncrossed(verdict)
}

fn Market.trade_if_continuous(edit self) {
  proved require is_covered(self)
  claim @book.arrivals == old @book.arrivals and is_covered(self)
  claim is_settled(old self, self)
  claim if @phase == :continuous { not @book.is_crossed() }

  if @phase == :continuous { @continuous_volume += @book.trade() }
}
