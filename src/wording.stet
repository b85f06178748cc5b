// Puts a replay's events into words.
import ./auction { Cross, Price }
import ./replay { Event, Refusal }
import ./ticks { Tick }
import ./verdicts { Fault, Misprint, Verdict }

// The rule that a message broke, and how it broke it.
pub data Rejection { rule: Text, detail: Text }

// Returns none if the message broke no rule.
pub fn rejection_in(event: Event, tick: Tick) -> Rejection? {
  claim (result is not none) == event.is_rejection()

  match event.outcome {
    :reference_set(_) | :moved => none
    :refused(refusal) => Rejection {
      rule: refusal_rule(refusal),
      detail: refusal_detail(event, refusal),
    }
    :uncrossed(verdict) => {
      misprint = try verdict.misprint
      Rejection {
        rule: fault_rule(misprint.fault),
        detail: misprint_detail(verdict, misprint, tick),
      }
    }
  }
}

// The rule of `rejection_in`, without the cost of wording how it was broken.
pub fn rule_broken_by(event: Event) -> Literal? {
  match event.outcome {
    :reference_set(_) | :moved => none
    :refused(refusal) => refusal_rule(refusal)
    :uncrossed(verdict) => fault_rule((try verdict.misprint).fault)
  }
}

table refusal_rule(refusal: Refusal) -> Literal {
  :undeclared(_)   => "Only declared transitions are allowed"
  :skips_halt      => "Continuous trading needs a halt or a pre-open before an uncross"
  :no_reference    => "An uncross needs a reference price"
  :duplicate_order => "Open orders have different ids"
  :order_not_open  => "Only an open order can be canceled"
}

table fault_rule(fault: Fault) -> Literal {
  :outside_collar         => "The price is inside the collar"
  :less_volume            => "The price matches the most volume"
  :larger_imbalance       => "A tie goes to the smaller imbalance"
  :farther_from_reference => "A further tie goes to the price nearest the reference"
  :overfilled             => "The volume is no more than either side's quantity"
  :underfilled            => "All that can match at the price is matched"
}

fn refusal_detail(event: Event, refusal: Refusal) -> Text {
  match refusal {
    :undeclared(to) => "There's no transition from {event.from.title} to {to.title}."
    :skips_halt =>
      "This imbalance period interrupted continuous trading, with no halt or pre-open since."
    :no_reference => "No reference price has been set, so there's no collar."
    :duplicate_order => "An order with this id is still open."
    :order_not_open =>
      "The order was never placed, or has filled, expired or been canceled in this replay."
  }
}

fn misprint_detail(verdict: Verdict, misprint: Misprint, tick: Tick) -> Text {
  (at, chosen) = (misprint.at, verdict.chosen)
  (printed, best) = (ticks.price_text(at.price, tick), ticks.price_text(chosen.price, tick))
  match misprint.fault {
    :outside_collar => "{printed} is outside {collar_text(verdict, tick)}. The rules choose {best}."
    :less_volume => "{printed} matches {at.volume()}, and {best} matches {chosen.volume()}."
    :larger_imbalance =>
      "{printed} leaves an imbalance of {at.imbalance()}, and {best} leaves {chosen.imbalance()}."
    :farther_from_reference =>
      "{best} is nearer than {printed} to {ticks.price_text(verdict.collar.reference, tick)}."
    :overfilled | :underfilled =>
      "At {printed}, {at.demand} would buy and {at.supply} would sell, so {at.volume()} match."
  }
}

fn collar_text(verdict: Verdict, tick: Tick) -> Text {
  (low, high) = verdict.collar.ends()
  "the collar of {ticks.price_text(low, tick)} to {ticks.price_text(high, tick)}"
}

pub fn cross_text(cross: Cross, tick: Tick) -> Text {
  "{cross.volume()} at {ticks.price_text(cross.price, tick)}"
}

pub fn states_text(event: Event) -> Text {
  if event.from == event.to { event.to.title } else { "{event.from.title} → {event.to.title}" }
}

pub fn prices_text(event: Event, tick: Tick) -> Text {
  match event.outcome {
    :moved | :refused(_) => ""
    :reference_set(price) => "The reference is {ticks.price_text(price, tick)}."
    :uncrossed(verdict) => {
      (chosen, collar) = (verdict.chosen, collar_text(verdict, tick))
      "{cross_text(chosen, tick)} in {collar}, where {chosen.demand} would buy and {chosen.supply} would sell."
    }
  }
}
