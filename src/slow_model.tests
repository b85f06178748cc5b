// A slow and obvious replay, written from SPEC.md and NOTES.md. It shares the real one's types, and
// calls none of its functions. It keeps orders in one list, and tries every price.
import ./auction { BasisPoints, Collar, Cross, Price }
import ./book { Side }
import ./phases { Move, Phase }
import ./replay { Action, Outcome }
import ./verdicts { Fault, Misprint, Print, Verdict }

// Every price in a session for the model is at most half of this, so no collar goes past it.
const highest_price = 60

data Open { id: Text, side: Side, limit: Int?, left: Int }

pub data Model {
  moves: List<Move>,
  collar: BasisPoints,
  phase: Phase = :pre_open,
  earlier_phases: List<Phase> = [],
  reference: Price? = none,
  orders: List<Open> = [],
  continuous_volume: Int = 0,
}

// Returns what the report says of the message, which is nothing for an accepted order or cancel.
pub fn Model.apply(edit self, action: Action) -> Outcome? {
  var outcome: Outcome? = none
  match action {
    :set_reference(price) => {
      @reference = price
      outcome = :reference_set(price)
    }
    :cancel(id, quantity) => {
      at = @orders.find_where(open => open.id == id) else return :refused(:order_not_open)
      @orders[at].left -= quantity else @orders[at].left
      @orders.retain(open => open.left > 0)
    }
    :place(order) => {
      if @orders.any(open => open.id == order.id) { return :refused(:duplicate_order) }
      @orders.push(Open {
        id: order.id,
        side: order.side,
        limit: order.limit,
        left: order.quantity,
      })
    }
    :enter(phase, print) => {
      if not @moves.has(Move { from: @phase, to: phase }) { return :refused(:undeclared(phase)) }
      outcome = :moved
      if phase == :uncross {
        if @would_skip_the_halt() { return :refused(:skips_halt) }
        reference = @reference else return :refused(:no_reference)
        outcome = :uncrossed(@uncross(reference, print))
      }

      @earlier_phases.push(@phase)
      @phase = phase
    }
  }

  if @phase == :continuous { @trade() }
  outcome
}

// Looks back for continuous trading that no halt or pre-open has followed.
fn Model.would_skip_the_halt(self) -> Bool {
  path = @earlier_phases + [@phase]
  traded = path.find_last_where(phase => phase == :continuous) else return false
  not path[traded..].has(:halt) and not path[traded..].has(:pre_open)
}

fn Open.trades_at(self, price: Int) -> Bool {
  limit = @limit else return true
  if @side == :buy { price <= limit } else { price >= limit }
}

fn Model.quantity_at(self, side: Side, price: Int) -> Int {
  @orders.sum(open => if open.side == side and open.trades_at(price) { open.left } else { 0 })
}

fn Model.cross_at(self, price: Price) -> Cross {
  Cross { price, demand: @quantity_at(:buy, price), supply: @quantity_at(:sell, price) }
}

// How well a price in the collar does. Less is better, and an earlier field counts for more.
data Score { lost_volume: Int, imbalance: Int, distance: Int }
Score is Ordered

// Returns none for a price outside the collar.
fn Model.score(self, reference: Price, price: Price) -> Score? {
  distance = (price - reference).abs()
  if distance * 10_000 > reference * @collar { return none }
  (bought, sold) = (@quantity_at(:buy, price), @quantity_at(:sell, price))
  Score { lost_volume: -min(bought, sold), imbalance: (bought - sold).abs(), distance }
}

fn Model.uncross(edit self, reference: Price, print: Print?) -> Verdict {
  var ranked = List<(Score, Price)>()
  for price in 1..=highest_price { ranked.push((@score(reference, price) else continue, price)) }

  ranked.sort()
  (best, price) = ranked[0]

  // SPEC.md has no fourth tie-break, and never needs one.
  expect ranked.count(((score, _)) => score == best) == 1

  var misprint: Misprint? = none
  if print is some(printed) and @fault_in(printed, reference, best) is some(fault) {
    misprint = Misprint { fault, at: @cross_at(printed.price else price) }
  }

  chosen = @cross_at(price)
  for _ in 0..-best.lost_volume { expect @match_one_share(price) }
  Verdict { collar: Collar { reference, width: @collar }, chosen, misprint }
}

fn Model.fault_in(self, print: Print, reference: Price, best: Score) -> Fault? {
  price = print.price else return if best.lost_volume < 0 { :underfilled } else { none }
  score = @score(reference, price) else return :outside_collar
  if score.lost_volume != best.lost_volume { return :less_volume }
  if score.imbalance != best.imbalance { return :larger_imbalance }
  if score.distance != best.distance { return :farther_from_reference }

  match ((try print.volume) + best.lost_volume).sign() {
    1 => :overfilled
    -1 => :underfilled
    else => none
  }
}

fn Model.trade(edit self) {
  for price in 1..=highest_price {
    while @quantity_at(:buy, price) > 0 and @quantity_at(:sell, price) > 0 {
      // The best bid and the best ask trade at any price that a worse pair does.
      expect @match_one_share(price)
      @continuous_volume += 1
    }
  }

  @orders.retain(open => open.limit is not none)
}

// Returns false if the first order on either side wouldn't trade at `price`.
fn Model.match_one_share(edit self, price: Int) -> Bool {
  for side in Side.all {
    // Of those that tie, the earliest is found.
    first = @orders.find_min_by(open => {
      by_price = open.limit.map(limit => if side == :buy { -limit } else { limit })
      (open.side != side, by_price is not none, by_price else 0)
    }) else return false

    if @orders[first].side != side or not @orders[first].trades_at(price) { return false }
    @orders[first].left -= 1
    @orders.retain(open => open.left > 0)
  }

  true
}
