// Checks the uncross that a session recorded against the one that the rules choose.
import ./auction { Collar, Cross, Depth, Price, Shares }

// What the venue printed for an uncross. A session needn't give the volume. A print with no price
// says that nothing traded.
pub data Print { price: Price?, volume: Shares? = none } where price is not none or volume == 0

// The ways that a print can break the rules, in the order that they're checked.
pub type Fault =
  | outside_collar
  | less_volume
  | larger_imbalance
  | farther_from_reference
  | overfilled
  | underfilled

// `at` is the book at the printed price, or at the chosen one if the print has none.
pub data Misprint { fault: Fault, at: Cross }

pub data Verdict { collar: Collar, chosen: Cross, misprint: Misprint? }

spec fn is_lawful(depth: Depth, collar: Collar, print: Print) -> Bool {
  price = print.price else return nothing_matches(depth, collar)
  auction.is_best(depth, collar, price)
    and if print.volume is some(volume) { volume == auction.volume_at(depth, price) }
}

spec fn nothing_matches(depth: Depth, collar: Collar) -> Bool {
  every price: Int {
    if auction.is_inside(collar, price) { auction.volume_at(depth, price) == 0 }
  }
}

// Whether `print` really has this fault, where `best` is a price that the rules allow.
spec fn has_fault(depth: Depth, collar: Collar, print: Print, best: Int, fault: Fault) -> Bool {
  price = print.price else return fault == :underfilled and auction.volume_at(depth, best) > 0
  volume = auction.volume_at(depth, price)
  match fault {
    :outside_collar => not auction.is_inside(collar, price)
    :less_volume => volume < auction.volume_at(depth, best)
    :larger_imbalance => volume == auction.volume_at(depth, best)
      and auction.imbalance_at(depth, price) > auction.imbalance_at(depth, best)
    :farther_from_reference => auction.is_no_worse(depth, price, best)
      and auction.distance(collar, price) > auction.distance(collar, best)
    :overfilled => print.volume is some(printed) and printed > volume
    :underfilled => print.volume is some(printed) and printed < volume
  }
}

// The order that NOTES.md gives. It's written out, so that reordering Fault's cases can't change
// it.
spec fn place_in_order(fault: Fault) -> Int {
  match fault {
    :outside_collar => 1
    :less_volume => 2
    :larger_imbalance => 3
    :farther_from_reference => 4
    :overfilled | :underfilled => 5
  }
}

// A print is rejected exactly when it breaks a rule, and for the first one that it breaks. The
// figures that explain the rejection are the book's, at the printed price or else at `best`.
spec fn is_judged(depth: Depth, collar: Collar, print: Print, best: Int, found: Misprint?) -> Bool {
  misprint = found else return is_lawful(depth, collar, print)
  not is_lawful(depth, collar, print)
    and has_fault(depth, collar, print, best, misprint.fault)
    and misprint.at.price == (print.price else best)
    and auction.is_true_of(depth, misprint.at)
    and every other: Fault {
      if place_in_order(other) < place_in_order(misprint.fault) {
        not has_fault(depth, collar, print, best, other)
      }
    }
}

// Whether this is the verdict that the rules give.
pub spec fn is_right(depth: Depth, collar: Collar, print: Print?, verdict: Verdict) -> Bool {
  verdict.collar == collar
    and auction.is_best(depth, collar, verdict.chosen.price)
    and auction.is_true_of(depth, verdict.chosen)
    and match print {
      none => verdict.misprint is none
      some(printed) => is_judged(depth, collar, printed, verdict.chosen.price, verdict.misprint)
    }
}

pub fn judge(depth: Depth, collar: Collar, print: Print?) -> Verdict {
  claim is_right(depth, collar, print, result)

  // Nobody is told that they traded more than was bid, or more than was offered.
  claim if print is some(printed) and printed.volume is some(volume) and result.misprint is none {
    price = printed.price else result.chosen.price
    volume <= auction.demand_at(depth, price) and volume <= auction.supply_at(depth, price)
  }

  // "Nothing traded" is accepted exactly when no price in the collar matches any shares.
  claim if print is some(printed) and printed.price is none {
    (result.misprint is none) == nothing_matches(depth, collar)
  }

  chosen = depth.uncross(collar)
  printed = print else return Verdict { collar, chosen, misprint: none }

  // To say that nothing traded is to print 0 at whichever price the rules choose.
  at = depth.cross_at(printed.price else chosen.price)
  fault = first_fault(collar, chosen, at, printed.volume)
  Verdict { collar, chosen, misprint: fault.map(found => Misprint { fault: found, at }) }
}

fn first_fault(collar: Collar, chosen: Cross, at: Cross, printed_volume: Shares?) -> Fault? {
  (low, high) = collar.ends()
  if at.price < low or at.price > high { return :outside_collar }
  if at.volume() < chosen.volume() { return :less_volume }
  if at.imbalance() > chosen.imbalance() { return :larger_imbalance }
  if (at.price - collar.reference).abs() > (chosen.price - collar.reference).abs() {
    return :farther_from_reference
  }

  volume = try printed_volume
  if volume > at.volume() {
    :overfilled
  } else if volume < at.volume() {
    :underfilled
  } else {
    none
  }
}
