// Checks the uncross that a session recorded against the one that the rules choose.
import ./auction { Collar, Cross, Depth, Price }

// What the venue printed for an uncross. A session needn't give the volume.
pub data Print { price: Price, volume: Size? = none }

// The ways that a print can break the rules, in the order that they're checked.
pub type Fault =
  | outside_collar
  | less_volume
  | larger_imbalance
  | farther_from_reference
  | overfilled
  | underfilled

// `at` is the book at the printed price.
pub data Misprint { fault: Fault, at: Cross }

pub data Verdict { collar: Collar, chosen: Cross, misprint: Misprint? }

spec fn is_lawful(depth: Depth, collar: Collar, print: Print) -> Bool {
  auction.is_best(depth, collar, print.price)
    and if print.volume is some(volume) { volume == auction.volume_at(depth, print.price) }
}

// Whether `print` really has this fault, where `best` is a price that the rules allow.
spec fn has_fault(depth: Depth, collar: Collar, print: Print, best: Int, fault: Fault) -> Bool {
  volume = auction.volume_at(depth, print.price)
  match fault {
    :outside_collar => not auction.is_inside(collar, print.price)
    :less_volume => volume < auction.volume_at(depth, best)
    :larger_imbalance => volume == auction.volume_at(depth, best)
      and auction.imbalance_at(depth, print.price) > auction.imbalance_at(depth, best)
    :farther_from_reference => auction.is_no_worse(depth, print.price, best)
      and auction.distance(collar, print.price) > auction.distance(collar, best)
    :overfilled => print.volume is some(printed) and printed > volume
    :underfilled => print.volume is some(printed) and printed < volume
  }
}

// The order that NOTES.md gives. It's written out, so that reordering Fault's cases can't change
// it.
spec fn place_in_order(fault: Fault) -> Int {
  match fault {
    :outside_collar => 1
    :less_volume => 2
    :larger_imbalance => 3
    :farther_from_reference => 4
    :overfilled | :underfilled => 5
  }
}

pub fn judge(depth: Depth, collar: Collar, print: Print?) -> Verdict {
  claim result.collar == collar
  claim auction.is_best(depth, collar, result.chosen.price)
    and auction.is_true_of(depth, result.chosen)

  // A print is rejected exactly when it breaks a rule, and the rule that's named is one it breaks.
  claim if print is none { result.misprint is none }
  claim if print is some(printed) {
    (result.misprint is none) == is_lawful(depth, collar, printed)
  }

  claim if print is some(printed) and result.misprint is some(misprint) {
    has_fault(depth, collar, printed, result.chosen.price, misprint.fault)
  }

  // Of the rules that it breaks, the first is the one that's named.
  claim if print is some(printed) and result.misprint is some(misprint) {
    every other: Fault {
      if place_in_order(other) < place_in_order(misprint.fault) {
        not has_fault(depth, collar, printed, result.chosen.price, other)
      }
    }
  }

  // The figures that explain a rejection are the book's, at the printed price.
  claim if print is some(printed) and result.misprint is some(misprint) {
    misprint.at.price == printed.price and auction.is_true_of(depth, misprint.at)
  }

  // Nobody is told that they traded more than was bid, or more than was offered.
  claim if print is some(printed) and printed.volume is some(volume) and result.misprint is none {
    volume <= auction.demand_at(depth, printed.price)
      and volume <= auction.supply_at(depth, printed.price)
  }

  chosen = depth.uncross(collar)
  printed = print else return Verdict { collar, chosen, misprint: none }
  at = depth.cross_at(printed.price)
  fault = first_fault(collar, chosen, at, printed.volume)
  Verdict { collar, chosen, misprint: fault.map(found => Misprint { fault: found, at }) }
}

fn first_fault(collar: Collar, chosen: Cross, at: Cross, printed_volume: Size?) -> Fault? {
  (low, high) = collar.ends()
  if at.price < low or at.price > high { return :outside_collar }
  if at.volume() < chosen.volume() { return :less_volume }
  if at.imbalance() > chosen.imbalance() { return :larger_imbalance }
  if (at.price - collar.reference).abs() > (chosen.price - collar.reference).abs() {
    return :farther_from_reference
  }

  volume = try printed_volume
  if volume > at.volume() {
    :overfilled
  } else if volume < at.volume() {
    :underfilled
  } else {
    none
  }
}
