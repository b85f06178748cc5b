// The states of a symbol's session, and the transitions that a set of rules declares between them.

import server/store

pub table Phase | title: Str {
  pre_open      | "pre-open"
  halt          | "halt"
  imbalance     | "imbalance"
  uncross       | "uncross"
  continuous    | "continuous"
}

pub data Move { from: Phase, to: Phase }

// Only `Transitions.of` makes one, so no set of rules has a shortcut.
pub type Transitions { pub readonly moves: List<Move> }
  claim not has_shortcut(@moves)

pub Transitions is store.Row

// Why a proposed set of transitions can't be used.
pub type BadTransitions = unreadable | to_itself | shortcut

// Whether these would take continuous trading straight to the uncross, or through an imbalance
// period that no halt or pre-open leads to. If one does, `imbalance>uncross` has a proper use, and
// it's the replay that rejects the other.
fn has_shortcut(moves: [Move]) -> Bool {
  moves.has(Move { from: :continuous, to: :uncross })
    or (moves.has(Move { from: :continuous, to: :imbalance })
      and moves.has(Move { from: :imbalance, to: :uncross })
      and not moves.has(Move { from: :pre_open, to: :imbalance })
      and not moves.has(Move { from: :halt, to: :imbalance }))
}

pub fn Transitions.of(take moves: List<Move>) -> Transitions {
  claim if succeeds { result.moves == old moves }

  if moves.any(move => move.from == move.to) { fail BadTransitions.to_itself }
  if has_shortcut(moves) { fail BadTransitions.shortcut }
  Transitions { moves }
}

// Reads a list such as "continuous>halt halt>uncross".
pub fn Transitions.parse(text: Str) -> Transitions {
  var moves = List<Move>()
  for word in text.words() {
    moves.push_unique(parse_move(word) else fail BadTransitions.unreadable)
  }

  if moves.is_empty() { fail BadTransitions.unreadable }
  Transitions.of(moves)
}

fn parse_move(word: Str) -> Move? {
  (from, to) = word.cut('>')
  Move { from: try Phase.from_name(from), to: try Phase.from_name(try to) }
}

// What a review uses unless its reviewer proposes others.
pub const standard_transitions = """
  pre_open>imbalance pre_open>uncross pre_open>halt
  halt>imbalance halt>uncross halt>pre_open
  imbalance>uncross imbalance>halt
  uncross>continuous uncross>halt
  continuous>halt continuous>pre_open
  """

pub fn Transitions.allows(self, from: Phase, to: Phase) -> Bool { @moves.has(Move { from, to }) }

pub fn Transitions.missing_from(self, other: Transitions) -> List<Move> {
  @moves.filter(move => not other.moves.has(move))
}

// Unlike `==`, this ignores the order that they were listed in.
pub fn Transitions.has_same_moves(self, other: Transitions) -> Bool {
  @missing_from(other).is_empty() and other.missing_from(self).is_empty()
}

pub fn Move.text(self) -> Text { "{@from.name}>{@to.name}" }

// Returns the list in the form that `parse` reads.
pub fn Transitions.text(self) -> Text { @moves.map(move => move.text()).join(" ") }
