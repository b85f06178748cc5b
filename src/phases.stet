// The states of a symbol's session, and the transitions that a set of rules declares between them.

import server/store

pub table Phase | title: Str {
  pre_open      | "pre-open"
  halt          | "halt"
  imbalance     | "imbalance"
  uncross       | "uncross"
  continuous    | "continuous"
}

pub data Move { from: Phase, to: Phase }

// Only `Transitions.of` makes one, so no set of rules has a way around the halt.
pub type Transitions { pub readonly moves: List<Move> }
  claim not has_shortcut(@moves)

pub Transitions is store.Row

// Why a proposed set of transitions can't be used.
pub type BadTransitions = unreadable | to_itself | shortcut

// With five states, these are the only ways from continuous trading to the uncross that avoid both
// the halt and pre-open. `no_uncross_without_a_call` proves that.
fn has_shortcut(moves: [Move]) -> Bool {
  moves.has(Move { from: :continuous, to: :uncross })
    or (moves.has(Move { from: :continuous, to: :imbalance })
      and moves.has(Move { from: :imbalance, to: :uncross }))
}

pub fn Transitions.of(take moves: List<Move>) -> Transitions {
  claim if succeeds { result.moves == old moves }

  if moves.any(move => move.from == move.to) { fail BadTransitions.to_itself }
  if has_shortcut(moves) { fail BadTransitions.shortcut }
  Transitions { moves }
}

// Reads a list such as "continuous>halt halt>uncross".
pub fn Transitions.parse(text: Str) -> Transitions {
  var moves = List<Move>()
  for word in text.words() {
    moves.push_unique(parse_move(word) else fail BadTransitions.unreadable)
  }

  if moves.is_empty() { fail BadTransitions.unreadable }
  Transitions.of(moves)
}

fn parse_move(word: Str) -> Move? {
  (from, to) = word.cut('>')
  Move { from: try Phase.from_name(from), to: try Phase.from_name(try to) }
}

// What a review uses unless its reviewer proposes others.
pub const standard_transitions = """
  pre_open>imbalance pre_open>uncross pre_open>halt
  halt>imbalance halt>uncross halt>pre_open
  imbalance>uncross imbalance>halt
  uncross>continuous uncross>halt
  continuous>halt continuous>pre_open
  """

pub fn Transitions.allows(self, from: Phase, to: Phase) -> Bool { @moves.has(Move { from, to }) }

pub fn Transitions.missing_from(self, other: Transitions) -> List<Move> {
  @moves.filter(move => not other.moves.has(move))
}

pub fn Move.text(self) -> Text { "{@from.name}>{@to.name}" }

// Returns the list in the form that `parse` reads.
pub fn Transitions.text(self) -> Text { @moves.map(move => move.text()).join(" ") }

// Whether each state in `path` is the one before it, or follows it by a declared transition.
pub spec fn follows(transitions: Transitions, path: [Phase]) -> Bool {
  every i in 1..path.size {
    path[i - 1] == path[i] or transitions.allows(path[i - 1], path[i])
  }
}

// Whatever transitions are proposed, a symbol that trades continuously at `first` and uncrosses at
// `last` was halted or in pre-open in between.
pub proof fn no_uncross_without_a_call(
  transitions: Transitions,
  path: [Phase],
  first: Int,
  last: Int,
) {
  require follows(transitions, path)
  require 0 <= first <= last < path.size and path[first] == :continuous
  claim if path[last] == :uncross {
    any i in first..last { path[i] is :halt | :pre_open }
  }

  // The prover can do without this step, which is here to say why the claim holds.
  stays_out_of_the_uncross(transitions, path, first, last)
}

// Until it's halted or in pre-open, a symbol can only get as far as an imbalance period, and only
// under rules that don't let that lead to the uncross.
proof fn stays_out_of_the_uncross(transitions: Transitions, path: [Phase], first: Int, last: Int) {
  require follows(transitions, path)
  require 0 <= first <= last < path.size and path[first] == :continuous
  claim path[last] == :continuous
    or (path[last] == :imbalance and transitions.allows(:continuous, :imbalance))
    or any i in first..last + 1 { path[i] is :halt | :pre_open }

  if first < last { stays_out_of_the_uncross(transitions, path, first, last - 1) }
}
