test "the standard transitions reopen a symbol only through an uncross" {
  standard = Transitions.parse(standard_transitions)
  expect standard.moves.size == 12
  expect standard.allows(:continuous, :halt) and standard.allows(:halt, :uncross)
  expect Phase.all.filter(from => standard.allows(from, :continuous)) == [Phase.uncross]
  expect Transitions.parse(standard.text()) == standard
}

expect Transitions.parse("halt>continuous\r\n halt>continuous").text() == "halt>continuous"
expect Transitions.parse("halt>halt") fails :to_itself
expect Transitions.parse("continuous>uncross") fails :shortcut
expect Transitions.parse("imbalance>uncross continuous>imbalance") fails :shortcut

test "either move of a mid-day imbalance period can be added to the standard transitions, or both" {
  added = each(
    "continuous>imbalance",
    "imbalance>continuous",
    "continuous>imbalance imbalance>continuous",
  )
  expect Transitions.parse("{standard_transitions} {added}").text().ends_with(added)
}

test "a list that isn't of transitions is refused" {
  expect Transitions.parse(
    each("", " ", "halt", "halt>", "halt>lunch", "halt>uncross>continuous")
  ) fails :unreadable
}

// Searches the graph, where `has_shortcut` lists the paths.
fn reaches_uncross_without_a_halt(moves: [Move]) -> Bool {
  var reached: List<Phase> = [:continuous]
  for _ in Phase.all {
    for move in moves {
      if reached.has(move.from) and move.to is not :halt | :pre_open {
        reached.push_unique(move.to)
      }
    }
  }

  reached.has(:uncross)
}

test "a set of transitions is refused only if it has a way around the halt" (drawn: List<Move>) {
  moves = drawn.filter(move => move.from != move.to)

  // If a halt or a pre-open can lead to an imbalance period, the replay decides which periods may
  // uncross.
  has_proper_period = moves.any(move => move.from is :halt | :pre_open and move.to == :imbalance)
  unguarded = moves.filter(move => not (has_proper_period and move.from == :imbalance))
  if reaches_uncross_without_a_halt(unguarded) {
    expect Transitions.of(moves) fails :shortcut
  } else {
    expect Transitions.of(moves).moves == moves
  }
}
