// The rules that a reviewer proposes. rule_forms.stet shows them in a form, and reads them back.
//
// What has to cover every rule takes the set apart, so a new rule won't compile until it's listed.
import ./auction { BasisPoints }
import ./phases { Transitions }
import ./replay
import ./ticks { Tick, tick_text }

pub data RuleSet { collar: BasisPoints, tick: Tick, transitions: Transitions }

// A replay counts in whole ticks, so it has no use for their size.
pub fn RuleSet.for_replay(self) -> replay.Rules {
  RuleSet { collar, tick: _, transitions } = self
  replay.Rules { transitions, collar }
}

// Unlike `==`, this ignores the order of the transitions.
pub fn RuleSet.means_the_same_as(self, other: RuleSet) -> Bool {
  RuleSet { collar, tick, transitions } = self
  collar == other.collar and tick == other.tick and transitions.has_same_moves(other.transitions)
}

// A review's id is made from this, so changing it would give the same upload another address.
pub fn RuleSet.text_for_id(self) -> Text {
  RuleSet { collar, tick, transitions } = self
  "{tick} {collar} {transitions.text()}"
}

// Says in sentences what changed from these rules to `after`.
pub fn RuleSet.changes_to(self, after: RuleSet) -> Text {
  RuleSet { collar, tick, transitions } = self
  var changes = List<Text>()
  if collar != after.collar {
    changes.push("The collar goes from {collar} to {after.collar} bp.")
  }

  if tick != after.tick {
    changes.push("The tick goes from {tick_text(tick)} to {tick_text(after.tick)}.")
  }

  removed = transitions.missing_from(after.transitions)
  added = after.transitions.missing_from(transitions)
  for move in removed { changes.push("The transition {move.text()} is removed.") }
  for move in added { changes.push("The transition {move.text()} is added.") }
  if changes.is_empty() { "The rules are the same." } else { changes.join(" ") }
}
