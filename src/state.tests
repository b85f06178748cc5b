// These tests break each rule in `State.rules` on purpose. The routes never do, so nothing else
// would notice if a rule were weakened or removed.

import ./phases { Transitions }

// Returns whether the rules let `user_id` make this edit, starting from a State in which Ann has
// one review.
fn is_allowed(user_id: Str, make_edit: fn(edit State)) -> Bool {
  var before = State {}
  add_review(edit before, "ann", "0")
  var after = copy before, tx = saved_state.fake_tx(user_id, Moment.epoch())
  make_edit(edit after)
  saved_state.run_rules(before, after, edit tx)
  tx.broken_rule is none
}

fn a_review() -> Review {
  Review {
    name: "monday.csv",
    uploaded_at: Moment.epoch(),
    file: attachments.fake_file(),
    tick: 0.01,
    rules: Rules {
      transitions: Transitions.of([]) catch _ { panic("no moves are safe") },
      collar: 500,
    },
    symbol_count: 1,
  }
}

fn add_review(edit state: State, owner: Str, id: Str) {
  state.reviews.put((owner, id), Private(owner, a_review()))
  state.waiting.put((owner, id, "ACME"), Private(owner, Excerpt { text: "" }))
  state.summaries.put((owner, id, "ACME"), Private(owner, none))
  state.timelines.put((owner, id, "ACME", 1), Private(owner, []))
}

test "a reviewer can change only their own rows" {
  expect is_allowed("ann", state => state.remove_review(("ann", "0")))
  expect not is_allowed("bo", state => state.reviews.remove(("ann", "0")))
  expect not is_allowed("bo", state => state.waiting.remove(("ann", "0", "ACME")))
  expect not is_allowed("bo", state => state.summaries.remove(("ann", "0", "ACME")))
  expect not is_allowed("bo", state => state.timelines.remove(("ann", "0", "ACME", 1)))
  expect not is_allowed("bo", state => add_review(edit state, "ann", "1"))
  expect not is_allowed("bo", state => state.reviews.put(("bo", "1"), Private("ann", a_review())))
}

test "a reviewer has at most 100 reviews" {
  expect is_allowed("ann", state => for i in 1..100 { add_review(edit state, "ann", "{i}") })
  expect not is_allowed("ann", state => for i in 1..101 { add_review(edit state, "ann", "{i}") })
}

test "a removed member's reviews are deleted, and nobody else's are" {
  var state = State {}, tx = saved_state.fake_tx("ann", Moment.epoch())
  for (owner, id) in [("ann", "0"), ("ann", "1"), ("bo", "0")] { add_review(edit state, owner, id) }
  while state.remove_next_review(edit tx, "ann") {}
  expect state.reviews.all().keys() == [("bo", "0")]
  expect state.waiting.all().keys() == [("bo", "0", "ACME")]
  expect state.summaries.size() == 1 and state.timelines.size() == 1
}
