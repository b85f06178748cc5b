// These tests break each rule in `State.rules` on purpose. The routes never do, so nothing else
// would notice if a rule were weakened or removed.

// Returns whether the rules let `user_id` make this edit, starting from a State in which Ann has
// one review.
fn is_allowed(user_id: Str, make_edit: fn(edit State)) -> Bool {
  var before = State {}
  add_review(edit before, "ann", "0")
  var after = copy before, tx = saved_state.fake_tx(user_id, Moment.epoch())
  make_edit(edit after)
  saved_state.run_rules(before, after, edit tx)
  tx.broken_rule is none
}

fn a_review() -> Review { Review { name: "monday.csv", uploaded_at: Moment.epoch() } }

fn add_review(edit state: State, owner: Str, id: Str) {
  state.reviews.put((owner, id), Private(owner, a_review()))
}

test "a reviewer can change only their own reviews" {
  expect is_allowed("ann", state => state.reviews.remove(("ann", "0")))
  expect not is_allowed("bo", state => state.reviews.remove(("ann", "0")))
  expect not is_allowed("bo", state => add_review(edit state, "ann", "1"))
  expect not is_allowed("bo", state => state.reviews.put(("bo", "1"), Private("ann", a_review())))
}

test "a removed member's reviews are deleted, and nobody else's are" {
  var state = State {}, tx = saved_state.fake_tx("ann", Moment.epoch())
  for owner in ["ann", "bo"] { add_review(edit state, owner, "0") }
  state.remove_member(edit tx, "ann")
  expect state.reviews.size() == 1 and state.reviews.has(("bo", "0"))
}
