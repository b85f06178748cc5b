// These tests break each rule in `State.rules` on purpose. The routes never do, so nothing else
// would notice if a rule were weakened or removed.

import ./phases { Transitions }

const review: ReviewKey = ("ann", "0")
const piece: PieceKey = ("ann", "0", 0)
const reported: SymbolKey = ("ann", "0", "ACME")
const unreported: SymbolKey = ("ann", "0", "BOLT")

// Returns the first rule that this edit by `user_id` breaks, or "" if it's allowed. It starts from
// a State in which Ann has `review_count` reviews.
fn broken_rule(user_id: Str, review_count: Int = 2, make_edit: fn(edit State)) -> Text {
  var before = State {}
  for i in 0..review_count { add_review(edit before, "ann", "{i}") }
  var after = copy before, tx = saved_state.fake_tx(user_id, Moment.epoch())
  make_edit(edit after)
  saved_state.run_rules(before, after, edit tx)
  tx.broken_rule.map(rule => copy rule.text()) else ""
}

fn a_review(symbols: Size, finished: Size, rejections: Size) -> Review {
  Review {
    name: "monday.csv",
    uploaded_at: Moment.epoch(),
    file: attachments.fake_file(),
    tick: 0.01,
    rules: Rules {
      transitions: Transitions.of([]) catch _ { panic("no moves are safe") },
      collar: 500,
    },
    symbol_count: symbols,
    finished_count: finished,
    rejection_count: rejections,
  }
}

fn summary_with(rejection_count: Size) -> Summary? {
  Summary {
    message_count: 9,
    last_phase: :halt,
    uncross_count: 0,
    last_uncross: none,
    continuous_volume: 0,
    rejection_count,
    page_count: 1,
  }
}

// ACME has been reported with three rejections, and BOLT is waiting.
fn add_review(edit state: State, owner: Str, id: Str) {
  state.reviews.put((owner, id), Private(owner, a_review(2, 1, 3)))
  state.add_copy(owner, id, "file")
  state.summaries.put((owner, id, "ACME"), Private(owner, summary_with(3)))
  state.timelines.put((owner, id, "ACME", 1), Private(owner, []))
  state.waiting.put((owner, id, "BOLT"), Private(owner, Excerpt { text: "" }))
  state.summaries.put((owner, id, "BOLT"), Private(owner, none))
}

// Reports BOLT with four rejections, as a worker would.
fn finish_review(edit state: State) {
  state.waiting.remove(unreported)
  state.summaries.put(unreported, Private("ann", summary_with(4)))
  state.add_timeline(unreported, [[]])
  state.reviews.put(review, Private("ann", a_review(2, 2, 7)))
}

// Returns the rule that's broken if a worker makes this slip as it reports BOLT.
fn rule_broken_by(slip: fn(edit State)) -> Text {
  broken_rule("ann", state => {
    finish_review(edit state)
    slip(edit state)
  })
}

test "a review can be added, finished and deleted" {
  expect broken_rule("ann", state => add_review(edit state, "ann", "new")) == ""
  expect broken_rule("ann", finish_review) == ""
  expect broken_rule("ann", state => state.remove_review(review)) == ""
}

test "a reviewer can change only their own rows" {
  rule = "a reviewer can change only their own rows"
  expect broken_rule("bo", state => state.reviews.remove(review)) == rule
  expect broken_rule("bo", state => state.copies.remove(piece)) == rule
  expect broken_rule("bo", state => state.waiting.remove(unreported)) == rule
  expect broken_rule("bo", state => state.summaries.remove(reported)) == rule
  expect broken_rule("bo", state => state.timelines.remove(("ann", "0", "ACME", 1))) == rule
  expect broken_rule("bo", state => add_review(edit state, "ann", "new")) == rule
  expect broken_rule(
    "bo",
    state => state.reviews.put(("bo", "1"), Private("ann", a_review(0, 0, 0))),
  ) == rule
}

test "a reviewer has at most 100 reviews" {
  expect broken_rule("ann", 99, state => add_review(edit state, "ann", "new")) == ""
  expect broken_rule("ann", 100, state => add_review(edit state, "ann", "new"))
    .starts_with("You have 100 reviews.")
}

test "a change is about one review" {
  rule = "a change is about one review"
  expect rule_broken_by(state => state.remove_review(("ann", "1"))) == rule
  expect rule_broken_by(
    state => state.summaries.put(("ann", "1", "ACME"), Private("ann", summary_with(0)))
  ) == rule
  expect broken_rule(
    "ann",
    state => state.summaries.put(("ann", "none", "ACME"), Private("ann", summary_with(0))),
  ) == rule
}

test "a symbol is either waiting or reported" {
  rule = "a symbol is either waiting or reported"
  messages = Private("ann", Excerpt { text: "" })
  expect rule_broken_by(state => state.waiting.put(unreported, messages)) == rule
  expect rule_broken_by(state => state.summaries.put(unreported, Private("ann", none))) == rule
  expect rule_broken_by(state => state.waiting.put(("ann", "0", "NEW"), messages)) == rule
}

test "a review's counts agree with its symbols' reports" {
  for (counted, rule) in [
    (a_review(2, 1, 7), "a review's symbols add up"),
    (a_review(3, 3, 7), "a review's symbols add up"),
    (a_review(2, 2, 4), "a review's rejections add up"),
    (a_review(2, 2, 8), "a review's rejections add up"),
  ] {
    expect rule_broken_by(state => state.reviews.put(review, Private("ann", counted))) == rule
  }

  expect broken_rule("ann", state => state.reviews.put(review, Private("ann", a_review(2, 2, 3))))
    == "a review's symbols add up"
}

test "a deleted review leaves no rows" {
  rule = "a deleted review leaves no rows"
  expect broken_rule("ann", state => state.reviews.remove(review)) == rule
  expect broken_rule("ann", state => {
    state.remove_review(review)
    state.summaries.put(reported, Private("ann", summary_with(3)))
  }) == rule

  expect broken_rule("ann", state => {
    state.remove_review(review)
    state.timelines.put(("ann", "0", "ACME", 1), Private("ann", []))
  }) == rule
}

test "a report is saved whole, and never changes" {
  rule = "a report is saved whole, and never changes"
  page = Private("ann", List<Event>())
  expect rule_broken_by(state => state.timelines.remove(("ann", "0", "BOLT", 1))) == rule
  expect rule_broken_by(state => state.timelines.put(("ann", "0", "BOLT", 2), page)) == rule
  expect broken_rule("ann", state => state.timelines.put(("ann", "0", "BOLT", 1), page)) == rule
  expect broken_rule("ann", state => state.timelines.remove(("ann", "0", "ACME", 1))) == rule
  expect broken_rule("ann", state => {
    state.summaries.put(reported, Private("ann", summary_with(0)))
    state.reviews.put(review, Private("ann", a_review(2, 1, 0)))
  }) == rule
}

test "a file's copy comes and goes with its review" {
  rule = "a file's copy comes and goes with its review"
  other = Private("ann", copy "other".bytes)
  expect broken_rule("ann", state => state.copies.remove(piece)) == rule
  expect broken_rule("ann", state => state.copies.put(piece, other)) == rule
  expect broken_rule("ann", state => state.copies.put(("ann", "none", 0), other)) == rule
  expect broken_rule("ann", state => {
    add_review(edit state, "ann", "new")
    state.copies.remove(("ann", "new", 0))
  }) == rule

  expect broken_rule("ann", state => {
    state.remove_review(review)
    state.copies.put(piece, other)
  }) == rule
}

test "a review that has no copy of its file can still be finished and deleted" {
  var before = State {}, tx = saved_state.fake_tx("ann", Moment.epoch())
  add_review(edit before, "ann", "0")
  before.copies.remove(piece)
  var after = copy before
  if each(true, false) { finish_review(edit after) } else { after.remove_review(review) }
  saved_state.run_rules(before, after, edit tx)
  expect tx.broken_rule is none
}

test "a removed member's reviews are deleted, and nobody else's are" {
  var state = State {}, tx = saved_state.fake_tx("ann", Moment.epoch())
  for (owner, id) in [("ann", "0"), ("ann", "1"), ("bo", "0")] { add_review(edit state, owner, id) }
  while state.remove_next_review(edit tx, "ann") {}
  expect state.reviews.all().keys() == [("bo", "0")]
  expect state.copies.all().keys() == [("bo", "0", 0)]
  expect state.waiting.all().keys() == [("bo", "0", "BOLT")]
  expect state.summaries.size() == 2 and state.timelines.size() == 1
}
