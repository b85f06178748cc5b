// Proves that looking up a review, a pair to compare, a summary or a page of a timeline reveals
// nothing of another reviewer's rows. Nothing calls this code.
//
// A proof can't follow a walk over a table that has changed, so the pages that list reviews,
// symbols, rejections and differences are left to the test "nobody else can tell that Ann has
// uploaded a session".
import error
import server/private_rows { Private }
import ./access { Viewer }
import ./comparisons { Pair }
import ./replay { Event }
import ./reports { Summary }
import ./state { PageKey, Review, State }

// Another reviewer's rows under one key, where none is a row that doesn't exist.
pub data Rows {
  key: PageKey,
  review: Private<Review>?,
  summary: Private<Summary?>?,
  page: Private<List<Event>>?,
}

pub data Question { id: Text, other_id: Text, symbol: Text, page: Int }

type Answer<T> = found(T) | refused(error.Error)

// Adding, changing or removing those rows makes no difference to any answer or refusal.
pub fn others_rows_change_no_answer(
  edit state: State,
  viewer: Viewer,
  asked: Question,
  others: Rows,
) -> ProofOnly<Bool> fails nothing {
  claim result

  if others.key.0 == viewer.reviewer() { return proof_only(true) }
  before = answers(state, viewer, asked)
  set_rows(edit state, others)
  after = answers(state, viewer, asked)
  proof_only(identical(before, after))
}

fn answers(
  state: State,
  viewer: Viewer,
  asked: Question,
) -> (Answer<Review>, Answer<Pair>, Answer<Summary?>, Answer<List<Event>>) {
  (
    answer(() => viewer.review(state, asked.id)),
    answer(() => Pair.open(state, viewer, asked.id, asked.other_id)),
    answer(() => viewer.summary(state, asked.id, asked.symbol)),
    answer(() => viewer.timeline_page(state, asked.id, asked.symbol, asked.page)),
  )
}

fn answer<T>(look_up: fn() -> T fails error.Error) -> Answer<T> {
  :found(look_up() catch refusal { return :refused(refusal) })
}

fn set_rows(edit state: State, rows: Rows) {
  (reviewer, id, symbol, _) = rows.key
  match rows.review {
    some(row) => state.reviews.put((reviewer, id), row)
    none => state.reviews.remove((reviewer, id))
  }

  match rows.summary {
    some(row) => state.summaries.put((reviewer, id, symbol), row)
    none => state.summaries.remove((reviewer, id, symbol))
  }

  match rows.page {
    some(row) => state.timelines.put(rows.key, row)
    none => state.timelines.remove(rows.key)
  }
}
