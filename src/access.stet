// Who may do what. Handlers look inside rows only through these functions, and don't test the
// caller themselves.
//
// A reviewer may do anything with their own reviews, and nothing with anyone else's.

import error
import server/http
import server/private_rows { Private, Reader }
import server/saved_state { Operator, Tx }
import ./replay { Event }
import ./reports { Summary }
import ./state { Review, State }

// Who is asking. The field is private, so that handlers can't test a role or read a row themselves.
pub check Viewer { reader: Reader }

pub fn viewer_for(caller: http.SignedIn<Text>) -> Viewer {
  claim result.reader.owner == caller.id

  Viewer { reader: private_rows.read_as(caller.id) }
}

// Who a change is for, which a handler can't set. Use this inside a change, so that a proof of the
// rules knows it too.
pub fn writer_for(tx: Tx) -> Viewer {
  claim result.reader.owner == tx.user_id

  Viewer { reader: private_rows.read_as(tx.user_id) }
}

// Lets a worker read what it replays for a reviewer. No route has an Operator.
pub fn replayer_for(_operator: Operator, reviewer: Str) -> Viewer {
  claim result.reader.owner == reviewer

  Viewer { reader: private_rows.read_as(reviewer) }
}

// The reviewer whose rows the viewer works with. Every key begins with their id.
pub fn Viewer.reviewer(self) -> Str { @reader.owner }

// Someone else's row gets 404, as if it didn't exist.
pub fn Viewer.own<T>(self, stored: Private<T>) -> read T {
  claim succeeds == (stored.owner == @reader.owner)

  stored.read(@reader) else fail error.not_found()
}

pub fn Viewer.review(self, state: State, id: Str) -> Review {
  stored = error.found(state.reviews.get((@reviewer(), id)))
  @own(stored)
}

// Returns none if the review is too old to have a copy of its file, or doesn't exist.
pub fn Viewer.file_copy(self, state: State, id: Str) -> List<u8>? {
  var file = List<u8>()
  for row in state.copies.all().under((@reviewer(), id)) {
    stored = row.value()
    file.extend(@own(stored))
  }

  if file.is_empty() { none } else { file }
}

// Returns each of the viewer's reviews, with its id.
pub fn Viewer.reviews(self, state: State) -> List<(Text, Review)> {
  state.reviews.all().under(@reviewer()).to_list().map((((_, id), stored)) => (id, @own(stored)))
}

// Returns each of a review's symbols in order, with its summary unless it's still waiting.
pub fn Viewer.summaries(self, state: State, id: Str) -> List<(Text, Summary?)> {
  rows = state.summaries.all().under((@reviewer(), id)).to_list()
  rows.map((((_, _, symbol), stored)) => (symbol, @own(stored)))
}

// Returns none if the symbol is still waiting.
pub fn Viewer.summary(self, state: State, id: Str, symbol: Str) -> Summary? {
  stored = error.found(state.summaries.get((@reviewer(), id, symbol)))
  @own(stored)
}

pub fn Viewer.timeline_page(self, state: State, id: Str, symbol: Str, page: Int) -> List<Event> {
  stored = error.found(state.timelines.get((@reviewer(), id, symbol, page)))
  @own(stored)
}
