// Saves a session and its rules as a review, for an upload or a rerun.
import codec
import error
import sha256
import server/attachments
import server/http { Request, SignedIn }
import server/private_rows { Private }
import server/rules as authors
import server/saved_state { Tx }
import ./access
import ./capacity { SaveTurn }
import ./rule_sets { RuleSet }
import ./sessions { Session }
import ./state { Review, State, database, max_stored_gib }
import ./workers

// What it takes to read and save the largest session.
pub const room_to_save = http.Options { memory: 512 << 20, cpu: 5s, time_limit: 10m }

// Checks a session, saves it and has it replayed. Returns the id of its review.
pub fn save_review(
  _turn: SaveTurn,
  caller: SignedIn<Text>,
  request: Request,
  name: Str,
  file: [u8],
  rules: RuleSet,
) -> Text {
  session = request.compute(() => Frozen.of(sessions.read_session(file, rules.tick)))
  attachments.create_many(
    authors.caller(caller),
    caller.id,
    database.upload_folder(),
    [file],
    database,
    (state, tx, files) => {
      review = Review {
        name,
        uploaded_at: tx.now,
        file: files[0],
        tick: rules.tick,
        rules: rules.for_replay(),
        symbol_count: session.size,
      }

      add_review(edit state, edit tx, review, file, session)
    },
  ) catch error.Error { code: "over_quota", .. } {
    fail error.forbidden(
      "A reviewer can keep {max_stored_gib} GiB of files, so delete a review to make room."
    )
  }
}

// Returns the review's id. If the reviewer already has this upload, nothing is added.
fn add_review(
  edit state: State,
  edit tx: Tx,
  take review: Review,
  file: [u8],
  session: Session,
) -> Text {
  viewer = access.writer_for(tx)
  reviewer = copy viewer.reviewer()
  id = review_id(reviewer, review)

  // This comes first so that, if an earlier version saved twins, each one's rules lead back to it.
  if state.reviews.has((reviewer, id)) { return id }

  // The id depends on the order of the transitions, and a saved review has to keep its own.
  for (saved_id, saved) in viewer.reviews(state) {
    if saved.is_same_upload(review) { return saved_id }
  }

  state.reviews.insert((reviewer, id), Private(reviewer, review))
  state.add_copy(reviewer, id, file)
  state.add_symbols(reviewer, id, session)
  workers.start_review(edit tx, reviewer, id, session)
  id
}

// The id comes from all that was uploaded, so a form that's sent twice makes one review. A browser
// sends no idempotency key.
fn review_id(reviewer: Str, review: Review) -> Text {
  rules = review.rule_set().text_for_id()
  codec.hex(sha256.sha256("{reviewer}\n{review.file.sha256}\n{rules}\n{review.name}")[..16])
}
