// Takes a session's file and the rules to replay it under, and saves them as a review.
import codec
import error
import markup
import multipart
import sha256
import server/attachments
import server/http { Request, Response, SignedIn }
import server/private_rows { Private }
import server/rules as authors
import server/saved_state { Tx }
import server/verbs { Verbs }
import ./access
import ./capacity
import ./rule_forms { Upload }
import ./rule_sets { RuleSet }
import ./sessions { Session, max_file_bytes }
import ./state { Review, State, database, max_stored_gib }
import ./workers

const max_name_bytes = 200

// What it takes to read and save the largest session.
pub const room_to_save = http.Options { memory: 512 << 20, cpu: 5s, time_limit: 10m }

pub fn add_routes(edit router: http.Router<Text>) {
  large = http.Options { ..room_to_save, max_body: max_file_bytes + 65_536 }
  router.with(large, group => group.write("POST /reviews", receive_upload))
}

pub fn upload_form() -> Html {
  """
    <form method="post" action="/reviews" enctype="multipart/form-data">
      <label>Session, as CSV with the columns symbol, type, order, price and quantity
        <input type="file" name="session" required></label>
      {rule_forms.standard_inputs()}
      <button>Replay</button>
    </form>
    """
}

// Reading the form copies its file, so that's left until it's this upload's turn.
fn receive_upload(
  caller: SignedIn<Text>,
  request: Request,
  body: http.Later<http.Body>,
  form: http.Later<multipart.Form>,
) -> Response {
  reader = rule_forms.reader_for(request)
  id = capacity.save_session(body.read().bytes.size, () => {
    sent = form.read()
    Upload { session, rules } = reader.read_upload(sent)
    if session.content.size > max_file_bytes {
      fail error.new(413, "A session's file can have at most {max_file_bytes} bytes.")
    }

    name = session.header.client_file_name.first_bytes(max_name_bytes)
    save_review(caller, request, name, session.content, rules)
  })

  http.redirect("/reviews/{id}")
}

// Checks a session, saves it and has it replayed. Returns the id of its review. Call this inside
// `capacity.save_session`.
pub fn save_review(
  caller: SignedIn<Text>,
  request: Request,
  name: Str,
  file: [u8],
  rules: RuleSet,
) -> Text {
  session = request.compute(() => Frozen.of(sessions.read_session(file, rules.tick)))
  attachments.create_many(
    authors.caller(caller),
    caller.id,
    database.upload_folder(),
    [file],
    database,
    (state, tx, files) => {
      review = Review {
        name,
        uploaded_at: tx.now,
        file: files[0],
        tick: rules.tick,
        rules: rules.for_replay(),
        symbol_count: session.size,
      }

      add_review(edit state, edit tx, review, file, session)
    },
  ) catch error.Error { code: "over_quota", .. } {
    fail error.forbidden(
      "A reviewer can keep {max_stored_gib} GiB of files, so delete a review to make room."
    )
  }
}

// Returns the review's id. If the reviewer already has this upload, nothing is added.
fn add_review(
  edit state: State,
  edit tx: Tx,
  take review: Review,
  file: [u8],
  session: Session,
) -> Text {
  viewer = access.writer_for(tx)
  reviewer = copy viewer.reviewer()
  id = review_id(reviewer, review)

  // This comes first so that, if an earlier version saved twins, each one's rules lead back to it.
  if state.reviews.has((reviewer, id)) { return id }

  // The id depends on the order of the transitions, and a saved review has to keep its own.
  for (saved_id, saved) in viewer.reviews(state) {
    if saved.is_same_upload(review) { return saved_id }
  }

  state.reviews.insert((reviewer, id), Private(reviewer, review))
  state.add_copy(reviewer, id, file)
  state.add_symbols(reviewer, id, session)
  workers.start_review(edit tx, reviewer, id, session)
  id
}

// The id comes from all that was uploaded, so a form that's sent twice makes one review. A browser
// sends no idempotency key.
fn review_id(reviewer: Str, review: Review) -> Text {
  rules = review.rule_set().text_for_id()
  codec.hex(sha256.sha256("{reviewer}\n{review.file.sha256}\n{rules}\n{review.name}")[..16])
}
