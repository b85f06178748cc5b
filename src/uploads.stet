// Takes a session's file and the rules to replay it under, and saves them as a review.
import codec
import error
import markup
import multipart
import sha256
import server/attachments
import server/http { Request, Response, SignedIn }
import server/private_rows { Private }
import server/rules as authors
import server/saved_state { Tx }
import server/verbs { Verbs }
import ./access
import ./auction { BasisPoints }
import ./phases { Transitions }
import ./replay { Rules }
import ./sessions { Session, max_file_bytes }
import ./state { Review, State, database, max_stored_gib }
import ./ticks { Tick }
import ./workers

const standard_collar = "500"
const standard_tick = "0.01"

pub fn add_routes(edit router: http.Router<Text>) {
  large = http.Options {
    max_body: max_file_bytes + 65_536,
    memory: 512 << 20,
    cpu: 5s,
    time_limit: 10m,
  }

  router.with(large, group => group.write("POST /reviews", upload))
}

pub fn upload_form() -> Html {
  """
    <form method="post" action="/reviews" enctype="multipart/form-data">
      <label>Session, as CSV with the columns symbol, type, order, price and quantity
        <input type="file" name="session" required></label>
      <label>Collar on each side of the reference price, in basis points
        <input type="number" name="collar" value="{standard_collar}" min="0" max="10000" required></label>
      <label>Tick size <input name="tick" value="{standard_tick}" required></label>
      <label>Allowed transitions
        <textarea name="transitions" rows="6" cols="60" required>{phases.standard_transitions}</textarea></label>
      <button>Replay</button>
    </form>
    """
}

fn upload(caller: SignedIn<Text>, request: Request, form: multipart.Form) -> Response {
  (tick, rules) = (tick_in(form.fields), rules_in(form.fields))
  sent = form.file("session") else fail error.bad_request("Choose a session's file.")
  refuse_unread_parts(form)
  name = sent.header.client_file_name.first_bytes(200)
  if sent.content.size > max_file_bytes {
    fail error.new(413, "A session's file can have at most {max_file_bytes} bytes.")
  }

  session = request.compute(() => Frozen.of(sessions.read_session(sent.content, tick)))
  id = attachments.create_many(
    authors.caller(caller),
    caller.id,
    database.upload_folder(),
    [sent.content[..]],
    database,
    (state, tx, files) => {
      review = Review {
        name,
        uploaded_at: tx.now,
        file: files[0],
        tick,
        rules,
        symbol_count: session.size,
      }

      add_review(edit state, edit tx, review, session)
    },
  ) catch error.Error { code: "over_quota", .. } {
    fail error.forbidden(
      "A reviewer can keep {max_stored_gib} GiB of files, so delete a review to make room."
    )
  }

  http.redirect("/reviews/{id}")
}

// Otherwise a rule that's misspelled, or sent as a file, would quietly be replaced by its default.
fn refuse_unread_parts(form: multipart.Form) {
  error.check(
    form.files.all(file => file.header.field_name == "session")
      and form.fields.all.all(((name, _)) => name is "collar" | "tick" | "transitions"),
    "The form takes one file, session, and the text fields collar, tick and transitions.",
  )
}

fn tick_in(fields: multipart.Fields) -> Tick {
  ticks.read_tick(fields.get("tick") else standard_tick)
    else fail error.bad_request("The tick has to be from 0.0001 to 100, with at most four places.")
}

fn rules_in(fields: multipart.Fields) -> Rules {
  collar = read_collar(fields.get("collar") else standard_collar) else fail error.bad_request(
    "The collar has to be a whole number of basis points, from 0 to 10000."
  )
  proposed = fields.get("transitions") else phases.standard_transitions
  transitions = Transitions.parse(proposed) catch e {
    fail error.bad_request(match e {
      :unreadable => "List the transitions as in: continuous>halt halt>uncross"
      :to_itself => "A state can't have a transition to itself."
      :shortcut =>
        "Those transitions let continuous trading reach the uncross without a halt or a pre-open."
    })
  }

  Rules { transitions, collar }
}

fn read_collar(text: Str) -> BasisPoints? { BasisPoints.of(try text.to_int()) }

// Returns the review's id. If the reviewer already has this upload, nothing is added.
fn add_review(edit state: State, edit tx: Tx, take review: Review, session: Session) -> Text {
  reviewer = copy access.writer_for(tx).reviewer()
  id = review_id(reviewer, review)
  if state.reviews.has((reviewer, id)) { return id }

  state.reviews.insert((reviewer, id), Private(reviewer, review))
  state.add_symbols(reviewer, id, session)
  workers.start_review(edit tx, reviewer, id)
  id
}

// The id comes from all that was uploaded, so a form that's sent twice makes one review. A browser
// sends no idempotency key.
fn review_id(reviewer: Str, review: Review) -> Text {
  rules = "{review.tick} {review.rules.collar} {review.rules.transitions.text()}"
  codec.hex(sha256.sha256("{reviewer}\n{review.file.sha256}\n{rules}\n{review.name}")[..16])
}
