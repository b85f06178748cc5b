// Takes a session's file and the rules to replay it under, and saves them as a review.
import codec
import error
import markup
import multipart
import sha256
import url
import server/attachments
import server/http { Request, Response, SignedIn }
import server/private_rows { Private }
import server/rules as authors
import server/saved_state { Tx }
import server/verbs { Verbs }
import ./access
import ./auction { BasisPoints }
import ./capacity
import ./phases { Transitions }
import ./rule_sets { RuleSet }
import ./sessions { Session, max_file_bytes }
import ./state { Review, State, database, max_stored_gib }
import ./ticks
import ./workers

// A set of rules, as a form's fields have it.
pub data Proposal { collar: Text, tick: Text, transitions: Text }

const standard = Proposal { collar: "500", tick: "0.01", transitions: phases.standard_transitions }

// What it takes to read and save the largest session.
pub const room_to_save = http.Options { memory: 512 << 20, cpu: 5s, time_limit: 10m }

pub fn add_routes(edit router: http.Router<Text>) {
  large = http.Options { ..room_to_save, max_body: max_file_bytes + 65_536 }
  router.with(large, group => group.write("POST /reviews", receive_upload))
}

pub fn upload_form() -> Html {
  """
    <form method="post" action="/reviews" enctype="multipart/form-data">
      <label>Session, as CSV with the columns symbol, type, order, price and quantity
        <input type="file" name="session" required></label>
      {standard.inputs()}
      <button>Replay</button>
    </form>
    """
}

pub fn Proposal.inputs(self) -> Html {
  """
    <label>Collar on each side of the reference price, in basis points
      <input type="number" name="collar" value="{@collar}" min="0" max="10000" required></label>
    <label>Tick size <input name="tick" value="{@tick}" required></label>
    <label>Allowed transitions
      <textarea name="transitions" rows="6" cols="60" required>{@transitions}</textarea></label>
    <p>For an imbalance period in the middle of the day, add <code>continuous&gt;imbalance</code> and
      <code>imbalance&gt;continuous</code>.</p>
    """
}

// Reading the form copies its file, so that's left until it's this upload's turn.
fn receive_upload(
  caller: SignedIn<Text>,
  request: Request,
  body: http.Later<http.Body>,
  form: http.Later<multipart.Form>,
) -> Response {
  refuse_query(request)
  id = capacity.save_session(body.read().bytes.size, () => save_form(caller, request, form.read()))
  http.redirect("/reviews/{id}")
}

fn save_form(caller: SignedIn<Text>, request: Request, form: multipart.Form) -> Text {
  rules = standard.changed_by(form.fields.all).checked()
  sent = form.file("session") else fail error.bad_request("Choose a session's file.")
  refuse_unread_parts(form)
  name = sent.header.client_file_name.first_bytes(200)
  if sent.content.size > max_file_bytes {
    fail error.new(413, "A session's file can have at most {max_file_bytes} bytes.")
  }

  save_review(caller, request, name, sent.content, rules)
}

// Checks a session, saves it and has it replayed. Returns the id of its review. Call this inside
// `capacity.save_session`.
pub fn save_review(
  caller: SignedIn<Text>,
  request: Request,
  name: Str,
  file: [u8],
  rules: RuleSet,
) -> Text {
  session = request.compute(() => Frozen.of(sessions.read_session(file, rules.tick)))
  attachments.create_many(
    authors.caller(caller),
    caller.id,
    database.upload_folder(),
    [file],
    database,
    (state, tx, files) => {
      review = Review {
        name,
        uploaded_at: tx.now,
        file: files[0],
        tick: rules.tick,
        rules: rules.for_replay(),
        symbol_count: session.size,
      }

      add_review(edit state, edit tx, review, file, session)
    },
  ) catch error.Error { code: "over_quota", .. } {
    fail error.forbidden(
      "A reviewer can keep {max_stored_gib} GiB of files, so delete a review to make room."
    )
  }
}

// Otherwise a rule in the address would quietly be ignored.
pub fn refuse_query(request: Request) {
  error.check(
    url.parse_query(request.target().cut('?').1 else "").is_empty(),
    "The address takes no query. Send the rules in the form.",
  )
}

// Otherwise a rule that's misspelled, or sent as a file, would quietly be replaced by its default.
fn refuse_unread_parts(form: multipart.Form) {
  error.check(
    form.files.all(file => file.header.field_name == "session") and are_all_rules(form.fields.all),
    "The form takes one file, session, and the text fields collar, tick and transitions.",
  )
}

pub fn are_all_rules(fields: [(Text, Text)]) -> Bool {
  fields.all(((name, _)) => name is "collar" | "tick" | "transitions")
}

// A rule whose field was left out stays as it is.
pub fn Proposal.changed_by(self, fields: [(Text, Text)]) -> Proposal {
  Proposal {
    collar: value_of(fields, "collar") else @collar,
    tick: value_of(fields, "tick") else @tick,
    transitions: value_of(fields, "transitions") else @transitions,
  }
}

fn value_of(fields: [(Text, Text)], name: Literal) -> Text? {
  sent = fields.filter(field => field.0 == name)
  error.check(sent.size <= 1, "{name}: it was sent more than once")
  sent.first()?.1
}

// Fails with a 400 that says what's wrong.
pub fn Proposal.checked(self) -> RuleSet {
  tick = ticks.read_tick(@tick)
    else fail error.bad_request("The tick has to be from 0.0001 to 100, with at most four places.")
  collar = read_collar(@collar) else fail error.bad_request(
    "The collar has to be a whole number of basis points, from 0 to 10000."
  )
  transitions = Transitions.parse(@transitions) catch e {
    fail error.bad_request(match e {
      :unreadable => "List the transitions as in: continuous>halt halt>uncross"
      :to_itself => "A state can't have a transition to itself."
      :shortcut =>
        "Those transitions let continuous trading reach the uncross without a halt or a pre-open."
    })
  }

  RuleSet { collar, tick, transitions }
}

fn read_collar(text: Str) -> BasisPoints? { BasisPoints.of(try text.to_int()) }

// Returns the review's id. If the reviewer already has this upload, nothing is added.
fn add_review(
  edit state: State,
  edit tx: Tx,
  take review: Review,
  file: [u8],
  session: Session,
) -> Text {
  viewer = access.writer_for(tx)
  reviewer = copy viewer.reviewer()
  id = review_id(reviewer, review)

  // This comes first so that, if an earlier version saved twins, each one's rules lead back to it.
  if state.reviews.has((reviewer, id)) { return id }

  // The id depends on the order of the transitions, and a saved review has to keep its own.
  for (saved_id, saved) in viewer.reviews(state) {
    if saved.is_same_upload(review) { return saved_id }
  }

  state.reviews.insert((reviewer, id), Private(reviewer, review))
  state.add_copy(reviewer, id, file)
  state.add_symbols(reviewer, id, session)
  workers.start_review(edit tx, reviewer, id, session)
  id
}

// The id comes from all that was uploaded, so a form that's sent twice makes one review. A browser
// sends no idempotency key.
fn review_id(reviewer: Str, review: Review) -> Text {
  rules = review.rule_set().text_for_id()
  codec.hex(sha256.sha256("{reviewer}\n{review.file.sha256}\n{rules}\n{review.name}")[..16])
}
