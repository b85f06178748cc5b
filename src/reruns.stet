// Replays a review's session under other rules, just as if its file had been uploaded again.
import error
import markup
import multipart
import url
import server/http { Request, Response, SignedIn }
import server/verbs { Verbs }
import ./access
import ./capacity
import ./state { Review, database }
import ./ticks
import ./uploads { Proposal }

pub fn add_routes(edit router: http.Router<Text>) {
  router.with(uploads.room_to_save, group => group.write("POST /reviews/:id/rerun", start_rerun))
}

pub fn form_or_advice(id: Str, review: Review, is_too_old: Bool) -> Html {
  if is_too_old { return "<p>{too_old().public_message()}</p>" }

  """
    <h2 id="rerun">Try other rules</h2>
    <form method="post" action="/reviews/{id}/rerun">
      {rules_of(review).inputs()}
      <button>Replay and compare</button>
    </form>
    """
}

fn too_old() -> error.Error {
  error.conflict(
    "An earlier version saved this review, so it can't be rerun. To get a current one, download the session, delete the review and upload it again."
  )
}

fn rules_of(review: Review) -> Proposal {
  Proposal {
    collar: "{review.rules.collar}",
    tick: ticks.tick_text(review.tick),
    transitions: review.rules.transitions.text(),
  }
}

fn start_rerun(caller: SignedIn<Text>, request: Request, id: Str, body: http.Body) -> Response {
  (review, is_too_old) = database.read(request, state => {
    viewer = access.viewer_for(caller)
    (viewer.review(state, id), viewer.is_too_old(state, id))
  })

  uploads.refuse_query(request)
  rules = rules_of(review).changed_by(fields_in(request, body.bytes)).checked()
  if is_too_old { fail too_old() }

  after = capacity.save_session(review.file.blob.size, () => {
    // There's none if the review was deleted while this waited.
    file =
      error.found(database.read(request, state => access.viewer_for(caller).file_copy(state, id)))
    uploads.save_review(caller, request, review.name, file, rules)
  })

  http.redirect("/reviews/{id}/compare/{after}")
}

// Reads either kind of form. An `http.Form` would ignore a rule that's misspelled.
fn fields_in(request: Request, body: [u8]) -> List<(Text, Text)> {
  if body.is_empty() { return [] }

  (fields, has_file) = match request.media_type() else "" {
    "application/x-www-form-urlencoded" =>
      (url.parse_query(body.utf8_lossy()).map(field => (field.name, field.value)), false)
    "multipart/form-data" => {
      sent = multipart.read_with_files(request.header("content-type"), body)
      (sent.fields.all, not sent.files.is_empty())
    }
    else => fail error.new(415, "Send the rules as a form.")
  }

  error.check(
    uploads.are_all_rules(fields) and not has_file,
    "The form takes only the text fields collar, tick and transitions.",
  )

  fields
}
