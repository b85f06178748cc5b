// Replays a review's session under other rules, just as if its file had been uploaded again.
import error
import markup
import server/http { Request, Response, SignedIn }
import server/verbs { Verbs }
import ./access
import ./capacity
import ./rule_forms
import ./saving
import ./state { Review, database }

pub fn add_routes(edit router: http.Router<Text>) {
  router.with(saving.room_to_save, group => group.write("POST /reviews/:id/rerun", start_rerun))
}

pub fn form_or_advice(id: Str, review: Review, is_too_old: Bool) -> Html {
  if is_too_old { return "<p>{too_old().public_message()}</p>" }

  """
    <h2 id="rerun">Try other rules</h2>
    <form method="post" action="/reviews/{id}/rerun">
      {rule_forms.inputs_for(review.rule_set())}
      <button>Replay and compare</button>
    </form>
    """
}

fn too_old() -> error.Error {
  error.conflict(
    "An earlier version saved this review, so it can't be rerun. To get a current one, download the session, delete the review and upload it again."
  )
}

fn start_rerun(caller: SignedIn<Text>, request: Request, id: Str, body: http.Body) -> Response {
  (review, is_too_old) = database.read(request, state => {
    viewer = access.viewer_for(caller)
    (viewer.review(state, id), viewer.is_too_old(state, id))
  })

  rules = rule_forms.reader_for(request).read_rerun(body.bytes, review.rule_set())
  if is_too_old { fail too_old() }

  after = capacity.with_turn_to_save(review.file.blob.size, turn => {
    // There's none if the review was deleted while this waited.
    file =
      error.found(database.read(request, state => access.viewer_for(caller).file_copy(state, id)))
    saving.save_review(turn, caller, request, review.name, file, rules)
  })

  http.redirect("/reviews/{id}/compare/{after}")
}
