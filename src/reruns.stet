// Replays a review's session under other rules, just as if its file had been uploaded again.
import error
import markup
import server/http { Request, Response, SignedIn }
import server/verbs { Verbs }
import ./access { Viewer }
import ./capacity
import ./old_reviews
import ./rule_forms
import ./saving
import ./state { Review, State, database }

pub fn add_routes(edit router: http.Router<Text>) {
  router.with(saving.room_to_save, group => group.write("POST /reviews/:id/rerun", start_rerun))
}

// What a results page has about rerunning: a section at its foot, and a link down to that.
pub data Offer { section: Html, link: Html = "" }

pub fn offer_for(state: State, viewer: Viewer, id: Str, review: Review) -> Offer {
  if old_reviews.advice_if_too_old(state, viewer, id) is some(advice) {
    return Offer { section: advice }
  }

  section: Html = """
    <h2 id="rerun">Try other rules</h2>
    <form method="post" action="/reviews/{id}/rerun">
      {rule_forms.inputs_for(review.rule_set())}
      <button>Replay and compare</button>
    </form>
    """

  Offer { section, link: "<a href=\"#rerun\">Try other rules</a>" }
}

fn start_rerun(caller: SignedIn<Text>, request: Request, id: Str, body: http.Body) -> Response {
  (review, rules) = database.read(request, state => {
    viewer = access.viewer_for(caller)
    review = viewer.review(state, id)
    rules = rule_forms.reader_for(request).read_rerun(body.bytes, review.rule_set())
    old_reviews.refuse_rerun_if_too_old(state, viewer, id)
    (review, rules)
  })

  after = capacity.with_turn_to_save(review.file.blob.size, turn => {
    // There's none if the review was deleted while this waited.
    file =
      error.found(database.read(request, state => access.viewer_for(caller).file_copy(state, id)))
    saving.save_review(turn, caller, request, review.name, file, rules)
  })

  http.redirect("/reviews/{id}/compare/{after}")
}
