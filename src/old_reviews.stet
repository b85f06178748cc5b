// All that's different about a review that's too old to be rerun, because an earlier version saved
// it without a copy of its file. Its rerun is refused, its page has advice in place of the form,
// and its comparisons have a warning. test/upgrade.py tries each of those.
import error
import markup
import ./access { Viewer }
import ./comparisons { Pair }
import ./state { State }

// The review has to have been found in this same state, since a missing one has no copy either.
fn is_too_old(state: State, viewer: Viewer, id: Str) -> Bool {
  not state.copies.has((viewer.reviewer(), id, 0))
}

const advice: Literal = "An earlier version saved this review, so it can't be rerun. To get a current one, download the session, delete the review and upload it again."

pub fn refuse_rerun_if_too_old(state: State, viewer: Viewer, id: Str) {
  if is_too_old(state, viewer, id) { fail error.conflict("{advice}") }
}

pub fn advice_if_too_old(state: State, viewer: Viewer, id: Str) -> Html? {
  if is_too_old(state, viewer, id) { "<p>{advice}</p>" } else { none }
}

// A review doesn't record the version that replayed it, so this goes by whether it can be rerun.
pub fn version_warning(state: State, viewer: Viewer, pair: Pair) -> Html {
  var sentences = List<Html>()
  for (title, side) in [("before", pair.before), ("after", pair.after)] {
    if not is_too_old(state, viewer, side.id) { continue }
    sentences.push("""
      The “{title}” review, <a href="/reviews/{side.id}">{side.review.name}</a>, was saved by an earlier version, and is too old to be rerun.\n
      """)
  }

  if sentences.is_empty() { return "" }
  "<p role='note'>{sentences}<strong>Differences may come from the version, and not the rules.</strong></p>"
}
