// The routes that list a reviewer's reviews, and give back or delete one.
import markup
import time
import server/attachments
import server/http { Request, Response, SignedIn }
import server/verbs { Verbs }
import ./access
import ./layout
import ./state { database }
import ./uploads

pub fn add_routes(edit router: http.Router<Text>) {
  router.read("GET /reviews", list)
  router.stream("GET /reviews/:id/session", download)

  // The rules read every row that's removed, including the file's copy.
  router.with(http.Options { cpu: 5s }, group => group.write("POST /reviews/:id/delete", delete))
}

fn list(caller: SignedIn<Text>, request: Request) -> Response {
  reviews = database.read(request, state => access.viewer_for(caller).reviews(state))
  var rows = List<Html>()
  for (id, review) in reverse reviews.sorted_by(((_, review)) => review.uploaded_at) {
    rows.push("""
      <tr><td><a href="/reviews/{id}">{review.name}</a><td>{time.format(review.uploaded_at)}
      <td>{review.rules.collar} bp<td>{review.finished_count} of {review.symbol_count}<td>{review.rejection_count}
      """)
  }

  layout.respond(
    "Your reviews",
    """
      <table><tr><th>Session<th>Uploaded<th>Collar<th>Symbols replayed<th>Rejections{rows}</table>
      <h2>Replay a session</h2>
      {uploads.upload_form()}
      <form class="actions" method="post" action="/logout"><button>Log out</button></form>
      """,
  )
}

fn download(caller: SignedIn<Text>, edit out: http.Stream, request: Request, id: Str) {
  review = database.read(request, state => access.viewer_for(caller).review(state, id))
  attachments.send(
    request,
    database.upload_folder(),
    review.file,
    "text/csv",
    review.name,
    edit out,
  )
}

fn delete(caller: SignedIn<Text>, request: Request, id: Str) -> Response {
  database.write(request, caller, (state, tx) => {
    viewer = access.writer_for(tx)
    _ = viewer.review(state, id)  // This fails unless the viewer has such a review.
    state.remove_review((viewer.reviewer(), id))
    http.redirect("/reviews")
  })
}
