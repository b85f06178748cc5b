// The routes for a reviewer's reviews.
import markup
import server/http { Request, Response, SignedIn }
import server/verbs { Verbs }
import ./access
import ./layout
import ./state { database }

pub fn add_routes(edit router: http.Router<Text>) { router.read("GET /reviews", list) }

fn list(caller: SignedIn<Text>, request: Request) -> Response {
  names = database.read(request, state => {
    viewer = access.viewer_for(caller)
    state.reviews.all().under(viewer.reviewer()).values().filter_map(row => viewer.read(row)?.name)
  })

  var items = List<Html>()
  for name in names { items.push("<li>{name}</li>") }
  layout.respond(
    "Your reviews",
    """
      <ul>{items}</ul>
      <form class="actions" method="post" action="/logout"><button>Log out</button></form>
      """,
  )
}
