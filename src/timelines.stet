// One symbol's report: its states, prices and rejections, in the order of its messages.
import markup
import server/http { Request, Response, SignedIn }
import server/verbs { Verbs }
import ./access
import ./layout
import ./replay { Event }
import ./reports { Summary }
import ./state { database }
import ./ticks { Tick }
import ./wording

pub fn add_routes(edit router: http.Router<Text>) {
  router.read("GET /reviews/:id/timeline", show_timeline)
}

// The symbol isn't in the path, where a browser would rewrite one such as "..".
data Wanted is http.Query { symbol: Text, page: Int = 1 }

pub fn link(id: Str, symbol: Str) -> Html {
  "<a href='/reviews/{id}/timeline?symbol={symbol}'>{symbol}</a>"
}

fn show_timeline(caller: SignedIn<Text>, request: Request, id: Str, wanted: Wanted) -> Response {
  content: Html = database.read(request, state => {
    viewer = access.viewer_for(caller)
    review = viewer.review(state, id)
    var content: Html = "<p>From <a href='/reviews/{id}'>{review.name}</a>.</p>"
    match viewer.summary(state, id, wanted.symbol) {
      none => content.add("<p>This symbol hasn't been replayed yet.</p>")
      some(summary) => {
        content.add(overview(summary))
        content.add(
          event_table(viewer.timeline_page(state, id, wanted.symbol, wanted.page), review.tick)
        )
        content.add(page_links(id, wanted, summary.page_count))
      }
    }

    content
  })

  layout.respond(wanted.symbol, content)
}

fn overview(summary: Summary) -> Html {
  """
    <p>{summary.message_count.with_noun("message", "messages")}, with {summary.rejection_count.with_noun("rejection", "rejections")}.
      It began in pre-open and ended in {summary.last_phase.title}, and {summary.continuous_volume} traded continuously.
      Accepted orders and cancels aren't listed.</p>
    """
}

fn event_table(events: [Event], tick: Tick) -> Html {
  var rows = List<Html>()
  for event in events {
    var class = "", rejected: Html = ""
    if wording.rejection_in(event, tick) is some(rejection) {
      class = "rejected"
      rejected = "<strong>{rejection.rule}.</strong> {rejection.detail}"
    }

    rows.push("""
      <tr class="{class}"><td>{event.line}<td><code>{event.text}</code><td>{wording.states_text(event)}
      <td>{wording.prices_text(event, tick)}<td>{rejected}</tr>
      """)
  }

  "<h2>Timeline</h2><table><tr><th>Line<th>Message<th>State<th>Price<th>Rule broken</tr>{rows}</table>"
}

fn page_links(id: Str, wanted: Wanted, page_count: Size) -> Html {
  if page_count == 1 { return "" }

  var links = List<Html>()
  for (page, label) in [(wanted.page - 1, "Earlier"), (wanted.page + 1, "Later")] {
    if 1 <= page <= page_count {
      links.push(
        "<a href='/reviews/{id}/timeline?symbol={wanted.symbol}&amp;page={page}'>{label}</a>"
      )
    }
  }

  "<nav><span>Page {wanted.page} of {page_count}</span>{links}</nav>"
}
