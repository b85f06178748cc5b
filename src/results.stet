// A review's results page, which has a line for each symbol and for each rejection.
import markup
import server/http { Anyone, Request, Response, SignedIn }
import server/updates
import server/verbs { Verbs }
import ./access { Viewer }
import ./layout
import ./replay { Event }
import ./reports { Summary }
import ./reruns
import ./state { Review, State, database }
import ./ticks { Tick }
import ./timelines
import ./wording

// A page of results stops at the first page of a timeline that brings it to this many.
const rejections_per_page = 1_000

const live_script: Literal = embed "live.js"

pub fn add_routes(edit router: http.Router<Text>) {
  router.read("GET /reviews/:id", show_results)
  router.stream("GET /reviews/:id/events", watch)
  router.read("GET /live.js", (_: Anyone) => http.asset("text/javascript", live_script))
}

// Where the list of rejections begins: a symbol, and a page of its timeline.
data Start is http.Query { from: Text = "", page: Int = 1 }

data Rejections { events: List<(Text, Event)>, next: Start? }

fn show_results(caller: SignedIn<Text>, request: Request, id: Str, start: Start) -> Response {
  (name, content, footer) = database.read(request, state => {
    viewer = access.viewer_for(caller)
    review = viewer.review(state, id)
    rerun_offer = reruns.offer_for(state, viewer, id, review)
    var content: Html = """
      {overview(id, review, rerun_offer.link)}
      {comparison_links(id, review, viewer.reviews(state))}
      <h2>Symbols</h2>
      {symbol_table(id, viewer.summaries(state, id), review.tick)}
      <h2 id="rejections">Rejections</h2>
      {rejection_table(id, rejections_from(state, viewer, id, start), review.tick)}
      """

    if not review.is_finished() { content.add(layout.live_updates) }

    (review.name, content, rerun_offer.section)
  })

  layout.respond(name, content, footer: footer)
}

// Tells the page whenever another symbol has finished.
fn watch(caller: SignedIn<Text>, edit out: http.Stream, request: Request, id: Str) {
  updates.notify_on_change(request, caller.id, edit out, () => {
    some(access.viewer_for(caller).review(database.state(), id).finished_count)
  })
}

fn rejections_from(state: State, viewer: Viewer, id: Str, start: Start) -> Rejections {
  var events = List<(Text, Event)>()
  pages = state.timelines.all().under((viewer.reviewer(), id))
  for row in pages.from((viewer.reviewer(), id, start.from, start.page)) {
    (_, _, symbol, page) = row.key()
    stored = row.value()
    rejected = viewer.own(stored).filter(event => event.is_rejection())
    if events.size >= rejections_per_page and not rejected.is_empty() {
      return Rejections { events, next: Start { from: symbol, page } }
    }

    for event in rejected { events.push((symbol, event)) }
  }

  Rejections { events, next: none }
}

fn overview(id: Str, review: Review, rerun_link: Html) -> Html {
  """
    <p role="status"><progress value="{review.finished_count}" max="{review.symbol_count}"></progress>
      {review.finished_count} of {review.symbol_count.with_noun("symbol", "symbols")} replayed, with {review.rejection_count.with_noun("rejection", "rejections")}.</p>
    <p>The collar is {review.rules.collar} basis points, and the tick is {ticks.tick_text(review.tick)}.
      The transitions are <code>{review.rules.transitions.text()}</code>.</p>
    <form class="actions" method="post" action="/reviews/{id}/delete">
      <a href="#rejections">Go to the rejections</a>
      {rerun_link}
      <a href="/reviews/{id}/session">Download the session</a>
      <button>Delete this review</button>
    </form>
    """
}

fn comparison_links(id: Str, review: Review, all: [(Text, Review)]) -> Html {
  var items = List<Html>()
  for (other_id, other) in all.sorted_by(((_, other)) => other.uploaded_at) {
    if other_id == id or not other.has_same_file(review) { continue }
    items.push("""
      <li><a href="/reviews/{id}/compare/{other_id}">Compare with {other.name}</a>.
        {review.rule_set().changes_to(other.rule_set())}</li>
      """)
  }

  if items.is_empty() { return "" }
  "<h2>Other reviews of this file</h2><ul>{items}</ul>"
}

fn symbol_table(id: Str, summaries: [(Text, Summary?)], tick: Tick) -> Html {
  var rows = List<Html>()
  for (symbol, found) in summaries {
    summary = found else {
      rows.push("<tr><td>{symbol}<td colspan='6'>waiting</tr>\n")
      continue
    }

    last_uncross = summary.last_uncross.map(cross => wording.cross_text(cross, tick)) else ""
    class = if summary.rejection_count > 0 { "rejected" } else { "" }
    rows.push("""
      <tr class="{class}"><td>{timelines.link(id, symbol)}<td>{summary.message_count}<td>{summary.last_phase.title}
      <td>{summary.uncross_count}<td>{last_uncross}<td>{summary.continuous_volume}<td>{summary.rejection_count}</tr>
      """)
  }

  """
    <table><tr><th>Symbol<th>Messages<th>Final state<th>Uncrosses<th>Last uncross<th>Continuous volume<th>Rejections</tr>
    {rows}</table>
    """
}

fn rejection_table(id: Str, rejections: Rejections, tick: Tick) -> Html {
  if rejections.events.is_empty() { return "<p>None.</p>" }

  var rows = List<Html>()
  for (symbol, event) in rejections.events {
    rejection = wording.rejection_in(event, tick) else panic("only rejections were kept")
    rows.push("""
      <tr><td>{timelines.link(id, symbol)}<td>{event.line}<td><code>{event.text}</code><td>{rejection.rule}<td>{rejection.detail}</tr>
      """)
  }

  var more: Html = ""
  if rejections.next is some(next) {
    more = "<nav><a href='/reviews/{id}?from={next.from}&amp;page={next.page}#rejections'>More rejections</a></nav>"
  }

  "<table><tr><th>Symbol<th>Line<th>Message<th>Rule broken<th>How</tr>{rows}</table>{more}"
}
