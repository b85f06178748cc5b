// The pages that compare two reviews of the same file.
import markup
import server/http { Request, Response, SignedIn }
import server/updates
import server/verbs { Verbs }
import ./access
import ./comparisons { Changed, Comparison, Pair, Side, Totals }
import ./differences { Difference }
import ./layout
import ./old_reviews
import ./state { database }
import ./ticks

const lines_per_page = 500

pub fn add_routes(edit router: http.Router<Text>) {
  // These may read every event of both reviews. With a time limit, they can do so on a busy server
  // too.
  router.with(http.Options { time_limit: 5m }, group => {
    group.read("GET /reviews/:before/compare/:after", show_comparison)
    group.read("GET /reviews/:before/compare/:after/lines", show_lines)
  })

  router.stream("GET /reviews/:before/compare/:after/events", watch)
}

fn show_comparison(caller: SignedIn<Text>, request: Request, before: Str, after: Str) -> Response {
  content: Html = database.read(request, state => {
    viewer = access.viewer_for(caller)
    pair = Pair.open(state, viewer, before, after)
    comparison = pair.compare(state, viewer)
    var content: Html = """
      {old_reviews.version_warning(state, viewer, pair)}
      {overview(pair, comparison)}
      <h2>Rules</h2>
      {rules_table(pair.before, pair.after)}
      <h2>Totals</h2>
      {totals_table(comparison.before, comparison.after)}
      {changed_table(pair, comparison.changed)}
      """

    if not pair.is_finished() { content.add(layout.live_updates) }
    content
  })

  layout.respond("Comparison", content)
}

// Tells the page whenever another symbol has finished on either side.
fn watch(caller: SignedIn<Text>, edit out: http.Stream, request: Request, before: Str, after: Str) {
  updates.notify_on_change(request, caller.id, edit out, () => {
    pair = Pair.open(database.state(), access.viewer_for(caller), before, after)
    some(pair.before.review.finished_count + pair.after.review.finished_count)
  })
}

fn overview(pair: Pair, comparison: Comparison) -> Html {
  (compared, all) = (comparison.symbol_count, pair.before.review.symbol_count)
  (lines, symbols) =
    (comparison.changed.sum(changed => changed.line_count), comparison.changed.size)
  verdict: Text = if lines > 0 {
    "{lines.with_noun("line differs", "lines differ")}, in {symbols.with_noun("symbol", "symbols")}."
  } else if compared < all {
    "Nothing differs so far."
  } else {
    "Nothing differs on any line."
  }

  """
    <p role="status"><progress value="{compared}" max="{all}"></progress>
      {compared.with_commas()} of {all.with_noun("symbol", "symbols")} finished on both sides. {verdict}</p>
    <p><a href="/reviews/{pair.before.id}/compare/{pair.after.id}/csv">Download the lines that differ, as CSV</a></p>
    """
}

fn rules_table(before: Side, after: Side) -> Html {
  (was, now) = (before.review, after.review)
  """
    <table><tr><th><th>Before<th>After</tr>
    <tr><td>Review<td><a href="/reviews/{before.id}">{was.name}</a><td><a href="/reviews/{after.id}">{now.name}</a></tr>
    <tr><td>Collar<td>{was.rules.collar} bp<td>{now.rules.collar} bp</tr>
    <tr><td>Tick<td>{ticks.tick_text(was.tick)}<td>{ticks.tick_text(now.tick)}</tr>
    <tr><td>Transitions<td><code>{was.rules.transitions.text()}</code><td><code>{now.rules.transitions.text()}</code></tr>
    </table>
    <p>{was.rule_set().changes_to(now.rule_set())}</p>
    """
}

fn totals_table(before: Totals, after: Totals) -> Html {
  var rows: List<Html> = [
    total_row("Shares uncrossed", before.uncrossed, after.uncrossed),
    total_row("Shares traded continuously", before.continuous, after.continuous),
  ]

  var rules = before.rejections.keys()
  for rule, _ in after.rejections { rules.push_unique(rule) }
  for rule in rules.sorted_by(rule => rule[..]) {
    (was, now) = (before.rejections.get(rule) else 0, after.rejections.get(rule) else 0)
    rows.push(total_row("Rejections under “{rule}”", was, now))
  }

  var none_rejected: Html = ""
  if rules.is_empty() { none_rejected = "<p>Neither side has a rejection.</p>" }
  "<table><tr><th><th>Before<th>After</tr>{rows}</table>{none_rejected}"
}

fn total_row(title: Str, before: Int, after: Int) -> Html {
  "<tr><td>{title}<td>{before}<td>{after}</tr>\n"
}

fn changed_table(pair: Pair, symbols: [Changed]) -> Html {
  if symbols.is_empty() { return "" }

  var rows = List<Html>()
  for changed in symbols {
    sign = if changed.change > 0 { "+" } else { "" }
    rows.push("""
      <tr><td>{lines_link(pair, changed.symbol, changed.first.line, changed.symbol)}
      <td>{changed.line_count}<td>{sign}{changed.change}
      <td>{changed.first.line}<td><code>{changed.first.text}</code></tr>
      """)
  }

  """
    <h2>Symbols that differ</h2>
    <table><tr><th>Symbol<th>Lines that differ<th>Change in shares uncrossed<th>First line<th>Its message</tr>
    {rows}</table>
    """
}

// ## One symbol's lines

// `from` is the line of the session that the page begins at.
data Wanted is http.Query { symbol: Text, from: Int = 1 }

fn lines_link(pair: Pair, symbol: Str, from: Size, label: Str) -> Html {
  "<a href='/reviews/{pair.before.id}/compare/{pair.after.id}/lines?symbol={symbol}&amp;from={from}'>{label}</a>"
}

fn show_lines(
  caller: SignedIn<Text>,
  request: Request,
  before: Str,
  after: Str,
  wanted: Wanted,
) -> Response {
  content: Html = database.read(request, state => {
    viewer = access.viewer_for(caller)
    pair = Pair.open(state, viewer, before, after)
    var content: Html = """
      {old_reviews.version_warning(state, viewer, pair)}
      <p>From <a href="/reviews/{before}/compare/{after}">the comparison</a>.
        {pair.before.review.rule_set().changes_to(pair.after.review.rule_set())}</p>
      """

    match pair.symbol(state, viewer, wanted.symbol) {
      none => content.add("<p>This symbol hasn't finished on both sides yet.</p>")
      some(symbol) => {
        found = pair.differences_from(state, viewer, symbol, wanted.from, lines_per_page + 1)
        content.add(line_table(pair, found.first_items(lines_per_page)))
        if found.get(lines_per_page) is some(next) {
          content.add("<nav>{lines_link(pair, symbol.name, next.line, "More lines")}</nav>")
        }
      }
    }

    content
  })

  layout.respond(wanted.symbol, content)
}

fn line_table(pair: Pair, lines: [Difference]) -> Html {
  if lines.is_empty() { return "<p>Nothing differs here.</p>" }

  var rows = List<Html>()
  for found in lines {
    rows.push("<tr><td>{found.line}<td><code>{found.text}</code>")
    for cell in found.cells(pair.before.review.tick, pair.after.review.tick) {
      rows.push("<td>{cell}")
    }

    rows.push("</tr>\n")
  }

  """
    <h2>Lines that differ</h2>
    <table><tr><th>Line<th>Message<th>Shares before<th>Price before<th>Rule broken before
    <th>Shares after<th>Price after<th>Rule broken after<th>Move in bp</tr>
    {rows}</table>
    """
}
