// What the tests of the whole server share.
import multipart
import server/scenarios { Reply, TestClient, anonymous, as_user, becomes_true }
import ./main

// Runs a scene against the real server, on a simulated network, disk and clock.
pub fn with_server(scene: fn()) { scenarios.run(main.main, scene) }

// ## Sessions

pub const header = "symbol,type,order,price,quantity\n"
pub const example: Str = embed "../example.csv"

// Makes a session of lines that are separated by spaces.
pub fn session_with(lines: Str) -> Text { header + lines.replace(" ", "\n") }

// A session in which each of `count` symbols has one rejection.
pub fn session_of(count: Int) -> Text {
  header + List.filled_by(count, i => "S{i},halt,,,\nS{i},continuous,,,\n").join("")
}

// ## Signing in and uploading

pub fn sign_up(name: Str) -> TestClient {
  as_user(name).with_login(anonymous().post("/join", "name={name}&password={name}+password", :form))
}

pub fn log_in(name: Str) -> TestClient {
  as_user(name)
    .with_login(anonymous().post("/login", "name={name}&password={name}+password", :form))
}

pub fn upload(
  client: TestClient,
  session: Str,
  fields: [(Str, Str)] = [],
  name: Str = "monday.csv",
) -> Reply {
  var parts: List<multipart.Part> = [:file("session", name, "text/csv", session)]
  for (field, value) in fields { parts.push(:field(field, value)) }
  send_form(client, parts)
}

pub fn send_form(client: TestClient, parts: [multipart.Part], path: Str = "/reviews") -> Reply {
  form = multipart.encode(parts) catch _ { panic("a test sends plain names") }
  client.with_header("content-type", form.content_type).call_with_bytes("POST", path, form.body)
}

// Uploads a session, and returns the path of its review.
pub fn submit(
  client: TestClient,
  session: Str,
  fields: [(Str, Str)] = [],
  name: Str = "monday.csv",
) -> Text {
  reply = upload(client, session, fields, name)
  expect reply.status() == 303
  reply.header("location")
}

// ## Reading the pages

pub fn review_count(client: TestClient) -> Int {
  list = client.get("/reviews")
  expect list.status() == 200
  list.body.count("<a href=\"/reviews/")
}

// Waits until every symbol has been replayed, and returns the results page.
pub fn finished_page(client: TestClient, path: Str) -> Text {
  var status = 0, page = ""
  expect becomes_true(10m, () => {
    reply = client.get(path)
    (status, page) = (reply.status(), reply.body)
    not page.contains(">waiting<")
  })

  expect status == 200
  page
}

// Waits for a review, and returns the rows of its symbols and then those of its rejections.
pub fn results_at(client: TestClient, review: Str) -> List<Text> {
  results_in(finished_page(client, review))
}

fn results_in(page: Str) -> List<Text> { rows_in(page, "Symbols") + rows_in(page, "Rejections") }

// Waits for a review, and returns all that it reports, without the links that name it. That's its
// totals, its results and each symbol's timeline, or just the first `max_timelines` of those.
pub fn report_at(client: TestClient, review: Str, max_timelines: Size? = none) -> List<Text> {
  page = finished_page(client, review)
  totals = (page.cut_text("</progress>").1 else panic("the page has totals")).cut('<').0
  var report = results_in(page) + [totals]
  symbols = rows_in(page, "Symbols")
  for row in symbols.first_items(max_timelines else symbols.size) {
    symbol = row.cut_text(" | ").0.percent_encode()
    report += rows_in(client.get("{review}/timeline?symbol={symbol}").body, "Timeline")
  }

  report
}

// Replays one symbol's lines, which are separated by spaces. Returns its last uncross, and then the
// line and the rule of each rejection.
pub fn outcome_of(client: TestClient, lines: Str, fields: [(Str, Str)] = []) -> List<Text> {
  page = finished_page(client, submit(client, session_with(lines), fields))
  var outcome: List<Text> = [rows_in(page, "Symbols")[0].split_text(" | ").list()[4]]
  if page.contains("<p>None.</p>") { return outcome }

  for row in rows_in(page, "Rejections") {
    cells = row.split_text(" | ").list()
    outcome.push("{cells[1]}: {cells[3]}")
  }

  outcome
}

// Returns the rows of the table under a heading, as a reader sees them, with " | " between cells.
pub fn rows_in(page: Str, heading: Str) -> List<Text> {
  section = page.cut_text(">{heading}</h2>").1 else panic("the page has that heading")
  rows = section.cut_text("</table>").0.split_text("</tr>").filter(row => row.contains("<td"))
  rows.map(row => {
    cells = row.split_text("<td").list()[1..].map(cell => visible_text("<td{cell}"))
    copy cells.join(" | ").trim_end()
  })
}

fn visible_text(html: Str) -> Text {
  text = html.split('<').map(part => copy (part.cut('>').1 else "")).join("")
  text.trim().replace("&#39;", "'").replace("&lt;", "<").replace("&gt;", ">").replace("&amp;", "&")
}

// ## Comparing reviews

// A collar of 200 basis points changes the uncrosses of A and C, and not that of B.
pub const three_auctions = header + """
  A,reference,,10.00,
  A,buy,b1,10.40,100
  A,sell,s1,10.10,60
  A,sell,s2,10.30,40
  A,uncross,,10.30,100
  B,reference,,20.00,
  B,buy,b1,20.00,50
  B,sell,s1,20.00,50
  B,uncross,,20.00,50
  C,reference,,10.00,
  C,buy,b1,10.40,300
  C,sell,s1,10.40,300
  C,uncross,,10.40,300
  C,continuous,,,
  """

// Returns the path of the comparison, given those of the reviews.
pub fn comparison_of(before: Str, after: Str) -> Text {
  "{before}/compare/{after.trim_prefix("/reviews/")}"
}

// Returns the paths of the reviews, given that of their comparison.
pub fn reviews_in(comparison: Str) -> (Text, Text) {
  (before, after) = comparison.cut_text("/compare/")
  (before, "/reviews/{after else panic("it's a comparison's path")}")
}

// Waits until both reviews have finished, and returns the page that compares them.
pub fn finished_comparison(client: TestClient, comparison: Str) -> Text {
  (before, after) = reviews_in(comparison)
  for review in [before, after] { _ = finished_page(client, review) }
  reply = client.get(comparison)
  expect reply.status() == 200
  reply.body
}

// Reruns a review with these fields, as a browser sends them. Returns the path of the comparison.
pub fn rerun(client: TestClient, review: Str, fields: Str) -> Text {
  reply = client.post("{review}/rerun", fields, :form)
  expect reply.status() == 303 and reviews_in(reply.header("location")).0 == review
  reply.header("location")
}

// Waits for the export, and returns the rows under its header.
pub fn exported(client: TestClient, comparison: Str) -> List<Text> {
  expect finished_comparison(client, comparison).contains("href=\"{comparison}/csv\"")
  reply = client.get("{comparison}/csv")
  expect reply.status() == 200 and reply.header("content-type").starts_with("text/csv")
  lines = reply.body.split('\n').map(line => copy line)
  expect lines[0]
    == "symbol,line,before_shares,before_price,before_rule,after_shares,after_price,after_rule,move_bp"
  expect lines.last() == ""
  copy lines[1..lines.size - 1]
}
