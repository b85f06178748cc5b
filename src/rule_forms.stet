// Shows a set of rules in a form, and reads those that are sent with an upload or a rerun. Every
// rule that's sent is either used or refused.
import error { Sentence }
import markup
import multipart
import url
import server/http { Request }
import ./auction { BasisPoints }
import ./phases { Transitions }
import ./rule_sets { RuleSet }
import ./ticks

// ## Rules as text

// A set of rules, as a form's fields have it.
data Proposal { collar: Text, tick: Text, transitions: Text }

const standard = Proposal { collar: "500", tick: "0.01", transitions: phases.standard_transitions }

fn Proposal.of(rules: RuleSet) -> Proposal {
  RuleSet { collar, tick, transitions } = rules
  Proposal { collar: "{collar}", tick: ticks.tick_text(tick), transitions: transitions.text() }
}

// The inverse of `Proposal.of`. Fails with a 400 that says what's wrong.
fn Proposal.checked(self) -> RuleSet {
  tick = ticks.read_tick(@tick)
    else fail error.bad_request("The tick has to be from 0.0001 to 100, with at most four places.")
  collar = read_collar(@collar) else fail error.bad_request(
    "The collar has to be a whole number of basis points, from 0 to 10000."
  )
  transitions = Transitions.parse(@transitions) catch e {
    fail error.bad_request(match e {
      :unreadable => "List the transitions as in: continuous>halt halt>uncross"
      :to_itself => "A state can't have a transition to itself."
      :shortcut =>
        "Those transitions let continuous trading reach the uncross without a halt or a pre-open."
    })
  }

  RuleSet { collar, tick, transitions }
}

fn read_collar(text: Str) -> BasisPoints? { BasisPoints.of(try text.to_int()) }

// A rule whose field was left out stays as it is.
fn Proposal.changed_by(self, fields: [(Text, Text)]) -> Proposal {
  Proposal {
    collar: value_of(fields, "collar") else @collar,
    tick: value_of(fields, "tick") else @tick,
    transitions: value_of(fields, "transitions") else @transitions,
  }
}

fn value_of(fields: [(Text, Text)], name: Literal) -> Text? {
  sent = fields.filter(field => field.0 == name)
  error.check(sent.size <= 1, "{name}: it was sent more than once")
  sent.first()?.1
}

// ## Showing a form

pub fn standard_inputs() -> Html { standard.inputs() }

pub fn inputs_for(rules: RuleSet) -> Html { Proposal.of(rules).inputs() }

fn Proposal.inputs(self) -> Html {
  """
    <label>Collar on each side of the reference price, in basis points
      <input type="number" name="collar" value="{@collar}" min="0" max="10000" required></label>
    <label>Tick size <input name="tick" value="{@tick}" required></label>
    <label>Allowed transitions
      <textarea name="transitions" rows="6" cols="60" required>{@transitions}</textarea></label>
    <p>For an imbalance period in the middle of the day, add <code>continuous&gt;imbalance</code> and
      <code>imbalance&gt;continuous</code>.</p>
    """
}

// ## Reading a form

// The only way to read a request's rules. Making one refuses a query, where a rule would quietly be
// ignored.
pub check RuleReader { request: read Request }

pub fn reader_for(request: Request) -> RuleReader {
  error.check(
    url.parse_query(request.target().cut('?').1 else "").is_empty(),
    "The address takes no query. Send the rules in the form.",
  )

  RuleReader { request }
}

pub data Upload { session: read multipart.UploadedFile, rules: RuleSet }

// A rule that's left out is the standard one.
pub fn RuleReader.read_upload(self, form: multipart.Form) -> Upload {
  rules = standard.changed_by(form.fields.all).checked()
  session = form.file("session") else fail error.bad_request("Choose a session's file.")
  Parts.of(form).refuse_strays(
    allowed_files: ["session"],
    reason: "The form takes one file, session, and the text fields collar, tick and transitions.",
  )

  Upload { session, rules }
}

// A rule that's left out stays as it is in `saved`.
pub fn RuleReader.read_rerun(self, body: [u8], saved: RuleSet) -> RuleSet {
  parts = Parts.read(@request, body)
  parts.refuse_strays(
    allowed_files: [],
    reason: "The form takes only the text fields collar, tick and transitions.",
  )

  Proposal.of(saved).changed_by(parts.fields).checked()
}

// A form's text fields, and the names of the fields that were sent as files.
data Parts { fields: List<(Text, Text)> = [], files: List<Text> = [] }

fn Parts.of(form: multipart.Form) -> Parts {
  Parts { fields: form.fields.all, files: form.files.map(file => file.header.field_name) }
}

// Reads either kind of form. An `http.Form` would ignore a rule that's misspelled.
fn Parts.read(request: Request, body: [u8]) -> Parts {
  if body.is_empty() { return Parts {} }

  match request.media_type() else "" {
    "application/x-www-form-urlencoded" => Parts {
      fields: url.parse_query(body.utf8_lossy()).map(field => (field.name, field.value)),
    }
    "multipart/form-data" =>
      Parts.of(multipart.read_with_files(request.header("content-type"), body))
    else => fail error.new(415, "Send the rules as a form.")
  }
}

// Otherwise a rule that's misspelled, or sent as a file, would quietly count as left out.
fn Parts.refuse_strays(self, allowed_files: [Text], take reason: Sentence) {
  are_all_rules = @fields.all(((name, _)) => name is "collar" | "tick" | "transitions")
  error.check(are_all_rules and @files.all(name => allowed_files.has(name)), reason)
}
