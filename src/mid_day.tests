// Scenes about an imbalance period in the middle of the day. replay.tests has the replay's own
// tests.
import server/scenarios { TestClient, kill, start }
import ./phases
import ./scenes {
  exported, rerun, results_at, reviews_in, rows_in, session_with, sign_up, submit, three_auctions,
  with_server,
}

// The standard transitions, with both moves of a mid-day imbalance period.
const wider_set = phases.standard_transitions + " continuous>imbalance imbalance>continuous"

// Lines 2 to 5 of a session, separated by spaces, which end as such a period begins.
const until_mid_day = "A,reference,,10.00, A,uncross,,,0 A,continuous,,, A,imbalance,,,"

test "both forms mention the mid-day transitions, and neither fills them in" with scenarios {
  with_server(() => {
    ann = sign_up("ann")
    page = ann.get(if each(true, false) { "/reviews" } else { submit(ann, three_auctions) }).body
    for move in ["continuous&gt;imbalance", "imbalance&gt;continuous"] {
      expect page.contains("<code>{move}</code>") and page.count(move) == 1
    }
  })
}

// ## Results

// Uploads a session with these lines from line 6 on, and returns the path of its review.
fn submit_mid_day(client: TestClient, lines: Str, transitions: Str = wider_set) -> Text {
  session = session_with("{until_mid_day} {lines}")
  submit(client, session, [("transitions", transitions)])
}

const crossed_orders = "A,buy,b1,10.10,100 A,sell,s1,10.00,60"

test "orders are held in a mid-day period, and match when continuous trading resumes"
    with scenarios {
  with_server(() => {
    ann = sign_up("ann")
    review = submit_mid_day(ann, "{crossed_orders} A,continuous,,,")
    expect results_at(ann, review) == ["A | 7 | continuous | 1 | 0 at 10.00 | 60 | 0"]
    expect rows_in(ann.get("{review}/timeline?symbol=A").body, "Timeline")[3..] == [
      "5 | A,imbalance,,, | continuous → imbalance |  |",
      "8 | A,continuous,,, | imbalance → continuous |  |",
    ]

    expect results_at(ann, submit_mid_day(ann, crossed_orders))
      == ["A | 6 | imbalance | 1 | 0 at 10.00 | 0 | 0"]
  })
}

test "with only the move into a mid-day period, trading doesn't resume" with scenarios {
  with_server(() => {
    (ann, moves) = (sign_up("ann"), "{phases.standard_transitions} continuous>imbalance")
    expect results_at(ann, submit_mid_day(ann, "{crossed_orders} A,continuous,,,", moves)) == [
      "A | 7 | imbalance | 1 | 0 at 10.00 | 0 | 1",
      "A | 8 | A,continuous,,, | Only declared transitions are allowed | There's no transition from imbalance to continuous.",
    ]
  })
}

test "what's left of a held market order expires when trading resumes" with scenarios {
  with_server(() => {
    (ann, lines) =
      (sign_up("ann"), "A,buy,m1,,100 A,sell,s1,10.05,30 A,continuous,,, A,cancel,m1,,")
    expect results_at(ann, submit_mid_day(ann, lines)) == [
      "A | 8 | continuous | 1 | 0 at 10.00 | 30 | 1",
      "A | 9 | A,cancel,m1,, | Only an open order can be canceled | The order was never placed, or has filled, expired or been canceled in this replay.",
    ]
  })
}

test "a mid-day period leads to an uncross only through a halt" with scenarios {
  with_server(() => {
    (ann, orders) = (sign_up("ann"), "A,buy,b1,10.20,100 A,sell,s1,10.10,100")
    reopening = "A,uncross,,10.10,100 A,continuous,,,"
    halted = submit_mid_day(ann, "{orders} A,halt,,, A,imbalance,,, {reopening}")
    expect results_at(ann, halted) == ["A | 10 | continuous | 2 | 100 at 10.10 | 0 | 0"]
    expect rows_in(ann.get("{halted}/timeline?symbol=A").body, "Timeline")[6]
      .starts_with("10 | A,uncross,,10.10,100 | imbalance → uncross | 100 at 10.10 in")

    expect results_at(ann, submit_mid_day(ann, "{orders} {reopening}")) == [
      "A | 8 | continuous | 1 | 0 at 10.00 | 100 | 1",
      "A | 8 | A,uncross,,10.10,100 | Continuous trading needs a halt or a pre-open before an uncross | This imbalance period interrupted continuous trading, with no halt or pre-open since.",
    ]
  })
}

test "an uncross needs its halt before it needs a reference price" with scenarios {
  with_server(() => {
    ann = sign_up("ann")
    lines = "A,imbalance,,, A,continuous,,, A,imbalance,,, A,uncross,,, A,halt,,, A,uncross,,,"
    expect results_at(ann, submit(ann, session_with(lines), [("transitions", wider_set)])) == [
      "A | 6 | halt | 0 |  | 0 | 2",
      "A | 5 | A,uncross,,, | Continuous trading needs a halt or a pre-open before an uncross | This imbalance period interrupted continuous trading, with no halt or pre-open since.",
      "A | 7 | A,uncross,,, | An uncross needs a reference price | No reference price has been set, so there's no collar.",
    ]
  })
}

// ## Comparisons

test "the wider set removes a mid-day period's false rejections, even after a restart"
    with scenarios {
  with_server(() => {
    ann = sign_up("ann")
    lines = "{until_mid_day} A,buy,b1,10.00,100 A,sell,s1,10.00,100 A,cancel,b1,,40 A,continuous,,,"
    review = submit(ann, session_with(lines))
    kill()
    start([])
    comparison = rerun(ann, review, "transitions={wider_set.percent_encode()}")
    expect exported(ann, comparison) == [
      "A,5,,,Only declared transitions are allowed,,,,",
      "A,8,,,Only an open order can be canceled,,,,",
      "A,9,,,Only declared transitions are allowed,,,,",
    ]

    page = ann.get(comparison).body
    expect page.contains(
      "<p>The transition continuous&gt;imbalance is added. "
        + "The transition imbalance&gt;continuous is added.</p>"
    )

    expect rows_in(page, "Totals")[1] == "Shares traded continuously | 100 | 60"
    expect ann.get(reviews_in(comparison).1).contains("with 0 rejections.")
  })
}

test "the wider set changes nothing for imbalance periods that follow a pre-open" with scenarios {
  with_server(() => {
    ann = sign_up("ann")
    lines = "A,reference,,10.00, A,buy,b1,10.00,50 A,sell,s1,10.00,50 A,imbalance,,, "
      + "A,uncross,,10.00,50 A,continuous,,, A,pre_open,,, A,buy,b2,10.05,20 A,sell,s2,10.05,20 "
      + "A,imbalance,,, A,uncross,,10.05,20"
    review = submit(ann, session_with(lines))
    comparison = rerun(ann, review, "transitions={wider_set.percent_encode()}")
    expect exported(ann, comparison) == []

    page = ann.get(comparison).body
    expect page.contains("Nothing differs on any line.")
    expect page.contains("Neither side has a rejection.")
    expect rows_in(page, "Totals")
      == ["Shares uncrossed | 70 | 70", "Shares traded continuously | 0 | 0"]
  })
}
