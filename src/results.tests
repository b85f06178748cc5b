import server/scenarios { set_disk_fault, wait }
import ./scenes {
  finished_comparison, finished_page, header, outcome_of, rerun, reviews_in, rows_in, session_of,
  session_with, sign_up, submit, upload, with_server,
}

// 50 match from 9.50 to 10.60, with no imbalance from 10.30 to 10.59.
fn opening(symbol: Str, print: Str) -> Text {
  """
    {symbol},reference,,10.00,
    {symbol},buy,a,10.60,50
    {symbol},buy,b,10.29,30
    {symbol},sell,c,9.50,50
    {symbol},sell,d,10.60,5
    {symbol},uncross,,{print}

    """
}

test "the results list each rejection with its message and the rule that it broke" with scenarios {
  with_server(() => {
    prints = [
      ("A", "10.30,50"),
      ("B", "11.01,"),
      ("C", "9,"),
      ("D", "10,"),
      ("E", "10.40,"),
      ("F", "10.30,51"),
      ("G", "10.30,49"),
    ]
    session = header + prints.map(((symbol, print)) => opening(symbol, print)).join("") + """
      A,continuous,,,
      A,sell,e,,12
      A,uncross,,,
      H,uncross,,,
      H,buy,<b>,1,1
      H,buy,<b>,1,1
      H,cancel,z,,
      """

    ann = sign_up("ann")
    page = finished_page(ann, submit(ann, session, [("collar", "1000")]))
    expect page.contains("8 of 8 symbols replayed, with 10 rejections.")
      and not page.contains("<b>")

    symbols = rows_in(page, "Symbols")
    expect symbols[0] == "A | 9 | continuous | 1 | 50 at 10.30 | 12 | 1"
    expect symbols[7] == "H | 4 | pre-open | 0 |  | 0 | 3"
    expect rows_in(page, "Rejections").join("\n") == """
      A | 46 | A,uncross,,, | Only declared transitions are allowed | There's no transition from continuous to uncross.
      B | 13 | B,uncross,,11.01, | The price is inside the collar | 11.01 is outside the collar of 9.00 to 11.00. The rules choose 10.30.
      C | 19 | C,uncross,,9, | The price matches the most volume | 9.00 matches 0, and 10.30 matches 50.
      D | 25 | D,uncross,,10, | A tie goes to the smaller imbalance | 10.00 leaves an imbalance of 30, and 10.30 leaves 0.
      E | 31 | E,uncross,,10.40, | A further tie goes to the price nearest the reference | 10.30 is nearer than 10.40 to 10.00.
      F | 37 | F,uncross,,10.30,51 | The volume is no more than either side's quantity | At 10.30, 50 would buy and 50 would sell, so 50 match.
      G | 43 | G,uncross,,10.30,49 | All that can match at the price is matched | At 10.30, 50 would buy and 50 would sell, so 50 match.
      H | 47 | H,uncross,,, | An uncross needs a reference price | No reference price has been set, so there's no collar.
      H | 49 | H,buy,<b>,1,1 | Open orders have different ids | An order with this id is still open.
      H | 50 | H,cancel,z,, | Only an open order can be canceled | The order was never placed, or has filled, expired or been canceled in this replay.
      """
  })
}

test "the proposed rules decide what's rejected" with scenarios {
  with_server(() => {
    (ann, session) = (sign_up("ann"), header + opening("A", "10.30,") + "A,continuous,,,")
    for (fields, rejected) in [
      (("collar", "300"), ""),
      (("collar", "299"), "7"),
      (("tick", "0.005"), "7"),
      (("transitions", "pre_open>uncross"), "8"),
    ] {
      page = finished_page(ann, submit(ann, session, [fields]))
      expect rows_in(page, "Rejections").map(row => copy row.split_text(" | ").list()[1]).join(" ")
        == rejected
    }
  })
}

test "a partial cancel leaves the rest of the order to trade" with scenarios {
  with_server(() => {
    lines = "A,reference,,10.00, A,buy,b1,10.00,100 A,sell,s1,10.00,100 A,cancel,b1,,40 "
      + "A,uncross,,10.00,60"
    expect outcome_of(sign_up("ann"), lines) == ["60 at 10.00"]
  })
}

test "an order keeps its place after a partial cancel" with scenarios {
  with_server(() => {
    lines = "A,reference,,10.00, A,buy,b1,10.00,100 A,buy,b2,10.00,100 A,cancel,b1,,40 "
      + "A,sell,s1,10.00,60 A,uncross,,10.00,60 A,cancel,b1,, A,cancel,b2,,"
    expect outcome_of(sign_up("ann"), lines)
      == ["60 at 10.00", "8: Only an open order can be canceled"]
  })
}

test "a cancel of all that's left, or more, removes the order and isn't rejected" with scenarios {
  with_server(() => {
    lines = "A,buy,b1,10.00,100 A,cancel,b1,,100 A,cancel,b1,, "
      + "A,buy,b2,10.00,100 A,cancel,b2,,150 A,cancel,b2,,1"
    expect outcome_of(sign_up("ann"), lines)
      == ["", "4: Only an open order can be canceled", "7: Only an open order can be canceled"]
  })
}

const lone_bid = "A,reference,,10.00, A,buy,b1,10.00,100"

test "an uncross may say that nothing traded, if nothing can match in the collar" with scenarios {
  with_server(() => {
    ann = sign_up("ann")
    expect outcome_of(ann, "{lone_bid} A,uncross,,,0") == ["0 at 10.01"]
    expect outcome_of(ann, "{lone_bid} A,sell,s1,10.00,30 A,uncross,,,0")
      == ["30 at 10.00", "5: All that can match at the price is matched"]
    expect outcome_of(ann, "{lone_bid} A,uncross,,10.00,0")
      == ["0 at 10.01", "4: A tie goes to the smaller imbalance"]

    refused = upload(ann, session_with("{lone_bid} A,uncross,,,30"))
    expect refused.status() == 400 and refused.contains("Line 4: ")
  })
}

test "if something could have traded, the rejection says how much and at what price"
    with scenarios {
  with_server(() => {
    (ann, session) = (sign_up("ann"), header + opening("A", ",0"))
    expect rows_in(finished_page(ann, submit(ann, session)), "Rejections") == [
      "A | 7 | A,uncross,,,0 | All that can match at the price is matched | At 10.30, 50 would buy and 50 would sell, so 50 match.",
    ]
  })
}

test "following the links lists every rejection once, however many there are" with scenarios {
  with_server(() => {
    ann = sign_up("ann")
    var path =
      submit(ann, header + "A&B/C,cancel,x,,\n".repeat(1_700) + "Z,cancel,x,,\n".repeat(900))
    var lines = List<Int?>(), page_count = 0
    loop {
      page = finished_page(ann, path)
      page_count += 1
      lines += rows_in(page, "Rejections").map(row => row.split_text(" | ").list()[1].to_int())
      link = page.cut_text("<nav><a href='").1 else break
      path = link.cut('#').0.replace("&amp;", "&")
    }

    expect page_count == 3 and lines == List.filled_by(2_600, i => some(i + 2))
  })
}

test "the page is told as symbols finish, and fills in" with scenarios {
  with_server(() => {
    ann = sign_up("ann")
    set_disk_fault(:slow(100ms))  // Otherwise a replay takes no simulated time.
    review = submit(ann, session_of(100))
    live = ann.stream("{review}/events")

    var waiting_counts = List<Int>(), page = ""
    while waiting_counts.last() != some(0) {
      expect live.next(10s).contains("changed")
      page = ann.get(review).body
      waiting = page.count(">waiting<")
      expect rows_in(page, "Rejections").size == 100 - waiting
      expect page.contains("/live.js") == (waiting > 0)
      waiting_counts.push(waiting)
    }

    expect Set.of(waiting_counts).size >= 3
    expect ann.get("/live.js").contains("EventSource")

    _ = ann.post("{review}/delete", "", :form)
    _ = live.wait_for_close(10s)
    expect ann.stream("{review}/events").response.status() == 404
  })
}

test "a tick is written with no spare zeros, and a price with the tick's places" with scenarios {
  with_server(() => {
    ann = sign_up("ann")
    review = submit(ann, session_with("A,reference,,100,"), [("tick", "2.50")])
    page = finished_page(ann, review)
    expect page.contains("the tick is 2.5.") and page.contains(`name="tick" value="2.5"`)
    expect ann.get("{review}/timeline?symbol=A").contains("The reference is 100.0.")
    for tick in ["100", "0.0001"] {
      comparison = finished_comparison(ann, rerun(ann, review, "tick={tick}"))
      expect comparison.contains("<p>The tick goes from 2.5 to {tick}.</p>")
    }
  })
}

fn links_in_order(page: Str, paths: [Text]) -> Bool {
  paths.map(path => page.find_bytes("href=\"{path}\"") else panic("it's linked")).is_sorted()
}

test "a review lists its comparisons oldest first, and reviews are listed newest first"
    with scenarios {
  with_server(() => {
    ann = sign_up("ann")
    first = submit(ann, session_with("A,reference,,100,"), [("tick", "2.50")])
    var reviews: List<Text> = [first], comparisons = List<Text>()
    for tick in each(["100", "0.0001"], ["0.0001", "100"]) {
      wait(1s)
      comparison = rerun(ann, first, "tick={tick}")
      reviews.push(reviews_in(comparison).1)
      comparisons.push(comparison)
    }

    expect links_in_order(finished_page(ann, first), comparisons)
    expect links_in_order(ann.get("/reviews").body, reviews.reversed())
  })
}
