import server/scenarios { TestClient, anonymous, set_disk_fault, wait }
import ./scenes {
  comparison_of, finished_comparison, finished_page, header, reviews_in, rows_in, session_of,
  sign_up, submit, three_auctions, with_server,
}

// Uploads a session under the standard rules and under others, and returns their comparison's path.
fn submit_both(client: TestClient, session: Str, fields: [(Str, Str)]) -> Text {
  comparison_of(submit(client, session), submit(client, session, fields))
}

test "a comparison shows both sets of rules, their totals and the symbols that differ"
    with scenarios {
  with_server(() => {
    ann = sign_up("ann")
    comparison = submit_both(ann, three_auctions, [("collar", "200")])
    page = finished_comparison(ann, comparison)
    expect page.contains("3 of 3 symbols finished on both sides. 2 lines differ, in 2 symbols.")
    expect rows_in(page, "Rules")[1..3] == ["Collar | 500 bp | 200 bp", "Tick | 0.01 | 0.01"]
    expect page.contains("<p>The collar goes from 500 to 200 bp.</p>")
    expect rows_in(page, "Totals") == [
      "Shares uncrossed | 450 | 110",
      "Shares traded continuously | 0 | 300",
      "Rejections under “The price is inside the collar” | 0 | 2",
    ]

    expect rows_in(page, "Symbols that differ")
      == ["C | 1 | -300 | 14 | C,uncross,,10.40,300", "A | 1 | -40 | 6 | A,uncross,,10.30,100"]

    (before, after) = reviews_in(comparison)
    swapped = finished_comparison(ann, comparison_of(after, before))
    expect rows_in(swapped, "Totals")[2]
      == "Rejections under “The price is inside the collar” | 2 | 0"
    expect rows_in(swapped, "Symbols that differ")
      == ["C | 1 | +300 | 14 | C,uncross,,10.40,300", "A | 1 | +40 | 6 | A,uncross,,10.30,100"]
  })
}

test "a comparison says so if nothing differs" with scenarios {
  with_server(() => {
    ann = sign_up("ann")
    page = finished_comparison(ann, submit_both(ann, three_auctions, [("collar", "400")]))
    expect page.contains("Nothing differs on any line.")
      and not page.contains("Symbols that differ")
    expect rows_in(page, "Totals")
      == ["Shares uncrossed | 450 | 450", "Shares traded continuously | 0 | 0"]
    expect page.contains("Neither side has a rejection.")
  })
}

test "a comparison names each rule that changed, and not the order of the transitions"
    with scenarios {
  with_server(() => {
    (ann, session) = (sign_up("ann"), session_of(1))
    before = submit(ann, session, [("transitions", "pre_open>halt halt>uncross")])
    after =
      submit(ann, session, [("tick", "0.005"), ("transitions", "halt>continuous pre_open>halt")])
    page = finished_comparison(ann, comparison_of(before, after))
    expect rows_in(page, "Rules")[2..] == [
      "Tick | 0.01 | 0.005",
      "Transitions | pre_open>halt halt>uncross | halt>continuous pre_open>halt",
    ]

    expect page.contains(
      "<p>The tick goes from 0.01 to 0.005. The transition halt&gt;uncross is removed. "
        + "The transition halt&gt;continuous is added.</p>"
    )

    reordered =
      submit(ann, session, [("transitions", "halt>uncross pre_open>halt")], name: "friday.csv")
    expect ann.get(comparison_of(before, reordered)).contains("<p>The rules are the same.</p>")
  })
}

test "reviews of the same bytes can be compared whatever their names, and no others can"
    with scenarios {
  with_server(() => {
    ann = sign_up("ann")
    review = submit(ann, three_auctions)
    renamed = submit(ann, three_auctions, name: "<b>copy.csv")
    narrower = submit(ann, three_auctions, [("collar", "200")])
    other = submit(ann, three_auctions.replace("b1", "b2"))

    page = finished_comparison(ann, comparison_of(review, renamed))
    expect rows_in(page, "Rules")[0] == "Review | monday.csv | <b>copy.csv"
    refused = ann.get(comparison_of(review, other))
    expect refused.status() == 400 and refused.contains("These reviews are of different files")

    results = finished_page(ann, review)
    expect results.count("/compare/") == 2
      and results.contains("The collar goes from 500 to 200 bp.")
    expect [renamed, narrower].all(path => results.contains(comparison_of(review, path)))
    expect not finished_page(ann, other).contains("/compare/")
  })
}

test "a review that's missing or someone else's can't be compared" with scenarios {
  with_server(() => {
    (ann, bo) = (sign_up("ann"), sign_up("bo"))
    (hers, his) = (submit(ann, three_auctions), submit(bo, three_auctions))
    unrelated = submit(bo, session_of(1))
    missing = bo.get(comparison_of(his, "/reviews/0"))
    expect missing.status() == 404
    part = each("", "/lines?symbol=A", "/csv", "/events")
    for (before, after) in [(hers, hers), (hers, his), (his, hers), (unrelated, hers)] {
      refused = bo.get(comparison_of(before, after) + part)
      expect refused.status() == 404 and refused.body == missing.body
    }

    expect anonymous().get(comparison_of(hers, hers) + part).status() == 401
    expect not finished_page(bo, his).contains("/compare/")
  })
}

// Returns where the first link after `marker` leads.
fn link_after(page: Str, marker: Str) -> Text? {
  link = try (try page.cut_text(marker).1).cut_text("<a href='").1
  link.cut('\'').0.replace("&amp;", "&")
}

test "a symbol's row links to its lines, with both sides' facts and the move" with scenarios {
  with_server(() => {
    ann = sign_up("ann")
    session = three_auctions.replace("A,", "A&B/<C>,")
    comparison = submit_both(ann, session, [("collar", "200"), ("tick", "0.005")])
    link = link_after(finished_comparison(ann, comparison), "C,uncross") else panic("A is second")
    page = ann.get(link).body
    expect not page.contains("<C>")
      and rows_in(page, "Lines that differ") == [
        "6 | A&B/<C>,uncross,,10.30,100 | 100 | 10.30 |  | 60 | 10.100 | The price is inside the collar | -194",
      ]

    expect ann.get("{comparison}/lines?symbol=B").contains("Nothing differs here.")
    expect ann.get("{comparison}/lines?symbol=D").status() == 404
    expect ann.get("{comparison}/lines?symbol=C&from={Int.max_value()}").contains("Nothing differs")
  })
}

// Only one side has an event for each cancel, so the two timelines' pages end on different lines.
test "following the links lists every differing line once, in the file's order" with scenarios {
  with_server(() => {
    ann = sign_up("ann")
    opening = "A,reference,,10,\nA,uncross,,,\nA,continuous,,,\nA,halt,,,\n"
    round = "A,buy,b,10,1\nA,sell,s,10,1\nA,cancel,b,,\nA,cancel,s,,\nA,reference,,10,\n"
    fields = [("transitions", "pre_open>uncross uncross>continuous")]
    comparison = submit_both(ann, header + opening + round.repeat(600), fields)
    var link = link_after(finished_comparison(ann, comparison), "Symbols that differ")
    var lines = List<Int?>(), page_count = 0
    while link is some(path) {
      page = ann.get(path).body
      page_count += 1
      lines += rows_in(page, "Lines that differ").map(row => row.cut(' ').0.to_int())
      link = link_after(page, "<nav>")
    }

    cancels = List.filled_by(1_200, i => some(8 + i / 2 * 5 + i % 2))
    expect page_count == 3 and lines == [some(5)] + cancels
  })
}

// Each symbol has a rejection on one line before, and on two lines after.
test "a comparison fills in live, and counts only the symbols that have finished on both sides"
    with scenarios {
  with_server(() => {
    ann = sign_up("ann")
    set_disk_fault(:slow(100ms))  // Otherwise a replay takes no simulated time.
    early = submit(ann, session_of(100))
    wait(each(1s, 10m))
    late = submit(ann, session_of(100), [("transitions", "uncross>continuous")])
    is_swapped = each(false, true)
    comparison = if is_swapped { comparison_of(late, early) } else { comparison_of(early, late) }
    live = ann.stream("{comparison}/events")

    var counts = List<Int>()
    while counts.last() != some(100) {
      expect live.next(10s).contains("changed")
      page = ann.get(comparison).body
      count = page.count("/lines?symbol=")
      expect page.contains(" {count} of 100 symbols finished on both sides.")
      expect page.contains("Nothing differs so far.") == (count == 0)
      expect page.contains("/live.js") == (count < 100)
      if count > 0 {
        totals = if is_swapped { "{2 * count} | {count}" } else { "{count} | {2 * count}" }
        expect rows_in(page, "Totals")[2].ends_with("” | {totals}")
      }

      if counts.is_empty() {
        expect ann.get("{comparison}/lines?symbol=S99").contains("hasn't finished on both sides")
      }

      counts.push(count)
    }

    expect Set.of(counts).size >= 3
    _ = ann.post("{early}/delete", "", :form)
    _ = live.wait_for_close(10s)
    expect ann.get("{comparison}/events").status() == 404
  })
}
