import server/scenarios { set_disk_fault }
import ./phases
import ./scenes {
  comparison_of, exported, finished_page, rerun, reviews_in, rows_in, session_of, session_with,
  sign_up, submit, three_auctions, with_server,
}

fn swapped(comparison: Str) -> Text {
  (before, after) = reviews_in(comparison)
  comparison_of(after, before)
}

test "the export has a row for each line that a narrower collar changes, either way round"
    with scenarios {
  with_server(() => {
    ann = sign_up("ann")
    review = submit(ann, three_auctions)
    comparison = rerun(ann, review, "collar=200")
    expect exported(ann, comparison) == [
      "A,6,100,10.30,,60,10.10,The price is inside the collar,-194",
      "C,14,300,10.40,,0,,The price is inside the collar,",
    ]

    expect exported(ann, swapped(comparison)) == [
      "A,6,60,10.10,The price is inside the collar,100,10.30,,198",
      "C,14,0,,The price is inside the collar,300,10.40,,",
    ]

    expect submit(ann, three_auctions, [("collar", "200")]) == reviews_in(comparison).1
    expect exported(ann, rerun(ann, review, each("collar=400", ""))) == []
  })
}

test "one transition that's removed can change the lines after it" with scenarios {
  with_server(() => {
    ann = sign_up("ann")
    lines = "A,reference,,10.00, A,uncross,,,0 A,continuous,,, A,halt,,, A,buy,b1,10.00,100 "
      + "A,sell,s1,10.00,100 A,cancel,b1,,40 A,uncross,,10.00,60"
    moves = phases.standard_transitions.replace("continuous>halt", "")
    comparison =
      rerun(ann, submit(ann, session_with(lines)), "transitions={moves.percent_encode()}")
    expect exported(ann, comparison) == [
      "A,5,,,,,,Only declared transitions are allowed,",
      "A,8,,,,,,Only an open order can be canceled,",
      "A,9,60,10.00,,,,Only declared transitions are allowed,",
    ]

    page = ann.get(comparison).body
    expect page.contains("<p>The transition continuous&gt;halt is removed.</p>")
    expect page.contains("3 lines differ, in 1 symbol.")
    expect rows_in(page, "Symbols that differ") == ["A | 3 | -60 | 5 | A,halt,,,"]
    expect rows_in(page, "Totals") == [
      "Shares uncrossed | 60 | 0",
      "Shares traded continuously | 0 | 100",
      "Rejections under “Only an open order can be canceled” | 0 | 1",
      "Rejections under “Only declared transitions are allowed” | 0 | 2",
    ]
  })
}

test "under another tick, the same amount isn't a difference, and nor is the price of 0 shares"
    with scenarios {
  with_server(() => {
    ann = sign_up("ann")
    lines = "A,reference,,10.00, A,buy,b1,11.00,100 A,sell,s1,10.10,100 A,buy,b2,10.10,50 "
      + "A,uncross,,10.15,100 B,reference,,10.00, B,buy,b1,10.10,5 B,sell,s1,10.10,5 "
      + "B,uncross,,10.10,5 C,reference,,10.00, C,buy,b1,10.00,100 C,uncross,,,0"
    comparison = rerun(ann, submit(ann, session_with(lines), [("tick", "0.05")]), "tick=0.01")
    expect exported(ann, comparison)
      == ["A,6,100,10.15,,100,10.11,A further tie goes to the price nearest the reference,-39"]

    (before, after) = reviews_in(comparison)
    expect ann.get(before).contains("0 at 10.05") and ann.get(after).contains("0 at 10.01")
  })
}

test "a price can differ with no rejection, and half a basis point is rounded up" with scenarios {
  with_server(() => {
    ann = sign_up("ann")
    lines = "A,reference,,200.00, A,buy,b1,201.00,100 A,sell,s1,199.00,100 A,buy,b2,200.00,50 "
      + "A,uncross,,,"
    review = submit(ann, session_with(lines), [("collar", "0")])
    comparison = rerun(ann, review, "collar=500")
    expect exported(ann, comparison) == ["A,6,100,200.00,,100,200.01,,1"]
    expect exported(ann, swapped(comparison)) == ["A,6,100,200.01,,100,200.00,,0"]
    expect ann.get(comparison).contains("Neither side has a rejection.")
    expect ann.get("{comparison_of(submit(ann, three_auctions), review)}/csv").status() == 400
  })
}

test "rows go by symbol in byte order and then by line, and a symbol is written exactly"
    with scenarios {
  with_server(() => {
    ann = sign_up("ann")
    symbols: List<Text> = ["a", "S9", "S10", "B", `"A,""B"`, "=1", "A", "B"]
    review = submit(ann, session_with(symbols.map(symbol => "{symbol},imbalance,,,").join(" ")))
    rows = exported(ann, rerun(ann, review, "transitions=halt>uncross"))
    expect rows.map(row => copy row.trim_suffix(",,,,,,Only declared transitions are allowed,"))
      == ["=1,7", "A,8", `"A,""B",6`, "B,5", "S10,4", "S9,3", "a,2"]
  })
}

test "a symbol that looks like a formula is written exactly too" with scenarios {
  with_server(() => {
    ann = sign_up("ann")
    review = submit(ann, session_with("=1+1,halt,,,"))
    expect exported(ann, rerun(ann, review, "transitions=uncross>continuous"))
      == ["=1+1,2,,,,,,Only declared transitions are allowed,"]
  })
}

test "the export is refused until both reviews have finished" with scenarios {
  with_server(() => {
    ann = sign_up("ann")
    review = submit(ann, session_of(50))
    _ = finished_page(ann, review)
    set_disk_fault(:slow(100ms))  // Otherwise a replay takes no simulated time.
    comparison = rerun(ann, review, "transitions=uncross>continuous")
    for path in [comparison, swapped(comparison)] {
      refused = ann.get("{path}/csv")
      expect refused.status() == 409 and refused.contains("until both reviews have finished")
    }

    expect exported(ann, comparison).size == 50
  })
}
