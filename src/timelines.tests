import server/scenarios
import ./scenes { finished_page, header, rows_in, sign_up, submit, with_server }

test "a symbol's report shows its states, prices and rejections in order" with scenarios {
  with_server(() => {
    ann = sign_up("ann")
    review = submit(
      ann,
      header + """
        BRK/B,reference,,10.00,
        BRK/B,buy,a,10.20,50
        BRK/B,sell,b,10.10,30
        BRK/B,imbalance,,,
        BRK/B,uncross,,10.20,
        BRK/B,continuous,,,
        BRK/B,imbalance,,,
        """,
    )

    link = "{review}/timeline?symbol=BRK%2FB"
    expect finished_page(ann, review).contains(link)
    expect rows_in(ann.get(link).body, "Timeline").join("\n") == """
      2 | BRK/B,reference,,10.00, | pre-open | The reference is 10.00. |
      5 | BRK/B,imbalance,,, | pre-open → imbalance |  |
      6 | BRK/B,uncross,,10.20, | imbalance → uncross | 30 at 10.10 in the collar of 9.50 to 10.50, where 50 would buy and 30 would sell. | A further tie goes to the price nearest the reference. 10.10 is nearer than 10.20 to 10.00.
      7 | BRK/B,continuous,,, | uncross → continuous |  |
      8 | BRK/B,imbalance,,, | continuous |  | Only declared transitions are allowed. There's no transition from continuous to imbalance.
      """
  })
}

test "a long timeline comes in pages, and an empty one has a page too" with scenarios {
  with_server(() => {
    ann = sign_up("ann")
    review = submit(ann, header + "A,reference,,1,\n".repeat(501) + "B,buy,a,1,1")
    _ = finished_page(ann, review)

    first = ann.get("{review}/timeline?symbol=A").body
    expect rows_in(first, "Timeline").size == 500 and first.contains("page=2'>Later")
    last = ann.get("{review}/timeline?symbol=A&page=2").body
    expect rows_in(last, "Timeline").size == 1
      and last.contains("Earlier")
      and not last.contains("Later")
    expect rows_in(ann.get("{review}/timeline?symbol=B").body, "Timeline") == []

    for query in ["symbol=A&page=0", "symbol=A&page=3", "symbol=C"] {
      expect ann.get("{review}/timeline?{query}").status() == 404
    }
  })
}
