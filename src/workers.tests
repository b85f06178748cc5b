// A review gets its whole report, and always the same one, whatever happens on the way.
import server/scenarios { TestClient, kill, power_loss, set_disk_fault, start, wait }
import ./main
import ./scenes { finished_page, rows_in, session_of, sign_up, submit, upload }

fn traded_session(symbol_count: Int) -> Text {
  session_of(symbol_count) + """
    S0,reference,,10,
    S0,buy,a,10.20,50
    S0,sell,b,10.10,30
    S0,uncross,,10.20,
    """
}

// All that a finished review reports, without the links that name it.
fn report_at(client: TestClient, review: Str) -> List<Text> {
  page = finished_page(client, review)
  totals = (page.cut_text("</progress>").1 else panic("the page has totals")).cut('<').0
  timeline = client.get("{review}/timeline?symbol=S0").body
  rows_in(page, "Symbols") + rows_in(page, "Rejections") + rows_in(timeline, "Timeline") + [totals]
}

test "uploads that are replayed at the same time, in any order, get the same report"
    with scenarios {
  set_time_limit(5m)
  scenarios.run(main.main, () => {
    (ann, bo, cy) = (sign_up("ann"), sign_up("bo"), sign_up("cy"))
    expected = report_at(ann, submit(ann, traded_session(3)))
    reports = simulate(only: [], () => {
      tasks.map([bo, bo, cy], client => report_at(client, submit(client, traded_session(3))))
    })

    expect reports.all(report => report == expected)
    expect bo.get("/reviews").body.count("monday.csv") == 1
  })
}

// This runs many times, with a crash, a power loss, a full disk or a failed sync at each write.
test "whatever fails, an accepted upload gets its report, and a retry doesn't repeat it"
    with scenarios {
  set_time_limit(5m)
  scenarios.run(main.main, () => {
    (ann, bo) = (sign_up("ann"), sign_up("bo"))
    expected = report_at(ann, submit(ann, traded_session(2)))
    reply = simulate(() => {
      sent = upload(bo, traded_session(2))
      wait(1s)
      sent
    })

    if reply.end is :status(303) { expect report_at(bo, reply.header("location")) == expected }

    review = submit(bo, traded_session(2))
    expect report_at(bo, review) == expected
    expect bo.get("{review}/session").body == traded_session(2)
    expect bo.get("/reviews").body.count("monday.csv") == 1
  })
}

test "a review that's cut off halfway is finished later" with scenarios {
  scenarios.run(main.main, () => {
    (ann, bo) = (sign_up("ann"), sign_up("bo"))
    expected = report_at(ann, submit(ann, traded_session(40)))
    set_disk_fault(:slow(100ms))
    review = submit(bo, traded_session(40))
    wait(300ms)
    expect 0 < bo.get(review).body.count(">waiting<") < 40

    match each("kill", "power loss", "full disk", "delete") {
      "kill" => {
        kill()
        start([])
      }
      "power loss" => {
        power_loss()
        start([])
      }
      "full disk" => {
        set_disk_fault(:full)
        wait(1h)
      }
      else => {
        expect bo.post("{review}/delete", "", :form).status() == 303
        expect submit(bo, traded_session(40)) == review
      }
    }

    set_disk_fault(:ok)
    expect report_at(bo, review) == expected
  })
}

test "a review that's deleted while it runs doesn't come back" with scenarios {
  scenarios.run(main.main, () => {
    ann = sign_up("ann")
    set_disk_fault(:slow(100ms))
    review = submit(ann, session_of(40))
    statuses = tasks.map_index(2, _ => ann.post("{review}/delete", "", :form).status())
    expect statuses.sorted() == [303, 404]

    wait(10m)
    expect ann.get(review).status() == 404 and not ann.get("/reviews").contains("monday.csv")
  })
}
