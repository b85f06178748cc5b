// These tests run the real server on a simulated network, disk and clock.
import multipart
import tasks
import server/access_test { Customer }
import server/request_search
import server/scenarios {
  TestClient, anonymous, becomes_true, day, kill, set_disk_fault, start, wait,
}
import server/two_worlds
import ./scenes {
  finished_comparison, finished_page, header, log_in, rerun, review_count, reviews_in, send_form,
  session_of, sign_up, submit, upload, with_server,
}

test "the list of reviews is only for someone who has signed in" with scenarios {
  with_server(() => {
    _ = sign_up("ann")
    expect log_in("ann").get("/reviews").contains("Your reviews")
    expect anonymous().get("/reviews").status() == 401
  })
}

test "a browser joins, logs out and logs in again" with scenarios {
  with_server(() => {
    var browser = anonymous().with_cookies()
    expect browser.get("/").contains("Join as a new reviewer")
    expect browser.post("/join", "name=ann&password=ann+password").contains("Your reviews")
    expect browser.post("/logout", "").contains("Join as a new reviewer")

    wrong = browser.post("/login", "name=ann&password=a+wrong+guess")
    expect wrong.status() == 401 and wrong.contains("That didn't work")
    _ = browser.post("/login", "name=ann&password=ann+password")
    expect browser.get("/").contains("Your reviews")

    taken = anonymous().post("/join", "name=ann&password=another+password", :form)
    expect taken.status() == 409 and taken.contains("already taken")
  })
}

test "an old session needs the password to delete the account" with scenarios {
  with_server(() => {
    ann = sign_up("ann")
    wait(day)
    expect ann.delete("/me").status() == 403
    expect ann.call("DELETE", "/me", `{"password":"ann password"}`).status() == 204
  })
}

test "a reviewer who leaves takes all of their reviews, finished or not" with scenarios {
  with_server(() => {
    (ann, bo) = (sign_up("ann"), sign_up("bo"))
    kept = submit(bo, session_of(1))
    for i in 0..3 {
      _ = finished_page(ann, submit(ann, "{header}ANNS,halt,,,", name: "ANNS{i}.csv"))
    }

    set_disk_fault(:slow(100ms))
    _ = submit(ann, session_of(40).replace("S", "ANNS"))
    expect scenarios.count_files_containing("ANNS") > 0
    expect ann.delete("/me").status() == 204

    wait(day * 2)  // The store erases what was removed within a day.
    expect scenarios.count_files_containing("ANNS") == 0
    expect finished_page(bo, kept).contains("1 of 1 symbol replayed")
  })
}

test "a reviewer can keep 100 reviews, and has to delete one to add another" with scenarios {
  with_server(() => {
    ann = sign_up("ann")
    reviews = List.filled_by(100, i => submit(ann, session_of(1), name: "{i}.csv"))
    refused = upload(ann, session_of(1))
    expect refused.status() == 409 and refused.contains("You have 100 reviews.")
    expect submit(ann, session_of(1), name: "0.csv") == reviews[0]
    expect ann.post("{reviews[0]}/rerun", "collar=1", :form).contains("You have 100 reviews.")
    _ = rerun(ann, reviews[0], "")

    expect ann.post("{reviews[0]}/delete", "", :form).status() == 303
    expect upload(ann, session_of(1)).status() == 303
  })
}

fn main_with_little_room() -> u8 {
  serve(bytes_per_reviewer: 200) catch _ { return 1 }
  0
}

test "a rerun's file counts toward the storage limit, as an upload's does" with scenarios {
  scenarios.run(main_with_little_room, () => {
    ann = sign_up("ann")
    review = submit(ann, session_of(2))
    _ = rerun(ann, review, "collar=1")
    refused = ann.post("{review}/rerun", "collar=2", :form)
    expect refused.status() == 403 and refused.contains("delete a review to make room")
    _ = rerun(ann, review, "collar=1")
  })
}

// Most of these come from the library, where a refusal may have only a code for programs to read.
test "whatever is refused, the page says why in words" with scenarios {
  scenarios.run(main_with_little_room, () => {
    (ann, guest) = (sign_up("ann"), anonymous())
    review = submit(ann, session_of(3))
    (status, refused) = match each(0..16) {
      0 => (400, guest.post("/join", "name=&password=a+long+password", :form))
      1 => (400, guest.post("/join", "name=bo&password=short", :form))
      2 => (400, guest.post("/join", "name=bo&password=password", :form))
      3 => (400, ann.get("{review}?page=last"))
      4 => (401, guest.get(review))
      5 => (401, guest.post("/login", "name=ann&password=a+wrong+guess", :form))
      6 => (403, ann.with_header("origin", "https://example.com").post("/logout", "", :form))
      7 => (403, upload(ann, session_of(4)))   // This would fit if she had no other review.
      8 => (403, upload(ann, session_of(40)))  // This would never fit.
      9 => (404, ann.get("/nowhere"))
      10 => (405, ann.put("/reviews", ""))
      11 => (409, guest.post("/join", "name=ann&password=another+password", :form))
      12 => (413, guest.post("/join", "name={"x".repeat(70_000)}", :form))
      13 => (415, ann.post("/reviews", "session=x", :form))
      14 => {
        set_disk_fault(:error)
        (503, upload(ann, session_of(1)))
      }
      else => {
        set_disk_fault(:full)
        (507, upload(ann, session_of(1)))
      }
    }

    after_title = refused.body.cut_text("</h1><p>").1 else panic("the page has a message")
    message = after_title.cut('<').0
    expect refused.status() == status
    expect message.has(' ')  // A code has no spaces.
  })
}

test "an upload is kept with its review, once, until that's deleted" with scenarios {
  with_server(() => {
    (ann, session) = (sign_up("ann"), header + "ACME,halt,,,\n")
    review = submit(ann, session)
    expect submit(ann, session) == review
    other = submit(ann, session, [("collar", "100")])

    kill()
    start([])
    expect review_count(ann) == 2
    expect ann.get("{review}/session").body == session

    expect ann.post("{review}/delete", "", :form).status() == 303
    expect ann.get("{review}/session").status() == 404
    expect ann.get("{other}/session").body == session
  })
}

test "an upload with a bad line or bad rules is refused, and nothing is kept" with scenarios {
  with_server(() => {
    ann = sign_up("ann")
    bad_line = upload(ann, header + "ACME,halt,,,\nACME,buy,a,10.01,5\n", [("tick", "0.05")])
    expect bad_line.status() == 400 and bad_line.contains("Line 3: the price isn't")

    for (field, value, reason) in [
      ("collar", "10001", "The collar has to"),
      ("collar", "", "The collar has to"),
      ("tick", "0", "The tick has to"),
      ("transitions", "", "List the transitions"),
      ("transitions", "halt>halt", "to itself"),
      ("transitions", "continuous>imbalance imbalance>uncross", "without a halt"),
    ] {
      refused = upload(ann, header + "ACME,halt,,,\n", [(field, value)])
      expect refused.status() == 400 and refused.contains(reason)
    }

    expect review_count(ann) == 0
  })
}

test "a cancel's quantity that can't be read refuses the upload" with scenarios {
  with_server(() => {
    (ann, quantity) = (sign_up("ann"), each("0", "-5", "abc", "1000000000001"))
    refused = upload(ann, "{header}A,buy,b1,10.00,100\nA,cancel,b1,,{quantity}\n")
    expect refused.status() == 400 and refused.contains("Line 3: the quantity isn't")
    expect review_count(ann) == 0
  })
}

test "transitions that are sent as a file are refused, and not replaced by the standard ones"
    with scenarios {
  with_server(() => {
    refused = send_form(sign_up("ann"), [
      :file("session", "monday.csv", "text/csv", session_of(1)),
      :file("transitions", "rules.txt", "text/plain", "pre_open>halt halt>continuous"),
    ])
    expect refused.status() == 400 and refused.contains("The form takes one file")
  })
}

type SentAs = text | file | query

// None of these values is a default, so the results page shows it only if it was used.
test "whatever is sent with an upload or a rerun is either used or refused" with scenarios {
  set_time_limit(5m)
  with_server(() => {
    (field, value, shown) = each(
      ("collar", "123", "123 basis points"),
      ("tick", "0.25", "the tick is 0.25"),
      ("transitions", "halt>continuous", "<code>halt&gt;continuous</code>"),
      ("session", "{header}OTHER,halt,,,", "OTHER"),
    )

    (ann, is_rerun, sent_as) = (sign_up("ann"), each(false, true), each(SentAs.all))
    var path = if is_rerun { "{submit(ann, session_of(1))}/rerun" } else { "/reviews" }
    var parts = List<multipart.Part>()
    session = session_of(1)
    if not is_rerun {
      parts.push(:file("session", "monday.csv", "text/csv", session))
    }

    name = each(copy field, field.upper_ascii(), "{field}s", "{field}[]")
    match sent_as {
      :text => parts.push(:field(name, value))
      :file => parts.push(:file(name, "sent.txt", "", value))
      :query => path.add("?{name.percent_encode()}={value.percent_encode()}")
    }

    reply = send_form(ann, parts, path)
    if name == field and field != "session" and sent_as is :text {
      location = reply.header("location")
      review = if is_rerun { reviews_in(location).1 } else { location }
      expect finished_page(ann, review).contains(shown)
    } else {
      expect reply.status() == 400
      expect review_count(ann) == if is_rerun { 1 } else { 0 }
    }
  })
}

// One reviewer sends every combination, so each upload has others that differ in just one part.
test "uploads that differ in any way each get a review of just what was sent" with scenarios {
  with_server(() => {
    ann = sign_up("ann")
    for i in 0..32 {
      (collar, tick) = (["50", "500"][i % 2], ["0.01", "0.0101"][i / 2 % 2])
      moves = ["pre_open>halt", "pre_open>halt halt>uncross"][i / 4 % 2]
      (symbol, name) = (["ACME", "BOLT"][i / 8 % 2], ["monday.csv", "friday.csv"][i / 16])
      fields = [("collar", collar), ("tick", tick), ("transitions", moves)]
      page = finished_page(ann, submit(ann, "{header}{symbol},halt,,,", fields, name))
      expect page.contains("The collar is {collar} basis points, and the tick is {tick}.")
      expect page.contains("<code>{moves.replace(">", "&gt;")}</code>")
      expect page.contains("<h1>{name}</h1>") and page.contains(">{symbol}</a>")
    }
  })
}

test "every symbol is replayed in the background" with scenarios {
  with_server(() => {
    ann = sign_up("ann")
    _ = submit(ann, session_of(10))
    expect becomes_true(10s, () => ann.get("/reviews").body.contains("<td>10 of 10<td>10"))
  })
}

// How many symbols have been replayed in each of the client's reviews.
fn finished_counts(client: TestClient) -> List<Int> {
  var counts = List<Int>()
  for cell in client.get("/reviews").body.cut_text("</table>").0.split_text("<td>") {
    if cell.cut_text(" of ") is (finished, some(_)) {
      counts.push(finished.to_int() else panic("it's a count"))
    }
  }

  counts
}

fn finished_count(client: TestClient) -> Int { finished_counts(client).sum() }

test "reviewers take turns, however many reviews one of them has" with scenarios {
  with_server(() => {
    (ann, bo) = (sign_up("ann"), sign_up("bo"))
    set_disk_fault(:slow(10ms))  // Otherwise a replay takes no simulated time.
    _ = tasks.map_index(10, i => submit(ann, session_of(100), name: "{i}.csv"))
    _ = submit(bo, session_of(40))
    before = finished_count(ann)
    while finished_count(bo) < 40 {}

    // She'd have finished about 400 by now if reviews took turns, and all 1,000 if nothing did.
    expect 20 <= finished_count(ann) - before <= 80
  })
}

test "a reviewer's large upload doesn't hold up their own small one" with scenarios {
  with_server(() => {
    ann = sign_up("ann")
    set_disk_fault(:slow(10ms))
    _ = submit(ann, session_of(500))
    _ = submit(ann, session_of(5))
    while not ann.get("/reviews").body.contains("<td>5 of 5<") {}
    expect finished_count(ann) < 100
  })
}

// A session of about this many bytes, with few lines so that it's quick to replay.
fn long_session(bytes: Int) -> Text {
  "symbol,type,order,price,quantity,note\n" + "A,halt,,,,{"x".repeat(989)}\n".repeat(bytes / 1_000)
}

type Burst = uploads | reruns | uploads_and_reruns

// Work takes no simulated time, so this counts the saves that Bo would have waited for.
test "however larger sessions arrive, only a few are saved while a smaller one waits"
    with scenarios {
  set_time_limit(5m)
  with_server(() => {
    (his_bytes, their_bytes) = each((1_000, 100_000), (1_000, 1_100_000), (100_000, 1_100_000))
    (bo, burst, session) = (sign_up("bo"), each(Burst.all), long_session(their_bytes))
    senders = List.filled_by(each(1, 6), i => sign_up("sender{i}"))
    firsts = senders.map(sender => submit(sender, session))
    set_disk_fault(:slow(10ms))

    (_, saved_meanwhile) = tasks.all(
      () => tasks.each_index(12, i => {
        (sender, first) = (senders[i % senders.size], firsts[i % senders.size])
        if burst is :reruns or (burst is :uploads_and_reruns and i < 6) {
          _ = rerun(sender, first, "collar={i}")
        } else {
          _ = submit(sender, session, name: "{i}.csv")
        }
      }),
      () => {
        wait(5ms)
        _ = submit(bo, long_session(his_bytes))
        while finished_count(bo) == 0 { wait(5ms) }
        senders.sum(sender => finished_counts(sender).size - 1)
      },
    )

    expect saved_meanwhile <= 3
    expect becomes_true(
      1m,
      () => senders.sum(sender => finished_count(sender)) == senders.size + 12,
    )
  })
}

// Has four reviewers upload 100 reviews each, which is more than the server runs at once.
fn crowd_the_server() {
  crowd = List.filled_by(4, i => sign_up("crowd{i}"))
  _ = tasks.map_index(400, max_tasks: 40, i => {
    submit(crowd[i % 4], session_of(30), name: "{i}.csv")
  })
}

type Backlog = crowded | crowded_after_a_restart | at_own_limit

test "whatever the backlog, a small upload is done before any large one is half done"
    with scenarios {
  set_time_limit(5m)
  with_server(() => {
    (ann, backlog) = (sign_up("ann"), each(Backlog.all))
    set_disk_fault(:slow(10ms))
    if backlog is :at_own_limit {
      large =
        tasks.map_index(100, max_tasks: 40, i => submit(ann, session_of(100), name: "{i}.csv"))
      expect ann.post("{large[0]}/delete", "", :form).status() == 303
    } else {
      crowd_the_server()
      _ = submit(ann, session_of(100))
    }

    _ = submit(ann, session_of(1))
    if backlog is :crowded_after_a_restart {
      kill()
      start([])
      set_disk_fault(:slow(10ms))
    }

    while not ann.get("/reviews").body.contains("<td>1 of 1<") { wait(100ms) }
    expect finished_counts(ann).all(count => count < 50)
  })
}

// Creates a reviewer with a finished review. The next three tests find each route by themselves.
fn set_up_customer(name: Str) -> Customer {
  (owner, spare) = (sign_up(name), log_in(name))
  review = submit(owner, "{header}{name},continuous,,,", name: "{name}.csv")
  _ = finished_page(owner, review)
  expect owner.get("{review}/timeline?symbol={name}").status() == 200
  comparison = rerun(owner, review, "transitions=pre_open>continuous")
  _ = finished_comparison(owner, comparison)
  expect owner.get("{comparison}/lines?symbol={name}").status() == 200
  Customer { people: [owner], leavers: [(spare, spare.new_request("POST", "/logout", ""))] }
}

test "each route keeps reviewers apart" with scenarios {
  set_time_limit(5m)
  access_test.run(with_server, set_up_customer)
}

test "no sequence of requests breaks a rule" (seed: request_search.Seed) with scenarios {
  set_time_limit(5m)
  request_search.run(with_server, seed, set_up_customer)
}

test "nobody else can tell that Ann has uploaded a session" with scenarios {
  set_time_limit(5m)
  two_worlds.run(with_server, worlds => {
    (ann, bo) = (set_up_customer("ann").people[0], set_up_customer("bo").people[0])
    _ = worlds.secretly(owner: ann, outsiders: [bo, anonymous()], () => upload(ann, session_of(2)))
  })
}

test "another site's form can't delete or rerun a review" with scenarios {
  with_server(() => {
    review = submit(sign_up("ann"), session_of(1))
    var browser = anonymous().with_cookies()
    _ = browser.post("/login", "name=ann&password=ann+password")
    expect browser.post_cross_site("{review}/delete", "").status() == 403
    expect browser.post_cross_site("{review}/rerun", "collar=1").status() == 403
    expect browser.get(review).status() == 200
  })
}

// The events hold none of a reviewer's text, so the test of every route couldn't see them leak.
test "nobody else can watch a review's progress" with scenarios {
  with_server(() => {
    review = submit(sign_up("ann"), session_of(1))
    expect sign_up("bo").stream("{review}/events").response.status() == 404
    expect anonymous().stream("{review}/events").response.status() == 401
  })
}
