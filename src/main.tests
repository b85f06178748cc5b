// These tests run the real server on a simulated network, disk and clock.
import multipart
import server/scenarios { anonymous, kill, set_disk_fault, start }
import ./scenes {
  finished_page, header, rerun, review_count, reviews_in, send_form, session_of, sign_up, submit,
  upload, with_server,
}

test "a reviewer can keep 100 reviews, and has to delete one to add another" with scenarios {
  with_server(() => {
    ann = sign_up("ann")
    reviews = List.filled_by(100, i => submit(ann, session_of(1), name: "{i}.csv"))
    refused = upload(ann, session_of(1))
    expect refused.status() == 409 and refused.contains("You have 100 reviews.")
    expect submit(ann, session_of(1), name: "0.csv") == reviews[0]
    expect ann.post("{reviews[0]}/rerun", "collar=1", :form).contains("You have 100 reviews.")
    _ = rerun(ann, reviews[0], "")

    expect ann.post("{reviews[0]}/delete", "", :form).status() == 303
    expect upload(ann, session_of(1)).status() == 303
  })
}

fn main_with_little_room() -> u8 {
  serve(bytes_per_reviewer: 200) catch _ { return 1 }
  0
}

test "a rerun's file counts toward the storage limit, as an upload's does" with scenarios {
  scenarios.run(main_with_little_room, () => {
    ann = sign_up("ann")
    review = submit(ann, session_of(2))
    _ = rerun(ann, review, "collar=1")
    refused = ann.post("{review}/rerun", "collar=2", :form)
    expect refused.status() == 403 and refused.contains("delete a review to make room")
    _ = rerun(ann, review, "collar=1")
  })
}

// Most of these come from the library, where a refusal may have only a code for programs to read.
test "whatever is refused, the page says why in words" with scenarios {
  scenarios.run(main_with_little_room, () => {
    (ann, guest) = (sign_up("ann"), anonymous())
    review = submit(ann, session_of(3))
    (status, refused) = match each(0..16) {
      0 => (400, guest.post("/join", "name=&password=a+long+password", :form))
      1 => (400, guest.post("/join", "name=bo&password=short", :form))
      2 => (400, guest.post("/join", "name=bo&password=password", :form))
      3 => (400, ann.get("{review}?page=last"))
      4 => (401, guest.get(review))
      5 => (401, guest.post("/login", "name=ann&password=a+wrong+guess", :form))
      6 => (403, ann.with_header("origin", "https://example.com").post("/logout", "", :form))
      7 => (403, upload(ann, session_of(4)))   // This would fit if she had no other review.
      8 => (403, upload(ann, session_of(40)))  // This would never fit.
      9 => (404, ann.get("/nowhere"))
      10 => (405, ann.put("/reviews", ""))
      11 => (409, guest.post("/join", "name=ann&password=another+password", :form))
      12 => (413, guest.post("/join", "name={"x".repeat(70_000)}", :form))
      13 => (415, ann.post("/reviews", "session=x", :form))
      14 => {
        set_disk_fault(:error)
        (503, upload(ann, session_of(1)))
      }
      else => {
        set_disk_fault(:full)
        (507, upload(ann, session_of(1)))
      }
    }

    after_title = refused.body.cut_text("</h1><p>").1 else panic("the page has a message")
    message = after_title.cut('<').0
    expect refused.status() == status
    expect message.has(' ')  // A code has no spaces.
  })
}

test "an upload is kept with its review, once, until that's deleted" with scenarios {
  with_server(() => {
    (ann, session) = (sign_up("ann"), header + "ACME,halt,,,\n")
    review = submit(ann, session)
    expect submit(ann, session) == review
    other = submit(ann, session, [("collar", "100")])

    kill()
    start([])
    expect review_count(ann) == 2
    expect ann.get("{review}/session").body == session

    expect ann.post("{review}/delete", "", :form).status() == 303
    expect ann.get("{review}/session").status() == 404
    expect ann.get("{other}/session").body == session
  })
}

test "an upload with a bad line or bad rules is refused, and nothing is kept" with scenarios {
  with_server(() => {
    ann = sign_up("ann")
    bad_line = upload(ann, header + "ACME,halt,,,\nACME,buy,a,10.01,5\n", [("tick", "0.05")])
    expect bad_line.status() == 400 and bad_line.contains("Line 3: the price isn't")

    for (field, value, reason) in [
      ("collar", "10001", "The collar has to"),
      ("collar", "", "The collar has to"),
      ("tick", "0", "The tick has to"),
      ("transitions", "", "List the transitions"),
      ("transitions", "halt>halt", "to itself"),
      ("transitions", "continuous>imbalance imbalance>uncross", "without a halt"),
    ] {
      refused = upload(ann, header + "ACME,halt,,,\n", [(field, value)])
      expect refused.status() == 400 and refused.contains(reason)
    }

    expect review_count(ann) == 0
  })
}

test "a cancel's quantity that can't be read refuses the upload" with scenarios {
  with_server(() => {
    (ann, quantity) = (sign_up("ann"), each("0", "-5", "abc", "1000000000001"))
    refused = upload(ann, "{header}A,buy,b1,10.00,100\nA,cancel,b1,,{quantity}\n")
    expect refused.status() == 400 and refused.contains("Line 3: the quantity isn't")
    expect review_count(ann) == 0
  })
}

test "transitions that are sent as a file are refused, and not replaced by the standard ones"
    with scenarios {
  with_server(() => {
    refused = send_form(sign_up("ann"), [
      :file("session", "monday.csv", "text/csv", session_of(1)),
      :file("transitions", "rules.txt", "text/plain", "pre_open>halt halt>continuous"),
    ])
    expect refused.status() == 400 and refused.contains("The form takes one file")
  })
}

type SentAs = text | file | query

// None of these values is a default, so the results page shows it only if it was used.
test "whatever is sent with an upload or a rerun is either used or refused" with scenarios {
  set_time_limit(5m)
  with_server(() => {
    (field, value, shown) = each(
      ("collar", "123", "123 basis points"),
      ("tick", "0.25", "the tick is 0.25"),
      ("transitions", "halt>continuous", "<code>halt&gt;continuous</code>"),
      ("session", "{header}OTHER,halt,,,", "OTHER"),
    )

    (ann, is_rerun, sent_as) = (sign_up("ann"), each(false, true), each(SentAs.all))
    var path = if is_rerun { "{submit(ann, session_of(1))}/rerun" } else { "/reviews" }
    var parts = List<multipart.Part>()
    session = session_of(1)
    if not is_rerun {
      parts.push(:file("session", "monday.csv", "text/csv", session))
    }

    name = each(copy field, field.upper_ascii(), "{field}s", "{field}[]")
    match sent_as {
      :text => parts.push(:field(name, value))
      :file => parts.push(:file(name, "sent.txt", "", value))
      :query => path.add("?{name.percent_encode()}={value.percent_encode()}")
    }

    reply = send_form(ann, parts, path)
    if name == field and field != "session" and sent_as is :text {
      location = reply.header("location")
      review = if is_rerun { reviews_in(location).1 } else { location }
      expect finished_page(ann, review).contains(shown)
    } else {
      expect reply.status() == 400
      expect review_count(ann) == if is_rerun { 1 } else { 0 }
    }
  })
}

// One reviewer sends every combination, so each upload has others that differ in just one part.
test "uploads that differ in any way each get a review of just what was sent" with scenarios {
  with_server(() => {
    ann = sign_up("ann")
    for i in 0..32 {
      (collar, tick) = (["50", "500"][i % 2], ["0.01", "0.0101"][i / 2 % 2])
      moves = ["pre_open>halt", "pre_open>halt halt>uncross"][i / 4 % 2]
      (symbol, name) = (["ACME", "BOLT"][i / 8 % 2], ["monday.csv", "friday.csv"][i / 16])
      fields = [("collar", collar), ("tick", tick), ("transitions", moves)]
      page = finished_page(ann, submit(ann, "{header}{symbol},halt,,,", fields, name))
      expect page.contains("The collar is {collar} basis points, and the tick is {tick}.")
      expect page.contains("<code>{moves.replace(">", "&gt;")}</code>")
      expect page.contains("<h1>{name}</h1>") and page.contains(">{symbol}</a>")
    }
  })
}
