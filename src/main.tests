// These tests run the real server on a simulated network, disk and clock.
import tasks
import server/scenarios { Reply, TestClient, anonymous, as_user, day, kill, start, wait }
import ./scenes { header, log_in, sign_up, submit, upload }

fn with_server(scenario: fn()) { scenarios.run(main, scenario) }

test "the list of reviews is only for someone who has signed in" with scenarios {
  with_server(() => {
    _ = sign_up("ann")
    expect log_in("ann").get("/reviews").contains("Your reviews")
    expect anonymous().get("/reviews").status() == 401
  })
}

test "a browser joins, logs out and logs in again" with scenarios {
  with_server(() => {
    var browser = anonymous().with_cookies()
    expect browser.get("/").contains("Join as a new reviewer")
    expect browser.post("/join", "name=ann&password=ann+password").contains("Your reviews")
    expect browser.post("/logout", "").contains("Join as a new reviewer")

    wrong = browser.post("/login", "name=ann&password=a+wrong+guess")
    expect wrong.status() == 401 and wrong.contains("That didn't work")
    _ = browser.post("/login", "name=ann&password=ann+password")
    expect browser.get("/").contains("Your reviews")

    taken = anonymous().post("/join", "name=ann&password=another+password", :form)
    expect taken.status() == 409 and taken.contains("already taken")
  })
}

test "an old session needs the password to delete the account" with scenarios {
  with_server(() => {
    ann = sign_up("ann")
    wait(day)
    expect ann.delete("/me").status() == 403
    expect ann.call("DELETE", "/me", `{"password":"ann password"}`).status() == 204
  })
}

test "an upload is kept with its review, once, until that's deleted" with scenarios {
  with_server(() => {
    (ann, session) = (sign_up("ann"), header + "ACME,halt,,,\n")
    review = submit(ann, session)
    expect submit(ann, session) == review
    other = submit(ann, session, [("collar", "100")])

    kill()
    start([])
    expect ann.get("/reviews").body.count("monday.csv") == 2
    expect ann.get("{review}/session").body == session

    expect ann.post("{review}/delete", "", :form).status() == 303
    expect ann.get("{review}/session").status() == 404
    expect ann.get("{other}/session").body == session
  })
}

test "an upload with a bad line or bad rules is refused, and nothing is kept" with scenarios {
  with_server(() => {
    ann = sign_up("ann")
    bad_line = upload(ann, header + "ACME,halt,,,\nACME,buy,a,10.01,5\n", [("tick", "0.05")])
    expect bad_line.status() == 400 and bad_line.contains("Line 3: the price isn't")

    for (field, value, reason) in [
      ("collar", "10001", "The collar has to"),
      ("collar", "", "The collar has to"),
      ("tick", "0", "The tick has to"),
      ("transitions", "", "List the transitions"),
      ("transitions", "halt>halt", "to itself"),
      ("transitions", "continuous>imbalance imbalance>uncross", "without a halt"),
    ] {
      refused = upload(ann, header + "ACME,halt,,,\n", [(field, value)])
      expect refused.status() == 400 and refused.contains(reason)
    }

    expect not ann.get("/reviews").contains("monday.csv")
  })
}
