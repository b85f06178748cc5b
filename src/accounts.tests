import server/scenarios { anonymous, day, set_disk_fault, wait }
import ./scenes { finished_page, header, session_of, sign_up, submit, with_server }

test "a browser joins, logs out and logs in again" with scenarios {
  with_server(() => {
    var browser = anonymous().with_cookies()
    expect browser.get("/").contains("Join as a new reviewer")
    expect browser.post("/join", "name=ann&password=ann+password").contains("Your reviews")
    expect browser.post("/logout", "").contains("Join as a new reviewer")

    wrong = browser.post("/login", "name=ann&password=a+wrong+guess")
    expect wrong.status() == 401 and wrong.contains("That didn't work")
    _ = browser.post("/login", "name=ann&password=ann+password")
    expect browser.get("/").contains("Your reviews")

    taken = anonymous().post("/join", "name=ann&password=another+password", :form)
    expect taken.status() == 409 and taken.contains("already taken")
  })
}

test "an old session needs the password to delete the account" with scenarios {
  with_server(() => {
    ann = sign_up("ann")
    wait(day)
    expect ann.delete("/me").status() == 403
    expect ann.call("DELETE", "/me", `{"password":"ann password"}`).status() == 204
  })
}

test "a reviewer who leaves takes all of their reviews, finished or not" with scenarios {
  with_server(() => {
    (ann, bo) = (sign_up("ann"), sign_up("bo"))
    kept = submit(bo, session_of(1))
    for i in 0..3 {
      _ = finished_page(ann, submit(ann, "{header}ANNS,halt,,,", name: "ANNS{i}.csv"))
    }

    set_disk_fault(:slow(100ms))
    _ = submit(ann, session_of(40).replace("S", "ANNS"))
    expect scenarios.count_files_containing("ANNS") > 0
    expect ann.delete("/me").status() == 204

    wait(day * 2)  // The store erases what was removed within a day.
    expect scenarios.count_files_containing("ANNS") == 0
    expect finished_page(bo, kept).contains("1 of 1 symbol replayed")
  })
}
