// These tests run the real server on a simulated network, disk and clock.
import tasks
import server/scenarios { Reply, TestClient, anonymous, as_user, day, kill, start, wait }

fn with_server(scenario: fn()) { scenarios.run(main, scenario) }

fn sign_up(name: Str) -> TestClient {
  as_user(name).with_login(anonymous().post("/join", "name={name}&password={name}+password", :form))
}

fn log_in(name: Str) -> TestClient {
  as_user(name)
    .with_login(anonymous().post("/login", "name={name}&password={name}+password", :form))
}

test "the list of reviews is only for someone who has signed in" with scenarios {
  with_server(() => {
    _ = sign_up("ann")
    expect log_in("ann").get("/reviews").contains("Your reviews")
    expect anonymous().get("/reviews").status() == 401
  })
}

test "a browser joins, logs out and logs in again" with scenarios {
  with_server(() => {
    var browser = anonymous().with_cookies()
    expect browser.get("/").contains("Join as a new reviewer")
    expect browser.post("/join", "name=ann&password=ann+password").contains("Your reviews")
    expect browser.post("/logout", "").contains("Join as a new reviewer")

    wrong = browser.post("/login", "name=ann&password=a+wrong+guess")
    expect wrong.status() == 401 and wrong.contains("That didn't work")
    _ = browser.post("/login", "name=ann&password=ann+password")
    expect browser.get("/").contains("Your reviews")

    taken = anonymous().post("/join", "name=ann&password=another+password", :form)
    expect taken.status() == 409 and taken.contains("already taken")
  })
}

test "an old session needs the password to delete the account" with scenarios {
  with_server(() => {
    ann = sign_up("ann")
    wait(day)
    expect ann.delete("/me").status() == 403
    expect ann.call("DELETE", "/me", `{"password":"ann password"}`).status() == 204
  })
}
