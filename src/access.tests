// Nobody sees or changes another reviewer's sessions or reports.
import server/access_test { Customer }
import server/request_search
import server/scenarios { anonymous }
import server/two_worlds
import ./scenes {
  finished_comparison, finished_page, header, log_in, rerun, session_of, sign_up, submit, upload,
  with_server,
}

test "the list of reviews is only for someone who has signed in" with scenarios {
  with_server(() => {
    _ = sign_up("ann")
    expect log_in("ann").get("/reviews").contains("Your reviews")
    expect anonymous().get("/reviews").status() == 401
  })
}

// Creates a reviewer with a finished review. The next three tests find each route by themselves.
fn set_up_customer(name: Str) -> Customer {
  (owner, spare) = (sign_up(name), log_in(name))
  review = submit(owner, "{header}{name},continuous,,,", name: "{name}.csv")
  _ = finished_page(owner, review)
  expect owner.get("{review}/timeline?symbol={name}").status() == 200
  comparison = rerun(owner, review, "transitions=pre_open>continuous")
  _ = finished_comparison(owner, comparison)
  expect owner.get("{comparison}/lines?symbol={name}").status() == 200
  Customer { people: [owner], leavers: [(spare, spare.new_request("POST", "/logout", ""))] }
}

test "each route keeps reviewers apart" with scenarios {
  set_time_limit(5m)
  access_test.run(with_server, set_up_customer)
}

test "no sequence of requests breaks a rule" (seed: request_search.Seed) with scenarios {
  set_time_limit(5m)
  request_search.run(with_server, seed, set_up_customer)
}

test "nobody else can tell that Ann has uploaded a session" with scenarios {
  set_time_limit(5m)
  two_worlds.run(with_server, worlds => {
    (ann, bo) = (set_up_customer("ann").people[0], set_up_customer("bo").people[0])
    _ = worlds.secretly(owner: ann, outsiders: [bo, anonymous()], () => upload(ann, session_of(2)))
  })
}

test "another site's form can't delete or rerun a review" with scenarios {
  with_server(() => {
    review = submit(sign_up("ann"), session_of(1))
    var browser = anonymous().with_cookies()
    _ = browser.post("/login", "name=ann&password=ann+password")
    expect browser.post_cross_site("{review}/delete", "").status() == 403
    expect browser.post_cross_site("{review}/rerun", "collar=1").status() == 403
    expect browser.get(review).status() == 200
  })
}

// The events hold none of a reviewer's text, so the test of every route couldn't see them leak.
test "nobody else can watch a review's progress" with scenarios {
  with_server(() => {
    review = submit(sign_up("ann"), session_of(1))
    expect sign_up("bo").stream("{review}/events").response.status() == 404
    expect anonymous().stream("{review}/events").response.status() == 401
  })
}
