// A review gets its whole report, and always the same one, whatever happens on the way.
import server/scenarios { TestClient, becomes_true, kill, power_loss, set_disk_fault, start, wait }
import ./scenes { report_at, review_count, session_of, sign_up, submit, upload, with_server }

fn traded_session(symbol_count: Int) -> Text {
  session_of(symbol_count) + """
    S0,reference,,10,
    S0,buy,a,10.20,50
    S0,sell,b,10.10,30
    S0,uncross,,10.20,
    """
}

test "every symbol is replayed in the background" with scenarios {
  with_server(() => {
    ann = sign_up("ann")
    _ = submit(ann, session_of(10))
    expect becomes_true(10s, () => ann.get("/reviews").body.contains("<td>10 of 10<td>10"))
  })
}

// This reads only the timeline of the symbol that trades, since a shorter run is tried in more
// orders.
fn upload_and_read(client: TestClient) -> List<Text> {
  report_at(client, submit(client, traded_session(3)), max_timelines: 1)
}

test "uploads that are replayed at the same time, in any order, get the same report"
    with scenarios {
  set_time_limit(5m)
  with_server(() => {
    (ann, bo, cy) = (sign_up("ann"), sign_up("bo"), sign_up("cy"))
    expected = upload_and_read(ann)
    reports =
      simulate(only: [], () => { tasks.map([bo, bo, cy], client => upload_and_read(client)) })

    expect reports.all(report => report == expected)
    expect review_count(bo) == 1
  })
}

// This runs many times, with a crash, a power loss, a full disk or a failed sync at each write.
test "whatever fails, an accepted upload gets its report, and a retry doesn't repeat it"
    with scenarios {
  set_time_limit(5m)
  with_server(() => {
    (ann, bo) = (sign_up("ann"), sign_up("bo"))
    expected = report_at(ann, submit(ann, traded_session(2)))
    reply = simulate(() => {
      sent = upload(bo, traded_session(2))
      wait(1s)
      sent
    })

    if reply.end is :status(303) { expect report_at(bo, reply.header("location")) == expected }

    review = submit(bo, traded_session(2))
    expect report_at(bo, review) == expected
    expect bo.get("{review}/session").body == traded_session(2)
    expect review_count(bo) == 1
  })
}

test "a review that's cut off halfway is finished later" with scenarios {
  with_server(() => {
    (ann, bo) = (sign_up("ann"), sign_up("bo"))
    expected = report_at(ann, submit(ann, traded_session(40)))
    set_disk_fault(:slow(100ms))
    review = submit(bo, traded_session(40))
    wait(300ms)
    expect 0 < bo.get(review).body.count(">waiting<") < 40

    match each("kill", "power loss", "full disk", "delete") {
      "kill" => {
        kill()
        start([])
      }
      "power loss" => {
        power_loss()
        start([])
      }
      "full disk" => {
        set_disk_fault(:full)
        wait(1h)
      }
      else => {
        expect bo.post("{review}/delete", "", :form).status() == 303
        expect submit(bo, traded_session(40)) == review
      }
    }

    set_disk_fault(:ok)
    expect report_at(bo, review) == expected
  })
}

test "a review that's deleted while it runs doesn't come back" with scenarios {
  with_server(() => {
    ann = sign_up("ann")
    set_disk_fault(:slow(100ms))
    review = submit(ann, session_of(40))
    statuses = tasks.map_index(2, _ => ann.post("{review}/delete", "", :form).status())
    expect statuses.sorted() == [303, 404]

    wait(10m)
    expect ann.get(review).status() == 404 and review_count(ann) == 0
  })
}

// ## Sharing the workers
// A real replay takes no simulated time, so these tests give the workers one that sleeps.

// The symbols that workers have begun and not finished.
type InProgress { keys: List<SymbolKey> = [] }

fn InProgress.begin(edit self, key: SymbolKey) { @keys.push(key) }
fn InProgress.end(edit self, key: SymbolKey) { @keys.retain(other => other != key) }
fn InProgress.size(self) -> Int { @keys.size }
fn InProgress.count_for(self, reviewer: Str) -> Int { @keys.count(key => key.0 == reviewer) }

locked port Busy = InProgress { begin, end, size, count_for }

// Runs `scene` while each of `reviewers` has `review_count` reviews of ten symbols that take an
// hour each. Any other symbol takes a second.
fn beside_slow_reviews(
  reviewers: [Text],
  review_count: Int,
  are_large: Bool = false,
  scene: fn() fails error.Error,
) {
  (failure, _, _) = tasks.race(
    () => {
      _ = tasks.sleep(1m)
      scene() catch e { return some(e) }
      none
    },
    () => run_workers(key => {
      Busy.begin(key)
      _ = tasks.sleep(if key.2.starts_with("SLOW") { 1h } else { 1s })
      Busy.end(key)
    }),
    () => tasks.each_index(reviewers.size * review_count, i => {
      reviewer = reviewers[i / review_count]
      keys = List.filled_by(10, n => (reviewer, "{i}", "SLOW{n}"))
      large: List<Text> = if are_large { keys.map(key => key.2) } else { [] }
      replay_all(reviewer, keys, large) catch _ { expect tasks.is_canceled() }
    }),
  )

  expect failure is none
}

fn time_for_a_small_review(reviewer: Str) -> Duration {
  began = Clock.monotonic()
  replay_all(reviewer, [(copy reviewer, "small", "QUICK")], [])
  Clock.monotonic() - began
}

test "two reviewers' slow symbols leave a worker for a third, however many reviews they have"
    with Replays = new_queue(), Busy = InProgress {} {
  beside_slow_reviews(["ann", "bo"], each(2, max_reviews), () => {
    expect Busy.count_for("ann") == 3 and Busy.count_for("bo") == 3
    expect time_for_a_small_review("cy") < 2s
  })
}

test "a review's slow symbols leave a worker for its reviewer's next one"
    with Replays = new_queue(), Busy = InProgress {} {
  beside_slow_reviews(["ann"], 1, () => {
    expect Busy.size() == 2
    expect time_for_a_small_review("ann") < 2s
  })
}

test "if all eight workers are busy, a newcomer waits for one symbol"
    with Replays = new_queue(), Busy = InProgress {} {
  beside_slow_reviews(["ann", "bo", "cy", "di"], 5, () => {
    expect Busy.size() == 8
    expect 58m < time_for_a_small_review("ed") < 1h
  })
}

test "large symbols leave workers for small ones, however many reviewers have them"
    with Replays = new_queue(), Busy = InProgress {} {
  beside_slow_reviews(List.filled_by(each(4, 20), i => "{i}"), 5, are_large: true, () => {
    expect Busy.size() == 3

    // Reviewer 3 came too late for those workers, so all of their large symbols are waiting.
    for reviewer in ["ed", "3"] { expect time_for_a_small_review(reviewer) < 2s }
  })
}
