// Large work doesn't hold up small work. workers.tests has the tests that need a slow replay.
import tasks
import server/scenarios { TestClient, becomes_true, kill, set_disk_fault, start, wait }
import ./scenes { rerun, session_of, sign_up, submit, with_server }

// How many symbols have been replayed in each of the client's reviews.
fn finished_counts(client: TestClient) -> List<Int> {
  var counts = List<Int>()
  for cell in client.get("/reviews").body.cut_text("</table>").0.split_text("<td>") {
    if cell.cut_text(" of ") is (finished, some(_)) {
      counts.push(finished.to_int() else panic("it's a count"))
    }
  }

  counts
}

fn finished_count(client: TestClient) -> Int { finished_counts(client).sum() }

test "reviewers take turns, however many reviews one of them has" with scenarios {
  with_server(() => {
    (ann, bo) = (sign_up("ann"), sign_up("bo"))
    set_disk_fault(:slow(10ms))  // Otherwise a replay takes no simulated time.
    _ = tasks.map_index(10, i => submit(ann, session_of(100), name: "{i}.csv"))
    _ = submit(bo, session_of(40))
    before = finished_count(ann)
    while finished_count(bo) < 40 {}

    // She'd have finished about 400 by now if reviews took turns, and all 1,000 if nothing did.
    expect 20 <= finished_count(ann) - before <= 80
  })
}

test "a reviewer's large upload doesn't hold up their own small one" with scenarios {
  with_server(() => {
    ann = sign_up("ann")
    set_disk_fault(:slow(10ms))
    _ = submit(ann, session_of(500))
    _ = submit(ann, session_of(5))
    while not ann.get("/reviews").body.contains("<td>5 of 5<") {}
    expect finished_count(ann) < 100
  })
}

// A session of about this many bytes, with few lines so that it's quick to replay.
fn long_session(bytes: Int) -> Text {
  "symbol,type,order,price,quantity,note\n" + "A,halt,,,,{"x".repeat(989)}\n".repeat(bytes / 1_000)
}

type Burst = uploads | reruns | uploads_and_reruns

// Work takes no simulated time, so this counts the saves that Bo would have waited for.
test "however larger sessions arrive, only a few are saved while a smaller one waits"
    with scenarios {
  set_time_limit(5m)
  with_server(() => {
    (his_bytes, their_bytes) = each((1_000, 100_000), (1_000, 1_100_000), (100_000, 1_100_000))
    (bo, burst, session) = (sign_up("bo"), each(Burst.all), long_session(their_bytes))
    senders = List.filled_by(each(1, 6), i => sign_up("sender{i}"))
    firsts = senders.map(sender => submit(sender, session))
    set_disk_fault(:slow(10ms))

    (_, saved_meanwhile) = tasks.all(
      () => tasks.each_index(12, i => {
        (sender, first) = (senders[i % senders.size], firsts[i % senders.size])
        if burst is :reruns or (burst is :uploads_and_reruns and i < 6) {
          _ = rerun(sender, first, "collar={i}")
        } else {
          _ = submit(sender, session, name: "{i}.csv")
        }
      }),
      () => {
        wait(5ms)
        _ = submit(bo, long_session(his_bytes))
        while finished_count(bo) == 0 { wait(5ms) }
        senders.sum(sender => finished_counts(sender).size - 1)
      },
    )

    expect saved_meanwhile <= 3
    expect becomes_true(
      1m,
      () => senders.sum(sender => finished_count(sender)) == senders.size + 12,
    )
  })
}

// Has four reviewers upload 100 reviews each, which is more than the server runs at once.
fn crowd_the_server() {
  crowd = List.filled_by(4, i => sign_up("crowd{i}"))
  _ = tasks.map_index(400, max_tasks: 40, i => {
    submit(crowd[i % 4], session_of(30), name: "{i}.csv")
  })
}

type Backlog = crowded | crowded_after_a_restart | at_own_limit

test "whatever the backlog, a small upload is done before any large one is half done"
    with scenarios {
  set_time_limit(5m)
  with_server(() => {
    (ann, backlog) = (sign_up("ann"), each(Backlog.all))
    set_disk_fault(:slow(10ms))
    if backlog is :at_own_limit {
      large =
        tasks.map_index(100, max_tasks: 40, i => submit(ann, session_of(100), name: "{i}.csv"))
      expect ann.post("{large[0]}/delete", "", :form).status() == 303
    } else {
      crowd_the_server()
      _ = submit(ann, session_of(100))
    }

    _ = submit(ann, session_of(1))
    if backlog is :crowded_after_a_restart {
      kill()
      start([])
      set_disk_fault(:slow(10ms))
    }

    while not ann.get("/reviews").body.contains("<td>1 of 1<") { wait(100ms) }
    expect finished_counts(ann).all(count => count < 50)
  })
}

// No job is asked, so this also holds for one that an earlier version saved.
test "a report waits for a large file's save exactly if its symbol has over 25,000 messages" {
  (message_count, is_held_up) = each((25_000, false), (25_001, true))
  symbol = Excerpt { text: "", line_numbers: List.filled(message_count, 2) }
  began = Clock.monotonic()
  _ = tasks.all(
    () => with_turn_to_save(max_file_bytes, _ => tasks.sleep(1m)),
    () => {
      _ = tasks.sleep(1s)
      with_turn_if_large(symbol, () => {})
      expect (Clock.monotonic() - began >= 1m) == is_held_up
    },
  )
}
