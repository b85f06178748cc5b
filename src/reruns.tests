import tasks
import server/scenarios { anonymous, day, kill, start, wait }
import ./scenes {
  comparison_of, example, header, report_at, rerun, review_count, reviews_in, send_form, sign_up,
  submit, three_auctions, with_server,
}

test "the form has the review's own rules, and stays as it is while the page fills in"
    with scenarios {
  with_server(() => {
    ann = sign_up("ann")
    fields = [("collar", "123"), ("tick", "0.050"), ("transitions", "halt>uncross\npre_open>halt")]
    review = submit(ann, three_auctions, fields)
    form = ann.get(review).body.cut_text("</main>").1 else panic("the page has a main part")
    expect form.contains("<form method=\"post\" action=\"{review}/rerun\">")
    expect form.contains(`name="collar" value="123"`) and form.contains(`name="tick" value="0.05"`)
    expect form.contains(">halt&gt;uncross pre_open&gt;halt</textarea>")

    unchanged = "collar=123&tick=0.05&transitions=halt%3Euncross+pre_open%3Ehalt"
    expect rerun(ann, review, unchanged) == comparison_of(review, review)
  })
}

// None of the first review's rules is a default, so a field that's left out has to come from it.
test "a rerun is an upload of the same file and name, under the rules that it changes"
    with scenarios {
  with_server(() => {
    (ann, bo) = (sign_up("ann"), sign_up("bo"))
    var rules = [("collar", "300"), ("tick", "0.05"), ("transitions", "pre_open>uncross")]
    before = submit(ann, three_auctions, rules, name: "friday.csv")
    first_report = report_at(ann, before)

    (at, value) = each((0, "200"), (1, "0.1"), (2, "uncross>continuous"))
    rules[at].1 = value
    (_, after) = reviews_in(rerun(ann, before, "{rules[at].0}={value}"))
    expect report_at(ann, after) == report_at(bo, submit(bo, three_auctions, rules))
    expect report_at(ann, after) != first_report and report_at(ann, before) == first_report
    expect submit(ann, three_auctions, rules, name: "friday.csv") == after

    as_multipart = send_form(ann, [:field(rules[at].0, value)], "{before}/rerun")
    expect as_multipart.header("location") == comparison_of(before, after)
  })
}

test "a long file is rerun byte for byte, after a restart and from a rerun too" with scenarios {
  with_server(() => {
    ann = sign_up("ann")
    lines = List.filled_by(300, i => "A,cancel,{"é".repeat(300)}{i},,\r\n")
    session = header + lines.join("")
    var review = submit(ann, session)
    for collar in 1..=2 {
      kill()
      start([])
      review = reviews_in(rerun(ann, review, "collar={collar}")).1
      expect ann.get("{review}/session").body == session
    }
  })
}

test "a rerun that's refused says why, and adds no review" with scenarios {
  with_server(() => {
    ann = sign_up("ann")
    path = "{submit(ann, three_auctions)}/rerun"
    for (fields, reason) in [
      ("tick=0.25", "Line 3: the price isn't"),
      ("transitions=continuous>uncross", "without a halt"),
      ("colar=200", "The form takes only"),
      ("collar=200&session=x", "The form takes only"),
      ("collar=", "The collar has to"),
      ("collar=200&collar=300", "more than once"),
    ] {
      refused = ann.post(path, fields, :form)
      expect refused.status() == 400 and refused.contains(reason)
    }

    expect send_form(ann, [:field("colar", "200")], path).status() == 400
    expect send_form(ann, [:file("collar", "collar.txt", "", "200")], path).status() == 400
    expect ann.post(path, `{"collar":200}`).status() == 415
    expect review_count(ann) == 1
  })
}

test "unlike an upload, a rerun is refused for a stray field before its rules" with scenarios {
  with_server(() => {
    ann = sign_up("ann")
    path = "{submit(ann, example)}/rerun"
    for (fields, reason) in [
      ("tick=0&note=1", "The form takes only"),
      ("tick=0&collar=x", "The tick has to"),
    ] {
      refused = ann.post(path, fields, :form)
      expect refused.status() == 400 and refused.contains(reason)
    }
  })
}

test "nobody else can rerun a review, even if they have the same file" with scenarios {
  with_server(() => {
    (ann, bo) = (sign_up("ann"), sign_up("bo"))
    (hers, _) = (submit(ann, three_auctions), submit(bo, three_auctions))
    expect bo.post("{hers}/rerun", each("collar=200", "colar=200", ""), :form).status() == 404
    expect anonymous().post("{hers}/rerun", "collar=200", :form).status() == 401
    expect review_count(ann) == 1 and review_count(bo) == 1
  })
}

test "deleting either review leaves the other whole, even after a restart" with scenarios {
  with_server(() => {
    ann = sign_up("ann")
    comparison = rerun(ann, submit(ann, three_auctions), "collar=200")
    (before, after) = reviews_in(comparison)
    (deleted, kept) = if each(true, false) { (before, after) } else { (after, before) }
    report = report_at(ann, kept)
    expect ann.post("{deleted}/delete", "", :form).status() == 303

    for _ in 0..2 {
      expect ann.get(comparison).status() == 404
      expect report_at(ann, kept) == report and ann.get("{kept}/session").body == three_auctions
      wait(day)  // A file that no review holds is removed in the background.
      kill()
      start([])
    }
  })
}

test "reruns that race each other and a delete make one whole review, or get a 404" with scenarios {
  set_time_limit(5m)
  with_server(() => {
    (ann, bo) = (sign_up("ann"), sign_up("bo"))
    expected = report_at(bo, submit(bo, three_auctions, [("collar", "200")]))
    before = submit(ann, three_auctions)
    replies = simulate(only: [], () => {
      tasks.map(
        ["rerun", "delete", "rerun"],
        verb => ann.post("{before}/{verb}", "collar=200", :form),
      )
    })

    accepted = [replies[0], replies[2]].filter(reply => reply.status() != 404)
    expect review_count(ann) == min(accepted.size, 1)
    for reply in accepted {
      (_, after) = reviews_in(reply.header("location"))
      expect report_at(ann, after) == expected and ann.get("{after}/session").body == three_auctions
    }
  })
}

test "whatever fails, a rerun gets its whole report, and a retry doesn't repeat it" with scenarios {
  set_time_limit(5m)
  with_server(() => {
    (ann, bo) = (sign_up("ann"), sign_up("bo"))
    expected = report_at(bo, submit(bo, three_auctions, [("collar", "200")]))
    before = submit(ann, three_auctions)
    first_report = report_at(ann, before)
    reply = simulate(() => ann.post("{before}/rerun", "collar=200", :form))
    if reply.end is :status(303) {
      expect report_at(ann, reviews_in(reply.header("location")).1) == expected
    }

    (_, after) = reviews_in(rerun(ann, before, "collar=200"))
    expect report_at(ann, after) == expected and ann.get("{after}/session").body == three_auctions
    expect report_at(ann, before) == first_report and review_count(ann) == 2
  })
}
