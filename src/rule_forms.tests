import server/scenarios
import ./scenes {
  example, finished_comparison, finished_page, header, rerun, review_count, reviews_in, rows_in,
  send_form, session_of, sign_up, submit, with_server,
}

test "transitions that are sent as a file are refused, and not replaced by the standard ones"
    with scenarios {
  with_server(() => {
    refused = send_form(sign_up("ann"), [
      :file("session", "monday.csv", "text/csv", session_of(1)),
      :file("transitions", "rules.txt", "text/plain", "pre_open>halt halt>continuous"),
    ])
    expect refused.status() == 400 and refused.contains("The form takes one file")
  })
}

test "a rule in the address is refused, and the same rule in the form is used" with scenarios {
  with_server(() => {
    ann = sign_up("ann")
    review = submit(ann, example)
    session: multipart.Part = :file("session", "monday.csv", "text/csv", example)
    for refused in [
      ann.call_with_bytes("POST", "{review}/rerun?collar=1000", []),
      ann.post("{review}/rerun?collar=1000", "tick=0.01", :form),
      ann.post("{review}/rerun?colar=1000", "", :form),
      send_form(ann, [session], "/reviews?collar=1000"),
    ] {
      expect refused.status() == 400 and refused.contains("Send the rules in the form")
    }

    expect review_count(ann) == 1
    page = finished_comparison(ann, rerun(ann, review, "collar=1000"))
    expect rows_in(page, "Symbols that differ")
      == ["BOLT | 1 | 0 | 10 | 09:30:00,BOLT,uncross,,54.00,100"]
  })
}

type SentAs = text | file | query

// None of these values is a default, so the results page shows it only if it was used.
test "whatever is sent with an upload or a rerun is either used or refused" with scenarios {
  set_time_limit(5m)
  with_server(() => {
    (field, value, shown) = each(
      ("collar", "123", "123 basis points"),
      ("tick", "0.25", "the tick is 0.25"),
      ("transitions", "halt>continuous", "<code>halt&gt;continuous</code>"),
      ("session", "{header}OTHER,halt,,,", "OTHER"),
    )

    (ann, is_rerun, sent_as) = (sign_up("ann"), each(false, true), each(SentAs.all))
    var path = if is_rerun { "{submit(ann, session_of(1))}/rerun" } else { "/reviews" }
    var parts = List<multipart.Part>()
    session = session_of(1)
    if not is_rerun {
      parts.push(:file("session", "monday.csv", "text/csv", session))
    }

    name = each(copy field, field.upper_ascii(), "{field}s", "{field}[]")
    match sent_as {
      :text => parts.push(:field(name, value))
      :file => parts.push(:file(name, "sent.txt", "", value))
      :query => path.add("?{name.percent_encode()}={value.percent_encode()}")
    }

    reply = send_form(ann, parts, path)
    if name == field and field != "session" and sent_as is :text {
      location = reply.header("location")
      review = if is_rerun { reviews_in(location).1 } else { location }
      expect finished_page(ann, review).contains(shown)
    } else {
      expect reply.status() == 400
      expect review_count(ann) == if is_rerun { 1 } else { 0 }
    }
  })
}
