import server/scenarios
import ./scenes { header, review_count, send_form, session_with, sign_up, upload, with_server }

test "an upload with a bad line or bad rules is refused, and nothing is kept" with scenarios {
  with_server(() => {
    ann = sign_up("ann")
    bad_line = upload(ann, header + "ACME,halt,,,\nACME,buy,a,10.01,5\n", [("tick", "0.05")])
    expect bad_line.status() == 400 and bad_line.contains("Line 3: the price isn't")

    for (field, value, reason) in [
      ("collar", "10001", "The collar has to"),
      ("collar", "", "The collar has to"),
      ("tick", "0", "The tick has to"),
      ("transitions", "", "List the transitions"),
      ("transitions", "halt>halt", "to itself"),
      ("transitions", "continuous>imbalance imbalance>uncross", "without a halt"),
    ] {
      refused = upload(ann, header + "ACME,halt,,,\n", [(field, value)])
      expect refused.status() == 400 and refused.contains(reason)
    }

    expect review_count(ann) == 0
  })
}

test "a cancel's quantity that can't be read refuses the upload" with scenarios {
  with_server(() => {
    (ann, quantity) = (sign_up("ann"), each("0", "-5", "abc", "1000000000001"))
    refused = upload(ann, "{header}A,buy,b1,10.00,100\nA,cancel,b1,,{quantity}\n")
    expect refused.status() == 400 and refused.contains("Line 3: the quantity isn't")
    expect review_count(ann) == 0
  })
}

test "an upload is refused for its rules, then a missing file, a stray field and a bad line"
    with scenarios {
  with_server(() => {
    ann = sign_up("ann")
    fields = [("tick", "0"), ("collar", "x"), ("transitions", "halt>halt"), ("note", "1")]
    reasons = ["The tick has", "The collar has", "to itself", "The form takes one", "Line 2: "]
    for left_out, reason in reasons {
      refused = upload(ann, session_with("A,lunch,,,"), fields[left_out..])
      expect refused.status() == 400 and refused.contains(reason)
    }

    for (field, value, reason) in [
      ("tick", "0", "The tick has"),
      ("note", "1", "Choose a session's file."),
    ] {
      refused = send_form(ann, [:field(field, value)])
      expect refused.status() == 400 and refused.contains(reason)
    }

    expect review_count(ann) == 0
  })
}
