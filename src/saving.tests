import random
import tasks
import server/scenarios { kill, start }
import ./main { with_little_room }
import ./scenes {
  comparison_of, example, finished_comparison, finished_page, header, outcome_of, rerun,
  review_count, reviews_in, send_form, session_of, sign_up, submit, three_auctions, upload,
  with_server,
}

// ## When two uploads share a review

test "an upload is kept with its review, once, until that's deleted" with scenarios {
  with_server(() => {
    (ann, session) = (sign_up("ann"), header + "ACME,halt,,,\n")
    review = submit(ann, session)
    expect submit(ann, session) == review
    other = submit(ann, session, [("collar", "100")])

    kill()
    start([])
    expect review_count(ann) == 2
    expect ann.get("{review}/session").body == session

    expect ann.post("{review}/delete", "", :form).status() == 303
    expect ann.get("{review}/session").status() == 404
    expect ann.get("{other}/session").body == session
  })
}

// One reviewer sends every combination, so each upload has others that differ in just one part.
test "uploads that differ in any way each get a review of just what was sent" with scenarios {
  with_server(() => {
    ann = sign_up("ann")
    for i in 0..32 {
      (collar, tick) = (["50", "500"][i % 2], ["0.01", "0.0101"][i / 2 % 2])
      moves = ["pre_open>halt", "pre_open>halt halt>uncross"][i / 4 % 2]
      (symbol, name) = (["ACME", "BOLT"][i / 8 % 2], ["monday.csv", "friday.csv"][i / 16])
      fields = [("collar", collar), ("tick", tick), ("transitions", moves)]
      page = finished_page(ann, submit(ann, "{header}{symbol},halt,,,", fields, name))
      expect page.contains("The collar is {collar} basis points, and the tick is {tick}.")
      expect page.contains("<code>{moves.replace(">", "&gt;")}</code>")
      expect page.contains("<h1>{name}</h1>") and page.contains(">{symbol}</a>")
    }
  })
}

test "a file that's sent again with another tick is replayed under that tick" with scenarios {
  with_server(() => {
    ann = sign_up("ann")
    lines = "A,reference,,10.00, A,buy,b1,11.00,100 A,sell,s1,10.10,100 A,buy,b2,10.10,50 "
      + "A,uncross,,10.15,100"
    expect outcome_of(ann, lines, [("tick", "0.05")]) == ["100 at 10.15"]
    expect outcome_of(ann, lines, [("tick", "0.01")])
      == ["100 at 10.11", "6: A further tie goes to the price nearest the reference"]
    expect review_count(ann) == 2
  })
}

test "names that differ only after 200 bytes lead to the same review" with scenarios {
  with_server(() => {
    (ann, kept) = (sign_up("ann"), "x".repeat(200))
    review = submit(ann, example, name: "{kept}a.csv")
    expect ann.get(review).body.contains("<h1>{kept}</h1>")
    expect submit(ann, example, name: "{kept}b.csv") == review
  })
}

test "a rerun with no fields adds no review, and compares the review with itself" with scenarios {
  with_server(() => {
    ann = sign_up("ann")
    review = submit(ann, three_auctions)
    itself = comparison_of(review, review)
    expect rerun(ann, review, "") == itself
    expect ann.call_with_bytes("POST", "{review}/rerun", []).header("location") == itself
    expect send_form(ann, [], "{review}/rerun").header("location") == itself
    expect review_count(ann) == 1 and finished_comparison(ann, itself).contains("Nothing differs")
  })
}

test "the same transitions in another order lead to the same review" with scenarios {
  with_server(() => {
    ann = sign_up("ann")
    (first, second) = ("pre_open>halt halt>uncross", "halt>uncross pre_open>halt")
    review = submit(ann, example, [("transitions", first)])
    expect submit(ann, example, [("transitions", second)]) == review
    expect rerun(ann, review, "transitions={second.percent_encode()}")
      == comparison_of(review, review)
    expect review_count(ann) == 1

    expect submit(ann, example, [("transitions", "pre_open>halt")]) != review
    expect submit(ann, example, [("transitions", first)], name: "friday.csv") != review
  })
}

// Writes one of eight sets of rules in a random way. Each bit of `rules` changes one rule.
fn random_spelling(edit rng: random.Rng, rules: Int) -> List<(Text, Text)> {
  var moves: List<Text> = ["pre_open>halt", "halt>uncross", "uncross>continuous"]
  if rules % 2 == 1 { moves.push("uncross>halt") }
  if rng.below(2) == 0 { moves.push(moves[rng.below(moves.size)]) }
  rng.shuffle(edit moves)

  zeros = "0".repeat(rng.below(3))
  [
    ("transitions", moves.join([" ", "  ", "\r\n"][rng.below(3)])),
    ("collar", "{zeros}{500 + rules / 2 % 2}"),
    ("tick", "{["0.01", "0.05"][rules / 4]}{zeros}"),
  ]
}

test "uploads and reruns share a review exactly when their rules mean the same" with scenarios {
  with_server(() => {
    ann = sign_up("ann")
    first = submit(ann, three_auctions)
    var rng = random.new(each(0..3)), reviews = Map<Int, Text>()
    for _ in 0..10 {
      // These are sent together, so that twins also race to be the first.
      sent = List
        .filled_by(4, _ => rng.below(8))
        .map(rules => { (rules, random_spelling(edit rng, rules), rng.below(2) == 0) })

      found = tasks.map(sent, ((rules, spelling, is_rerun)) => {
        if not is_rerun {
          return (
            rules,
            submit(ann, three_auctions, spelling.map(rule => (rule.0[..], rule.1[..]))),
          )
        }

        fields = spelling.map(((name, value)) => "{name}={value.percent_encode()}").join("&")
        (rules, reviews_in(rerun(ann, first, fields)).1)
      })

      for (rules, review) in found { expect reviews.get_or_insert(rules, review) == review }
      expect review_count(ann) == 1 + reviews.size
    }
  })
}

// ## What a reviewer can keep

test "a reviewer can keep 100 reviews, and has to delete one to add another" with scenarios {
  with_server(() => {
    ann = sign_up("ann")
    reviews = List.filled_by(100, i => submit(ann, session_of(1), name: "{i}.csv"))
    refused = upload(ann, session_of(1))
    expect refused.status() == 409 and refused.contains("You have 100 reviews.")
    expect submit(ann, session_of(1), name: "0.csv") == reviews[0]
    expect ann.post("{reviews[0]}/rerun", "collar=1", :form).contains("You have 100 reviews.")
    _ = rerun(ann, reviews[0], "")

    expect ann.post("{reviews[0]}/delete", "", :form).status() == 303
    expect upload(ann, session_of(1)).status() == 303
  })
}

test "a rerun's file counts toward the storage limit, as an upload's does" with scenarios {
  with_little_room(() => {
    ann = sign_up("ann")
    review = submit(ann, session_of(2))
    _ = rerun(ann, review, "collar=1")
    refused = ann.post("{review}/rerun", "collar=2", :form)
    expect refused.status() == 403 and refused.contains("delete a review to make room")
    _ = rerun(ann, review, "collar=1")
  })
}
