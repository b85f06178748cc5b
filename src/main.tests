import server/scenarios { anonymous, set_disk_fault }
import ./scenes { session_of, sign_up, submit, upload }

fn main_with_little_room() -> u8 {
  serve(bytes_per_reviewer: 200) catch _ { return 1 }
  0
}

// Like `scenes.with_server`, but a reviewer can keep only a few lines of files.
pub fn with_little_room(scene: fn()) { scenarios.run(main_with_little_room, scene) }

// Most of these come from the library, where a refusal may have only a code for programs to read.
test "whatever is refused, the page says why in words" with scenarios {
  with_little_room(() => {
    (ann, guest) = (sign_up("ann"), anonymous())
    review = submit(ann, session_of(3))
    (status, refused) = match each(0..16) {
      0 => (400, guest.post("/join", "name=&password=a+long+password", :form))
      1 => (400, guest.post("/join", "name=bo&password=short", :form))
      2 => (400, guest.post("/join", "name=bo&password=password", :form))
      3 => (400, ann.get("{review}?page=last"))
      4 => (401, guest.get(review))
      5 => (401, guest.post("/login", "name=ann&password=a+wrong+guess", :form))
      6 => (403, ann.with_header("origin", "https://example.com").post("/logout", "", :form))
      7 => (403, upload(ann, session_of(4)))   // This would fit if she had no other review.
      8 => (403, upload(ann, session_of(40)))  // This would never fit.
      9 => (404, ann.get("/nowhere"))
      10 => (405, ann.put("/reviews", ""))
      11 => (409, guest.post("/join", "name=ann&password=another+password", :form))
      12 => (413, guest.post("/join", "name={"x".repeat(70_000)}", :form))
      13 => (415, ann.post("/reviews", "session=x", :form))
      14 => {
        set_disk_fault(:error)
        (503, upload(ann, session_of(1)))
      }
      else => {
        set_disk_fault(:full)
        (507, upload(ann, session_of(1)))
      }
    }

    after_title = refused.body.cut_text("</h1><p>").1 else panic("the page has a message")
    message = after_title.cut('<').0
    expect refused.status() == status
    expect message.has(' ')  // A code has no spaces.
  })
}
