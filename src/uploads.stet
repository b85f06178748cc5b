// Takes a session's file and the rules to replay it under.
import error
import markup
import multipart
import server/http { Request, Response, SignedIn }
import server/verbs { Verbs }
import ./capacity
import ./rule_forms { Upload }
import ./saving
import ./sessions { max_file_bytes }

// What a form may hold besides its file, for the rules and each part's headers.
const form_overhead_bytes = 65_536

// A review is named after its file, and a longer name is cut short.
const max_name_bytes = 200

pub fn add_routes(edit router: http.Router<Text>) {
  large = http.Options { ..saving.room_to_save, max_body: max_file_bytes + form_overhead_bytes }
  router.with(large, group => group.write("POST /reviews", receive_upload))
}

pub fn upload_form() -> Html {
  """
    <form method="post" action="/reviews" enctype="multipart/form-data">
      <label>Session, as CSV with the columns symbol, type, order, price and quantity
        <input type="file" name="session" required></label>
      {rule_forms.standard_inputs()}
      <button>Replay</button>
    </form>
    """
}

// Reading the form copies its file, so that's left until it's this upload's turn.
fn receive_upload(
  caller: SignedIn<Text>,
  request: Request,
  body: http.Later<http.Body>,
  form: http.Later<multipart.Form>,
) -> Response {
  reader = rule_forms.reader_for(request)
  id = capacity.with_turn_to_save(body.read().bytes.size, turn => {
    sent = form.read()
    Upload { session, rules } = reader.read_upload(sent)
    if session.content.size > max_file_bytes {
      fail error.new(413, "A session's file can have at most {max_file_bytes} bytes.")
    }

    name = session.header.client_file_name.first_bytes(max_name_bytes)
    saving.save_review(turn, caller, request, name, session.content, rules)
  })

  http.redirect("/reviews/{id}")
}
