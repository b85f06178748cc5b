// What the tests of the whole server share.
import multipart
import server/scenarios { Reply, TestClient, anonymous, as_user }

pub const header = "symbol,type,order,price,quantity\n"

pub fn sign_up(name: Str) -> TestClient {
  as_user(name).with_login(anonymous().post("/join", "name={name}&password={name}+password", :form))
}

pub fn log_in(name: Str) -> TestClient {
  as_user(name)
    .with_login(anonymous().post("/login", "name={name}&password={name}+password", :form))
}

pub fn upload(
  client: TestClient,
  session: Str,
  fields: [(Str, Str)] = [],
  name: Str = "monday.csv",
) -> Reply {
  var parts: List<multipart.Part> = [:file("session", name, "text/csv", session)]
  for (field, value) in fields { parts.push(:field(field, value)) }
  form = multipart.encode(parts)
  client.with_header("content-type", form.content_type)
    .call_with_bytes("POST", "/reviews", form.body)
}

// Uploads a session, and returns the path of its review.
pub fn submit(
  client: TestClient,
  session: Str,
  fields: [(Str, Str)] = [],
  name: Str = "monday.csv",
) -> Text {
  reply = upload(client, session, fields, name)
  expect reply.status() == 303
  reply.header("location")
}

// A session in which each of `count` symbols has one rejection.
pub fn session_of(count: Int) -> Text {
  header + List.filled_by(count, i => "S{i},halt,,,\nS{i},continuous,,,\n").join("")
}
