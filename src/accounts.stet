// Signing up, logging in and leaving.
import server/account
import server/http { Anyone, IfSignedIn, NoLimit, Request, Response, SignedIn }
import server/members
import server/verbs { Verbs }
import ./layout
import ./state { database, State }

pub fn add_routes(edit router: http.Router<Text>) {
  router.read("GET /", welcome)
  router.write("POST /logout", log_out)

  // These hash a password, so they get a longer time limit.
  router.with(members.slow, group => {
    group.write("POST /join", join)
    group.write("POST /login", log_in)
    group.write("DELETE /me", leave)
  })

  database.background(edit router, operator => {
    members.clean_up_removed(operator, database, State.remove_next_review)
  })
}

fn welcome(visitor: IfSignedIn<Text>) -> Response {
  if visitor.caller is not none { return http.redirect("/reviews") }

  layout.respond(
    "Log in",
    """
      <form method="post" action="/login">
        <label>Name <input name="name" autocomplete="username" required></label>
        <label>Password <input name="password" type="password" autocomplete="current-password" required></label>
        <button>Log in</button> <button formaction="/join">Join as a new reviewer</button>
      </form>
      """,
  )
}

data Credentials is http.Form { name: Text, password: account.Password }

// server/members limits the rate of these two itself.
fn join(_: Anyone<NoLimit>, request: Request, form: Credentials) -> Response {
  login = members.Login(form.name, form.password)
  members.sign_up_and_log_in(request, login, database, (_, _) => http.redirect("/reviews"))
}

fn log_in(_: Anyone<NoLimit>, request: Request, form: Credentials) -> Response {
  login = members.Login(form.name, form.password)
  members.log_in(request, login, database, (_, _) => http.redirect("/reviews"))
}

fn log_out(caller: SignedIn<Text>, request: Request) -> Response {
  members.log_out(request, caller, database, http.redirect("/"))
}

// Ten minutes after logging in, a member has to send their password to do this.
fn leave(caller: SignedIn<Text>, request: Request) -> Response {
  password = account.password_if_sent(request)
  members.delete_account(request, caller, password, database, password_grace: 600s)
}
