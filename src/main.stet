// A server that replays trading sessions against proposed auction rules. NOTES.md lists what must
// always hold, and README.md says what checks each of those rules.

import cores
import settings
import system
import server/attachments
import server/auth
import server/config
import server/http
import server/members
import server/private_rows
import server/saved_state
import server/saved_state_disk
import ./access
import ./accounts
import ./capacity
import ./comparison_pages
import ./exports
import ./layout
import ./privacy
import ./reruns
import ./results
import ./reviews
import ./state { database, max_stored_gib }
import ./timelines
import ./uploads
import ./workers

// A saved row can only be read for its owner, once they've signed in or in work that's done
// for them, or to check a change against the rules. That takes this claim and those in
// src/access.stet.
// - It trusts sign-in, and doesn't cover another program that opens the same data.
// - It doesn't follow a row's contents once they've been read. Nor does it hide keys, counts or
//   what's in an index, and `==` can confirm an exact guess.
claim never uses private_rows.read_as except [
  access.viewer_for,
  access.writer_for,
  access.replayer_for,
  state.State.rules,
]

fn add_routes(edit router: http.Router<Text>) {
  accounts.add_routes(edit router)
  comparison_pages.add_routes(edit router)
  exports.add_routes(edit router)
  reruns.add_routes(edit router)
  results.add_routes(edit router)
  reviews.add_routes(edit router)
  timelines.add_routes(edit router)
  uploads.add_routes(edit router)
  workers.add_background(edit router)
  router.health("/healthz", () => true)
}

fn sign_in(request: http.SignInRequest) -> auth.SignIn<Text> {
  members.identify_caller(request, database.members())
}

fn main() { serve(bytes_per_reviewer: max_stored_gib << 30) }

// HOSTS lists the names that the server answers to, and DATA is the folder for its data.
fn serve(bytes_per_reviewer: Size) {
  system.private_file_modes()  // so that this machine's other users can't read what it saves
  host = settings.host("HOST") else "127.0.0.1"
  port = settings.port("PORT") else 8080

  http_config = http.Config {
    max_body: 65_536,
    max_body_memory: capacity.body_memory(),
    logged_params: ["id"],  // The log shows each write's :id, so it mustn't be a secret.
  }

  // Check the settings first, since opening the data may upgrade it, and that can't be undone.
  capacity.check_memory()
  http_config.validate(host)
  options = saved_state.Options {
    members: members.Options { token_transport: :cookie },
    files: attachments.Options { max_bytes_per_owner: bytes_per_reviewer },
  }

  with saved_state.Store = saved_state_disk.open(database, options),
      workers.Replays = workers.new_queue() {
    // Up to four cores serve requests. They share what's provided above, and each has its own
    // copy of anything that's created inside this call.
    cores.each(config.core_count(port), _ => {
      http.serve(
        host,
        port,
        http_config,
        sign_in,
        layout.error_page,
        add_routes,
        store: database.upkeep(),
      )
    })
  }
}
