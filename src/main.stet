// Eighteen Surprise Speeches keeps guests' tributes for a debut secret, and arranges them into a
// program. NOTES.md lists what must always hold.

import cores
import settings
import system
import server/auth
import server/config
import server/http
import server/members
import server/private_rows
import server/saved_state
import ./access
import ./accounts
import ./closing
import ./debut_routes
import ./guest_routes
import ./privacy
import ./program_routes
import ./state { database }
import ./swap_routes
import ./tribute_routes
import ./wish_routes

// These are the only ways to look inside a stored tribute, program or notice.
claim never uses private_rows.read_as except [
  access.read_tribute,
  access.read_slots,
  access.read_notice,
  closing.close,
  state.State.rules,
]

claim never uses private_rows.Private.read_for_index

fn add_routes(edit router: http.Router<Text>) {
  accounts.add_routes(edit router)
  debut_routes.add_routes(edit router)
  guest_routes.add_routes(edit router)
  wish_routes.add_routes(edit router)
  tribute_routes.add_routes(edit router)
  program_routes.add_routes(edit router)
  swap_routes.add_routes(edit router)
  closing.add_deadlines(edit router)
  router.health("/healthz", () => true)
}

fn sign_in(request: http.SignInRequest) -> auth.SignIn<Text> {
  members.identify_caller(request, database.members())
}

// HOSTS lists the names that the server answers to, and DATA is the folder for its data.
fn main() {
  system.private_file_modes()  // so that this machine's other users can't read what it saves
  host = settings.host("HOST") else "127.0.0.1"
  port = settings.port("PORT") else 8080

  http_config = http.Config {
    max_body: 1 << 20,  // The longest list of spare songs fits, even with every character escaped.
    calls_per_tenant: 16,
    logged_params: ["id"],  // The log shows each write's :id, so it mustn't be a secret.
  }

  // Check the settings first, since opening the data may upgrade it, and that can't be undone.
  http_config.validate(host)
  with saved_state.Store = database.open() {
    // Up to four cores serve requests. They share what's provided above, and each has its own
    // copy of anything that's created inside this call.
    cores.each(config.core_count(port), _ => {
      http.serve(
        host,
        port,
        http_config,
        sign_in,
        http.coded_errors,
        add_routes,
        store: database.upkeep(),
      )
    })
  }
}
